// The orders of a group's elements, which tell apart any two groups of up to 12 elements.
fn orders(subject: Group) -> List<Int> {
  List
    .filled_by(subject.size, element => {
      var power: Element = element, order = 1
      while power != subject.identity {
        power = subject.times(power, element)
        order += 1
      }

      order
    })
    .sorted()
}

fn orders_of(title: Str) -> List<Int> {
  named = all.first_where(named => named.title.contains(title)) else panic("no such group")
  orders(named.group)
}

test "the collection has each group of its sizes once" {
  expect Set.of(all.map(named => orders(named.group))).size == all.size
  counts = List.filled_by(13, size => all.count(named => named.group.size == size))
  expect counts == [0, 0, 0, 0, 2, 0, 2, 0, 5, 2, 2, 0, 5]
}

test "the groups are the ones that their titles name" {
  for n in [4, 6, 8, 9, 10, 12] { expect orders_of("cyclic group C{n}").last() == n }

  expect orders_of("C2 x C2") == [1, 2, 2, 2]
  expect orders_of("D3") == [1, 2, 2, 2, 3, 3]
  expect orders_of("C4 x C2") == [1, 2, 2, 2, 4, 4, 4, 4]
  expect orders_of("C2 x C2 x C2") == [1, 2, 2, 2, 2, 2, 2, 2]
  expect orders_of("D4") == [1, 2, 2, 2, 2, 2, 4, 4]
  expect orders_of("Q8") == [1, 2, 4, 4, 4, 4, 4, 4]
  expect orders_of("C3 x C3") == [1, 3, 3, 3, 3, 3, 3, 3, 3]
  expect orders_of("D5") == [1, 2, 2, 2, 2, 2, 5, 5, 5, 5]
  expect orders_of("C6 x C2") == [1, 2, 2, 2, 3, 3, 6, 6, 6, 6, 6, 6]
  expect orders_of("D6") == [1, 2, 2, 2, 2, 2, 2, 2, 3, 3, 6, 6]
  expect orders_of("Dic3") == [1, 2, 3, 3, 4, 4, 4, 4, 4, 4, 6, 6]
  expect orders_of("A4") == [1, 2, 2, 2, 3, 3, 3, 3, 3, 3, 3, 3]
}

fn listed_names(size: GroupSize) -> Text {
  candidates(size).map(listed => listed.name()).join(", ")
}

test listed_names {
  4  => "C4, C2 x C2"
  6  => "C6, D3"
  8  => "C8, C4 x C2, C2 x C2 x C2, D4, Q8"
  9  => "C9, C3 x C3"
  10 => "C10, D5"
  12 => "C12, C6 x C2, D6, Dic3, A4"
}

expect all.all(named => named.title.contains(" {named.name}"))

test "shuffling changes only the names" (seed: u64) {
  drawn = draw(seed)
  expect orders(drawn.group) == orders_of(drawn.title)
}

test "every group is drawn, with its identity under every name" {
  var seen = Set<(Text, Element)>()
  for seed in 0..2000 {
    drawn = draw(u64(seed))
    seen.add((drawn.title, drawn.group.identity))
  }

  expect seen.size == all.sum(named => named.group.size)
}

fn entries(subject: Group) -> List<Element> {
  List.filled_by(
    subject.size * subject.size,
    at => subject.times(at / subject.size, at % subject.size),
  )
}

test "every bit of the seed matters" {
  // Seed 6 hides C12, whose table is one of 120 million.
  flipped = u64(6) ^ (u64(1) << each(0..64))
  expect entries(draw(flipped).group) != entries(draw(6).group)
}

test "the draws cover every table of a small group, and don't repeat one of a large group" {
  tables = List.filled_by(10_000, seed => entries(draw(u64(seed)).group))

  // A group has n! tables, divided by its number of automorphisms.
  expect Set.of(tables.filter(cells => cells.size == 4 * 4)).size == 24 / 2 + 24 / 6
  largest = tables.filter(cells => cells.size == 12 * 12)
  expect largest.size > 2000 and Set.of(largest).size == largest.size
}
