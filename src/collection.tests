import ./known_groups

// The orders of a group's elements, which tell apart any two groups of up to 12 elements.
fn orders(subject: Group) -> List<Int> {
  List
    .filled_by(subject.size, element => {
      var power: Element = element, order = 1
      while power != subject.identity {
        power = subject.times(power, element)
        order += 1
      }

      order
    })
    .sorted()
}

test "the collection has each group of its sizes once" {
  expect Set.of(all.map(named => orders(named.group))).size == all.size
  counts = List.filled_by(13, size => all.count(named => named.group.size == size))
  expect counts == [0, 0, 0, 0, 2, 0, 2, 0, 5, 2, 2, 0, 5]
}

test "the groups are the ones that their names and titles say" {
  expect all.map(named => (named.name, named.title, orders(named.group)))
    == known_groups.all.map(known => (known.name, known.title, known.orders))
}

test "each size lists its own groups, in order" {
  size = each(1..=group.max_size)
  expect candidates(size).map(listed => listed.name())
    == known_groups.of_size(size).map(known => known.name)
}

expect all.all(named => named.title.contains(" {named.name}"))

test "shuffling changes only the names" (seed: u64) {
  drawn = draw(seed)
  known = known_groups.named(drawn.name)
  expect drawn.title == known.title and orders(drawn.group) == known.orders
}

test "every group is drawn, with its identity under every name" {
  var seen = Set<(Text, Element)>()
  for seed in 0..2000 {
    drawn = draw(u64(seed))
    seen.add((drawn.title, drawn.group.identity))
  }

  expect seen.size == all.sum(named => named.group.size)
}

fn entries(subject: Group) -> List<Element> {
  List.filled_by(
    subject.size * subject.size,
    at => subject.times(at / subject.size, at % subject.size),
  )
}

test "every bit of the seed matters" {
  // Seed 6 hides C12, whose table is one of 120 million.
  flipped = u64(6) ^ (u64(1) << each(0..64))
  expect entries(draw(flipped).group) != entries(draw(6).group)
}

test "the draws cover every table of a small group, and don't repeat one of a large group" {
  tables = List.filled_by(10_000, seed => entries(draw(u64(seed)).group))

  // A group has n! tables, divided by its number of automorphisms.
  expect Set.of(tables.filter(cells => cells.size == 4 * 4)).size == 24 / 2 + 24 / 6
  largest = tables.filter(cells => cells.size == 12 * 12)
  expect largest.size > 2000 and Set.of(largest).size == largest.size
}
