import random
import ./collection

fn knowing(size: GroupSize, equations: [(Element, Element, Element)]) -> Knowledge {
  deduce(size, equations.map(((left, right, value)) => Product { left, right, value }))
}

fn Knowledge.entries(self) -> Set<(Int, Int, Int)> {
  var entries = Set<(Int, Int, Int)>()
  for x in 0..@size {
    for y in 0..@size {
      if @times(x, y) is some(value) { entries.add((x, y, value)) }
    }
  }

  entries
}

test "nothing follows from nothing" {
  expect knowing(4, []).identity is none
  expect knowing(4, []).entries().is_empty()
}

test "an element that leaves another unchanged, on either side, is the identity" {
  known = knowing(4, [each((2, 1, 1), (1, 2, 1), (2, 2, 2))])
  expect known.identity == 2
  expect known.times(2, 3) == 3 and known.times(0, 2) == 0
  expect known.entries().size == 7
}

test "inverses commute, but other elements aren't assumed to" {
  known = knowing(8, [(0, 0, 0), (1, 2, 0), (3, 4, 5)])
  expect known.times(2, 1) == 0
  expect known.times(4, 3) is none
}

test "the powers of a generator give the whole table" {
  known = knowing(12, List.filled_by(12, x => (Element(x), Element(1), Element((x + 1) % 12))))
  expect known.entries().size == 144
}

// Rules 1 to 3, applied as they're worded until nothing more follows.
fn plain_closure(size: Int, cited: [Product]) -> Set<(Int, Int, Int)> {
  var facts = Map<(Int, Int), Int>()
  for product in cited { facts[(product.left, product.right)] = product.value }

  loop {
    before = copy facts
    for e in 0..size {
      if not (any x in 0..size { before.get((e, x)) == x or before.get((x, e)) == x }) { continue }
      for x in 0..size {
        facts[(e, x)] = x
        facts[(x, e)] = x
      }

      for (x, y), value in before {
        if value == e { facts[(y, x)] = e }
      }
    }

    for (x, y), p in before {
      for z in 0..size {
        q = before.get((y, z)) else continue
        if before.get((p, z)) is some(value) { facts[(x, q)] = value }
        if before.get((x, q)) is some(value) { facts[(p, z)] = value }
      }
    }

    if facts.size == before.size {
      return Set.of(facts.map((key, value) => (key.0, key.1, value)))
    }
  }
}

test "exactly the products that the rules give are deduced" (seed: u64) {
  world = collection.draw(seed).group
  var rng = random.stream(seed, 1), cited = List<Product>()
  for _ in 0..14 {
    cited.push(world.product(rng.below(world.size), rng.below(world.size)))
    expect deduce(world.size, cited).entries() == plain_closure(world.size, cited)
  }
}
