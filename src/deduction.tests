import random
import ./collection
import ./plain_rules { Facts }
import ./samples { products }

fn knowing(size: GroupSize, equations: [(Element, Element, Element)]) -> Knowledge {
  deduce(size, products(equations))
}

fn Knowledge.entries(self) -> Set<(Int, Int, Int)> {
  var entries = Set<(Int, Int, Int)>()
  for x in 0..@size {
    for y in 0..@size {
      if @times(x, y) is some(value) { entries.add((x, y, value)) }
    }
  }

  entries
}

test "nothing follows from nothing" {
  expect knowing(4, []).identity is none
  expect knowing(4, []).entries().is_empty()
}

test "an element that leaves another unchanged, on either side, is the identity" {
  known = knowing(4, [each((2, 1, 1), (1, 2, 1), (2, 2, 2))])
  expect known.identity == 2
  expect known.times(2, 3) == 3 and known.times(0, 2) == 0
  expect known.entries().size == 7
}

test "inverses commute, but other elements aren't assumed to" {
  known = knowing(8, [(0, 0, 0), (1, 2, 0), (3, 4, 5)])
  expect known.times(2, 1) == 0
  expect known.times(4, 3) is none
}

test "the powers of a generator give the whole table" {
  known = knowing(12, List.filled_by(12, x => (Element(x), Element(1), Element((x + 1) % 12))))
  expect known.entries().size == 144
}

test "exactly the products that the rules give are deduced" (seed: u64) {
  world = collection.draw(seed).group
  var rng = random.stream(seed, 1), cited = List<Product>()
  for _ in 0..14 {
    cited.push(world.product(rng.below(world.size), rng.below(world.size)))
    expected = Facts(world.size, cited).products.map(((x, y), value) => (x, y, value))
    expect deduce(world.size, cited).entries() == Set.of(expected)
  }
}
