// Generates the groups that can be hidden, and draws one for an exam.
import random
import ./group { Element, Group, GroupSize }

pub data NamedGroup { name: Text, title: Text, group: Group }

// Every group of 4 to 12 elements, up to isomorphism. Prime sizes are left out, since the size
// alone would give such a group away.
const all: List<NamedGroup> = [
  cyclic(4),
  direct_product([2, 2]),
  cyclic(6),
  dihedral(3),
  cyclic(8),
  direct_product([4, 2]),
  direct_product([2, 2, 2]),
  dihedral(4),
  dicyclic(2),
  cyclic(9),
  direct_product([3, 3]),
  cyclic(10),
  dihedral(5),
  cyclic(12),
  direct_product([6, 2]),
  dihedral(6),
  dicyclic(3),
  tetrahedral(),
]

// One of the groups that can be hidden.
pub type Candidate { position: Position }

type Position = Int where 0 <= it < all.size

pub fn Candidate.name(self) -> Text { all[@position].name }

// Its table, before any shuffling.
pub fn Candidate.group(self) -> Group { all[@position].group }

// The groups that `groups` lists, in its order.
pub fn candidates(size: GroupSize) -> List<Candidate> {
  var listed = List<Candidate>()
  for position, named in all {
    if named.group.size == size { listed.push(Candidate { position }) }
  }

  listed
}

// Chooses a group and shuffles its names. The same seed gives the same table.
pub fn draw(seed: u64) -> NamedGroup {
  var rng = random.new(seed)
  chosen = all[rng.below(all.size)]
  NamedGroup { ..chosen, group: shuffled(chosen.group, edit rng) }
}

fn shuffled(original: Group, edit rng: random.Rng) -> Group {
  var old_names = List.filled_by(original.size, element => Element(element))
  rng.shuffle(edit old_names)

  var new_names: [Element; group.max_size] = [0; group.max_size]
  for new_name, old_name in old_names { new_names[old_name] = new_name }

  build(original.size, (x, y) => new_names[original.times(old_names[x], old_names[y])])
}

fn build(size: GroupSize, multiply: fn(Element, Element) -> Element) -> Group {
  Group.of(size, multiply) else panic("a generated table isn't a group")
}

fn cyclic(n: GroupSize) -> NamedGroup {
  name = "C{n}"
  NamedGroup { name, title: "the cyclic group {name}", group: build(n, (x, y) => (x + y) % n) }
}

// The product of cyclic groups of these sizes. An element has a digit for each, and digits are
// added without carrying.
fn direct_product(factors: [Int]) -> NamedGroup {
  var product = cyclic(1).group
  for n in factors {
    product = build(product.size * n, (x, y) => product.times(x / n, y / n) * n + (x + y) % n)
  }

  name = factors.map(n => "C{n}").join(" x ")
  NamedGroup { name, title: "the product {name}", group: product }
}

fn dihedral(n: Int) -> NamedGroup {
  name = "D{n}"
  title = "the dihedral group {name}, the symmetries of a regular {n}-gon"
  NamedGroup { name, title, group: turns_and_flips(n, 0) }
}

fn dicyclic(n: Int) -> NamedGroup {
  name = if n == 2 { "Q8" } else { "Dic{n}" }
  title = if n == 2 { "the quaternion group {name}" } else { "the dicyclic group {name}" }
  NamedGroup { name, title, group: turns_and_flips(2 * n, n) }
}

// The group in which r has order n, s r = r^-1 s and s^2 = r^flip_squared. The element r^i s^j has
// the number i + n * j.
fn turns_and_flips(n: Int, flip_squared: Int) -> Group {
  build(2 * n, (x, y) => match (x >= n, y >= n) {
    (false, false) => (x + y) % n
    (false, true) => (x + y) % n + n
    (true, false) => (x - y).floor_mod(n) + n
    (true, true) => (x - y + flip_squared).floor_mod(n)
  })
}

// The even permutations of four points, which a 3-cycle and a double swap generate.
fn tetrahedral() -> NamedGroup {
  generators = [[1, 2, 0, 3], [1, 0, 3, 2]]
  var found: List<List<Int>> = [[0, 1, 2, 3]], next = 0
  while next < found.size {
    for generator in generators { found.push_unique(compose(found[next], generator)) }
    next += 1
  }

  NamedGroup {
    name: "A4",
    title: "the alternating group A4, the rotations of a tetrahedron",
    group: build(found.size, (x, y) => {
      found.find(compose(found[x], found[y])) else panic("a permutation wasn't generated")
    }),
  }
}

fn compose(outer: [Int], inner: [Int]) -> List<Int> { inner.map(point => outer[point]) }
