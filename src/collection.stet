// Generates the groups that can be hidden, and draws one for an exam.
part proofs/collection

import random
import ./group { Element, Group, GroupSize }
import ./isomorphism
import ./statement { Order, Renaming, count_of_order, is_isomorphic, renames }
import ./structure

pub data NamedGroup { name: Text, title: Text, group: Group }

// Every group of 4 to 12 elements, up to isomorphism. Prime sizes are left out, since the size
// alone would give such a group away.
const all: List<NamedGroup> = [
  cyclic(4),
  direct_product([2, 2]),
  cyclic(6),
  dihedral(3),
  cyclic(8),
  direct_product([4, 2]),
  direct_product([2, 2, 2]),
  dihedral(4),
  dicyclic(2),
  cyclic(9),
  direct_product([3, 3]),
  cyclic(10),
  dihedral(5),
  cyclic(12),
  direct_product([6, 2]),
  dihedral(6),
  dicyclic(3),
  tetrahedral(),
]

// One of the groups that can be hidden.
pub type Candidate { position: Position }

type Position = Int where 0 <= it < all.size

pub fn Candidate.name(self) -> Text { all[@position].name }

// Its table, before any shuffling.
pub fn Candidate.group(self) -> read Group { all[@position].group }

pub fn Candidate.size(self) -> GroupSize { all[@position].group.size }

// Without this and its claim, a proof that uses rule 9 has to show again that each table is a
// group.
pub spec fn Candidate.count_of_order(self, order: Int) -> Int {
  opaque

  claim 0 <= result <= @size()

  count_of_order(@group(), order)
}

// The groups that `groups` lists, in its order.
pub fn candidates(size: GroupSize) -> List<Candidate> {
  claim every candidate: Candidate { result.has(candidate) == (candidate.size() == size) }

  var listed = List<Candidate>()
  for position, named in all {
    invariant every candidate: Candidate {
      listed.has(candidate) == (candidate.position < position and candidate.size() == size)
    }

    if named.group.size == size { listed.push(Candidate { position }) }
  }

  listed
}

// Whether this is one of the groups that can be hidden, however its elements are named.
pub spec fn is_listed(world: Group) -> Bool {
  opaque

  any candidate: Candidate { is_isomorphic(world, candidate.group()) }
}

// Chooses a group and shuffles its names. The same seed gives the same table.
pub fn draw(seed: u64) -> NamedGroup {
  claim is_listed(result.group)

  var rng = random.new(seed)
  chosen = Candidate { position: rng.below(all.size) }
  NamedGroup { ..all[chosen.position], group: shuffled(chosen.group(), edit rng) }
}

fn shuffled(original: Group, edit rng: random.Rng) -> Group {
  claim is_isomorphic(result, original)

  var old_names = List.filled_by(original.size, element => Element(element))
  rng.shuffle(edit old_names)
  renamed(original, old_names)
}

fn renamed(original: Group, old_names: [Element]) -> Group {
  proved require old_names.size == original.size and old_names.all_distinct(x => x)
  proved require every x in 0..original.size { old_names.has(x) }
  proved require every x in old_names { original.has(x) }
  claim is_isomorphic(result, original)

  var to_new: Renaming = [0; group.max_size], to_old: Renaming = [0; group.max_size]
  for new_name, old_name in old_names {
    invariant every x in 0..new_name { to_old[x] == old_names[x] and to_new[old_names[x]] == x }

    to_new[old_name] = new_name
    to_old[new_name] = old_name
  }

  prove every x in 0..original.size { original.has(to_old[x]) and to_new[to_old[x]] == x }
  prove every x in 0..original.size { original.has(to_new[x]) and to_old[to_new[x]] == x }
  built = build(original.size, (x, y) => to_new[original.times(to_old[x], to_old[y])])
  prove built.size == original.size
  prove every x in 0..built.size, y in 0..built.size {
    built.times(x, y) == to_new[original.times(to_old[x], to_old[y])]
  }

  prove renames(built, original, to_old, to_new)
  prove renames(original, built, to_new, to_old)
  built
}

fn build(size: GroupSize, multiply: fn(Element, Element) -> Element) -> Group {
  Group.of(size, multiply) else panic("a generated table isn't a group")
}

fn cyclic(n: GroupSize) -> NamedGroup {
  name = "C{n}"
  NamedGroup { name, title: "the cyclic group {name}", group: build(n, (x, y) => (x + y) % n) }
}

// The product of cyclic groups of these sizes. An element has a digit for each, and digits are
// added without carrying.
fn direct_product(factors: [Int]) -> NamedGroup {
  var product = cyclic(1).group
  for n in factors {
    product = build(product.size * n, (x, y) => product.times(x / n, y / n) * n + (x + y) % n)
  }

  name = factors.map(n => "C{n}").join(" x ")
  NamedGroup { name, title: "the product {name}", group: product }
}

fn dihedral(n: Int) -> NamedGroup {
  name = "D{n}"
  title = "the dihedral group {name}, the symmetries of a regular {n}-gon"
  NamedGroup { name, title, group: turns_and_flips(n, 0) }
}

fn dicyclic(n: Int) -> NamedGroup {
  name = if n == 2 { "Q8" } else { "Dic{n}" }
  title = if n == 2 { "the quaternion group {name}" } else { "the dicyclic group {name}" }
  NamedGroup { name, title, group: turns_and_flips(2 * n, n) }
}

// The group in which r has order n, s r = r^-1 s and s^2 = r^flip_squared. The element r^i s^j has
// the number i + n * j.
fn turns_and_flips(n: Int, flip_squared: Int) -> Group {
  build(2 * n, (x, y) => match (x >= n, y >= n) {
    (false, false) => (x + y) % n
    (false, true) => (x + y) % n + n
    (true, false) => (x - y).floor_mod(n) + n
    (true, true) => (x - y + flip_squared).floor_mod(n)
  })
}

// The even permutations of four points, which a 3-cycle and a double swap generate.
fn tetrahedral() -> NamedGroup {
  generators = [[1, 2, 0, 3], [1, 0, 3, 2]]
  var found: List<List<Int>> = [[0, 1, 2, 3]], next = 0
  while next < found.size {
    for generator in generators { found.push_unique(compose(found[next], generator)) }
    next += 1
  }

  NamedGroup {
    name: "A4",
    title: "the alternating group A4, the rotations of a tetrahedron",
    group: build(found.size, (x, y) => {
      found.find(compose(found[x], found[y])) else panic("a permutation wasn't generated")
    }),
  }
}

fn compose(outer: [Int], inner: [Int]) -> List<Int> { inner.map(point => outer[point]) }
