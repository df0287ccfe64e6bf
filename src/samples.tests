// Groups, products and statements for the tests of several modules.
import random
import ./group { Element, Group, GroupSize, Product }
import ./statement { Statement }

// Addition modulo 6, so 0 is the identity.
pub fn sixes() -> Group { Group.of(6, (x, y) => (x + y) % 6) else panic("not a group") }

pub fn subgroup(members: [Element]) -> Statement { :subgroup(Set.of(members)) }

// A claim for each nonempty subset, whether it's a subgroup or not.
pub fn every_subgroup_claim(size: GroupSize) -> List<Statement> {
  var subsets: List<List<Element>> = [[]]
  for element in 0..size { subsets += subsets.map(members => members + [element]) }

  subsets[1..].map(members => subgroup(members))
}

pub fn products(equations: [(Element, Element, Element)]) -> List<Product> {
  equations.map(((left, right, value)) => Product { left, right, value })
}

pub fn every_product(world: Group) -> List<Product> {
  size = world.size
  List.filled_by(size * size, at => world.product(at / size, at % size))
}

pub fn random_products(world: Group, count: Int, edit rng: random.Rng) -> List<Product> {
  List.filled_by(count, _ => world.product(rng.below(world.size), rng.below(world.size)))
}
