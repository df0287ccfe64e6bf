import random
import ./collection
import ./plain_rules { Facts }
import ./samples { every_subgroup_claim, products, random_products, subgroup }

fn gap(claimed: Statement, equations: [(Element, Element, Element)]) -> Gap? {
  find_gap(deduction.deduce(8, products(equations)), claimed)
}

test "an identity needs a product that it leaves unchanged" {
  expect gap(:identity(0), [(3, 0, 3)]) is none
  expect gap(:identity(0), []) == :identity_not_shown
  expect gap(:identity(0), [(4, 4, 0)]) == :identity_not_shown
  expect gap(:identity(3), [(3, 0, 3)]) == :contradicted
}

test "an order needs the identity as well as the powers" {
  expect gap(:order(4, 2), [(4, 4, 0)]) == :identity_not_shown
  expect gap(:order(4, 2), [(0, 0, 0)]) == :power_not_shown(4, 2)
  expect gap(:order(4, 2), [(4, 4, 0), (0, 4, 4)]) is none
  expect gap(:order(0, 1), [(0, 4, 4)]) is none
}

test "an order can be shown by squaring" {
  expect gap(:order(1, 8), [(1, 1, 2), (2, 2, 4), (4, 4, 0), (0, 0, 0)]) is none
  expect gap(:order(1, 8), [(1, 1, 2), (4, 4, 0), (0, 0, 0)]) == :power_not_shown(1, 4)
}

test "a multiple of the order isn't the order" {
  expect gap(:order(4, each(4, 6, 1 << 62)), [(4, 4, 0), (0, 0, 0)]) == :contradicted
}

test "a subgroup needs every product of its members" {
  expect gap(subgroup([0]), []) == :product_not_shown(0, 0)
  expect gap(subgroup([0, 4]), [(0, 0, 0)]) == :product_not_shown(4, 4)
  expect gap(subgroup([0, 4]), [(0, 0, 0), (4, 4, 0)]) is none
  expect gap(subgroup([4]), [(4, 4, 0)]) == :contradicted
}

test "two flips make a subgroup of four only once they're shown to commute" {
  klein = subgroup([0, 1, 2, 3])
  expect gap(klein, [(0, 0, 0), (1, 1, 0), (2, 2, 0), (1, 2, 3)]) == :product_not_shown(2, 1)
  expect gap(klein, [(0, 0, 0), (1, 1, 0), (2, 2, 0), (1, 2, 3), (2, 1, 3)]) is none
}

// Cites random products, and gives the checker's knowledge of them and the model's.
fn after_random_citations(world: Group, count: Int, edit rng: random.Rng) -> (Knowledge, Facts) {
  cited = random_products(world, count, edit rng)
  (deduction.deduce(world.size, cited), Facts(world.size, cited))
}

test "exactly the identities that rule 4 allows are accepted" (seed: u64) {
  world = collection.draw(seed).group
  var rng = random.stream(seed, 1)
  (known, facts) = after_random_citations(world, rng.below(15), edit rng)
  for x in 0..world.size {
    expect (find_gap(known, :identity(x)) is none) == facts.proves(:identity(x))
  }
}

test "exactly the orders that rule 5 allows are accepted" (seed: u64) {
  world = collection.draw(seed).group
  var rng = random.stream(seed, 1)
  (known, facts) = after_random_citations(world, 14, edit rng)
  for x in 0..world.size {
    for n in 1..=14 {
      expect (find_gap(known, :order(x, n)) is none) == facts.proves(:order(x, n))
    }
  }
}

test "exactly the subgroups that rule 6 allows are accepted" (seed: u64) {
  world = collection.draw(seed).group
  var rng = random.stream(seed, 1)
  (known, facts) = after_random_citations(world, rng.below(15), edit rng)
  for claimed in every_subgroup_claim(world.size) {
    expect (find_gap(known, claimed) is none) == facts.proves(claimed)
  }
}

test "abelian is accepted just as rule 7 says, or else lacks its first pair" (seed: u64) {
  world = collection.draw(seed).group
  var rng = random.stream(seed, 1)
  for count in 0..=14 {
    (known, facts) = after_random_citations(world, count, edit rng)
    expect find_gap(known, :abelian)
      == facts.first_pair_not_shown().map(((x, y)) => Gap.commuting_not_shown(x, y))
  }
}

test "nonabelian is accepted just as rule 8 says" (seed: u64) {
  world = collection.draw(seed).group
  var rng = random.stream(seed, 1)
  (known, facts) = after_random_citations(world, rng.below(15), edit rng)
  expect (find_gap(known, :nonabelian) is none) == facts.proves(:nonabelian)
}

test "a name is accepted just as rule 9 says, or else lacks the first group left" (seed: u64) {
  world = collection.draw(seed).group
  var rng = random.stream(seed, 1)
  (known, facts) = after_random_citations(world, rng.below(20), edit rng)
  left = facts.groups_left()
  candidates = collection.candidates(world.size)
  for named in candidates {
    rival = candidates.first_where(other => other != named and left.has(other.name()))
    expect find_gap(known, :group(named)) == rival.map(other => Gap.not_ruled_out(other))
  }
}
