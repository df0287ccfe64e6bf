import ./plain_rules { Facts }
import ./samples { every_product, every_subgroup_claim }

// All that a student could claim about a group of this size, whether it's true or not.
fn every_statement(size: group.GroupSize) -> List<Statement> {
  var statements = List.filled_by(size, x => Statement.identity(x))
  for x in 0..size {
    for order in 1..=size { statements.push(:order(x, order)) }
  }

  statements += every_subgroup_claim(size)
  statements += [:abelian, :nonabelian]
  statements + collection.candidates(size).map(named => Statement.group(named))
}

test "the truths are what the plain rules prove from the whole table" (seed: u64) {
  world = collection.draw(seed).group
  size = world.size
  facts = Facts(size, every_product(world))
  expect about(world) == every_statement(size).filter(claimed => facts.proves(claimed))
}
