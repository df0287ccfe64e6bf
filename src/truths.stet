// Lists all that a student could truly claim about a group.
import ./collection
import ./group { Element, Group }
import ./statement { Members, Statement }
import ./structure

// Each true statement is worth one credit.
pub fn full_marks(world: Group) -> Size { about(world).size }

// In order: the identity, each element's order, the subgroups, abelian or nonabelian, and the name.
pub fn about(world: Group) -> List<Statement> {
  orders = structure.orders(world)
  var found: List<Statement> = [:identity(world.identity)]
  for element in 0..world.size { found.push(:order(element, orders[element])) }
  for members in subgroups(world) { found.push(:subgroup(members)) }

  found.push(if structure.noncommuting_pair(world) is none { :abelian } else { :nonabelian })
  for named in collection.candidates(world.size) {
    if structure.surplus_order(orders, named.group()) is none { found.push(:group(named)) }
  }

  found
}

// A shutdown makes every student's report at once, so this builds no set for the thousands of
// subsets that aren't subgroups.
fn subgroups(world: Group) -> List<Members> {
  elements = List.filled_by(world.size, element => Element(element))
  var found = List<Members>()
  for subset in 0..(1 << world.size) {
    if includes(subset, world.identity) and is_closed(world, subset) {
      found.push(Set.of(elements.filter(element => includes(subset, element))))
    }
  }

  found
}

fn is_closed(world: Group, subset: Int) -> Bool {
  for x in 0..world.size {
    if not includes(subset, x) { continue }
    for y in 0..world.size {
      if includes(subset, y) and not includes(subset, world.times(x, y)) { return false }
    }
  }

  true
}

// A subset has a bit for each element.
fn includes(subset: Int, element: Element) -> Bool { ((subset >> element) & 1) == 1 }
