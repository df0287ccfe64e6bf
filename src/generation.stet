// Finds a few elements from which all the others can be made.
import ./group { Element, Group, GroupSize, Product, max_size }
import ./structure

// Each element that isn't a generator is the value of one step, whose factors are generators or the
// values of earlier steps.
pub data Generation { generators: List<Element>, steps: List<Product> }

// A subset, which has x if the flag at x is true.
pub type MemberFlags = [Bool; max_size]

// Whether a subset has the generators, and all that the steps make from its members.
pub spec fn has_all_generated(
  subset: MemberFlags,
  generators: [Element],
  steps: [Product],
) -> Bool {
  (every generator in generators { subset[generator] }) and every step in steps {
    if subset[step.left] and subset[step.right] { subset[step.value] }
  }
}

pub spec fn Generation.reaches_all(self, size: GroupSize) -> Bool {
  every subset: MemberFlags {
    if has_all_generated(subset, @generators, @steps) {
      every x in 0..size { subset[x] }
    }
  }
}

// Each generator at least doubles the subgroup that has been reached. Trying the highest orders
// first gives a cyclic group just one, and never spends one on the identity.
pub fn generate(world: Group) -> Generation {
  claim every generator in result.generators { world.has(generator) }
  claim world.agrees_with(result.steps)
  claim result.reaches_all(world.size)

  orders = structure.orders(world)
  elements = List.filled_by(world.size, element => Element(element))
  var generators = List<Element>()
  var steps = List<Product>()
  var reached: MemberFlags = [false; max_size]
  by_order = elements.sorted_by(element => -orders[element])
  for at, element in by_order {
    invariant world.agrees_with(steps)
    invariant every i in 0..at { reached[by_order[i]] }
    invariant is_made_from(reached, generators, steps)

    if reached[element] { continue }
    generators.push(element)
    reached[element] = true
    while product_outside(world, reached) is some(step) {
      decreases reached.count(is_reached => not is_reached)
      invariant every i in 0..at + 1 { reached[by_order[i]] }

      steps.push(step)
      reached[step.value] = true
    }
  }

  Generation { generators, steps }
}

spec fn is_made_from(reached: MemberFlags, generators: [Element], steps: [Product]) -> Bool {
  every subset: MemberFlags, x: Element {
    if has_all_generated(subset, generators, steps) and reached[x] { subset[x] }
  }
}

fn product_outside(world: Group, reached: MemberFlags) -> Product? {
  claim if result is some(step) {
    world.confirms(step) and reached[step.left] and reached[step.right] and not reached[step.value]
  }

  for x in 0..world.size {
    for y in 0..world.size {
      if reached[x] and reached[y] and not reached[world.times(x, y)] { return world.product(x, y) }
    }
  }

  none
}
