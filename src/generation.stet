// Finds a few elements from which all the others can be made.
import ./group { Element, Group, Product, max_size }
import ./structure

// Each element that isn't a generator is the value of one step, whose factors are generators or the
// values of earlier steps.
pub data Generation { generators: List<Element>, steps: List<Product> }

pub type Subset = [Bool; max_size]

// Each generator at least doubles the subgroup that has been reached. Trying the highest orders
// first gives a cyclic group just one, and never spends one on the identity.
pub fn generate(world: Group) -> Generation {
  orders = structure.orders(world)
  elements = List.filled_by(world.size, element => Element(element))
  var generators = List<Element>(), steps = List<Product>(), reached: Subset = [false; max_size]
  for element in elements.sorted_by(element => -orders[element]) {
    if reached[element] { continue }
    generators.push(element)
    reached[element] = true
    while product_outside(world, reached) is some(step) {
      steps.push(step)
      reached[step.value] = true
    }
  }

  Generation { generators, steps }
}

fn product_outside(world: Group, reached: Subset) -> Product? {
  for x in 0..world.size {
    for y in 0..world.size {
      if reached[x] and reached[y] and not reached[world.times(x, y)] { return world.product(x, y) }
    }
  }

  none
}
