// What a whole table shows, whatever its elements are called: their orders, and whether they
// commute.
import ./group { Element, Group }
import ./statement { Order, power }

// The powers x, x^2, ... of an element.
pub type Powers = List<Element> where not it.is_empty()

// Stops at the identity, or else at the highest exponent.
pub fn powers_up_to(world: Group, element: Element, highest: Order) -> Powers {
  proved require world.has(element)

  var powers: List<Element> = [element], last = element
  while powers.size < highest and last != world.identity {
    invariant 1 <= powers.size <= highest and last == powers[powers.size - 1]
    invariant every index, value in powers { value == power(world, element, index + 1) }
    invariant every exponent in 1..powers.size { power(world, element, exponent) != world.identity }

    last = world.times(last, element)
    powers.push(last)
  }

  powers
}

// An element's powers, up to the identity.
pub fn cycle(world: Group, element: Element) -> Powers {
  proved require world.has(element)

  powers_up_to(world, element, world.size)
}

// The order of each element.
pub fn orders(world: Group) -> List<Int> {
  List.filled_by(world.size, element => cycle(world, element).size)
}

// The smallest order that's found more often than the group has elements of that order.
pub fn surplus_order(found: [Int], listed: Group) -> Order? {
  allowed = orders(listed)
  for order in 1..listed.size + 1 {
    if found.count(n => n == order) > allowed.count(n => n == order) { return order }
  }

  none
}

// The alphabetically first pair that doesn't commute.
pub fn noncommuting_pair(world: Group) -> (Element, Element)? {
  for x in 0..world.size {
    for y in 0..world.size {
      if world.times(x, y) != world.times(y, x) { return (x, y) }
    }
  }

  none
}
