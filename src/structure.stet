// What a whole table shows, whatever its elements are called: their orders, and whether they
// commute.
import ./group { Element, Group }
import ./statement { Order, count_of_order, has_order, is_abelian, power }
import ./theorems

// The powers x, x^2, ... of an element.
pub type Powers = List<Element> where not it.is_empty()

pub spec fn are_powers(powers: [Element], world: Group, element: Element) -> Bool {
  every index, value in powers { value == power(world, element, index + 1) }
}

// Stops at the identity, or else at the highest exponent.
pub fn powers_up_to(world: Group, element: Element, highest: Order) -> Powers {
  proved require world.has(element)
  claim are_powers(result, world, element)
  claim every exponent in 1..result.size { power(world, element, exponent) != world.identity }
  claim result.size == highest
    or (result.size < highest and result[result.size - 1] == world.identity)

  var powers: List<Element> = [element], last = element
  while powers.size < highest and last != world.identity {
    invariant 1 <= powers.size <= highest and last == powers[powers.size - 1]

    last = world.times(last, element)
    powers.push(last)
  }

  powers
}

// An element's powers, up to the identity.
pub fn cycle(world: Group, element: Element) -> Powers {
  proved require world.has(element)
  claim are_powers(result, world, element)
  claim has_order(world, element, result.size) and result.size <= world.size

  proof theorems.powers_return_in_time(world, element)
  powers_up_to(world, element, world.size)
}

// The order of each element.
pub fn orders(world: Group) -> List<Int> {
  claim result.size == world.size
  claim every x in 0..world.size {
    1 <= result[x] <= world.size and has_order(world, x, result[x])
  }

  claim every n: Order { tally(result, n) == count_of_order(world, n) }

  var found = List<Int>()
  for element in 0..world.size {
    invariant found.size == element
    invariant every n: Order {
      tally(found, n) == range_list(0, element).count(x => has_order(world, x, n))
    }

    found.push(cycle(world, element).size)
  }

  found
}

pub fn tally(found: [Int], order: Int) -> Int { found.count(n => n == order) }

// The smallest order that's found more often than the group has elements of that order.
pub fn surplus_order(found: [Int], listed: Group) -> Order? {
  claim if result is some(n) { tally(found, n) > count_of_order(listed, n) }
  claim if result is none and every n in found { n <= listed.size } {
    every n: Order { tally(found, n) <= count_of_order(listed, n) }
  }

  allowed = orders(listed)
  for order in 1..listed.size + 1 {
    if tally(found, order) > tally(allowed, order) { return order }
  }

  none
}

// The alphabetically first pair that doesn't commute.
pub fn noncommuting_pair(world: Group) -> (Element, Element)? {
  claim (result is none) == is_abelian(world)
  claim if result is some((x, y)) {
    world.has(x) and world.has(y) and world.times(x, y) != world.times(y, x)
  }

  for x in 0..world.size {
    for y in 0..world.size {
      if world.times(x, y) != world.times(y, x) { return (x, y) }
    }
  }

  none
}
