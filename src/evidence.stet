// Decides whether cited products establish a statement, by checking rules 4 to 9. It never sees the
// hidden group, so a lucky guess can't pass.
part proofs/evidence

import ./collection { Candidate }
import ./commuting
import ./deduction { Knowledge }
import ./group { Element, Group, Product }
import ./isomorphism
import ./rules
import ./statement {
  Members, Order, Statement, count_of_order, has_order, is_isomorphic, is_subgroup, power,
}
import ./structure
import ./theorems

// The first thing that a proof lacks.
pub type Gap =
  | identity_not_shown
  | power_not_shown(element: Element, exponent: Int)
  | product_not_shown(left: Element, right: Element)
  | commuting_not_shown(x: Element, y: Element)
  | noncommuting_not_shown
  | not_ruled_out(other: Candidate)
  | contradicted

// Whether the statement is true in every group that the knowledge could have come from.
pub spec fn establishes(known: Knowledge, claimed: Statement) -> Bool {
  every world: Group {
    if known.is_true_of(world) and claimed.is_about(world) and claimed.is_judged_in(world) {
      claimed.holds_in(world)
    }
  }
}

// Returns none if the proof is complete.
pub fn find_gap(known: Knowledge, claimed: Statement) -> Gap? {
  claim if result is none { establishes(known, claimed) }
  claim if result is none { rules.proves(known, claimed) }
  claim every world: Group {
    if known.is_true_of(world) and claimed.is_about(world) and rules.proves(known, claimed) {
      result is none
    }
  }

  claim every world: Group {
    if result is some(:contradicted) and known.is_true_of(world) and claimed.is_about(world) {
      not claimed.holds_in(world)
    }
  }

  match claimed {
    :identity(element) => identity_gap(known, element)
    :order(element, order) => order_gap(known, element, order)
    :subgroup(members) => subgroup_gap(known, members)
    :abelian => abelian_gap(known)
    :nonabelian => nonabelian_gap(known)
    :group(named) => group_gap(known, named)
  }
}

fn identity_gap(known: Knowledge, element: Element) -> Gap? {
  identity = known.identity else return :identity_not_shown
  if element == identity { none } else { :contradicted }
}

fn order_gap(known: Knowledge, element: Element, order: Order) -> Gap? {
  claim every world: Group {
    if result is none and known.is_true_of(world) and world.has(element) {
      has_order(world, element, order)
    }
  } by {
    theorems.only_divisors_need_checking(world, element, order)
  }

  claim every world: Group {
    if known.is_true_of(world) and world.has(element) and has_order(world, element, order) {
      result != :contradicted
    }
  } by {
    theorems.order_is_at_most_size(world, element, order)
  }

  claim if result is none { rules.proves_order(known, element, order) }
  claim every world: Group {
    if known.is_true_of(world)
        and world.has(element)
        and rules.proves_order(known, element, order) {
      result is none
    }
  } by {
    rule_five_is_sound(known, world, element, order)
  }

  if order > known.size { return :contradicted }
  identity = known.identity else return :identity_not_shown
  powers = known_powers(known, element, order)
  for exponent in 1..order + 1 {
    if order % exponent != 0 { continue }
    value = powers[exponent] else return :power_not_shown(element, exponent)
    if (value == identity) != (exponent == order) { return :contradicted }
  }

  none
}

// The powers of an element, by exponent, with none for each one that isn't known.
fn known_powers(known: Knowledge, element: Element, highest: Order) -> List<Element?> {
  claim result.size == highest + 1
  claim every world: Group {
    if known.is_true_of(world) and world.has(element) {
      are_true_by_exponent(result, world, element)
    }
  }

  claim are_derived(result, known, element)
  claim every world: Group {
    if known.is_true_of(world) and world.has(element) { miss_no_power(result, known, element) }
  }

  var powers: List<Element?> = [known.identity, element]
  while powers.size <= highest {
    invariant every world: Group {
      if known.is_true_of(world) and world.has(element) {
        are_true_by_exponent(powers, world, element) and miss_no_power(powers, known, element)
      }
    }

    next = next_power(known, powers)
    prove every world: Group, value: Element {
      if known.is_true_of(world)
          and world.has(element)
          and rules.is_known_power(known, element, powers.size, value) {
        next == value
      }
    } by {
      known_power_is_true(known, world, element, powers.size, value)
    }

    powers.push(next)
  }

  powers
}

// Looks for two known powers whose exponents add up to the next one, and whose product is known.
fn next_power(known: Knowledge, powers: [Element?]) -> Element? {
  claim every world: Group, element: Element {
    if are_true_by_exponent(powers, world, element)
        and known.is_true_of(world)
        and world.has(element) {
      result is none or result == power(world, element, powers.size)
    }
  }

  claim every element: Element {
    if are_derived(powers, known, element) and result is some(value) {
      rules.is_known_power(known, element, powers.size, value)
    }
  }

  claim if result is none { has_no_known_split(powers, known) }

  for i in 1..powers.size {
    left = powers[i] else continue
    right = powers[powers.size - i] else continue
    prove every world: Group, element: Element {
      if world.has(element) {
        world.times(power(world, element, i), power(world, element, powers.size - i))
          == power(world, element, powers.size)
      }
    } by {
      theorems.exponents_add(world, element, i, powers.size - i)
    }

    if known.times(left, right) is some(value) { return value }
  }

  none
}

fn subgroup_gap(known: Knowledge, members: Members) -> Gap? {
  claim (result is none) == rules.proves_subgroup(known, members)
  claim if result is none { establishes(known, :subgroup(members)) } by {
    known_closure_is_enough(known, members)
  }

  claim if result is some(:contradicted) {
    any x in members, y in members { known.times(x, y) is some(value) and not members.has(value) }
  }

  for x in members {
    for y in members {
      value = known.times(x, y) else return :product_not_shown(x, y)
      if not members.has(value) { return :contradicted }
    }
  }

  none
}

fn abelian_gap(known: Knowledge) -> Gap? {
  claim (result is none) == rules.proves_abelian(known)
  claim result != :contradicted
  claim every world: Group {
    if result is none and known.is_true_of(world) { statement.is_abelian(world) }
  }

  shown = commuting.shown_pairs(known)
  for x in 0..known.size {
    for y in 0..known.size {
      if not shown[x][y] { return :commuting_not_shown(x, y) }
    }
  }

  none
}

fn nonabelian_gap(known: Knowledge) -> Gap? {
  claim (result is none) == rules.proves_nonabelian(known)
  claim result != :contradicted

  for x in 0..known.size {
    for y in 0..known.size {
      one_way = known.times(x, y) else continue
      other_way = known.times(y, x) else continue
      if one_way != other_way { return none }
    }
  }

  :noncommuting_not_shown
}

fn group_gap(known: Knowledge, named: Candidate) -> Gap? {
  claim result != :contradicted
  claim if result is none { rules.proves_group(known, named) }
  claim every world: Group {
    if known.is_true_of(world) and rules.proves_group(known, named) { result is none }
  }

  claim every world: Group {
    if result is none and known.is_true_of(world) and collection.is_listed(world) {
      is_isomorphic(world, named.group())
    }
  } by {
    rule_nine_is_sound(known, world, named)
  }

  found = Findings {
    orders: proved_orders(known),
    is_abelian: abelian_gap(known) is none,
    is_nonabelian: nonabelian_gap(known) is none,
  }

  candidates = collection.candidates(known.size)
  for at, other in candidates {
    invariant every earlier in candidates[..at] {
      earlier == named or rules.rules_out(known, earlier)
    }

    if other != named and not found.rule_out(other) { return :not_ruled_out(other) }
  }

  none
}

// What rules 5, 7 and 8 prove, which is all that rule 9 goes by.
type Findings { orders: List<Int>, is_abelian: Bool, is_nonabelian: Bool }

fn Findings.rule_out(self, other: Candidate) -> Bool {
  claim every known: Knowledge {
    if result and @are_from(known) { rules.rules_out(known, other) }
  }

  claim every known: Knowledge, world: Group {
    if @are_from(known)
        and known.is_true_of(world)
        and other.size() == known.size
        and rules.rules_out(known, other) {
      result
    }
  }

  if structure.surplus_order(@orders, other.group()) is not none { return true }
  prove every known: Knowledge, world: Group, n: Order {
    if @are_from(known) and known.is_true_of(world) and other.size() == known.size {
      rules.count_proved(known, n) <= other.count_of_order(n)
    }
  } by {
    prove rules.count_proved(known, n) == structure.tally(@orders, n)
  }

  if structure.noncommuting_pair(other.group()) is none { @is_nonabelian } else { @is_abelian }
}

// The orders of those elements for which rule 5 proves one.
fn proved_orders(known: Knowledge) -> List<Int> {
  claim every n in result { n <= known.size }
  claim counts_proved_orders(result, known, known.size)

  var orders = List<Int>()
  for element in 0..known.size {
    invariant counts_proved_orders(orders, known, element)

    if proved_order(known, element) is some(order) { orders.push(order) }
  }

  orders
}

fn proved_order(known: Knowledge, element: Element) -> Order? {
  claim if result is some(n) { n <= known.size and rules.proves_order(known, element, n) }
  claim every world: Group, n: Order {
    if known.is_true_of(world) and world.has(element) and rules.proves_order(known, element, n) {
      result == n
    }
  } by {
    rule_five_is_sound(known, world, element, n)
    theorems.order_is_at_most_size(world, element, n)
  }

  for order in 1..known.size + 1 {
    if order_gap(known, element, order) is none { return order }
  }

  none
}
