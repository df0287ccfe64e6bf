// Decides whether a statement is true of a group, and finds the products that refute it if not.
import ./collection { Candidate }
import ./generation { Generation }
import ./group { Element, Group, Product }
import ./statement { Members, Order, Statement, has_order, is_subgroup, power }
import ./structure { Powers }
import ./theorems

pub type Counterexample =
  // The element isn't its own square, as the identity would be.
  | not_identity(square: Product)
  // The powers x, x^2, ... reach the identity too soon, or haven't at the claimed order. The square
  // of the last one shows the student whether it's the identity.
  | wrong_order(powers: Powers, square: Product)
  // Two members have a product outside the set.
  | not_closed(escape: Product)
  // x*y and y*x differ.
  | not_commuting(one_way: Product, other_way: Product)
  // The group has generators that commute. `mixed` has their products, in both orders.
  | all_commuting(generated: Generation, mixed: List<(Product, Product)>)
  // One more element has some order than in the named group. The identity is shown by its square,
  // and each cycle has the powers of one such element, up to the identity.
  | too_many(named: Candidate, order: Order, square: Product, cycles: List<Powers>)

// Whether all of the counterexample is in the group's table, and it contradicts the statement.
pub spec fn Counterexample.refutes(self, claimed: Statement, world: Group) -> Bool {
  match (self, claimed) {
    (:not_identity(square), :identity(element)) =>
      square == world.product(element, element) and square.value != element
    (:wrong_order(powers, square), :order(element, order)) => {
      last = powers[powers.size - 1]
      (every index, value in powers { value == power(world, element, index + 1) })
        and square == world.product(last, last)
        and if square.value == last { powers.size < order } else { powers.size == order }
    }
    (:not_closed(escape), :subgroup(members)) => world.confirms(escape)
      and members.has(escape.left)
      and members.has(escape.right)
      and not members.has(escape.value)
    (:not_commuting(one_way, other_way), :abelian) => world.confirms(one_way)
      and other_way == world.product(one_way.right, one_way.left)
      and one_way.value != other_way.value
    else => false
  }
}

// Whether a group has the products that the student is shown.
pub spec fn Counterexample.fits(self, world: Group) -> Bool {
  match self {
    :not_identity(product) | :not_closed(product) => world.confirms(product)
    :not_commuting(one_way, other_way) => world.confirms(one_way) and world.confirms(other_way)
    :all_commuting(generated, mixed) => world.agrees_with(generated.steps)
      and every pair in mixed { world.confirms(pair.0) and world.confirms(pair.1) }
    :too_many(_, _, square, cycles) => world.confirms(square)
      and every powers in cycles { has_steps(world, powers) }
    :wrong_order(powers, square) => world.confirms(square) and has_steps(world, powers)
  }
}

spec fn has_steps(world: Group, powers: Powers) -> Bool {
  every i in 1..powers.size {
    world.confirms(Product { left: powers[i - 1], right: powers[0], value: powers[i] })
  }
}

// A student needn't take the verdict on trust: the products that are shown are in the table, and
// the statement is false in any group that has them.
pub proof fn speaks_for_itself(found: Counterexample, claimed: Statement, hidden: Group) {
  require claimed.is_about(hidden), found.refutes(claimed, hidden)
  claim found.fits(hidden)
  claim every world: Group {
    if found.fits(world) { not claimed.holds_in(world) }
  }

  if found is :wrong_order(powers, square) and claimed is :order(element, _) {
    prove every world: Group {
      if found.fits(world) { not claimed.holds_in(world) }
    } by {
      steps_give_the_power(powers, square, world, powers.size)
      theorems.cancellation(world, square.left, square.left)
    }
  }
}

proof fn steps_give_the_power(powers: Powers, square: Product, world: Group, exponent: Int) {
  require Counterexample.wrong_order(powers, square).fits(world), world.has(powers[0])
  require 1 <= exponent <= powers.size
  claim powers[exponent - 1] == power(world, powers[0], exponent)

  if exponent > 1 { steps_give_the_power(powers, square, world, exponent - 1) }
}

pub fn find(world: Group, claimed: Statement) -> Counterexample? {
  proved require claimed.is_about(world)
  claim (result is none) == claimed.holds_in(world)
  claim if result is some(found) { found.refutes(claimed, world) }

  match claimed {
    :identity(element) => against_identity(world, element)
    :order(element, order) => against_order(world, element, order)
    :subgroup(members) => against_subgroup(world, members)
    :abelian => against_abelian(world)
    :nonabelian => against_nonabelian(world)
    :group(named) => against_group(world, named)
  }
}

fn against_identity(world: Group, element: Element) -> Counterexample? {
  proved require world.has(element)
  claim (result is none) == statement.is_identity(world, element)

  if element == world.identity { none } else { :not_identity(world.product(element, element)) }
}

// However large the claimed order is, the powers stop at the true one.
fn against_order(world: Group, element: Element, order: Order) -> Counterexample? {
  proved require world.has(element)
  claim (result is none) == has_order(world, element, order)
  claim if result is some(found) { found.refutes(:order(element, order), world) }

  powers = structure.powers_up_to(world, element, order)
  last = powers[powers.size - 1]
  if powers.size == order and last == world.identity { return none }
  :wrong_order(powers, world.product(last, last))
}

fn against_subgroup(world: Group, members: Members) -> Counterexample? {
  proved require every member in members { world.has(member) }
  claim (result is none) == is_subgroup(world, members)
  claim if result is some(found) { found.refutes(:subgroup(members), world) }

  for x in members {
    for y in members {
      if not members.has(world.times(x, y)) { return :not_closed(world.product(x, y)) }
    }
  }

  proof theorems.closed_sets_are_subgroups(world, members)
  none
}

fn against_abelian(world: Group) -> Counterexample? {
  (x, y) = try structure.noncommuting_pair(world)
  :not_commuting(world.product(x, y), world.product(y, x))
}

fn against_nonabelian(world: Group) -> Counterexample? {
  if structure.noncommuting_pair(world) is not none { return none }
  generated = generation.generate(world)
  :all_commuting(generated, both_ways(world, generated.generators))
}

// Multiplies each two different elements, in both orders.
fn both_ways(world: Group, elements: [Element]) -> List<(Product, Product)> {
  var mixed = List<(Product, Product)>()
  for x in elements {
    for y in elements {
      if x < y { mixed.push((world.product(x, y), world.product(y, x))) }
    }
  }

  mixed
}

fn against_group(world: Group, named: Candidate) -> Counterexample? {
  order = try structure.surplus_order(structure.orders(world), named.group())
  allowed = structure.orders(named.group()).count(n => n == order)
  var cycles = List<Powers>()
  for element in 0..world.size {
    powers = structure.cycle(world, element)
    if powers.size == order and cycles.size <= allowed { cycles.push(powers) }
  }

  :too_many(named, order, world.product(world.identity, world.identity), cycles)
}
