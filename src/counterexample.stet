// Decides whether a statement is true of a group, and finds the products that refute it if not.
part proofs/counterexample

import ./collection { Candidate }
import ./commuting { Pairs }
import ./deduction { Knowledge }
import ./evidence
import ./generation { Generation }
import ./group { Element, Group, Product }
import ./isomorphism
import ./rules
import ./statement {
  Members, Order, Statement, count_of_order, has_order, is_abelian, is_isomorphic, is_subgroup,
  power,
}
import ./structure { Powers }
import ./theorems

pub type Counterexample =
  // The element isn't its own square, as the identity would be.
  | not_identity(square: Product)
  // The powers x, x^2, ... reach the identity too soon, or haven't at the claimed order. The square
  // of the last one shows the student whether it's the identity.
  | wrong_order(powers: Powers, square: Product)
  // Two members have a product outside the set.
  | not_closed(escape: Product)
  // x*y and y*x differ.
  | not_commuting(one_way: Product, other_way: Product)
  // The group has generators that commute. `mixed` has their products, in both orders.
  | all_commuting(generated: Generation, mixed: List<(Product, Product)>)
  // One more element has some order than in the named group. The identity is shown by its square,
  // and each cycle has the powers of one such element, up to the identity.
  | too_many(named: Candidate, order: Order, square: Product, cycles: List<Powers>)

// Whether all of the counterexample is in the group's table, and it contradicts the statement.
pub spec fn Counterexample.refutes(self, claimed: Statement, world: Group) -> Bool {
  match (self, claimed) {
    (:not_identity(square), :identity(element)) =>
      square == world.product(element, element) and square.value != element
    (:wrong_order(powers, square), :order(element, order)) => {
      last = powers[powers.size - 1]
      (every index, value in powers { value == power(world, element, index + 1) })
        and square == world.product(last, last)
        and if square.value == last { powers.size < order } else { powers.size == order }
    }
    (:not_closed(escape), :subgroup(members)) => world.confirms(escape)
      and members.has(escape.left)
      and members.has(escape.right)
      and not members.has(escape.value)
    (:not_commuting(one_way, other_way), :abelian) => world.confirms(one_way)
      and other_way == world.product(one_way.right, one_way.left)
      and one_way.value != other_way.value
    (:all_commuting(generated, mixed), :nonabelian) => {
      shown = all_products(generated, mixed)
      world.agrees_with(shown) and rules.follows(world.size, shown, :abelian)
    }
    (:too_many(named, order, square, cycles), :group(wanted)) => named == wanted
      and square == world.product(world.identity, world.identity)
      and cycles.size == count_of_order(named.group(), order) + 1
      and are_cycles(cycles, world, order)
    else => false
  }
}

// Whether these are the powers of different elements, which all have this order.
spec fn are_cycles(cycles: [Powers], world: Group, order: Int) -> Bool {
  (every i in 0..cycles.size, j in 0..i { cycles[j][0] < cycles[i][0] })
    and every powers in cycles { is_cycle(powers, world, order) }
}

spec fn is_cycle(powers: Powers, world: Group, order: Int) -> Bool {
  world.has(powers[0])
    and powers.size == order
    and structure.are_powers(powers, world, powers[0])
    and has_order(world, powers[0], order)
}

// Whether a group has the products that the student is shown.
pub spec fn Counterexample.fits(self, world: Group) -> Bool {
  match self {
    :not_identity(product) | :not_closed(product) => world.confirms(product)
    :not_commuting(one_way, other_way) => world.confirms(one_way) and world.confirms(other_way)
    :all_commuting(generated, mixed) => world.agrees_with(all_products(generated, mixed))
    :too_many(_, _, square, cycles) => world.confirms(square)
      and every powers in cycles { has_steps(world, powers) }
    :wrong_order(powers, square) => world.confirms(square) and has_steps(world, powers)
  }
}

spec fn all_products(generated: Generation, mixed: [(Product, Product)]) -> [Product] {
  generated.steps + mixed.map(pair => pair.0) + mixed.map(pair => pair.1)
}

spec fn has_steps(world: Group, powers: Powers) -> Bool {
  every i in 1..powers.size {
    world.confirms(Product { left: powers[i - 1], right: powers[0], value: powers[i] })
  }
}

// A student needn't take the verdict on trust: the products that are shown are in the table, and
// the statement is false in any group that has them. For `nonabelian` the group has to be of this
// size, since any group is part of a larger one that's nonabelian.
pub proof fn speaks_for_itself(found: Counterexample, claimed: Statement, hidden: Group) {
  require claimed.is_about(hidden), found.refutes(claimed, hidden)
  claim found.fits(hidden)
  claim every world: Group {
    if found.fits(world) and (claimed is not :nonabelian or world.size == hidden.size) {
      not claimed.holds_in(world)
    }
  }

  if found is :all_commuting(generated, mixed) {
    prove every world: Group {
      if found.fits(world) and world.size == hidden.size { is_abelian(world) }
    } by {
      evidence.only_truths_follow(world, all_products(generated, mixed), :abelian)
    }
  }

  if found is :too_many(named, order, _, cycles) {
    prove every powers in cycles { has_steps(hidden, powers) } by {
      cycle_has_steps(powers, hidden, order)
    }

    prove every world: Group {
      if found.fits(world) { not is_isomorphic(world, named.group()) }
    } by {
      theorems.cancellation(world, hidden.identity, hidden.identity)
      cycles_are_counted(cycles, hidden, world, order)
      if is_isomorphic(world, named.group()) { isomorphism.keeps_structure(world, named.group()) }
    }
  }

  if found is :wrong_order(powers, square) and claimed is :order(element, _) {
    prove every world: Group {
      if found.fits(world) { not claimed.holds_in(world) }
    } by {
      steps_give_the_power(powers, world, powers.size)
      theorems.cancellation(world, square.left, square.left)
    }
  }
}

proof fn steps_give_the_power(powers: Powers, world: Group, exponent: Int) {
  require has_steps(world, powers), world.has(powers[0])
  require 1 <= exponent <= powers.size
  claim powers[exponent - 1] == power(world, powers[0], exponent)

  if exponent > 1 { steps_give_the_power(powers, world, exponent - 1) }
}

pub fn find(world: Group, claimed: Statement) -> Counterexample? {
  proved require claimed.is_about(world) and claimed.is_judged_in(world)
  claim (result is none) == claimed.holds_in(world)
  claim if result is some(found) { found.refutes(claimed, world) }

  match claimed {
    :identity(element) => against_identity(world, element)
    :order(element, order) => against_order(world, element, order)
    :subgroup(members) => against_subgroup(world, members)
    :abelian => against_abelian(world)
    :nonabelian => against_nonabelian(world)
    :group(named) => against_group(world, named)
  }
}

fn against_identity(world: Group, element: Element) -> Counterexample? {
  proved require world.has(element)
  claim (result is none) == statement.is_identity(world, element)

  if element == world.identity { none } else { :not_identity(world.product(element, element)) }
}

// However large the claimed order is, the powers stop at the true one.
fn against_order(world: Group, element: Element, order: Order) -> Counterexample? {
  proved require world.has(element)
  claim (result is none) == has_order(world, element, order)
  claim if result is some(found) { found.refutes(:order(element, order), world) }

  powers = structure.powers_up_to(world, element, order)
  last = powers[powers.size - 1]
  if powers.size == order and last == world.identity { return none }
  :wrong_order(powers, world.product(last, last))
}

fn against_subgroup(world: Group, members: Members) -> Counterexample? {
  proved require every member in members { world.has(member) }
  claim (result is none) == is_subgroup(world, members)
  claim if result is some(found) { found.refutes(:subgroup(members), world) }

  for x in members {
    for y in members {
      if not members.has(world.times(x, y)) { return :not_closed(world.product(x, y)) }
    }
  }

  proof theorems.closed_sets_are_subgroups(world, members)
  none
}

fn against_abelian(world: Group) -> Counterexample? {
  claim (result is none) == is_abelian(world)
  claim if result is some(found) { found.refutes(:abelian, world) }

  (x, y) = try structure.noncommuting_pair(world)
  :not_commuting(world.product(x, y), world.product(y, x))
}

fn against_nonabelian(world: Group) -> Counterexample? {
  claim (result is none) == not is_abelian(world)
  claim if result is some(found) { found.refutes(:nonabelian, world) }

  if structure.noncommuting_pair(world) is not none { return none }
  generated = generation.generate(world)
  mixed = both_ways(world, generated.generators)
  proof commuting_generators_are_enough(world, generated, mixed)
  :all_commuting(generated, mixed)
}

// Multiplies each two different elements, in both orders.
fn both_ways(world: Group, elements: [Element]) -> List<(Product, Product)> {
  proved require every x in elements { world.has(x) }
  claim every pair in result { world.confirms(pair.0) and world.confirms(pair.1) }
  claim every x in elements, y in elements { has_both_ways(result, world, x, y) }

  var mixed = List<(Product, Product)>()
  for x in elements {
    for y in elements {
      if x < y { mixed.push((world.product(x, y), world.product(y, x))) }
    }
  }

  mixed
}

fn against_group(world: Group, named: Candidate) -> Counterexample? {
  proved require collection.is_listed(world) and named.size() == world.size
  claim if result is none { is_isomorphic(world, named.group()) } by {
    collection.orders_name_the_group(world, named)
  }

  claim if is_isomorphic(world, named.group()) { result is none } by {
    isomorphism.keeps_structure(world, named.group())
  }

  claim if result is some(found) { found.refutes(:group(named), world) }

  order = try structure.surplus_order(structure.orders(world), named.group())
  allowed = structure.tally(structure.orders(named.group()), order)
  var cycles = List<Powers>()
  for element in 0..world.size {
    invariant are_cycles(cycles, world, order) and every cycle in cycles { cycle[0] < element }
    invariant cycles.size
      == min(allowed + 1, range_list(0, element).count(x => has_order(world, x, order)))

    powers = structure.cycle(world, element)
    if powers.size == order and cycles.size <= allowed { cycles.push(powers) }
  }

  :too_many(named, order, world.product(world.identity, world.identity), cycles)
}
