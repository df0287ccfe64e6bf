// Lists all that a student could truly claim about a group.
part proofs/truths

import ./collection { Candidate }
import ./group { Element, Group }
import ./isomorphism
import ./statement { Members, Order, Statement, count_of_order, is_isomorphic }
import ./structure
import ./theorems

pub spec fn is_true(claimed: Statement, world: Group) -> Bool {
  claimed.is_about(world) and claimed.holds_in(world)
}

pub spec fn are_different_truths(listed: [Statement], world: Group) -> Bool {
  listed.all_distinct(claimed => claimed) and every claimed in listed { is_true(claimed, world) }
}

pub spec fn has_every_truth(listed: [Statement], world: Group) -> Bool {
  every claimed: Statement {
    if is_true(claimed, world) { listed.has(claimed) }
  }
}

// Whether the credits are no more than the total, and reach it just if nothing is left to prove.
pub spec fn are_out_of(credited: [Statement], total: Int, world: Group) -> Bool {
  credited.size <= total and (credited.size == total) == has_every_truth(credited, world)
}

// Each true statement is worth one credit.
pub fn full_marks(world: Group) -> Int {
  claim every credited: List<Statement> {
    if collection.is_listed(world) and are_different_truths(credited, world) {
      are_out_of(credited, result, world)
    }
  }

  all = about(world)
  prove every credited: List<Statement> {
    if collection.is_listed(world) and are_different_truths(credited, world) {
      are_out_of(credited, all.size, world)
    }
  } by {
    counting_is_enough(credited, all, world)
  }

  all.size
}

// In order: the identity, each element's order, the subgroups, abelian or nonabelian, and the name.
pub fn about(world: Group) -> List<Statement> {
  claim if collection.is_listed(world) { are_different_truths(result, world) }
  claim if collection.is_listed(world) { has_every_truth(result, world) }

  orders = structure.orders(world)
  var found: List<Statement> = [:identity(world.identity)]
  found += List.filled_by(world.size, element => Statement.order(element, orders[element]))
  found += subgroups(world)
  found.push(if structure.noncommuting_pair(world) is none { :abelian } else { :nonabelian })
  if find_name(world, orders) is some(named) { found.push(:group(named)) }

  found
}

fn find_name(world: Group, orders: [Int]) -> Candidate? {
  proved require every n in orders { n <= world.size }
  proved require every n: Order { structure.tally(orders, n) == count_of_order(world, n) }

  claim if collection.is_listed(world) {
    every named: Candidate { (result == named) == is_true(:group(named), world) }
  }

  candidates = collection.candidates(world.size)
  for at, named in candidates {
    invariant every earlier in candidates[..at] { not is_isomorphic(world, earlier.group()) }

    surplus = structure.surplus_order(orders, named.group())
    prove if is_isomorphic(world, named.group()) { surplus is none } by {
      isomorphism.keeps_structure(world, named.group())
    }

    if surplus is none {
      prove if collection.is_listed(world) { is_isomorphic(world, named.group()) } by {
        collection.orders_name_the_group(world, named)
      }

      prove every other: Candidate {
        if collection.is_listed(world) and is_isomorphic(world, other.group()) { other == named }
      } by {
        collection.has_one_name(world, other, named)
      }

      return named
    }
  }

  none
}

// A shutdown makes every student's report at once, so this builds no set for the thousands of
// subsets that aren't subgroups.
fn subgroups(world: Group) -> List<Statement> {
  claim are_different_truths(result, world) and every claimed in result { claimed is :subgroup(_) }
  claim every members: Members {
    if is_true(:subgroup(members), world) { result.has(:subgroup(members)) }
  } by {
    every_set_has_bits(members, world)
  }

  var found = List<Statement>()
  for subset in 0..(1 << world.size) {
    invariant are_different_truths(found, world)
    invariant every claimed in found { claimed is :subgroup(members) and bits_of(members) < subset }
    invariant every members: Members {
      if is_true(:subgroup(members), world) and bits_of(members) < subset {
        found.has(:subgroup(members))
      }
    }

    is_subgroup = includes(subset, world.identity) and includes_own_products(world, subset)
    prove every other: Members {
      if bits_of(other) == subset and is_true(:subgroup(other), world) { is_subgroup }
    } by {
      bits_are_members(other)
    }

    if is_subgroup {
      members = members_of(world, subset)
      proof bits_are_unique(members, subset)
      proof theorems.closed_sets_are_subgroups(world, members)
      prove every other: Members { (bits_of(other) == subset) == (other == members) } by {
        same_bits_same_set(other, members)
      }

      found.push(:subgroup(members))
    }
  }

  found
}

fn members_of(world: Group, subset: SubsetBits) -> Set<Element> {
  proved require subset < (1 << world.size)
  claim every x: Element { result.has(x) == includes(subset, x) }
  claim every x in result { world.has(x) }

  elements = List.filled_by(world.size, element => Element(element))
  Set.of(elements.filter(element => includes(subset, element)))
}

fn includes_own_products(world: Group, subset: SubsetBits) -> Bool {
  claim result == every x in 0..world.size, y in 0..world.size {
    if includes(subset, x) and includes(subset, y) { includes(subset, world.times(x, y)) }
  }

  for x in 0..world.size {
    if not includes(subset, x) { continue }
    for y in 0..world.size {
      if includes(subset, y) and not includes(subset, world.times(x, y)) { return false }
    }
  }

  true
}

// A subset has a bit for each element.
type SubsetBits = Int where 0 <= it < (1 << group.max_size)

fn includes(subset: SubsetBits, element: Element) -> Bool { ((subset >> element) & 1) == 1 }
