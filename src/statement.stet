// What a student can claim about a group, and what it means for such a statement to be true.
import ./collection { Candidate }
import ./group { Element, Group, GroupSize, max_size }

pub type Order = Int where it >= 1
pub type Members = Set<Element> where not it.is_empty()

pub type Statement =
  | identity(element: Element)
  | order(element: Element, order: Order)
  | subgroup(members: Members)
  | abelian
  | nonabelian
  | group(named: Candidate)

// Whether the group has every element that the statement names, and the size of any group that it
// names.
pub spec fn Statement.is_about(self, world: Group) -> Bool {
  match self {
    :identity(element) | :order(element, _) => world.has(element)
    :subgroup(members) => every member in members { world.has(member) }
    :abelian | :nonabelian => true
    :group(named) => named.size() == world.size
  }
}

// Why something that a student says isn't about a group.
pub type Misfit = no_such_element(Element) | wrong_size

// It's given only the group's size, so a refusal can't give away the table.
pub fn Statement.misfit(self, size: GroupSize) -> Misfit? {
  claim every world: Group {
    if world.size == size { (result is none) == @is_about(world) }
  }

  match self {
    :identity(element) | :order(element, _) => first_outside([element], size)
    :subgroup(members) => first_outside(members.keys(), size)
    :abelian | :nonabelian => none
    :group(named) => if named.size() == size { none } else { :wrong_size }
  }
}

fn first_outside(elements: [Element], size: GroupSize) -> Misfit? {
  :no_such_element(try elements.first_where(element => element >= size))
}

// A name is proved by ruling out the other listed groups, so its evidence speaks only for those.
// The evidence for any other statement speaks for every group.
pub spec fn Statement.is_judged_in(self, world: Group) -> Bool {
  self is not :group(_) or collection.is_listed(world)
}

// These are the textbook definitions. The code takes shortcuts, which are proved against them.
pub spec fn Statement.holds_in(self, world: Group) -> Bool {
  match self {
    :identity(element) => is_identity(world, element)
    :order(element, order) => has_order(world, element, order)
    :subgroup(members) => is_subgroup(world, members)
    :abelian => is_abelian(world)
    :nonabelian => not is_abelian(world)
    :group(named) => is_isomorphic(world, named.group())
  }
}

pub spec fn is_identity(world: Group, element: Element) -> Bool {
  every x in 0..world.size {
    world.times(element, x) == x and world.times(x, element) == x
  }
}

pub spec fn has_order(world: Group, element: Element, order: Int) -> Bool {
  power(world, element, order) == world.identity
    and every exponent in 1..order { power(world, element, exponent) != world.identity }
}

pub spec fn is_subgroup(world: Group, members: Set<Element>) -> Bool {
  members.has(world.identity) and has_own_products(world, members) and every x in members {
    any y in members { world.times(x, y) == world.identity }
  }
}

pub spec fn has_own_products(world: Group, members: Set<Element>) -> Bool {
  every x in members, y in members { members.has(world.times(x, y)) }
}

pub spec fn is_abelian(world: Group) -> Bool {
  every x in 0..world.size, y in 0..world.size { world.times(x, y) == world.times(y, x) }
}

pub type Renaming = [Element; max_size]

// Whether two groups differ only in the names of their elements.
pub spec fn is_isomorphic(world: Group, other: Group) -> Bool {
  opaque

  any there: Renaming, back: Renaming {
    renames(world, other, there, back) and renames(other, world, back, there)
  }
}

// Whether `there` takes each product of one group to a product of the other, and `back` undoes it.
pub spec fn renames(world: Group, other: Group, there: Renaming, back: Renaming) -> Bool {
  world.size == other.size
    and (every x in 0..world.size { other.has(there[x]) and back[there[x]] == x })
    and every x in 0..world.size, y in 0..world.size {
      there[world.times(x, y)] == other.times(there[x], there[y])
    }
}

pub spec fn count_of_order(world: Group, order: Int) -> Int {
  range_list(0, world.size).count(x => has_order(world, x, order))
}

pub spec fn power(world: Group, element: Element, exponent: Int) -> Element {
  claim if world.has(element) { world.has(result) }

  if exponent <= 0 { return world.identity }
  world.times(power(world, element, exponent - 1), element)
}
