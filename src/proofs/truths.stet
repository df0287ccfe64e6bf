// Why trying every pattern of bits finds each subgroup once, and why counting credits is enough.
part of truths

proof fn counting_is_enough(credited: [Statement], all: [Statement], world: Group) {
  require are_different_truths(credited, world)
  require are_different_truths(all, world), has_every_truth(all, world)
  claim are_out_of(credited, all.size, world)

  pigeonhole(credited, claimed => claimed, all)
  if has_every_truth(credited, world) { pigeonhole(all, claimed => claimed, credited) }
}

spec fn bits_of(members: Set<Element>) -> SubsetBits {
  opaque

  bits_below(members, group.max_size)
}

spec fn bits_below(members: Set<Element>, limit: Int) -> SubsetBits {
  require 0 <= limit <= group.max_size
  decreases limit

  if limit == 0 { return 0 }
  lower = bits_below(members, limit - 1)
  if members.has(limit - 1) { with_bit(lower, limit - 1) } else { lower }
}

spec fn with_bit(subset: SubsetBits, element: Element) -> SubsetBits {
  opaque

  claim every x in 0..group.max_size {
    includes(result, x) == (x == element or includes(subset, x))
  }

  subset | (1 << element)
}

proof fn bits_are_members(members: Set<Element>) {
  claim every x: Element { includes(bits_of(members), x) == members.has(x) }
}

proof fn same_bits_same_subset(first: SubsetBits, second: SubsetBits) {
  require every x in 0..group.max_size { includes(first, x) == includes(second, x) }
  claim first == second by bits
}

proof fn bits_are_unique(members: Set<Element>, subset: SubsetBits) {
  require every x: Element { members.has(x) == includes(subset, x) }
  claim bits_of(members) == subset

  bits_are_members(members)
}

proof fn same_bits_same_set(first: Set<Element>, second: Set<Element>) {
  claim (bits_of(first) == bits_of(second)) == (first == second)

  bits_are_members(first)
  bits_are_members(second)
  if first == second { same_bits_same_subset(bits_of(first), bits_of(second)) }
  if bits_of(first) == bits_of(second) {
    pigeonhole(first.keys(), x => x, second.keys())
    pigeonhole(second.keys(), x => x, first.keys())
  }
}

proof fn every_set_has_bits(members: Set<Element>, world: Group) {
  require every x in members { world.has(x) }
  claim bits_of(members) < (1 << world.size)
}
