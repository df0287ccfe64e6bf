// Why two groups that differ only in their names have the same orders, and are abelian together.
import ./group { Element, Group }
import ./statement {
  Renaming, count_of_order, has_order, is_abelian, is_isomorphic, power, renames,
}
import ./theorems

pub proof fn keeps_structure(world: Group, other: Group) {
  require is_isomorphic(world, other)
  claim are_alike(world, other)

  prove every there: Renaming, back: Renaming {
    if renames(world, other, there, back) and renames(other, world, back, there) {
      are_alike(world, other)
    }
  } by {
    renaming_keeps_commuting(world, other, there, back)
    renaming_keeps_commuting(other, world, back, there)  // And the other way round.
    prove every n: Int { count_of_order(world, n) == count_of_order(other, n) } by {
      renaming_keeps_orders(world, other, there, back, n)
      renaming_keeps_orders(other, world, back, there, n)  // So neither count is the larger.
    }
  }
}

pub spec fn are_alike(world: Group, other: Group) -> Bool {
  world.size == other.size
    and is_abelian(world) == is_abelian(other)
    and every n: Int { count_of_order(world, n) == count_of_order(other, n) }
}

proof fn renaming_keeps_commuting(world: Group, other: Group, there: Renaming, back: Renaming) {
  require renames(world, other, there, back)
  claim if is_abelian(other) { is_abelian(world) }
}

proof fn renaming_keeps_powers(
  world: Group,
  other: Group,
  there: Renaming,
  back: Renaming,
  x: Element,
  n: Int,
) {
  require renames(world, other, there, back), world.has(x)
  decreases max(n, 0)
  claim there[power(world, x, n)] == power(other, there[x], n)
  claim (power(world, x, n) == world.identity) == (power(other, there[x], n) == other.identity)

  e = there[world.identity]
  theorems.cancellation(other, e, e)
  if n > 0 { renaming_keeps_powers(world, other, there, back, x, n - 1) }
}

proof fn renaming_keeps_orders(
  world: Group,
  other: Group,
  there: Renaming,
  back: Renaming,
  n: Int,
) {
  require renames(world, other, there, back)
  claim count_of_order(world, n) <= count_of_order(other, n)

  prove every x in 0..world.size {
    if has_order(world, x, n) { has_order(other, there[x], n) }
  } by {
    renaming_keeps_powers(world, other, there, back, x, n)
    prove every k in 1..n { power(other, there[x], k) != other.identity } by {
      renaming_keeps_powers(world, other, there, back, x, k)
    }
  }

  pigeonhole(
    theorems.of_order(world, n, world.size),
    x => there[x],
    theorems.of_order(other, n, other.size),
  )
}
