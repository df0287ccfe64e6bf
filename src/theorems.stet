// The facts of group theory that the grading relies on.
import ./group { Element, Group }
import ./statement { Members, has_order, has_own_products, is_subgroup, power }

// An element that leaves any one element unchanged is the identity.
pub proof fn cancellation(world: Group, x: Element, y: Element) {
  require world.has(x), world.has(y)
  claim if world.times(x, y) == y or world.times(y, x) == y { x == world.identity }
}

pub proof fn associativity(world: Group, x: Element, y: Element, z: Element) {
  require world.has(x), world.has(y), world.has(z)
  claim world.times(world.times(x, y), z) == world.times(x, world.times(y, z))
}

pub proof fn commutes_with_product(world: Group, x: Element, u: Element, v: Element) {
  require world.has(x), world.has(u), world.has(v)
  require world.times(x, u) == world.times(u, x), world.times(x, v) == world.times(v, x)
  claim world.times(x, world.times(u, v)) == world.times(world.times(u, v), x)

  associativity(world, x, u, v)  // x(uv) = (xu)v = (ux)v
  associativity(world, u, x, v)  // (ux)v = u(xv) = u(vx)
  associativity(world, u, v, x)  // u(vx) = (uv)x
}

proof fn rows_have_no_repeats(world: Group, x: Element, y: Element, z: Element) {
  require world.has(x), world.has(y), world.has(z), world.times(x, y) == world.times(x, z)
  claim y == z

  // Multiply both sides by the inverse of x.
  prove every inverse in 0..world.size {
    if world.times(inverse, x) == world.identity { y == z }
  }
}

// Multiplying a closed set by one of its members only rearranges it.
proof fn reaches_every_member(world: Group, members: Members, x: Element, target: Element) {
  require every member in members { world.has(member) }
  require has_own_products(world, members), members.has(x), members.has(target)
  claim any y in members { world.times(x, y) == target }

  prove every y in members, z in members {
    if world.times(x, y) == world.times(x, z) { y == z }
  } by {
    rows_have_no_repeats(world, x, y, z)
  }

  pigeonhole(members.keys(), y => world.times(x, y), members.keys())
}

// The finite subgroup test.
pub proof fn closed_sets_are_subgroups(world: Group, members: Members) {
  require every member in members { world.has(member) }
  require has_own_products(world, members)
  claim is_subgroup(world, members)

  // Some member leaves the first one unchanged, so it is the identity.
  first = members.keys()[0]
  reaches_every_member(world, members, first, first)
  prove every y in members {
    if world.times(first, y) == first { y == world.identity }
  } by {
    cancellation(world, y, first)
  }

  // So the identity is a member.
  prove members.has(world.identity)

  // Each member then reaches the identity, by way of its inverse.
  prove every x in members {
    any y in members { world.times(x, y) == world.identity }
  } by {
    reaches_every_member(world, members, x, world.identity)
  }
}

pub proof fn exponents_add(world: Group, x: Element, i: Int, j: Int) {
  require world.has(x), i >= 0, j >= 0
  claim world.times(power(world, x, i), power(world, x, j)) == power(world, x, i + j)

  if j > 0 {
    exponents_add(world, x, i, j - 1)
    associativity(world, power(world, x, i), power(world, x, j - 1), x)
  }
}

proof fn powers_repeat(world: Group, x: Element, period: Int, exponent: Int) {
  require world.has(x), period >= 1, exponent >= 0, power(world, x, period) == world.identity
  decreases exponent
  claim power(world, x, exponent) == power(world, x, exponent % period)

  if exponent >= period { powers_repeat(world, x, period, exponent - period) }
}

// If x^n and an earlier power x^k are both the identity, then so is x^d for a proper divisor d of
// n. This is Euclid's descent.
proof fn returns_at_a_divisor(world: Group, x: Element, n: Int, k: Int) {
  require world.has(x), 1 <= k < n
  require power(world, x, n) == world.identity, power(world, x, k) == world.identity
  decreases k
  claim any d in 1..n { n % d == 0 and power(world, x, d) == world.identity }

  if n % k != 0 {
    powers_repeat(world, x, k, n)
    returns_at_a_divisor(world, x, n, n % k)
  }
}

pub proof fn only_divisors_need_checking(world: Group, x: Element, n: Int) {
  require world.has(x), n >= 1, power(world, x, n) == world.identity
  require every d in 1..n { n % d != 0 or power(world, x, d) != world.identity }
  claim has_order(world, x, n)

  prove every k in 1..n { power(world, x, k) != world.identity } by {
    returns_at_a_divisor(world, x, n, k)
  }
}

// The powers are all different until they return to the identity, and a group has only so many
// elements.
pub proof fn powers_return_in_time(world: Group, x: Element) {
  require world.has(x)
  claim any exponent in 1..world.size + 1 { power(world, x, exponent) == world.identity }

  n = world.size + 1
  if any exponent in 1..n { power(world, x, exponent) == world.identity } { return }
  prove every j in 0..n, i in 0..j { power(world, x, i) != power(world, x, j) } by {
    exponents_add(world, x, i, j - i)
    cancellation(world, power(world, x, j - i), power(world, x, i))
  }

  pigeonhole_in_range(range_list(0, n), i => power(world, x, i), 0, world.size)
}

pub proof fn order_is_at_most_size(world: Group, x: Element, n: Int) {
  require world.has(x), n >= 1, has_order(world, x, n)
  claim n <= world.size

  powers_return_in_time(world, x)
}

// The elements below a limit that have order n.
pub spec fn of_order(world: Group, n: Int, limit: Int) -> [Element] {
  opaque

  require 0 <= limit <= world.size
  decreases limit
  claim result.size == range_list(0, limit).count(x => has_order(world, x, n))
  claim every x in result { x < limit and has_order(world, x, n) }
  claim every x in 0..limit {
    if has_order(world, x, n) { result.has(x) }
  }

  claim every i in 0..result.size, j in 0..i { result[j] < result[i] }

  if limit == 0 { return [] }
  last: Element = limit - 1
  if has_order(world, last, n) {
    of_order(world, n, last) + [last]
  } else {
    of_order(world, n, last)
  }
}
