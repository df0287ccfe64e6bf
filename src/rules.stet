// The published checking rules of rules.txt, as definitions for proofs. They say what follows from
// what, and nothing about how to find it. The checker is proved to agree with them.
import ./collection { Candidate }
import ./commuting { Pairs }
import ./deduction { Knowledge }
import ./group { Element, Group, Product }
import ./statement { Order, Statement, count_of_order, is_abelian }

// Whether the rules lead from the cited products to the statement. What they lead to is what every
// complete knowledge has.
pub spec fn follows(size: Int, cited: [Product], claimed: Statement) -> Bool {
  every known: Knowledge {
    if known.size == size and is_complete(known, cited) { proves(known, claimed) }
  }
}

// Whether the knowledge has the cited products, and everything that rules 1 to 3 lead to.
pub spec fn is_complete(known: Knowledge, cited: [Product]) -> Bool {
  has_products(known, cited) and obeys_product_rules(known)
}

pub spec fn obeys_product_rules(known: Knowledge) -> Bool {
  obeys_cancellation(known) and obeys_inverses(known) and obeys_associativity(known)
}

pub spec fn has_products(known: Knowledge, cited: [Product]) -> Bool {
  every product in cited { has_product(known, product) }
}

pub spec fn has_product(known: Knowledge, product: Product) -> Bool {
  product.left < known.size
    and product.right < known.size
    and known.times(product.left, product.right) == product.value
}

// Rule 1.
pub spec fn obeys_cancellation(known: Knowledge) -> Bool {
  every x in 0..known.size, y in 0..known.size {
    (if known.times(x, y) == y or known.times(y, x) == y { known.identity == x })
      and (if known.identity == x { known.times(x, y) == y and known.times(y, x) == y })
  }
}

// Rule 2.
pub spec fn obeys_inverses(known: Knowledge) -> Bool {
  every x in 0..known.size, y in 0..known.size {
    if known.identity is some(e) and known.times(x, y) == e { known.times(y, x) == e }
  }
}

// Rule 3. The two sides are either both unknown, or known and equal.
pub spec fn obeys_associativity(known: Knowledge) -> Bool {
  every x in 0..known.size, y in 0..known.size, z in 0..known.size {
    if known.times(x, y) is some(xy) and known.times(y, z) is some(yz) {
      known.times(xy, z) == known.times(x, yz)
    }
  }
}

// Rules 4 to 9.
pub spec fn proves(known: Knowledge, claimed: Statement) -> Bool {
  match claimed {
    :identity(x) => known.identity == x
    :order(x, n) => proves_order(known, x, n)
    :subgroup(members) => proves_subgroup(known, members)
    :abelian => proves_abelian(known)
    :nonabelian => proves_nonabelian(known)
    :group(named) => proves_group(known, named)
  }
}

pub spec fn proves_order(known: Knowledge, x: Element, n: Int) -> Bool {
  e = known.identity else return false
  is_known_power(known, x, n, e) and every d in 1..n {
    if n % d == 0 {
      any value: Element { is_known_power(known, x, d, value) and value != e }
    }
  }
}

// Whether x^n is known to be this value.
pub spec fn is_known_power(known: Knowledge, x: Element, n: Int, value: Element) -> Bool {
  decreases max(n, 0)

  if n <= 1 { return n == 1 and value == x }
  any i in 1..n, left: Element, right: Element {
    is_known_power(known, x, i, left)
      and is_known_power(known, x, n - i, right)
      and known.times(left, right) == value
  }
}

pub spec fn proves_subgroup(known: Knowledge, members: Set<Element>) -> Bool {
  every x in members, y in members { known.times(x, y) is some(value) and members.has(value) }
}

// The pairs that are shown to commute are those that every relation which obeys rule 7 has.
pub spec fn proves_abelian(known: Knowledge) -> Bool {
  every shown: Pairs {
    if obeys_commuting(known, shown) {
      every x in 0..known.size, y in 0..known.size { shown[x][y] }
    }
  }
}

pub spec fn obeys_commuting(known: Knowledge, shown: Pairs) -> Bool {
  (every x in 0..known.size, y in 0..known.size {
    if x == y or shown[y][x] or (known.times(x, y) is some(xy) and known.times(y, x) == xy) {
      shown[x][y]
    }
  })
    and every x in 0..known.size, y in 0..known.size, u in 0..known.size, v in 0..known.size {
      if known.times(u, v) == y and shown[x][u] and shown[x][v] { shown[x][y] }
    }
}

pub spec fn proves_nonabelian(known: Knowledge) -> Bool {
  any x in 0..known.size, y in 0..known.size {
    known.times(x, y) is some(xy) and known.times(y, x) is some(yx) and xy != yx
  }
}

pub spec fn proves_group(known: Knowledge, named: Candidate) -> Bool {
  opaque

  every other: Candidate {
    if other != named and other.size() == known.size { rules_out(known, other) }
  }
}

pub spec fn rules_out(known: Knowledge, other: Candidate) -> Bool {
  opaque

  (any n: Order { count_proved(known, n) > other.count_of_order(n) })
    or (not is_abelian(other.group()) and proves_abelian(known))
    or (is_abelian(other.group()) and proves_nonabelian(known))
}

// How many elements rule 5 proves to have this order.
pub spec fn count_proved(known: Knowledge, n: Int) -> Int {
  range_list(0, known.size).count(x => proves_order(known, x, n))
}
