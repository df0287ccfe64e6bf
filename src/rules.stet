// The published checking rules of rules.txt, as definitions for proofs. They say what follows from
// what, and nothing about how to find it. The checker is proved to agree with them.
import ./deduction { Knowledge }
import ./group { Element, Product }

// Whether the knowledge has the cited products, and everything that rules 1 to 3 lead to.
pub spec fn is_complete(known: Knowledge, cited: [Product]) -> Bool {
  has_products(known, cited) and is_closed(known)
}

pub spec fn is_closed(known: Knowledge) -> Bool {
  obeys_cancellation(known) and obeys_inverses(known) and obeys_associativity(known)
}

pub spec fn has_products(known: Knowledge, cited: [Product]) -> Bool {
  every product in cited { has_product(known, product) }
}

pub spec fn has_product(known: Knowledge, product: Product) -> Bool {
  product.left < known.size
    and product.right < known.size
    and known.times(product.left, product.right) == product.value
}

// Rule 1.
pub spec fn obeys_cancellation(known: Knowledge) -> Bool {
  every x in 0..known.size, y in 0..known.size {
    (if known.times(x, y) == y or known.times(y, x) == y { known.identity == x })
      and (if known.identity == x { known.times(x, y) == y and known.times(y, x) == y })
  }
}

// Rule 2.
pub spec fn obeys_inverses(known: Knowledge) -> Bool {
  every x in 0..known.size, y in 0..known.size {
    if known.identity is some(e) and known.times(x, y) == e { known.times(y, x) == e }
  }
}

// Rule 3. The two sides are either both unknown, or known and equal.
pub spec fn obeys_associativity(known: Knowledge) -> Bool {
  every x in 0..known.size, y in 0..known.size, z in 0..known.size {
    if known.times(x, y) is some(xy) and known.times(y, z) is some(yz) {
      known.times(xy, z) == known.times(x, yz)
    }
  }
}
