// Why counting orders is enough to tell which listed group a table is.
part of collection

type Comparison { has_passed: Bool }
  claim if @has_passed {
    every actual: Candidate, named: Candidate { is_told_apart(actual, named) }
  }

// The build compares each two listed groups.
const comparison: Comparison = compare()

fn compare() -> Comparison { Comparison { has_passed: tell_apart() } }

proof fn Comparison.covers(self, actual: Candidate, named: Candidate) {
  require @has_passed
  claim is_told_apart(actual, named)
}

fn tell_apart() -> Bool {
  claim if result {
    every actual: Candidate, named: Candidate { is_told_apart(actual, named) }
  }

  for i in 0..all.size {
    invariant every actual: Candidate, named: Candidate {
      if actual.position < i { is_told_apart(actual, named) }
    }

    for j in 0..all.size {
      invariant every actual: Candidate, named: Candidate {
        if actual.position == i and named.position < j { is_told_apart(actual, named) }
      }

      if are_confusable(Candidate { position: i }, Candidate { position: j }) { return false }
    }
  }

  true
}

// Whether counting orders would let the actual group pass for a different one of its size.
fn are_confusable(actual: Candidate, named: Candidate) -> Bool {
  claim result or is_told_apart(actual, named)

  actual != named
    and actual.size() == named.size()
    and structure.surplus_order(structure.orders(actual.group()), named.group()) is none
}

spec fn is_told_apart(actual: Candidate, named: Candidate) -> Bool {
  opaque

  if actual != named and actual.size() == named.size() {
    any n: Order {
      count_of_order(actual.group(), n) > count_of_order(named.group(), n)
    }
  }
}

pub proof fn orders_name_the_group(world: Group, named: Candidate) {
  require is_listed(world), world.size == named.size()
  require every n: Order { count_of_order(world, n) <= count_of_order(named.group(), n) }
  claim is_isomorphic(world, named.group())

  prove every actual: Candidate {
    if is_isomorphic(world, actual.group()) { actual == named }
  } by {
    isomorphism.keeps_structure(world, actual.group())
    comparison.covers(actual, named)
  }
}

// No table is two of the listed groups.
pub proof fn has_one_name(world: Group, actual: Candidate, named: Candidate) {
  require is_isomorphic(world, actual.group()), is_isomorphic(world, named.group())
  claim actual == named

  isomorphism.keeps_structure(world, actual.group())
  isomorphism.keeps_structure(world, named.group())
  comparison.covers(actual, named)
}
