// Why rules 4 to 9 are sound, and why more knowledge never spoils a proof.
part of evidence

proof fn known_closure_is_enough(known: Knowledge, members: Members) {
  require rules.proves_subgroup(known, members)
  claim every world: Group {
    if known.is_true_of(world) and Statement.subgroup(members).is_about(world) {
      is_subgroup(world, members)
    }
  } by {
    theorems.closed_sets_are_subgroups(world, members)
  }
}

// Whether the entry at each n, counting from 0, is x^n if it's known.
spec fn are_true_by_exponent(powers: [Element?], world: Group, element: Element) -> Bool {
  every exponent, value in powers { value is none or value == power(world, element, exponent) }
}

spec fn are_derived(powers: [Element?], known: Knowledge, element: Element) -> Bool {
  every exponent in 1..powers.size {
    if powers[exponent] is some(value) { rules.is_known_power(known, element, exponent, value) }
  }
}

spec fn miss_no_power(powers: [Element?], known: Knowledge, element: Element) -> Bool {
  every exponent in 1..powers.size, value: Element {
    if rules.is_known_power(known, element, exponent, value) { powers[exponent] == value }
  }
}

spec fn has_no_known_split(powers: [Element?], known: Knowledge) -> Bool {
  every i in 1..powers.size {
    if powers[i] is some(left) and powers[powers.size - i] is some(right) {
      known.times(left, right) is none
    }
  }
}

proof fn known_power_is_true(known: Knowledge, world: Group, x: Element, n: Int, value: Element) {
  require known.is_true_of(world), world.has(x), rules.is_known_power(known, x, n, value)
  decreases n
  claim value == power(world, x, n)

  if n > 1 {
    prove every i in 1..n, left: Element, right: Element {
      if rules.is_known_power(known, x, i, left)
          and rules.is_known_power(known, x, n - i, right)
          and known.times(left, right) == value {
        value == power(world, x, n)
      }
    } by {
      known_power_is_true(known, world, x, i, left)
      known_power_is_true(known, world, x, n - i, right)
      theorems.exponents_add(world, x, i, n - i)
    }
  }
}

proof fn rule_five_is_sound(known: Knowledge, world: Group, x: Element, n: Int) {
  require known.is_true_of(world), world.has(x), n >= 1, rules.proves_order(known, x, n)
  claim has_order(world, x, n)

  known_power_is_true(known, world, x, n, world.identity)

  // The smaller powers that the rule compares with the identity are the true ones too.
  prove every d in 1..n, value: Element {
    if rules.is_known_power(known, x, d, value) { value == power(world, x, d) }
  } by {
    known_power_is_true(known, world, x, d, value)  // Kept to show a reader why.
  }

  theorems.only_divisors_need_checking(world, x, n)
}

// Whether these are the orders that rule 5 proves for the elements below a limit. Knowledge that's
// true of no group could prove two orders for one element.
spec fn counts_proved_orders(orders: [Int], known: Knowledge, limit: Int) -> Bool {
  require 0 <= limit <= known.size

  orders.size <= limit and every n: Order {
    proved = range_list(0, limit).count(x => rules.proves_order(known, x, n))
    structure.tally(orders, n) <= proved and every world: Group {
      if known.is_true_of(world) { structure.tally(orders, n) == proved }
    }
  }
}

spec fn Findings.are_from(self, known: Knowledge) -> Bool {
  opaque

  counts_proved_orders(@orders, known, known.size)
    and (every n in @orders { n <= known.size })
    and @is_abelian == rules.proves_abelian(known)
    and @is_nonabelian == rules.proves_nonabelian(known)
}

// A listed group that agrees with the knowledge, however its elements are named, isn't ruled out.
proof fn true_group_is_left(known: Knowledge, world: Group, listed: Candidate) {
  require known.is_true_of(world), is_isomorphic(world, listed.group())
  claim listed.size() == known.size and not rules.rules_out(known, listed)

  isomorphism.keeps_structure(world, listed.group())
  commuting.rule_seven_is_sound(known, world)
  prove if rules.proves_nonabelian(known) { not statement.is_abelian(world) }
  prove every n: Order { rules.count_proved(known, n) <= count_of_order(world, n) } by {
    prove every x in 0..known.size {
      if rules.proves_order(known, x, n) { has_order(world, x, n) }
    } by {
      rule_five_is_sound(known, world, x, n)
    }
  }
}

proof fn rule_nine_is_sound(known: Knowledge, world: Group, named: Candidate) {
  require known.is_true_of(world), rules.proves_group(known, named)
  claim if collection.is_listed(world) { is_isomorphic(world, named.group()) }

  prove every actual: Candidate {
    if is_isomorphic(world, actual.group()) { actual == named }
  } by {
    true_group_is_left(known, world, actual)
  }
}

proof fn known_power_stays_known(
  known: Knowledge,
  more: Knowledge,
  x: Element,
  n: Int,
  value: Element,
) {
  require known.is_part_of(more), rules.is_known_power(known, x, n, value)
  decreases n
  claim rules.is_known_power(more, x, n, value)

  if n > 1 {
    prove every i in 1..n, left: Element, right: Element {
      if rules.is_known_power(known, x, i, left)
          and rules.is_known_power(known, x, n - i, right)
          and known.times(left, right) == value {
        rules.is_known_power(more, x, n, value)
      }
    } by {
      known_power_stays_known(known, more, x, i, left)
      known_power_stays_known(known, more, x, n - i, right)
    }
  }
}

proof fn order_stays_proved(known: Knowledge, more: Knowledge, x: Element, n: Order) {
  require known.is_part_of(more), rules.proves_order(known, x, n)
  claim rules.proves_order(more, x, n)

  prove every d in 1..n + 1, value: Element {
    if rules.is_known_power(known, x, d, value) { rules.is_known_power(more, x, d, value) }
  } by {
    known_power_stays_known(known, more, x, d, value)
  }
}

proof fn commuting_stays_proved(known: Knowledge, more: Knowledge) {
  require known.is_part_of(more)
  claim if rules.proves_abelian(known) { rules.proves_abelian(more) }
  claim if rules.proves_nonabelian(known) { rules.proves_nonabelian(more) }
}

proof fn group_stays_ruled_out(known: Knowledge, more: Knowledge, listed: Candidate) {
  require known.is_part_of(more), rules.rules_out(known, listed)
  claim rules.rules_out(more, listed)

  commuting_stays_proved(known, more)
  prove every n: Order { rules.count_proved(known, n) <= rules.count_proved(more, n) } by {
    prove every x in 0..known.size {
      if rules.proves_order(known, x, n) { rules.proves_order(more, x, n) }
    } by {
      order_stays_proved(known, more, x, n)
    }
  }
}

pub proof fn proof_survives_more_knowledge(known: Knowledge, more: Knowledge, claimed: Statement) {
  require known.is_part_of(more), rules.proves(known, claimed)
  claim rules.proves(more, claimed)

  match claimed {
    :identity(_) | :subgroup(_) => {}
    :order(x, n) => order_stays_proved(known, more, x, n)
    :abelian | :nonabelian => commuting_stays_proved(known, more)
    :group(_) => {
      prove every other: Candidate {
        if rules.rules_out(known, other) { rules.rules_out(more, other) }
      } by {
        group_stays_ruled_out(known, more, other)
      }
    }
  }
}

// The least complete knowledge can stand for all of them.
pub proof fn deduced_knowledge_decides(known: Knowledge, cited: [Product], claimed: Statement) {
  require rules.is_complete(known, cited)
  require every other: Knowledge {
    if other.size == known.size and rules.is_complete(other, cited) { known.is_part_of(other) }
  }

  claim rules.follows(known.size, cited, claimed) == rules.proves(known, claimed)

  prove every other: Knowledge {
    if rules.proves(known, claimed) and known.is_part_of(other) { rules.proves(other, claimed) }
  } by {
    proof_survives_more_knowledge(known, other, claimed)
  }
}

pub proof fn only_truths_follow(world: Group, cited: [Product], claimed: Statement) {
  require world.agrees_with(cited), claimed.is_about(world), claimed.is_judged_in(world)
  claim if rules.follows(world.size, cited, claimed) { claimed.holds_in(world) }

  known = deduction.whole_table(world)
  deduction.whole_table_is_complete(world, cited)
  if not rules.proves(known, claimed) { return }
  match claimed {
    :identity(_) => {}
    :order(x, n) => rule_five_is_sound(known, world, x, n)
    :subgroup(members) => known_closure_is_enough(known, members)
    :abelian => commuting.rule_seven_is_sound(known, world)
    :nonabelian => {}
    :group(named) => rule_nine_is_sound(known, world, named)
  }
}
