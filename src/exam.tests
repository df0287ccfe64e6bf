import ./samples { sixes, subgroup }

// An exam on addition modulo 6, with the answers [1] 0+0 = 0 and [2] 3+3 = 0.
fn after_two_questions() -> Exam {
  var sitting = Exam(sixes())
  _ = sitting.ask(0, 0)
  _ = sitting.ask(3, 3)
  sitting
}

fn in_claim_mode() -> Exam {
  var sitting = after_two_questions()
  sitting.enter_claim_mode()
  sitting
}

test "questions come before claims" {
  var sitting = after_two_questions()
  expect sitting.defend(:identity(0), [1]) fails :still_asking
  sitting.enter_claim_mode()
  expect sitting.ask(1, 1) fails :questions_are_over
}

test "the last question begins claim mode" {
  var sitting = after_two_questions()
  for x in 0..6 { _ = sitting.ask(1, x) }

  expect sitting.defend(:identity(0), [1]) == :proved
}

test "only the answers that are cited count" {
  var sitting = in_claim_mode()
  expect sitting.defend(:order(3, 2), []) == :unproved(:identity_not_shown)
  expect sitting.defend(:order(3, 2), [1, 1]) == :unproved(:power_not_shown(3, 2))
  expect sitting.credited.is_empty()
  expect sitting.defend(:order(3, 2), [2, 1]) == :proved
}

test "a false statement is refuted whatever is cited" {
  var sitting = in_claim_mode()
  expect sitting.defend(:order(3, 4), [1, 2]) is :refuted(_)
  expect sitting.credited.is_empty()
}

test "a subgroup earns credit once, however its members are listed" {
  var sitting = in_claim_mode()
  expect sitting.defend(subgroup([0, 3]), [1, 2]) == :proved
  expect sitting.defend(subgroup([3, 0, 3]), [1, 2]) == :proved_again
  expect sitting.credited.size == 1
}

test "an answer that wasn't given can't be cited" {
  var sitting = in_claim_mode()
  number = each(0, 3, Int.min_value(), Int.max_value())
  expect sitting.defend(:identity(0), [1, number]) fails :no_such_answer(_)
}

test "a statement can't name an element that the group lacks" {
  var sitting = in_claim_mode()
  claimed = each(subgroup([0, 6]), :identity(6), :order(6, 1))
  expect sitting.defend(claimed, [1]) fails :misfit(:no_such_element(6))
}
