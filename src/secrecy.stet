// Proves that a student learns nothing of the table but its size and the products that they ask
// for, until a claim of theirs is graded or the exam ends. The one exception is that in claim mode,
// `status` shows full marks. Nothing calls this code.
import ./commands { Command }
import ./exam { Exam }
import ./replies
import ./truths
import ./tutor

// Whether two exams have gone the same way so far. Their tables may differ in any other product.
spec fn look_alike(first: Exam, second: Exam) -> Bool {
  first.table().size == second.table().size
    and first.answers == second.answers
    and first.questions_left() == second.questions_left()
}

// Whether a student may tell the two tables apart by this command, which has to be a claim that's
// graded, a question that they answer differently, or a `status` in claim mode whose marks differ.
spec fn may_tell_apart(first: Exam, second: Exam, command: Command?) -> Bool {
  if first.questions_left() == 0 and command is some(:status) {
    not identical(first.credited, second.credited)
      or truths.full_marks(first.table()) != truths.full_marks(second.table())
  } else if first.questions_left() == 0 {
    command is some(:defend(claimed, citations))
      and claimed.is_about(first.table())
      and first.can_cite(citations)
  } else {
    command is some(:ask(left, right))
      and first.table().has(left)
      and first.table().has(right)
      and first.table().times(left, right) != second.table().times(left, right)
  }
}

pub proof fn greeting_keeps_the_secret(first: Exam, second: Exam) {
  require look_alike(first, second)
  claim replies.greeting(first) == replies.greeting(second)
}

// A line that may not tell them apart gets the same reply from both, even if that's an error. They
// still look alike afterward, so this holds for a whole conversation.
pub fn reply_keeps_the_secret(edit first: Exam, edit second: Exam, line: [u8]) -> ProofOnly<Bool>
    fails nothing {
  claim result

  command: Command? = commands.parse(line) catch _ { none }
  spec must_agree = look_alike(first, second) and not may_tell_apart(first, second, command)
  first_reply = tutor.respond(edit first, line)
  second_reply = tutor.respond(edit second, line)
  spec agree = first_reply == second_reply and look_alike(first, second)

  // Each kind of line is a case of its own.
  prove if must_agree and command is none { agree }
  prove if must_agree and command is some(:help | :rules | :reveal | :enter_claim_mode) { agree }
  prove if must_agree and command is some(:groups) { agree }
  prove if must_agree and command is some(:status) { agree }
  prove if must_agree and command is some(:defend(_, _)) { look_alike(first, second) }
  prove if must_agree and command is some(:defend(_, _)) { first_reply == second_reply }
  prove if must_agree and command is some(:ask(_, _)) { look_alike(first, second) }
  prove if must_agree and command is some(:ask(_, _)) { first_reply == second_reply }
  proof_only(not must_agree or agree)
}
