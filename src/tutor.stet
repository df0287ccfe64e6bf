// Works out the reply to each of a student's lines. It never touches a socket.
import ./commands
import ./exam { Exam }
import ./replies

// What the connection does after a line.
pub type Next = reply(Text) | end_exam

// Runs one line against the exam.
pub fn respond(edit sitting: Exam, line: [u8]) -> Next fails nothing uses nothing {
  // No line can lose a student's exam.
  claim never panics
  claim terminates
  claim sitting.table() == old sitting.table()
  claim (result is :end_exam) == (commands.parse(line) returns :reveal)

  // Questions are spent, and credits are earned, only on the student's own word.
  claim sitting.questions_left() == old sitting.questions_left()
    or commands.parse(line) returns :ask(_, _) | :enter_claim_mode
  claim sitting.credited == old sitting.credited
    or (commands.parse(line) returns :defend(claimed, _)
      and sitting.credited == old sitting.credited + [claimed])

  // A question costs no more than the answer that it adds, and only `claim` gives up the rest.
  claim if commands.parse(line) returns :enter_claim_mode {
    sitting.is_in_claim_mode()
  } else {
    sitting.answers.size <= old sitting.answers.size + 1
      and sitting.questions_left() + sitting.answers.size
        == old sitting.questions_left() + old sitting.answers.size
  }

  // Replies depend only on the exam and the line, so `status` changes no other reply.
  claim if commands.parse(line) returns :status {
    identical(sitting, old sitting) and result == :reply(replies.status(sitting.standing()))
  }

  // A question or a claim reaches the exam as it was read, and the reply words the exam's answer.
  claim if commands.parse(line) returns :ask(left, right) { Exam.ask(_, left, right) called }
  claim if commands.parse(line) returns :defend(claimed, citations) {
    Exam.defend(_, claimed, citations) called
  }

  claim every Exam.ask(_, _, _) returned given {
    result == :reply(replies.answer(given, sitting.questions_left()))
  }

  claim every Exam.defend(_, claimed, _) returned given {
    result == :reply(replies.verdict(claimed, given))
  }

  run_command(edit sitting, commands.parse(line)) catch e {
    match e {
      commands.SyntaxError(error) => :reply(replies.syntax_error(error))
      exam.Refusal(reason) => :reply(replies.refusal(reason))
    }
  }
}

fn run_command(edit sitting: Exam, command: commands.Command) -> Next {
  match command {
    :ask(left, right) => {
      answer = sitting.ask(left, right)
      :reply(replies.answer(answer, sitting.questions_left()))
    }
    :enter_claim_mode => {
      sitting.enter_claim_mode()
      :reply(replies.claim_mode)
    }
    :defend(claimed, citations) =>
      :reply(replies.verdict(claimed, sitting.defend(claimed, citations)))
    :status => :reply(replies.status(sitting.standing()))
    :groups => :reply(replies.groups(sitting.group_size()))
    :rules => :reply(replies.rules())
    :help => :reply(replies.help)
    :reveal => :end_exam
  }
}
