// Each group has its full marks, which a student can reach.
import server/scenarios
import ../collection
import ../known_groups { KnownGroup }
import ../main { with_group, with_seed }
import ../truths
import ./students { ask_all, ask_and_claim, last_line, receive, say, typed }

test "the total is out of the hidden group's full marks" with scenarios {
  hidden = each(known_groups.all)
  expect collection.draw(hidden.seed).name == hidden.name
  with_seed(hidden.seed, () => {
    expect say("ann", "reveal").ends_with("\nbye: you earned 0 of {hidden.full_marks} credits")
  })
}

test "a student who proves every true claim has full marks, and the exam goes on" with scenarios {
  with_group("C4", () => {
    so_far = """
        [1] b*b = a
        [2] a*b = d
        [3] d*b = c
        [4] a*a = c
        [5] c*c = c
        [6] d*d = a
        You proved that c is the identity.
      """
    _ = say("ann", "ask b b\nask a b\nask d b\nask a a\nask c c\nask d d\nidentity c by 5")
    expect say("ann", "status") == "{so_far}\n  You have 1 of 10 credits.\nok: 0 questions left"

    orders: List<Text> = ["order a 2", "order b 4", "order c 1", "order d 4"]
    others: List<Text> = ["subgroup c", "subgroup a c", "subgroup a b c d", "abelian", "group C4"]
    for statement in orders + others { _ = say("ann", "{statement} by 1 2 3 4 5 6") }

    expect say("ann", "status") == """
      {so_far}
        You proved that a has order 2.
        You proved that b has order 4.
        You proved that c has order 1.
        You proved that d has order 4.
        You proved that \{c} is a subgroup.
        You proved that \{a, c} is a subgroup.
        You proved that \{a, b, c, d} is a subgroup.
        You proved that the group is abelian.
        You proved that the group is C4.
        You have 10 of 10 credits.
      ok: 0 questions left
      """
    expect say("ann", "quit").ends_with(" is C4.\nbye: you earned 10 of 10 credits")
  })
}

// Makes every true claim about the hidden group, citing all the answers, and returns the verdicts.
fn claim_everything(student: Str, hidden: KnownGroup, answers: Int) -> List<Text> {
  citations = List.filled_by(answers, i => "{i + 1}").join(" ")
  claims = truths.about(collection.draw(hidden.seed).group)
  claims.map(claimed => say(student, "{typed(claimed)} by {citations}"))
}

test "eleven questions earn full marks in C2 x C2 x C2" with scenarios {
  with_group("C2 x C2 x C2", () => {
    expect receive("ann").ends_with("\nready: 11 questions about a b c d f g h j\n")
    ask_all("ann", "aa hh bb ab jj cc ac gg bc")
    expect say("ann", "ask d d") == "answer: [10] d*d = h (1 question left)"
    expect say("ann", "ask j c") == "answer: [11] j*c = f (0 questions left, so claim mode begins)"
    expect say("ann", "ask a d") == "error: the questions are over"

    verdicts = claim_everything("ann", known_groups.named("C2 x C2 x C2"), answers: 11)
    expect verdicts.count(verdict => verdict.ends_with(" (1 credit)")) == 27
    expect verdicts.has(`proved: {a, b, c, d, f, g, h, j} is a subgroup (1 credit)`)
    expect say("ann", "reveal").ends_with("\nbye: you earned 27 of 27 credits")
  })
}

test "whichever group is hidden, some choice of questions earns full marks" with scenarios {
  hidden = each(known_groups.all)
  with_seed(hidden.seed, () => {
    ask_and_claim("ann", hidden.best_questions)
    _ = claim_everything("ann", hidden, answers: hidden.best_questions.words().count())
    expect last_line(say("ann", "reveal"))
      == "bye: you earned {hidden.full_marks} of {hidden.full_marks} credits"
  })
}
