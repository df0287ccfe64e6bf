// `status` shows where a student stands, and changes nothing.
import random
import tasks
import server/scenarios
import ../main { with_d3, with_group }
import ./students { ask_and_claim, pipe_in, receive, say, untidy_exam }

test "status lists each answer once, and only the claims that earned a credit" with scenarios {
  with_d3(() => {
    ask_and_claim("ann", "bb fa bb")
    _ = say("ann", "order b 2 by 1 2\nidentity f by 2\nidentity f by 1 2")
    _ = say("ann", "order a 3 by 1 2\nabelian")
    for line in ["status", "STATUS"] {
      expect say("ann", line) == """
          [1] b*b = f
          [2] f*a = a
          You proved that b has order 2.
          You proved that f is the identity.
          You have 2 of 15 credits.
        ok: 0 questions left
        """
    }

    for line in ["status now", "status by 1", "claim status"] {
      expect say("ann", line) == "error: unknown command, try help"
    }

    expect say("ann", "reveal").ends_with("""
        Your answers could have proved 3 more claims, such as: \{b, f} is a subgroup.
      bye: you earned 2 of 15 credits
      """)
  })
}

test "status has no lines for answers or claims if there are none" with scenarios {
  with_group("C6", () => {
    empty = "  You have 0 of 13 credits.\nok: 0 questions left"
    ask_and_claim("ann", "")
    expect say("ann", "status") == empty
    expect say("ann", "abelian").starts_with("unproved: ")
    expect say("ann", "status") == empty
  })
}

test "status costs no question, and leaves out full marks while any are left" with scenarios {
  with_group("C4", () => {
    _ = receive("ann")
    expect say("ann", "status") == "  You have 0 credits.\nok: 6 questions left"
    _ = say("ann", "ask b b")
    expect say("ann", "status") == "  [1] b*b = a\n  You have 0 credits.\nok: 5 questions left"
    _ = say("ann", "ask a b\nask d b\nask a a\nask c c")
    expect say("ann", "status").ends_with("\n  You have 0 credits.\nok: 1 question left")
    _ = say("ann", "ask d d")
    expect say("ann", "status").ends_with("\n  You have 0 of 10 credits.\nok: 0 questions left")
  })
}

test "students who sit at once see only their own status" with scenarios {
  with_d3(() => {
    questions = ["ask f a", "ask a a", "help"]
    shown = simulate(only: [], () => tasks.map_index(3, i => {
      _ = say("student-{i}", "{questions[i]}\nclaim\nidentity f by 1")
      copy say("student-{i}", "status").cut_text(" of 15 credits.").0
    }))

    expect shown == [
      "  [1] f*a = a\n  You proved that f is the identity.\n  You have 1",
      "  [1] a*a = d\n  You have 0",
      "  You have 0",
    ]
  })
}

// Every reply to these lines, apart from those to status.
fn other_replies(lines: [Text]) -> List<Text> {
  var kept = List<Text>(), reply = ""
  for line in pipe_in(lines.join("\n") + "\n").lines() {
    reply += "{line}\n"
    if line.starts_with(" ") { continue }
    if not (line.starts_with("ok: ") and line.ends_with(" left")) { kept.push(reply) }
    reply = ""
  }

  kept
}

test "status changes no other reply, wherever it comes" (seed: u64) with scenarios {
  var rng = random.stream(seed, 1)
  lines = untidy_exam(edit rng)
  with_d3(() => {
    expect other_replies(lines.map(line => "status\n{line}")) == other_replies(lines)
  })
}
