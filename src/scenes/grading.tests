// Claims about elements and subgroups, and the answers that they cite.
import tasks
import server/scenarios
import ../main { with_d3 }
import ./students { ask_all, ask_and_claim, say }

test "a student defends claims with earlier answers" with scenarios {
  with_d3(() => {
    _ = say("ann", "ask a a\nask d a\nask f a")
    expect say("ann", "identity f by 3")
      == "error: first type claim by itself, which ends your questions"
    expect say("ann", "claim").starts_with("ok: in claim mode")
    expect say("ann", "ask b b") == "error: the questions are over"
    expect say("ann", "identity f by 4") == "error: there is no answer 4 to cite"
    expect say("ann", "identity f by 3") == "proved: f is the identity (1 credit)"
    expect say("ann", "order d 3 by 1 2 3") == "proved: d has order 3 (1 credit)"
    expect say("ann", "subgroup f a d by 1 2 3") == `proved: {a, d, f} is a subgroup (1 credit)`
    expect say("ann", "identity f by 3") == "proved: f is the identity (already credited)"
  })
}

test "a lucky guess is told what its proof lacks" with scenarios {
  with_d3(() => {
    _ = say("ann", "ask f a\nclaim")
    expect say("ann", "identity f")
      == "unproved: f is the identity, but your citations don't show which element is the identity (rule 1)"
    expect say("ann", "order b 2 by 1")
      == "unproved: b has order 2, but your citations don't show what b^2 is (rule 5)"
    expect say("ann", "subgroup b f by 1")
      == `unproved: {b, f} is a subgroup, but your citations don't show what b*b is (rule 6)`
  })
}

test "a false claim gets a counterexample" with scenarios {
  with_d3(() => {
    _ = say("ann", "claim")
    expect say("ann", "identity a") == """
        a*a = d, so a isn't the identity.
      false: it isn't true that a is the identity
      """
    expect say("ann", "order a 6") == """
        a*a = d, d*a = f, so a^3 = f.
        f*f = f, so f is the identity.
      false: it isn't true that a has order 6
      """
    expect say("ann", "order b 1") == """
        b^1 = b.
        b*b = f, so b isn't the identity.
      false: it isn't true that b has order 1
      """
    expect say("ann", "subgroup f b c") == """
        b*c = a, and a isn't in the set.
      false: it isn't true that \{b, c, f} is a subgroup
      """
  })
}

test "a false order for the identity is refuted by its first power" with scenarios {
  with_d3(() => {
    ask_and_claim("ann", "")
    expect say("ann", "order f 2") == """
        f^1 = f.
        f*f = f, so f is the identity.
      false: it isn't true that f has order 2
      """
  })
}

test "a claim has to fit the group before its citations are looked up" with scenarios {
  with_d3(() => {
    ask_and_claim("ann", "bb fa")
    expect say("ann", "identity p by 9") == "error: this group has no element p"
    expect say("ann", "group Q8 by 9") == "error: name a group of this size, try groups"
    expect say("ann", "identity a by 9") == "error: there is no answer 9 to cite"
    expect say("ann", "identity f by 0") == "error: there is no answer 0 to cite"
    expect say("ann", "status").contains("\n  You have 0 of 15 credits.\n")
  })
}

test "a product among a subgroup's members isn't graded as its factors" with scenarios {
  with_d3(() => {
    _ = say("ann", "ask a a\nask d a\nask f a\nask b b\nclaim")
    refusal = "error: name each element by one of the letters in the greeting"

    // The first is true, though {a, f} isn't a subgroup. The second is {f}, and not {b, f}.
    expect say("ann", `subgroup {f, a, a*a} by 1 2 3`) == refusal
    expect say("ann", `subgroup {f, b*b} by 3 4`) == refusal
    expect say("ann", "reveal").ends_with("\nbye: you earned 0 of 15 credits")
  })
}

test "stray brackets among citations are refused, in either mode" with scenarios {
  with_d3(() => {
    refusal = "error: cite each answer by its number"
    ask_all("ann", "bb fa")
    expect say("ann", "identity f by ]2[") == refusal
    _ = say("ann", "claim")
    for citations in ["]2[", "[2", "2}", `{2]`] {
      expect say("ann", "identity f by {citations}") == refusal
    }

    expect say("ann", `order b 2 by {[1}, 2]`) == refusal
    expect say("ann", "status").contains("\n  You have 0 of 15 credits.\n")
  })
}

test "citations may be put in any brackets that match" with scenarios {
  with_d3(() => {
    ask_and_claim("ann", "bb fa")
    expect say("ann", "order b 2 by [1] [2]") == "proved: b has order 2 (1 credit)"
    for citations in ["[1][2]", "[1, 2]", `{1 2}`, `{[1], [2]}`] {
      expect say("ann", "order b 2 by {citations}") == "proved: b has order 2 (already credited)"
    }
  })
}

test "students who sit at once can cite only their own answers" with scenarios {
  with_d3(() => {
    questions = ["ask f a", "ask a a", "help"]
    verdicts = simulate(only: [], () => tasks.map_index(3, i => {
      _ = say("student-{i}", "{questions[i]}\nclaim")
      copy say("student-{i}", "identity f by 1").cut(':').0
    }))

    expect verdicts == ["proved", "unproved", "error"]
  })
}
