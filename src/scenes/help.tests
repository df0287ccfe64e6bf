// The commands that only give information: `help`, `rules` and `groups`.
import server/scenarios
import ../main { with_d3, with_group }
import ./students { receive, say }

test "help lists the commands that are about the whole group" with scenarios {
  with_d3(() => {
    reply = say("ann", "help")
    for form in ["groups ", "group NAME by ", "abelian by ", "nonabelian by "] {
      expect reply.contains("\n  {form}")
    }
  })
}

test "help explains status and full marks" with scenarios {
  with_d3(() => {
    reply = say("ann", "help")
    expect reply.contains("\n  status ") and reply.contains(" full marks")
  })
}

test "the checking rules are published" with scenarios {
  with_d3(() => {
    reply = say("ann", "rules")
    for number in 1..=9 { expect reply.contains("\n  {number}. ") }

    expect reply.ends_with(" don't count.\nok: those are the rules")
  })
}

test "the groups of this size are listed for free, in either mode" with scenarios {
  with_group(each("D3", "C6"), () => {
    listing = """
        C6: abelian, orders 1 2 3 3 6 6
        D3: nonabelian, orders 1 2 2 2 3 3
      ok: those are the groups of 6 elements
      """
    _ = receive("ann")
    expect say("ann", "groups") == listing
    expect say("ann", "ask a a").ends_with("(7 questions left)")
    _ = say("ann", "claim")
    expect say("ann", "groups") == listing
  })
}

test "the largest size has five groups" with scenarios {
  with_group("C12", () => {
    _ = receive("ann")
    expect say("ann", "groups") == """
        C12: abelian, orders 1 2 3 3 4 4 6 6 12 12 12 12
        C6 x C2: abelian, orders 1 2 2 2 3 3 6 6 6 6 6 6
        D6: nonabelian, orders 1 2 2 2 2 2 2 2 3 3 6 6
        Dic3: nonabelian, orders 1 2 3 3 4 4 4 4 4 4 6 6
        A4: nonabelian, orders 1 2 2 2 3 3 3 3 3 3 3 3
      ok: those are the groups of 12 elements
      """
  })
}
