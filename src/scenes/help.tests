// The commands that only give information: `help`, `rules` and `groups`.
import server/scenarios
import ../main { with_d3, with_group }
import ./students { receive, say }

test "help lists every command, and explains full marks" with scenarios {
  with_d3(() => {
    _ = receive("ann")
    expect say("ann", "help") == """
        ask X Y                      ask for the product X*Y
        claim                        stop asking, and enter claim mode
        identity X by 1 2 ...        claim that X is the identity, citing answers
        order X N by 1 2 ...         claim that X has order N
        subgroup X Y ... by 1 2 ...  claim that these elements form a subgroup
        abelian by 1 2 ...           claim that the group is abelian
        nonabelian by 1 2 ...        claim that the group is nonabelian
        group NAME by 1 2 ...        claim that it's this one of the listed groups
        status                       show your answers, credits and questions left
        groups                       list the groups that can be hidden at this size
        rules                        show how evidence is checked
        help                         list the commands
        reveal, or quit              see the table and your mark, and end the exam
        Your mark is out of full marks, which is one credit for each true claim: the
        identity, each order, each subgroup, abelian or nonabelian, and the name.
        That would give the group away, so status leaves it out until claim mode.
      ok: those are the commands
      """
  })
}

test "the checking rules are published" with scenarios {
  with_d3(() => {
    reply = say("ann", "rules")
    for number in 1..=9 { expect reply.contains("\n  {number}. ") }

    expect reply.ends_with(" don't count.\nok: those are the rules")
  })
}

test "the groups of this size are listed for free, in either mode" with scenarios {
  with_group(each("D3", "C6"), () => {
    listing = """
        C6: abelian, orders 1 2 3 3 6 6
        D3: nonabelian, orders 1 2 2 2 3 3
      ok: those are the groups of 6 elements
      """
    _ = receive("ann")
    expect say("ann", "groups") == listing
    expect say("ann", "ask a a").ends_with("(7 questions left)")
    _ = say("ann", "claim")
    expect say("ann", "groups") == listing
  })
}

test "the largest size has five groups" with scenarios {
  with_group("C12", () => {
    _ = receive("ann")
    expect say("ann", "groups") == """
        C12: abelian, orders 1 2 3 3 4 4 6 6 12 12 12 12
        C6 x C2: abelian, orders 1 2 2 2 3 3 6 6 6 6 6 6
        D6: nonabelian, orders 1 2 2 2 2 2 2 2 3 3 6 6
        Dic3: nonabelian, orders 1 2 3 3 4 4 4 4 4 4 6 6
        A4: nonabelian, orders 1 2 2 2 3 3 3 3 3 3 3 3
      ok: those are the groups of 12 elements
      """
  })
}
