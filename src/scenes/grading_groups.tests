// Claims about the whole group: whether it's abelian, and its name.
import server/scenarios
import ../main { with_d3, with_group }
import ./students { ask_all, ask_and_claim, receive, say }

test "abelian is proved once every pair is shown to commute" with scenarios {
  with_group("C4 x C2", () => {
    ask_and_claim("ann", "dd jd hd db bd jb hb aa bb")
    expect say("ann", "abelian by 1 2 3 4 5 6")
      == "unproved: the group is abelian, but your citations don't show that a and f commute (rule 7)"
    expect say("ann", "abelian by 1 2 3 4 5 6 7") == "proved: the group is abelian (1 credit)"
  })
}

test "abelian needs evidence, even if every group of this size is abelian" with scenarios {
  with_group("C4", () => {
    ask_and_claim("ann", "bb ab db")
    expect say("ann", "abelian")
      == "unproved: the group is abelian, but your citations don't show that a and b commute (rule 7)"
    expect say("ann", "abelian 1 2 3") == "error: write it as abelian by 1 2 ..."
    expect say("ann", "abelian by 1 2 3") == "proved: the group is abelian (1 credit)"
  })
}

test "a false abelian is shown the first pair that doesn't commute" with scenarios {
  with_d3(() => {
    ask_and_claim("ann", "ab ba")
    expect say("ann", "abelian by 1 2") == """
        a*b = g, but b*a = c.
      false: it isn't true that the group is abelian
      """
  })
}

test "nonabelian is proved by a pair that's multiplied both ways" with scenarios {
  with_d3(() => {
    ask_and_claim("ann", "ab ba")
    expect say("ann", "nonabelian by 1")
      == "unproved: the group is nonabelian, but your citations don't show a pair that fails to commute (rule 8)"
    expect say("ann", "nonabelian a b") == "error: write it as nonabelian by 1 2 ..."
    expect say("ann", "nonabelian by 1 2") == "proved: the group is nonabelian (1 credit)"
  })
}

test "a false nonabelian is told why the products that it's shown are enough" with scenarios {
  with_group("C4", () => {
    ask_and_claim("ann", "")
    expect say("ann", "nonabelian") == """
        b*b = a, a*a = c, a*b = d, so every element is a product of b's.
        The order of those factors makes no difference, so every two elements commute.
      false: it isn't true that the group is nonabelian
      """
  })
}

test "a false nonabelian is shown that the generators commute" with scenarios {
  with_group("C2 x C2", () => {
    ask_and_claim("ann", "")
    expect say("ann", "nonabelian") == """
        a*a = c, a*b = d, so every element is a product of a's and b's.
        a*b = d, b*a = d, so a and b commute.
        The order of those factors makes no difference, so every two elements commute.
      false: it isn't true that the group is nonabelian
      """
  })
}

test "a name is graded only in claim mode, and only if it's listed at this size" with scenarios {
  with_group(each("D3", "C6"), () => {
    _ = receive("ann")
    for line in ["group D3", "abelian", "nonabelian"] {
      expect say("ann", line) == "error: first type claim by itself, which ends your questions"
    }

    _ = say("ann", "claim")
    for line in ["group Q8", "group C2 x C3", "group banana"] {
      expect say("ann", line) == "error: name a group of this size, try groups"
    }
  })
}

test "before claim mode, only a name that's listed at no size is sent to groups" with scenarios {
  with_d3(() => {
    ask_all("ann", "bb fa")
    expect say("ann", "group banana") == "error: name a group of this size, try groups"
    expect say("ann", "group Q8") == "error: first type claim by itself, which ends your questions"
  })
}

test "a group earns one credit, however it's spelled" with scenarios {
  with_d3(() => {
    ask_and_claim("ann", "ab ba")
    expect say("ann", "group s3 by 1 2") == "proved: the group is D3 (1 credit)"
    expect say("ann", "claim group D3 by [1] [2]") == "proved: the group is D3 (already credited)"
  })
}

test "orders can name a group without showing that it's nonabelian" with scenarios {
  with_d3(() => {
    ask_and_claim("ann", "bb fa cc")
    expect say("ann", "group D3 by 1 2")
      == "unproved: the group is D3, but your citations don't show that it isn't C6 (rule 9)"
    expect say("ann", "group D3 by 1 2 3") == "proved: the group is D3 (1 credit)"
    expect say("ann", "nonabelian by 1 2 3")
      == "unproved: the group is nonabelian, but your citations don't show a pair that fails to commute (rule 8)"
    expect say("ann", "group C6 by 1 2 3") == """
        f*f = f, so f is the identity.
        b*b = f, so b has order 2.
        c*c = f, so c has order 2.
        C6 has 1 element of order 2.
      false: it isn't true that the group is C6
      """
  })
}

test "a name needs every other group to be ruled out" with scenarios {
  with_group("C4 x C2", () => {
    ask_and_claim("ann", "dd jd hd db bd jb hb aa bb")
    expect say("ann", "group c2xc4 by 1 2 3 4 5 6 7 8")
      == "unproved: the group is C4 x C2, but your citations don't show that it isn't C8 (rule 9)"
    expect say("ann", "group C4 x C2 by 1 2 3 4 5 6 7 8 9")
      == "proved: the group is C4 x C2 (1 credit)"
  })
}

test "a false name may be shown an order that the named group lacks" with scenarios {
  with_group("C4", () => {
    ask_and_claim("ann", "bb ab db")
    expect say("ann", "group C4 by 1 2 3")
      == "unproved: the group is C4, but your citations don't show that it isn't C2 x C2 (rule 9)"
    expect say("ann", "group V4 by 1 2 3") == """
        c*c = c, so c is the identity.
        b*b = a, a*b = d, d*b = c, so b has order 4.
        C2 x C2 has 0 elements of order 4.
      false: it isn't true that the group is C2 x C2
      """
  })
}
