// These tests run the real main on a simulated network and clock.
import tasks
import server/scenarios { wait, write_bytes }
import ./known_groups { promised_questions }
import ./scenes/students { ask_all, ask_and_claim, receive, say }

const address = "127.0.0.1:8090"

fn with_unseeded_server(scene: fn()) { scenarios.run(main, settings: ["--listen", address], scene) }

pub fn with_seed(seed: u64, scene: fn()) {
  scenarios.run(main, settings: ["--listen", address, "--seed", "{seed}"], scene)
}

pub fn with_group(hidden: Str, scene: fn()) { with_seed(known_groups.named(hidden).seed, scene) }

// Most scenes use the D3 that this seed hides.
pub const d3_seed: u64 = known_groups.named("D3").seed

// How that D3 is shown at the end. f is the identity, a and d are turns, and b, c and g are flips.
pub const d3_table = """
    It was the dihedral group D3, the symmetries of a regular 3-gon.
    Row x, column y holds x*y.
    * | a b c d f g
    --+------------
    a | d g b f a c
    b | c f a g b d
    c | g d f b c a
    d | f c g a d b
    f | a b c d f g
    g | b a d c g f
  """

pub fn with_d3(scene: fn()) { with_seed(d3_seed, scene) }

// Like with_d3, for a scene that sends its own signals.
pub fn with_d3_process(scene: fn(scenarios.HostProcess)) {
  scenarios.run(main, autostart: false, () => {
    server = scenarios.start_command("--listen {address} --seed {d3_seed}")
    wait(1s)
    scene(server)
  })
}

test "a student gets the promised questions and no more" with scenarios {
  with_d3(() => {
    expect receive("ann").ends_with("\nready: 8 questions about a b c d f g\n")
    expect say("ann", "ask b b") == "answer: [1] b*b = f (7 questions left)"
    _ = say("ann", "ask a a\nask a b\nask a c\nask a d\nask a f")
    expect say("ann", "ask c b") == "answer: [7] c*b = d (1 question left)"
    expect say("ann", "ask d b") == "answer: [8] d*b = c (0 questions left, so claim mode begins)"
    expect say("ann", "ask d d") == "error: the questions are over"
  })
}

test "without a seed, students get different groups" with scenarios {
  with_unseeded_server(() => {
    greetings = List.filled_by(20, i => receive("student-{i}"))
    expect Set.of(greetings).size > 1
  })
}

test "without a seed, a revealed table doesn't come round again" with scenarios {
  // A group of 12 has some 20 million tables or more. Small groups have so few that some repeat.
  var tables = List<Text>()
  with_unseeded_server(() => {
    for _ in 0..2 {
      for _ in 0..100 {
        farewell = say("ann", "reveal")
        if farewell.contains("a group of 12 ") { tables.push(farewell) }
        scenarios.close("ann")
      }

      scenarios.kill()
      scenarios.start([])
    }
  })

  expect tables.size >= 30
  expect Set.of(tables).size == tables.size
}

test "repeats and slips cost no question" with scenarios {
  with_d3(() => {
    _ = receive("ann")
    first = say("ann", "ask b b")
    expect say("ann", "ask a p") == "error: this group has no element p"
    expect say("ann", "ask k a") == "error: this group has no element k"
    expect say("ann", "ask e a") == "error: name each element by one of the letters in the greeting"
    expect say("ann", "order a 0").starts_with("error: an order is a whole number from 1")
    expect say("ann", "identity a by b") == "error: cite each answer by its number"
    expect say("ann", "ask a") == "error: write it as ask X Y"
    expect say("ann", "aks a b") == "error: unknown command, try help"
    expect say("ann", "ask a b".pad_end(1025)) == "error: a line may have at most 1024 bytes"
    expect say("ann", "\n \r\nask b b\r") == first
  })
}

test "a line may have 1,024 bytes, whether it's the first or not" with scenarios {
  line_end = each("", "\r")
  with_d3(() => {
    longest = "ask b b".pad_end(1024) + line_end
    refusal = "error: a line may have at most 1024 bytes"
    _ = receive("ann")
    _ = receive("bo")
    for _ in 0..2 {
      expect say("ann", longest) == "answer: [1] b*b = f (7 questions left)"
      expect say("bo", " " + longest) == refusal
    }

    expect say("ann", "ask b b".pad_end(1024) + "\rb" + line_end) == refusal
  })
}

test "a student defends claims with earlier answers" with scenarios {
  with_d3(() => {
    _ = say("ann", "ask a a\nask d a\nask f a")
    expect say("ann", "identity f by 3")
      == "error: first type claim by itself, which ends your questions"
    expect say("ann", "claim").starts_with("ok: in claim mode")
    expect say("ann", "ask b b") == "error: the questions are over"
    expect say("ann", "identity f by 4") == "error: there is no answer 4 to cite"
    expect say("ann", "identity f by 3") == "proved: f is the identity (1 credit)"
    expect say("ann", "order d 3 by 1 2 3") == "proved: d has order 3 (1 credit)"
    expect say("ann", "subgroup f a d by 1 2 3") == `proved: {a, d, f} is a subgroup (1 credit)`
    expect say("ann", "identity f by 3") == "proved: f is the identity (already credited)"
  })
}

test "a lucky guess is told what its proof lacks" with scenarios {
  with_d3(() => {
    _ = say("ann", "ask f a\nclaim")
    expect say("ann", "identity f")
      == "unproved: f is the identity, but your citations don't show which element is the identity (rule 1)"
    expect say("ann", "order b 2 by 1")
      == "unproved: b has order 2, but your citations don't show what b^2 is (rule 5)"
    expect say("ann", "subgroup b f by 1")
      == `unproved: {b, f} is a subgroup, but your citations don't show what b*b is (rule 6)`
  })
}

test "a false claim gets a counterexample" with scenarios {
  with_d3(() => {
    _ = say("ann", "claim")
    expect say("ann", "identity a") == """
        a*a = d, so a isn't the identity.
      false: it isn't true that a is the identity
      """
    expect say("ann", "order a 6") == """
        a*a = d, d*a = f, so a^3 = f.
        f*f = f, so f is the identity.
      false: it isn't true that a has order 6
      """
    expect say("ann", "order b 1") == """
        b^1 = b.
        b*b = f, so b isn't the identity.
      false: it isn't true that b has order 1
      """
    expect say("ann", "subgroup f b c") == """
        b*c = a, and a isn't in the set.
      false: it isn't true that \{b, c, f} is a subgroup
      """
  })
}

test "a product among a subgroup's members isn't graded as its factors" with scenarios {
  with_d3(() => {
    _ = say("ann", "ask a a\nask d a\nask f a\nask b b\nclaim")
    refusal = "error: name each element by one of the letters in the greeting"

    // The first is true, though {a, f} isn't a subgroup. The second is {f}, and not {b, f}.
    expect say("ann", `subgroup {f, a, a*a} by 1 2 3`) == refusal
    expect say("ann", `subgroup {f, b*b} by 3 4`) == refusal
    expect say("ann", "reveal").ends_with("\nbye: you earned 0 of 15 credits")
  })
}

test "stray brackets among citations are refused, in either mode" with scenarios {
  with_d3(() => {
    refusal = "error: cite each answer by its number"
    ask_all("ann", "bb fa")
    expect say("ann", "identity f by ]2[") == refusal
    _ = say("ann", "claim")
    for citations in ["]2[", "[2", "2}", `{2]`] {
      expect say("ann", "identity f by {citations}") == refusal
    }

    expect say("ann", `order b 2 by {[1}, 2]`) == refusal
    expect say("ann", "status").contains("\n  You have 0 of 15 credits.\n")
  })
}

test "citations may be put in any brackets that match" with scenarios {
  with_d3(() => {
    ask_and_claim("ann", "bb fa")
    expect say("ann", "order b 2 by [1] [2]") == "proved: b has order 2 (1 credit)"
    for citations in ["[1][2]", "[1, 2]", `{1 2}`, `{[1], [2]}`] {
      expect say("ann", "order b 2 by {citations}") == "proved: b has order 2 (already credited)"
    }
  })
}

test "the groups of this size are listed for free, in either mode" with scenarios {
  with_group(each("D3", "C6"), () => {
    listing = """
        C6: abelian, orders 1 2 3 3 6 6
        D3: nonabelian, orders 1 2 2 2 3 3
      ok: those are the groups of 6 elements
      """
    _ = receive("ann")
    expect say("ann", "groups") == listing
    expect say("ann", "ask a a").ends_with("(7 questions left)")
    _ = say("ann", "claim")
    expect say("ann", "groups") == listing
  })
}

test "the largest size has five groups" with scenarios {
  with_group("C12", () => {
    _ = receive("ann")
    expect say("ann", "groups") == """
        C12: abelian, orders 1 2 3 3 4 4 6 6 12 12 12 12
        C6 x C2: abelian, orders 1 2 2 2 3 3 6 6 6 6 6 6
        D6: nonabelian, orders 1 2 2 2 2 2 2 2 3 3 6 6
        Dic3: nonabelian, orders 1 2 3 3 4 4 4 4 4 4 6 6
        A4: nonabelian, orders 1 2 2 2 3 3 3 3 3 3 3 3
      ok: those are the groups of 12 elements
      """
  })
}

test "abelian is proved once every pair is shown to commute" with scenarios {
  with_group("C4 x C2", () => {
    ask_and_claim("ann", "dd jd hd db bd jb hb aa bb")
    expect say("ann", "abelian by 1 2 3 4 5 6")
      == "unproved: the group is abelian, but your citations don't show that a and f commute (rule 7)"
    expect say("ann", "abelian by 1 2 3 4 5 6 7") == "proved: the group is abelian (1 credit)"
  })
}

test "abelian needs evidence, even if every group of this size is abelian" with scenarios {
  with_group("C4", () => {
    ask_and_claim("ann", "bb ab db")
    expect say("ann", "abelian")
      == "unproved: the group is abelian, but your citations don't show that a and b commute (rule 7)"
    expect say("ann", "abelian 1 2 3") == "error: write it as abelian by 1 2 ..."
    expect say("ann", "abelian by 1 2 3") == "proved: the group is abelian (1 credit)"
  })
}

test "a false abelian is shown the first pair that doesn't commute" with scenarios {
  with_d3(() => {
    ask_and_claim("ann", "ab ba")
    expect say("ann", "abelian by 1 2") == """
        a*b = g, but b*a = c.
      false: it isn't true that the group is abelian
      """
  })
}

test "nonabelian is proved by a pair that's multiplied both ways" with scenarios {
  with_d3(() => {
    ask_and_claim("ann", "ab ba")
    expect say("ann", "nonabelian by 1")
      == "unproved: the group is nonabelian, but your citations don't show a pair that fails to commute (rule 8)"
    expect say("ann", "nonabelian a b") == "error: write it as nonabelian by 1 2 ..."
    expect say("ann", "nonabelian by 1 2") == "proved: the group is nonabelian (1 credit)"
  })
}

test "a false nonabelian is told why the products that it's shown are enough" with scenarios {
  with_group("C4", () => {
    ask_and_claim("ann", "")
    expect say("ann", "nonabelian") == """
        b*b = a, a*a = c, a*b = d, so every element is a product of b's.
        The order of those factors makes no difference, so every two elements commute.
      false: it isn't true that the group is nonabelian
      """
  })
}

test "a name is graded only in claim mode, and only if it's listed at this size" with scenarios {
  with_group(each("D3", "C6"), () => {
    _ = receive("ann")
    for line in ["group D3", "abelian", "nonabelian"] {
      expect say("ann", line) == "error: first type claim by itself, which ends your questions"
    }

    _ = say("ann", "claim")
    for line in ["group Q8", "group C2 x C3", "group banana"] {
      expect say("ann", line) == "error: name a group of this size, try groups"
    }
  })
}

test "a group earns one credit, however it's spelled" with scenarios {
  with_d3(() => {
    ask_and_claim("ann", "ab ba")
    expect say("ann", "group s3 by 1 2") == "proved: the group is D3 (1 credit)"
    expect say("ann", "claim group D3 by [1] [2]") == "proved: the group is D3 (already credited)"
  })
}

test "orders can name a group without showing that it's nonabelian" with scenarios {
  with_d3(() => {
    ask_and_claim("ann", "bb fa cc")
    expect say("ann", "group D3 by 1 2")
      == "unproved: the group is D3, but your citations don't show that it isn't C6 (rule 9)"
    expect say("ann", "group D3 by 1 2 3") == "proved: the group is D3 (1 credit)"
    expect say("ann", "nonabelian by 1 2 3")
      == "unproved: the group is nonabelian, but your citations don't show a pair that fails to commute (rule 8)"
    expect say("ann", "group C6 by 1 2 3") == """
        f*f = f, so f is the identity.
        b*b = f, so b has order 2.
        c*c = f, so c has order 2.
        C6 has 1 element of order 2.
      false: it isn't true that the group is C6
      """
  })
}

test "a name needs every other group to be ruled out" with scenarios {
  with_group("C4 x C2", () => {
    ask_and_claim("ann", "dd jd hd db bd jb hb aa bb")
    expect say("ann", "group c2xc4 by 1 2 3 4 5 6 7 8")
      == "unproved: the group is C4 x C2, but your citations don't show that it isn't C8 (rule 9)"
    expect say("ann", "group C4 x C2 by 1 2 3 4 5 6 7 8 9")
      == "proved: the group is C4 x C2 (1 credit)"
  })
}

test "a false name may be shown an order that the named group lacks" with scenarios {
  with_group("C4", () => {
    ask_and_claim("ann", "bb ab db")
    expect say("ann", "group C4 by 1 2 3")
      == "unproved: the group is C4, but your citations don't show that it isn't C2 x C2 (rule 9)"
    expect say("ann", "group V4 by 1 2 3") == """
        c*c = c, so c is the identity.
        b*b = a, a*b = d, d*b = c, so b has order 4.
        C2 x C2 has 0 elements of order 4.
      false: it isn't true that the group is C2 x C2
      """
  })
}

test "help lists the commands that are about the whole group" with scenarios {
  with_d3(() => {
    reply = say("ann", "help")
    for form in ["groups ", "group NAME by ", "abelian by ", "nonabelian by "] {
      expect reply.contains("\n  {form}")
    }
  })
}

test "help explains status and full marks" with scenarios {
  with_d3(() => {
    reply = say("ann", "help")
    expect reply.contains("\n  status ") and reply.contains(" full marks")
  })
}

test "the checking rules are published" with scenarios {
  with_d3(() => {
    reply = say("ann", "rules")
    for number in 1..=9 { expect reply.contains("\n  {number}. ") }

    expect reply.ends_with(" don't count.\nok: those are the rules")
  })
}

test "the number of questions depends only on the group's size" with scenarios {
  hidden = each(known_groups.all)
  promised = promised_questions(hidden.size())
  with_seed(hidden.seed, () => {
    expect receive("ann").contains("\nready: {promised} questions about ")
  })
}

test "students who sit at once can cite only their own answers" with scenarios {
  with_d3(() => {
    questions = ["ask f a", "ask a a", "help"]
    verdicts = simulate(only: [], () => tasks.map_index(3, i => {
      _ = say("student-{i}", "{questions[i]}\nclaim")
      copy say("student-{i}", "identity f by 1").cut(':').0
    }))

    expect verdicts == ["proved", "unproved", "error"]
  })
}

test "an HTTP request gets nothing after the greeting" with scenarios {
  path = "a".repeat(each(0, 3000))
  with_d3(() => {
    _ = receive("page")
    reply = write_bytes("page", "GET /{path} HTTP/1.1\r\n\r\nreveal\n", 1s)
    expect reply.is_closed() and reply.bytes().is_empty()
  })
}
