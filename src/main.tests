// These tests run the real main on a simulated network and clock.
import server/scenarios { wait, write_bytes }
import ./known_groups { promised_questions }
import ./scenes/students { receive, say }

const address = "127.0.0.1:8090"

fn with_unseeded_server(scene: fn()) { scenarios.run(main, settings: ["--listen", address], scene) }

pub fn with_seed(seed: u64, scene: fn()) {
  scenarios.run(main, settings: ["--listen", address, "--seed", "{seed}"], scene)
}

pub fn with_group(hidden: Str, scene: fn()) { with_seed(known_groups.named(hidden).seed, scene) }

// Most scenes use the D3 that this seed hides.
pub const d3_seed: u64 = known_groups.named("D3").seed

// How that D3 is shown at the end. f is the identity, a and d are turns, and b, c and g are flips.
pub const d3_table = """
    It was the dihedral group D3, the symmetries of a regular 3-gon.
    Row x, column y holds x*y.
    * | a b c d f g
    --+------------
    a | d g b f a c
    b | c f a g b d
    c | g d f b c a
    d | f c g a d b
    f | a b c d f g
    g | b a d c g f
  """

pub fn with_d3(scene: fn()) { with_seed(d3_seed, scene) }

// Like with_d3, for a scene that sends its own signals.
pub fn with_d3_process(scene: fn(scenarios.HostProcess)) {
  scenarios.run(main, autostart: false, () => {
    server = scenarios.start_command("--listen {address} --seed {d3_seed}")
    wait(1s)
    scene(server)
  })
}

test "a student gets the promised questions and no more" with scenarios {
  with_d3(() => {
    expect receive("ann").ends_with("\nready: 8 questions about a b c d f g\n")
    expect say("ann", "ask b b") == "answer: [1] b*b = f (7 questions left)"
    _ = say("ann", "ask a a\nask a b\nask a c\nask a d\nask a f")
    expect say("ann", "ask c b") == "answer: [7] c*b = d (1 question left)"
    expect say("ann", "ask d b") == "answer: [8] d*b = c (0 questions left, so claim mode begins)"
    expect say("ann", "ask d d") == "error: the questions are over"
  })
}

test "without a seed, students get different groups" with scenarios {
  with_unseeded_server(() => {
    greetings = List.filled_by(20, i => receive("student-{i}"))
    expect Set.of(greetings).size > 1
  })
}

test "without a seed, a revealed table doesn't come round again" with scenarios {
  // A group of 12 has some 20 million tables or more. Small groups have so few that some repeat.
  var tables = List<Text>()
  with_unseeded_server(() => {
    for _ in 0..2 {
      for _ in 0..100 {
        farewell = say("ann", "reveal")
        if farewell.contains("a group of 12 ") { tables.push(farewell) }
        scenarios.close("ann")
      }

      scenarios.kill()
      scenarios.start([])
    }
  })

  expect tables.size >= 30
  expect Set.of(tables).size == tables.size
}

test "repeats and slips cost no question" with scenarios {
  with_d3(() => {
    _ = receive("ann")
    first = say("ann", "ask b b")
    expect say("ann", "ask a p") == "error: this group has no element p"
    expect say("ann", "ask k a") == "error: this group has no element k"
    expect say("ann", "ask e a") == "error: name each element by one of the letters in the greeting"
    expect say("ann", "order a 0").starts_with("error: an order is a whole number from 1")
    expect say("ann", "identity a by b") == "error: cite each answer by its number"
    expect say("ann", "ask a") == "error: write it as ask X Y"
    expect say("ann", "aks a b") == "error: unknown command, try help"
    expect say("ann", "ask a b".pad_end(1025)) == "error: a line may have at most 1024 bytes"
    expect say("ann", "\n \r\nask b b\r") == first
  })
}

test "a line may have 1,024 bytes, whether it's the first or not" with scenarios {
  line_end = each("", "\r")
  with_d3(() => {
    longest = "ask b b".pad_end(1024) + line_end
    refusal = "error: a line may have at most 1024 bytes"
    _ = receive("ann")
    _ = receive("bo")
    for _ in 0..2 {
      expect say("ann", longest) == "answer: [1] b*b = f (7 questions left)"
      expect say("bo", " " + longest) == refusal
    }

    expect say("ann", "ask b b".pad_end(1024) + "\rb" + line_end) == refusal
  })
}

test "the groups of this size are listed for free, in either mode" with scenarios {
  with_group(each("D3", "C6"), () => {
    listing = """
        C6: abelian, orders 1 2 3 3 6 6
        D3: nonabelian, orders 1 2 2 2 3 3
      ok: those are the groups of 6 elements
      """
    _ = receive("ann")
    expect say("ann", "groups") == listing
    expect say("ann", "ask a a").ends_with("(7 questions left)")
    _ = say("ann", "claim")
    expect say("ann", "groups") == listing
  })
}

test "the largest size has five groups" with scenarios {
  with_group("C12", () => {
    _ = receive("ann")
    expect say("ann", "groups") == """
        C12: abelian, orders 1 2 3 3 4 4 6 6 12 12 12 12
        C6 x C2: abelian, orders 1 2 2 2 3 3 6 6 6 6 6 6
        D6: nonabelian, orders 1 2 2 2 2 2 2 2 3 3 6 6
        Dic3: nonabelian, orders 1 2 3 3 4 4 4 4 4 4 6 6
        A4: nonabelian, orders 1 2 2 2 3 3 3 3 3 3 3 3
      ok: those are the groups of 12 elements
      """
  })
}

test "help lists the commands that are about the whole group" with scenarios {
  with_d3(() => {
    reply = say("ann", "help")
    for form in ["groups ", "group NAME by ", "abelian by ", "nonabelian by "] {
      expect reply.contains("\n  {form}")
    }
  })
}

test "help explains status and full marks" with scenarios {
  with_d3(() => {
    reply = say("ann", "help")
    expect reply.contains("\n  status ") and reply.contains(" full marks")
  })
}

test "the checking rules are published" with scenarios {
  with_d3(() => {
    reply = say("ann", "rules")
    for number in 1..=9 { expect reply.contains("\n  {number}. ") }

    expect reply.ends_with(" don't count.\nok: those are the rules")
  })
}

test "the number of questions depends only on the group's size" with scenarios {
  hidden = each(known_groups.all)
  promised = promised_questions(hidden.size())
  with_seed(hidden.seed, () => {
    expect receive("ann").contains("\nready: {promised} questions about ")
  })
}

test "an HTTP request gets nothing after the greeting" with scenarios {
  path = "a".repeat(each(0, 3000))
  with_d3(() => {
    _ = receive("page")
    reply = write_bytes("page", "GET /{path} HTTP/1.1\r\n\r\nreveal\n", 1s)
    expect reply.is_closed() and reply.bytes().is_empty()
  })
}
