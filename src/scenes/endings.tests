// However an exam ends, the student is shown the table and the total, just once.
import net
import random
import server/scenarios { send_sigterm, wait, write_bytes }
import ../known_groups
import ../main { d3_table, with_d3, with_group, with_seed }
import ./students {
  ask_all, ask_and_claim, connect, dribble, pipe_in, read_to_the_end, receive, say, untidy_exam,
}

test "the exam ends with the whole table, and no claim is heard after it" with scenarios {
  ending = each("reveal", "quit")
  with_d3(() => {
    _ = say("ann", "ask f a\nask b b\nclaim\norder b 2 by 1 2\nidentity f")
    reply = write_bytes("ann", "{ending}\nidentity f by 1\n", 1s)
    expect reply.is_closed()
    expect reply.bytes().utf8_lossy().trim_end() == """
      {d3_table}
        You proved that b has order 2.
        Your answers could have proved 4 more claims, such as: \{b, f} is a subgroup.
      bye: you earned 1 of 15 credits
      """
  })
}

test "the ending begins by saying which group it was" with scenarios {
  hidden = each(known_groups.all)
  with_seed(hidden.seed, () => {
    _ = receive("ann")
    expect say("ann", "reveal").starts_with("  It was {hidden.title}.\n")
  })
}

test "input that goes on after reveal gets no answer, and no second table" with scenarios {
  with_d3(() => {
    expect pipe_in("ask b b\nreveal\nask a a\n")
      == "answer: [1] b*b = f (7 questions left)\n{d3_table}\nbye: you earned 0 of 15 credits\n"
  })
}

test "the example of a missed claim is the name, or else whether it's abelian" with scenarios {
  with_d3(() => {
    ask_and_claim("ann", "ab ba")
    _ = say("ann", "group s3 by 1 2")
    expect say("ann", "reveal") == """
      {d3_table}
        You proved that the group is D3.
        Your answers could have proved 1 more claim, such as: the group is nonabelian.
      bye: you earned 1 of 15 credits
      """

    expect pipe_in("ask b b\nask f a\nask c c\n").ends_with("""
        Your input ended.
      {d3_table}
        Your answers could have proved 8 more claims, such as: the group is D3.
      bye: you earned 0 of 15 credits

      """)
  })
}

test "a subgroup is the example only once the name and abelian have been proved" with scenarios {
  (claims, example) = each(
    ("help", "the group is C4"),
    ("abelian by 1 2 3", "the group is C4"),
    ("group C4 by 1 2 3 4", "the group is abelian"),
    ("abelian by 1 2 3\ngroup C4 by 1 2 3 4", `{a, b, c, d} is a subgroup`),
  )
  with_group("C4", () => {
    ask_and_claim("ann", "bb ab db cb")
    _ = say("ann", claims)
    expect say("ann", "reveal").contains(", such as: {example}.\n")
  })
}

test "a student may think for half an hour, and is then shown the table" with scenarios {
  with_d3(() => {
    _ = receive("ann")
    wait(29m)
    expect say("ann", "ask b b").starts_with("answer: [1]")
    wait(31m)
    expect receive("ann")
      == "  You were silent for too long.\n{d3_table}\nbye: you earned 0 of 15 credits\n"
  })
}

test "a blank line breaks a silence, but only for the student who sent it" with scenarios {
  with_d3(() => {
    ask_all("ann", "bb")
    ask_all("bo", "bb")
    wait(15m)
    expect write_bytes("ann", "\n", 1s).bytes().is_empty()
    wait(16m)
    expect say("ann", "ask f a") == "answer: [2] f*a = a (6 questions left)"
    ending = receive("bo")
    expect ending.starts_with("  You were silent for too long.\n")
    expect ending.ends_with("\nbye: you earned 0 of 15 credits\n")
  })
}

test "the end of the input shows the table and the total" with scenarios {
  blank_tail = each("", " \r", " ".repeat(3000))
  with_d3(() => {
    expect pipe_in("ask b b\nask f a\nclaim\nidentity f by 2\n" + blank_tail) == """
      answer: [1] b*b = f (7 questions left)
      answer: [2] f*a = a (6 questions left)
      ok: in claim mode, make your claims, or type help
      proved: f is the identity (1 credit)
        Your input ended.
      {d3_table}
        You proved that f is the identity.
        Your answers could have proved 4 more claims, such as: \{b, f} is a subgroup.
      bye: you earned 1 of 15 credits

      """
  })
}

test "a last line without its newline isn't run, and the student is told so" with scenarios {
  proof_line = "identity f by 2"
  last_line = each(proof_line, "reveal", proof_line.pad_end(3000), proof_line.pad_start(3000))
  with_d3(() => {
    expect pipe_in("ask b b\nask f a\nclaim\n" + last_line) == """
      answer: [1] b*b = f (7 questions left)
      answer: [2] f*a = a (6 questions left)
      ok: in claim mode, make your claims, or type help
      error: your last line had no newline, so it wasn't run
        Your input ended.
      {d3_table}
        Your answers could have proved 5 more claims, such as: \{b, f} is a subgroup.
      bye: you earned 0 of 15 credits

      """
  })
}

test "a connection that hasn't sent a whole line is told goodbye, without the table"
    with scenarios {
  sent = each("", "reveal", "x".repeat(3000))
  with_d3(() => {
    _ = write_bytes("ann", sent, 1s)
    wait(31m)
    expect receive("ann") == "bye: you were silent for too long\n"

    _ = write_bytes("bo", sent, 1s)
    send_sigterm()
    expect receive("bo") == "bye: the server is shutting down\n"
  })
}

test "input that ends before a whole line gets nothing" with scenarios {
  with_d3(() => { expect pipe_in(each("", "reveal", "x".repeat(3000))) == "" })
}

// The ways that an exam can end without the student's word.
table Interruption | notice: Str {
  shutdown         | "  The server is shutting down.\n"
  silence          | "  You were silent for too long.\n"
  end_of_input     | "  Your input ended.\n"
}

fn interrupt(socket: net.Conn, interruption: Interruption) {
  match interruption {
    :shutdown => send_sigterm()
    :silence => wait(31m, jumps: 4)
    :end_of_input => Net.shutdown(socket)
  }
}

test "an interrupted exam's total is out of full marks too" with scenarios {
  interruption = each(Interruption.all)
  with_d3(() => {
    ann = connect()
    ann.add("ask a b\nask b a\nclaim\ngroup S3 by 1 2\n")
    wait(1s)
    interrupt(ann, interruption)
    expect read_to_the_end(ann).ends_with("\nbye: you earned 1 of 15 credits\n")
  })
}

test "however an exam is interrupted, it ends as reveal would have ended it" (
  interruption: Interruption,
  seed: u64,
) with scenarios {
  var rng = random.stream(seed, 1)
  lines = untidy_exam(edit rng)
  count = rng.between(1, lines.size - 1)
  newline = if rng.chance(0.5) { "\n" } else { "\r\n" }
  whole_lines = lines[..count].join(newline) + newline
  next = lines[count]
  unfinished = next.first_bytes([0, rng.below(next.size + 1), next.size][rng.below(3)])
  var notice = copy interruption.notice
  if interruption is :end_of_input and not unfinished.is_blank() {
    notice = "error: your last line had no newline, so it wasn't run\n" + notice
  }

  with_d3(() => {
    twin = connect()
    twin.add(whole_lines + "reveal\n")
    var expected = read_to_the_end(twin)
    if not lines[..count].has("reveal") { expected = expected.replace(d3_table, notice + d3_table) }

    ann = connect()
    dribble(ann, whole_lines + unfinished, edit rng)
    interrupt(ann, interruption)

    expect read_to_the_end(ann) == expected
    expect expected.count(d3_table) == 1
  })
}
