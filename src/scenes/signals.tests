// A shutdown reaches every student in time, and SIGHUP changes nothing.
import random
import tasks
import server/scenarios { checkpoint, send_sigterm, wait }
import ../main { d3_table, with_d3, with_d3_process }
import ../replies
import ./students { ask_and_claim, connect, dribble, read_to_the_end, receive, say, untidy_exam }

// Stops the server, which has to exit cleanly, and returns how long that took.
fn timed_shutdown() -> Duration {
  since = checkpoint()
  send_sigterm()
  expect since.exit_codes() == [0]
  Duration.from_ms(checkpoint().at - since.at)
}

test "a shutdown shows a student the table and the total, without waiting for them" with scenarios {
  with_d3(() => {
    _ = say("ann", "ask b b\nask f a\nclaim\nidentity f by 2\norder b 2 by 1 2")
    expect timed_shutdown() < 1s
    expect receive("ann") == """
        The server is shutting down.
      {d3_table}
        You proved that f is the identity.
        You proved that b has order 2.
        Your answers could have proved 3 more claims, such as: \{b, f} is a subgroup.
      bye: you earned 2 of 15 credits

      """
  })
}

test "a shutdown first answers the lines that have arrived" with scenarios {
  with_d3(() => {
    // The server is still sending the rules when the shutdown begins.
    ann = connect()
    ann.add("rules\n".repeat(200) + "ask f a\nclaim\nidentity f by 1\n")
    wait(1s)
    (_, received) = tasks.all(send_sigterm, () => read_to_the_end(ann, pause: 10ms))
    expect received.count("ok: those are the rules\n") == 200
    expect received.ends_with("\nbye: you earned 1 of 15 credits\n")
  })
}

test "a student who reads slowly gets the table, however many lines are waiting" with scenarios {
  with_d3(() => {
    ann = connect()
    ann.add("rules\n".repeat(10_000))
    wait(1s)
    (_, received) = tasks.all(send_sigterm, () => read_to_the_end(ann, pause: 300ms))
    ending = "  The server is shutting down.\n{d3_table}\nbye: you earned 0 of 15 credits\n"
    expect received.ends_with("\nok: those are the rules\n" + ending)
  })
}

test "students who read nothing hold up neither a shutdown nor another's table" with scenarios {
  with_d3(() => {
    // A send waits once 64 KB is unread. Some of these are stuck in a reply, some have room for the
    // table, and some have room for only part of it.
    stuck = List.filled_by(150, i => {
      socket = connect()
      socket.add("rules\n".repeat(49_000 / replies.rules().size) + "?\n".repeat(6 * i))
      socket
    })

    _ = say("ann", "ask b b")
    (elapsed, first_second) = tasks.all(timed_shutdown, () => receive("ann"))
    expect first_second.ends_with("{d3_table}\nbye: you earned 0 of 15 credits\n")
    expect elapsed <= 4s

    received = stuck.map(socket => read_to_the_end(socket) catch _ { "" })
    expect 0 < received.count(text => text.contains(d3_table)) < stuck.size
  })
}

test "a shutdown keeps to its time while an earlier ending is still unread" with scenarios {
  has_input_ended = each(false, true)
  with_d3(() => {
    ann = connect()
    ann.add("rules\n".repeat(30) + "reveal\n")
    if has_input_ended { Net.shutdown(ann) }
    wait(1m)

    expect timed_shutdown() <= 4s
    expect read_to_the_end(ann).ends_with("rules\n{d3_table}\nbye: you earned 0 of 15 credits\n")
  })
}

test "exams go on after SIGHUP, and newcomers are seated" with scenarios {
  with_d3_process(server => {
    ask_and_claim("ann", "bb fa")
    _ = say("ann", "identity f by 2")
    for _ in 0..2 {
      server.signal(:hup)
      wait(1s)
      expect server.exit_code() == none
    }

    expect say("ann", "order b 2 by 1 2") == "proved: b has order 2 (1 credit)"
    expect receive("bo").ends_with("\nready: 8 questions about a b c d f g\n")

    server.signal(:term)
    ending = receive("ann")
    expect ending.starts_with("  The server is shutting down.\n")
    expect ending.ends_with("\nbye: you earned 2 of 15 credits\n")
    expect server.wait_for_exit(4s) == 0
  })
}

// All that a student is sent in a drawn exam, and the exit code of the shutdown that follows it.
fn sit_and_shut_down(server: scenarios.HostProcess, seed: u64) -> (Text, Int?) {
  var rng = random.stream(seed, 1)
  lines = untidy_exam(edit rng)
  ann = connect()
  wait(10ms)
  for line in lines[..rng.below(lines.size)] { dribble(ann, "{line}\n", edit rng) }

  server.signal(if rng.chance(0.5) { :term } else { :int })
  (read_to_the_end(ann), server.wait_for_exit(4s))
}

test "SIGHUP changes nothing, whenever and however often it comes" (seed: u64) with scenarios {
  var expected = ""
  with_d3_process(server => { expected = sit_and_shut_down(server, seed).0 })
  with_d3_process(server => {
    disturbed = tasks.cancel_when(
      () => sit_and_shut_down(server, seed),
      () => {
        var rng = random.stream(seed, 2)
        while tasks.sleep(1ms * rng.below(30)) is :woke { server.signal(:hup) }
      },
    )

    expect disturbed == (expected, 0)
  })
}
