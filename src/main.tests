// These tests run the real main on a simulated network and clock.
import server/scenarios { checkpoint, send_sigterm, wait, write_bytes }

// This seed hides D3, in which f is the identity, a and d are turns, and b, c and g are flips.
//
//     * | a b c d f g
//     a | d g b f a c
//     b | c f a g b d
//     c | g d f b c a
//     d | f c g a d b
//     f | a b c d f g
//     g | b a d c g f
fn with_server(scenario: fn()) {
  scenarios.run(main, settings: ["--listen", "127.0.0.1:8090", "--seed", "28"], scenario)
}

fn with_unseeded_server(scenario: fn()) {
  scenarios.run(main, settings: ["--listen", "127.0.0.1:8090"], scenario)
}

// Returns what arrives on the student's connection, which is opened if it has to be.
fn receive(student: Str) -> Text { write_bytes(student, "", 1s).bytes().utf8_lossy() }

// Sends a line, and returns the reply without its last newline.
fn say(student: Str, line: Str) -> Text {
  reply = write_bytes(student, "{line}\n", 1s).bytes().utf8_lossy()
  reply.strip_suffix("\n") else panic("the reply didn't end its line")
}

test "a student gets the promised questions and no more" with scenarios {
  with_server(() => {
    expect receive("ann").ends_with("\nready: 8 questions about a b c d f g\n")
    expect say("ann", "ask b b") == "answer: [1] b*b = f (7 questions left)"
    _ = say("ann", "ask a a\nask a b\nask a c\nask a d\nask a f")
    expect say("ann", "ask c b") == "answer: [7] c*b = d (1 question left)"
    expect say("ann", "ask d b") == "answer: [8] d*b = c (0 questions left)"
    expect say("ann", "ask d d") == "error: the questions are over"
  })
}

test "without a seed, students get different groups" with scenarios {
  with_unseeded_server(() => {
    greetings = List.filled_by(20, i => receive("student-{i}"))
    expect Set.of(greetings).size > 1
  })
}

test "repeats and slips cost no question" with scenarios {
  with_server(() => {
    _ = receive("ann")
    first = say("ann", "ask b b")
    expect say("ann", "ask a p") == "error: this group has no element p"
    expect say("ann", "ask a") == "error: write it as ask X Y"
    expect say("ann", "aks a b") == "error: unknown command, try help"
    expect say("ann", "ask a b".pad_end(1025)) == "error: a line may have at most 1024 bytes"
    expect say("ann", "\n \r\nask b b\r") == first
  })
}

test "quit closes the connection" with scenarios {
  with_server(() => {
    reply = write_bytes("ann", "help\nquit\nask a a\n", 1s)
    expect reply.bytes().ends_with("\nok: those are the commands\nbye: come again\n")
    expect reply.is_closed()
  })
}

test "a student may think for half an hour" with scenarios {
  with_server(() => {
    _ = receive("ann")
    wait(29m)
    expect say("ann", "ask a a").starts_with("answer: [1]")
    wait(31m)
    expect receive("ann") == "bye: you were silent for too long\n"
  })
}

test "a shutdown doesn't wait for a student who is thinking" with scenarios {
  with_server(() => {
    _ = say("ann", "ask a a")
    since = checkpoint()
    send_sigterm()
    expect since.exit_codes() == [0]
    elapsed_ms = checkpoint().at - since.at
    expect elapsed_ms < 1000
    expect receive("ann") == "bye: the server is shutting down\n"
  })
}
