// A student may pause in their reading for up to half an hour.
import random
import server/scenarios { wait }
import ../main { with_d3, with_group }
import ../replies
import ./students { connect, read_to_the_end }

test "a student who pauses in reading gets every reply, and then the ending" with scenarios {
  pause = each(75s, 29m)
  with_group("C12", () => {
    ann = connect()
    ann.add("rules\n".repeat(300))
    Net.shutdown(ann)
    wait(pause)
    received = read_to_the_end(ann)
    expect received.contains(" n p\n" + "{replies.rules()}\n".repeat(300) + "  Your input ended.\n")
    expect received.ends_with("\nbye: you earned 0 of 21 credits\n")
  })
}

type Departure = reveal | reveal_and_keep_typing | end_of_input | silence

// Asks for the rules many times and leaves, and then pauses before each read of the replies.
fn read_with_pauses(requests: Int, departure: Departure, pause: Duration) -> Text {
  socket = connect()
  socket.add("ask b b\n" + "rules\n".repeat(requests))
  match departure {
    :reveal | :reveal_and_keep_typing => socket.add("reveal\n")
    :end_of_input => Net.shutdown(socket)
    :silence => {}
  }

  var received = List<u8>()
  while not received.contains("\nbye: ") {
    wait(1s)
    wait(pause, jumps: 4)

    // The student's side holds 32 KB. Once the rest is all there, the server is right to close.
    is_held_up = requests * replies.rules().size - received.size > 32 << 10
    if departure is :reveal_and_keep_typing and is_held_up { socket.add("help\n") }
    received += socket.next() else break
  }

  received.utf8_lossy()
}

// The simulated network holds about 40 of these replies, and half of those on the server's side. So
// the exam may be over during a pause, with its ending on either side, or be stuck in a reply.
type Backlog = Int where 0 <= it <= 80

test "no pause of under half an hour changes what a student reads" (
  requests: Backlog,
  departure: Departure,
  seed: u64,
) with scenarios {
  var rng = random.stream(seed, 1)
  longest = 30m - 5s
  pause = if rng.chance(0.5) { longest } else { 1s * rng.below(longest.seconds()) }
  with_d3(() => {
    expected = read_with_pauses(requests, departure, 0s)
    expect expected.ends_with("\nbye: you earned 0 of 15 credits\n")
    expect read_with_pauses(requests, departure, pause) == expected
  })
}

test "a student whose replies are held up for over half an hour is cut off" with scenarios {
  (requests, departure) =
    each((300, Departure.end_of_input), (30, Departure.reveal_and_keep_typing))
  with_d3(() => { expect read_with_pauses(requests, departure, 31m) fails _ })
}
