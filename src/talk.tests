import server/scenarios
import ./delivery { connected_pair }

test "a canceled connection still sends its last reply, but doesn't wait long" with scenarios {
  (student, socket) = connected_pair()
  var connection = listener.wrap_outgoing(socket.id(), 60s)

  tasks.limit_waits(0s, () => send_last(edit connection, "bye"))
  expect student.next()?.utf8_lossy() == "bye\n"

  // This is more than can be sent to a student who isn't reading.
  started = Clock.monotonic()
  expect tasks.limit_waits(0s, () => send_last(edit connection, "x".repeat(100_000))) fails :aborted
  expect Clock.monotonic() - started < 600ms
}
