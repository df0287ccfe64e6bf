// Keeps a connection open until its last replies have left. A send only hands them to the system,
// which drops them a few minutes after the socket is closed, or as soon as more input arrives.
import net
import tasks
import server/listener

// Ends the output, and waits until the student's machine has all of it, or has taken none of it for
// `max_pause`. In a shutdown, the waiting is left to the listener.
pub fn end_output_and_wait(socket: net.Conn, max_pause: Duration) fails nothing {
  // It adds nothing to what the student is sent.
  claim never uses network except [Net.shutdown, Net.unacked_bytes, Net.peek, Net.read]

  Net.shutdown(socket)
  var waiting = Net.unacked_bytes(socket), moved_at = Clock.monotonic()
  var interval = 1ms, has_input_ended = false
  while waiting > 0 and Clock.monotonic() - moved_at < max_pause {
    if listener.is_draining() or tasks.is_canceled() or Net.peek(socket) is :broken { return }

    // Nothing announces that output has left, so this polls.
    if has_input_ended {
      _ = tasks.sleep(interval)
    } else {
      has_input_ended = tasks.limit_waits(interval, () => discard_input(socket))
    }

    interval = min(interval * 2, 1s)
    still_waiting = Net.unacked_bytes(socket)
    if still_waiting < waiting { moved_at = Clock.monotonic() }
    waiting = still_waiting
  }
}

// A client may not read until it has sent everything. Returns whether the input has ended.
fn discard_input(socket: net.Conn) -> Bool {
  loop {
    var unwanted = List<u8>()
    outcome = Net.read(socket, edit unwanted, 16 << 10)
    if outcome is not :ok(_) { return outcome is :closed }
    if not tasks.yield_now() { return false }  // Or a flood would hold up the other students.
  }
}
