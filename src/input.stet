// Reads a student's lines, and notices when no more will come. It never sees the exam.
import server/listener
import ./shutdown

pub const max_line_size = 1024

// What ends an exam, apart from the student's own word.
pub type Ending = shutdown | silence | end_of_input | end_in_mid_line

pub type Input = line(List<u8>) | blank | too_long | end(Ending)

// An exam begins with the first whole line.
pub type Reader { pub readonly has_begun: Bool = false, grace: shutdown.Grace }

pub fn Reader.new() -> Reader { Reader { grace: shutdown.Grace() } }

// Fails if the connection is broken, or ends before its exam has begun.
pub fn Reader.next(edit self, edit connection: listener.Connection) -> Input {
  // A line is only handed on whole, and with its newline.
  claim if succeeds and result is :line(line) {
    took_line(old connection.consumed, connection.consumed, line)
  }

  // Nothing else ends an exam, and the reason that's given is the true one.
  claim if succeeds and result is :end(ending) { has_happened(ending) }

  // No ending is passed over.
  claim before wait_for_input(_) { wait_for_input never failed _ }
  claim wait_for_input never failed :draining | :idle | :closed or (succeeds and result is :end(_))

  if @has_begun { return @later_line(edit connection) }
  first = first_line(edit connection)
  @has_begun = true
  first
}

spec fn took_line(earlier: [u8], later: [u8], line: [u8]) -> Bool {
  later == earlier + line + ['\n'] or later == earlier + line + ['\r', '\n']
}

spec fn has_happened(ending: Ending) -> Bool {
  match ending {
    :shutdown => listener.is_draining returned true or wait_for_input failed :draining
    :silence => wait_for_input failed :idle
    :end_of_input | :end_in_mid_line => wait_for_input failed :closed
  }
}

// Part of a first line stays with the listener, which may then give the seat to a newcomer.
fn first_line(edit connection: listener.Connection) -> Input {
  connection.mark_idle()  // A shutdown doesn't wait for a connection that is between requests.
  line = connection.read_line(max_line_size) catch :too_long {
    connection.skip_line()
    return :too_long
  }

  classify(line)
}

// This gathers the line itself, so that the connection is always between requests as it waits. In
// the middle of read_line, it would only hear of a shutdown when there's too little time left for
// every table, and nothing can be sent after a skip_line that fails.
fn Reader.later_line(edit self, edit connection: listener.Connection) -> Input {
  claim if succeeds and result is :line(whole) {
    took_line(old connection.consumed, connection.consumed, whole)
  }

  claim if fails { fails :aborted | :full | :too_long | :stopped(_) }

  var line = List<u8>(), is_blank = true
  loop {
    invariant if line.size <= max_line_size + 1 {
      connection.consumed == old connection.consumed + line
    }

    if @grace.has_run_out() { return :end(:shutdown) }
    (piece, rest) = connection.buffered().cut('\n')
    is_whole = rest is not none
    is_blank = is_blank and piece.trim().is_empty()

    // One more byte may be a CR, and a second shows that the line is too long.
    line.extend(piece.first_items(max_line_size + 2 - line.size))
    connection.skip(if is_whole { piece.size + 1 } else { piece.size })
    if is_whole { return classify(line.strip_suffix("\r") else line) }

    wait_for_input(edit connection) catch reason {
      match reason {
        :draining => return :end(:shutdown)
        :idle => return :end(:silence)
        :closed => return :end(if is_blank { :end_of_input } else { :end_in_mid_line })
        :aborted | :full | :too_long | :stopped(_) => fail reason
      }
    }
  }
}

fn wait_for_input(edit connection: listener.Connection) {
  connection.mark_idle()
  waited = connection.wait_for_input_or(
    shutdown.announcement, connection.idle_timeout, listener.is_draining,
  )
  if waited is :timed_out { fail listener.EndReason.idle }

  // Unlike that wait, a read lets other connections run during a flood. In a shutdown, it fails
  // unless more input has already arrived.
  _ = connection.peek(1)
}

fn classify(line: [u8]) -> Input {
  if line.size > max_line_size { return :too_long }
  if line.trim().is_empty() { :blank } else { :line(line) }
}
