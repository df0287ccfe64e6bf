// Handles one connection, which is one exam. Connections share nothing.
import net
import tasks
import server/listener
import ./collection { NamedGroup }
import ./delivery
import ./exam { Exam }
import ./input
import ./replies
import ./shutdown
import ./tutor { respond }

// About twice what an exam holds at most, which is when its longest lines arrive many at a time.
const memory_per_exam = 256 << 10

// How long a student may go without typing, or without reading. They need time to think.
const max_pause = 30m

pub const options: listener.Options = listener.Options {
  idle_timeout: max_pause,
  write_timeout: max_pause,
  shutdown_timeout: shutdown.time_limit,
  files_per_connection: 0,
  memory_per_connection: memory_per_exam,
  limits: tasks.Limits { cpu: :per_slice(10s), memory: memory_per_exam },
}

// The listener seats as many students as it has memory for, so none may take another's share.
claim options.limits.memory <= options.memory_per_connection

pub fn handle_connection(edit connection: listener.Connection, hidden: NamedGroup) {
  proved require collection.is_listed(hidden.group)

  // There's one exam, on the hidden group, and only the student's own lines act on it.
  claim before Exam.new(group) { group == hidden.group and Exam.new never called }
  claim before respond(_, line) { last input.Reader.next returned :line(read) and line == read }
  claim never uses Exam.ask except [respond]
  claim never uses Exam.defend except [respond]
  claim never uses Exam.enter_claim_mode except [respond]

  // The student is sent only what secrecy.stet covers, until the exam ends.
  claim before send_line(_, text) {
    text == replies.line_too_long
      or (last replies.greeting returned greeting and text == greeting)
      or (last respond returned :reply(reply) and text == reply)
      or (last replies.farewell returned farewell and text == farewell)
      or (last replies.interruption returned ending and text == ending)
  }

  claim before replies.farewell(results, title) {
    (last respond returned :end_exam or last input.Reader.next returned :end(_))
      and results.revealed == hidden.group
      and title == hidden.title
  }

  claim before replies.interruption(ending, farewell) {
    last input.Reader.next returned :end(found)
      and ending == found
      and last replies.farewell returned worded
      and farewell == worded
  }

  // The total is for the credits that the student's last line left them with.
  claim before replies.farewell(results, _) {
    (respond never called and results.credited.is_empty() and results.answers.is_empty())
      or (last respond(graded, _) returned _
        and results.credited == graded.credited
        and results.answers == graded.answers)
  }

  // The table is shown once, only in an exam that has begun, and no line is run after that.
  claim before replies.farewell(_, _) { has_sent_a_whole_line() and replies.farewell never called }
  claim after replies.farewell(_, _) returned _ { send_line.calls.size <= 1 }
  claim before respond(_, _) { replies.farewell never called }

  // An exam that has begun is never left without its table, unless the student can't be reached.
  claim if fails :draining | :idle | :closed { not has_sent_a_whole_line() or send_line failed _ }
  claim before input.Reader.next(_, _) { not is_over() }
  claim not is_over() or succeeds or send_line failed _
  claim if succeeds {
    last replies.farewell returned farewell
      and last send_line(_, text) returned _
      and text.ends_with(farewell)
  }

  claim never uses network except [
    send_line,
    delivery.end_output_and_wait,
    listener.Connection.read_line,
    listener.Connection.skip_line,
    listener.Connection.peek,
    listener.Connection.wait_for_input_or,
  ]

  var sitting = Exam(hidden.group), reader = input.Reader()
  send_line(edit connection, replies.greeting(sitting))

  // No slip closes the connection, since that would lose the exam.
  loop {
    invariant reader.has_begun == has_sent_a_whole_line()

    match reader.next(edit connection) {
      :blank => {}
      :too_long => send_line(edit connection, replies.line_too_long)
      :line(line) => match respond(edit sitting, line) {
        :reply(text) => send_line(edit connection, text)
        :end_exam =>
          return send_last(edit connection, replies.farewell(sitting.finish(), hidden.title))
      }
      :end(ending) => {
        farewell = replies.farewell(sitting.finish(), hidden.title)
        return send_last(edit connection, replies.interruption(ending, farewell))
      }
    }
  }
}

spec fn is_over() -> Bool {
  respond returned :end_exam or input.Reader.next returned :end(_)
}

spec fn has_sent_a_whole_line() -> Bool {
  listener.Connection.read_line returned _ or listener.Connection.skip_line returned _
}

// Sends at once, so that replies don't pile up in the exam's memory.
fn send_line(edit connection: listener.Connection, text: Str) {
  connection.send("{text}\n")
  connection.flush()
}

// Sends an exam's ending, and keeps the connection until it has arrived.
fn send_last(edit connection: listener.Connection, text: Str) {
  shutdown.even_if_canceled(() => send_line(edit connection, text))
  connection.mark_idle()  // Or a canceled connection would be reset, as if its reply were partial.
  delivery.end_output_and_wait(connection.socket, max_pause)
}

// The listener calls this whenever a connection ends, unless handle_connection returned normally.
// So these goodbyes are for a connection whose exam hasn't begun.
pub fn send_goodbye(socket: net.Conn, reason: listener.EndReason) {
  match reason {
    :full => _ = Net.write(socket, "{replies.goodbye_when_full}\n")
    :idle => _ = Net.write(socket, "{replies.goodbye_after_silence}\n")
    :draining => _ = Net.write(socket, "{replies.goodbye_at_shutdown}\n")
    :too_long | :stopped(_) | :closed | :aborted => {}
  }
}
