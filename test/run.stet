// Tries the built server over real sockets. PROGRAM holds its path, and PORT a free port.
import exec
import net
import settings
import tasks
import unix
import server/listener

// This seed hides C12, which f generates.
const seed = "6"
const elements = "a b c d f g h j k m n p"
const students = 300

// Reads one reply, and returns its lines.
fn read_reply(edit connection: listener.Connection) -> List<Text> {
  var lines = List<Text>()
  loop {
    line = connection.read_line(1024).utf8_lossy()
    lines.push(line)
    if not line.starts_with(" ") { return lines }
  }
}

fn say(edit connection: listener.Connection, line: Str, status: Str) -> List<Text> {
  connection.send("{line}\n")
  reply = read_reply(edit connection)
  if not reply[reply.size - 1].starts_with(status) { panic("{line} got {reply}") }
  reply
}

// The heaviest exam: every question is used, and the longest possible line claims the whole of the
// largest group.
fn sit_exam(port: net.Port) {
  socket = net.connect("127.0.0.1", port)
  var connection = listener.wrap_outgoing(socket.id(), 60s)
  _ = read_reply(edit connection)
  for x in elements.words() { _ = say(edit connection, "ask {x} f", "answer:") }
  for x in ["a", "b"] { _ = say(edit connection, "ask {x} {x}", "answer:") }

  _ = say(edit connection, "x".repeat(100_000), "error: a line may have at most")
  citations = " 1 2 3 4 5 6 7 8 9 10 11 12".repeat(36)
  _ = say(edit connection, "subgroup {elements} by{citations}".pad_end(1024), "proved:")
  _ = say(edit connection, "order f 12 by{citations}", "proved:")
  _ = say(edit connection, "order f {Int.max_value()}", "false:")
  farewell = say(edit connection, "reveal", "bye: you earned 2 credits")
  if farewell.count(line => line.contains(" | ")) != 13 { panic("the table isn't whole") }
}

fn main() {
  program = Env.get("PROGRAM") else panic("PROGRAM isn't set")
  port = settings.port("PORT") else panic("PORT isn't set")
  command = exec.any_program(program, ["--listen", "127.0.0.1:{port}", "--seed", seed])
  :started(server) = exec.start(command, exec.Start { output: :pipe, error: :inherit })
    else panic("the server didn't start")
  if Exec.stream(server, :output)?.next() is none { panic("the server didn't start") }

  _ = tasks.map_index(students, _ => sit_exam(port))

  // On Windows, :term is a kill.
  stopped = exec.stop(server, :term, 10s)
  if stopped is not :exited(0) and Process.system() is not :windows {
    panic("the server didn't stop cleanly")
  }
}
