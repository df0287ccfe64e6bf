// Tries the built server over real sockets. PROGRAM holds its path, and PORT a free port.
import exec
import net
import settings
import tasks
import unix
import server/listener

// This seed hides C12, which f generates.
const seed = "6"
const elements = "a b c d f g h j k m n p"
const students = 300

type Seat { socket: net.Conn, connection: listener.Connection }

// Reads one reply, and returns its lines.
fn read_reply(edit connection: listener.Connection) -> List<Text> {
  var lines = List<Text>()
  loop {
    line = connection.read_line(1024).utf8_lossy()
    lines.push(line)
    if not line.starts_with(" ") { return lines }
  }
}

fn say(edit connection: listener.Connection, line: Str, opening: Str) -> List<Text> {
  connection.send("{line}\n")
  reply = read_reply(edit connection)
  if not reply[reply.size - 1].starts_with(opening) { panic("{line} got {reply}") }
  reply
}

// The heaviest exam: every question is used, and the longest possible line claims the whole of the
// largest group.
fn sit_exam(port: net.Port) {
  socket = net.connect("127.0.0.1", port)
  var connection = listener.wrap_outgoing(socket.id(), 60s)
  _ = read_reply(edit connection)
  for x in elements.words() { _ = say(edit connection, "ask {x} f", "answer:") }
  for x in ["a", "b"] { _ = say(edit connection, "ask {x} {x}", "answer:") }

  _ = say(edit connection, "x".repeat(100_000), "error: a line may have at most")
  citations = " 1 2 3 4 5 6 7 8 9 10 11 12".repeat(36)
  _ = say(edit connection, "subgroup {elements} by{citations}".pad_end(1024), "proved:")
  _ = say(edit connection, "order f 12 by{citations}", "proved:")
  _ = say(edit connection, "order f {Int.max_value()}", "false:")
  _ = say(edit connection, "groups", "ok:")
  _ = say(edit connection, "abelian by{citations}", "proved:")
  _ = say(edit connection, "group C12 by{citations}", "proved:")
  _ = say(edit connection, "nonabelian by{citations}", "false:")
  _ = say(edit connection, "group Dic3 by{citations}", "false:")
  standing = say(edit connection, "status", "ok: 0 questions left")
  if standing[14 + 4] != "  You have 4 of 21 credits." { panic("status got {standing}") }
  farewell = say(edit connection, "reveal", "bye: you earned 4 of 21 credits")
  if farewell.count(line => line.contains(" | ")) != 13 { panic("the table isn't whole") }
}

// The lines that take the most memory to read or answer, sent many at a time.
fn send_heaviest_lines(port: net.Port) {
  var student = take_seat(port) else panic("a student had no seat")
  _ = say(edit student.connection, "claim", "ok:")
  for line in [
    "*".repeat(1024),
    "identity a by " + "[]".repeat(505),
    "identity a by " + "[".repeat(1010),
    "subgroup" + " a".repeat(508),
    "group " + "x".repeat(1018),
    "group " + "*".repeat(1018),
    "group " + "x*".repeat(509),
    "status".pad_end(1024),
  ] {
    student.connection.send("{line}\n".repeat(200))
    for _ in 0..200 { _ = read_reply(edit student.connection) }
  }

  _ = say(edit student.connection, "reveal", "bye: you earned")
}

// Connects and asks one question. Returns none if the server is full.
fn take_seat(port: net.Port) -> Seat? {
  socket = net.connect("127.0.0.1", port)
  var connection = listener.wrap_outgoing(socket.id(), 60s)
  if read_reply(edit connection) == ["bye: the server is full"] { return none }
  _ = say(edit connection, "ask a a", "answer:")
  Seat { socket, connection }
}

// One client takes all the seats that it can, and asks for far more than it reads.
fn outlast_a_flood(port: net.Port) {
  var class = List.filled_by(10, _ => take_seat(port) else panic("a student had no seat"))
  var flood = List<Seat>()
  for _ in 0..300 { flood.push(take_seat(port) else break) }

  // Half of the memory is for seats, at 256 KB each.
  if class.size + flood.size != 32 { panic("{flood.size} more were seated") }

  for edit seat in flood {
    // It doesn't matter what becomes of this client.
    seat.connection.send("rules\n".repeat(10_000)) catch _ {}
    for edit student in class { _ = say(edit student.connection, "rules", "ok:") }
  }

  for edit student in class {
    _ = say(edit student.connection, "reveal", "bye: you earned")
  }
}

// Blank lines get no reply, so sending never makes the server pause in reading them.
fn outlast_blank_lines(port: net.Port) {
  flooder = take_seat(port) else panic("a student had no seat")
  var student = take_seat(port) else panic("a student had no seat")
  blank_lines = "\n".repeat(1 << 20)
  tasks.cancel_when(
    () => {
      for _ in 0..20 { _ = say(edit student.connection, "help", "ok:") }
    },
    () => {
      for _ in 0..100 {
        if Net.write(flooder.socket, blank_lines) is not :sent { return }
      }

      panic("a student was kept waiting by 100 MB of blank lines")
    },
  )
}

// A teacher stops the server while a whole class is thinking.
fn end_a_class(port: net.Port) {
  var class = List<Seat>(), farewell = List<Text>()
  with_server(port, [], () => {
    class = List.filled_by(students, _ => take_seat(port) else panic("a student had no seat"))
    var first_to_leave = take_seat(port) else panic("a student had no seat")
    farewell = say(edit first_to_leave.connection, "reveal", "bye: you earned 0 of 21 credits")
  })

  for edit student in class {
    ending = read_reply(edit student.connection)
    if ending[0] != "  The server is shutting down." or ending[1..] != farewell {
      panic("a shutdown sent {ending}")
    }

    // This fails if the connection was reset, which can lose what a client has yet to read.
    if student.socket.next() is not none { panic("something followed the total") }
  }
}

// A teacher's login drops while a student is thinking, and the server is stopped later.
fn outlast_the_terminal(port: net.Port, stop_signal: unix.SignalKind) {
  server = start_server(port, exec.Start { output: :terminal, error: :terminal })
  var student = take_seat(port) else panic("a student had no seat")
  Net.close(Exec.stream(server, :output) else panic("the server has no terminal"))
  _ = tasks.sleep(200ms)
  if Exec.has_ended(server) { panic("the server ended with its terminal") }

  _ = say(edit student.connection, "ask b b", "answer: [2]")
  if take_seat(port) is none { panic("a newcomer had no seat") }

  // SIGHUP keeps coming until the very end of the shutdown.
  _ = Exec.signal(server, stop_signal, false)
  deadline = Clock.monotonic() + 10s
  while not Exec.has_ended(server) and Clock.monotonic() < deadline {
    _ = Exec.signal(server, :hup, false)
  }

  if exec.stop(server, :kill, 10s) is not :exited(0) { panic("the server didn't stop cleanly") }
  ending = read_reply(edit student.connection)
  if ending is not ["  The server is shutting down.", .., "bye: you earned 0 of 21 credits"] {
    panic("a shutdown sent {ending}")
  }
}

fn start_server(port: net.Port, start: exec.Start) -> exec.Child {
  program = Env.get("PROGRAM") else panic("PROGRAM isn't set")
  command = exec.any_program(program, ["--listen", "127.0.0.1:{port}", "--seed", seed])
  :started(server) = exec.start(command, start) else panic("the server didn't start")
  output = Exec.stream(server, :output) else panic("the server has no output")
  var printed = List<u8>()
  while not printed.contains("listening on") {
    printed += output.next() else panic("the server didn't start")
  }

  server
}

fn with_server<E>(port: net.Port, variables: List<exec.EnvVar>, trial: fn() fails E) {
  server = start_server(port, exec.Start { output: :pipe, error: :inherit, settings: variables })
  trial()

  // On Windows, :term is a kill.
  stopped = exec.stop(server, :term, 10s)
  if stopped is not :exited(0) and Process.system() is not :windows {
    panic("the server didn't stop cleanly")
  }
}

fn main() {
  port = settings.port("PORT") else panic("PORT isn't set")
  with_server(port, [], () => {
    _ = tasks.map_index(students, _ => sit_exam(port))
    send_heaviest_lines(port)
    outlast_blank_lines(port)
  })

  little_memory = exec.EnvVar { name: "STET_MEMORY", value: "16M" }
  with_server(port, [little_memory], () => outlast_a_flood(port))

  if Process.system() is not :windows {
    end_a_class(port)
    outlast_the_terminal(port, :term)
    outlast_the_terminal(port, :int)
  }
}
