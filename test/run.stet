// Tries the built server over real sockets. PROGRAM holds its path, and PORT a free port.
import exec
import net
import settings
import unix
import server/listener

// Reads one reply, and returns its lines.
fn read_reply(edit connection: listener.Connection) -> List<Text> {
  var lines = List<Text>()
  loop {
    line = connection.read_line(1024).utf8_lossy()
    lines.push(line)
    if not line.starts_with(" ") { return lines }
  }
}

fn sit_exam(port: net.Port) {
  socket = net.connect("127.0.0.1", port)
  var connection = listener.wrap_outgoing(socket.id(), 60s)
  _ = read_reply(edit connection)
  connection.send("ask a b\n")
  if not read_reply(edit connection)[0].starts_with("answer: [1] a*b = ") { panic("no answer") }
}

fn main() {
  program = Env.get("PROGRAM") else panic("PROGRAM isn't set")
  port = settings.port("PORT") else panic("PORT isn't set")
  command = exec.any_program(program, ["--listen", "127.0.0.1:{port}"])
  :started(server) = exec.start(command, exec.Start { output: :pipe, error: :inherit })
    else panic("the server didn't start")
  if Exec.stream(server, :output)?.next() is none { panic("the server didn't start") }

  sit_exam(port)

  // On Windows, :term is a kill.
  stopped = exec.stop(server, :term, 10s)
  if stopped is not :exited(0) and Process.system() is not :windows {
    panic("the server didn't stop cleanly")
  }
}
