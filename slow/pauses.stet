// Pauses in reading for a real 29 minutes. A real system soon drops what a closed socket has yet to
// send, and the simulated one doesn't. PROGRAM holds the built server's path, and PORT a free port.
import exec
import net
import settings
import tasks

const pause = 29m

// From a backlog that fits on the student's side to one that's too large for both sides together.
const backlogs = [1, 50, 100, 150, 200, 250, 300, 3000]

type Departure = reveal | end_of_input

fn pause_and_read(port: net.Port, requests: Int, departure: Departure) {
  socket = net.connect("127.0.0.1", port)
  socket.add("rules\n".repeat(requests))
  if departure is :end_of_input { Net.shutdown(socket) } else { socket.add("reveal\n") }
  _ = tasks.sleep(pause)

  var received = List<u8>()
  while socket.next() is some(bytes) { received += bytes }

  replies = received.utf8_lossy().count("\nok: those are the rules\n")
  if replies != requests or not received.ends_with("\nbye: you earned 0 of 21 credits\n") {
    panic("{requests} requests and {departure} got only {received.size} bytes")
  }
}

fn main() {
  port = settings.port("PORT") else panic("PORT isn't set")
  program = Env.get("PROGRAM") else panic("PROGRAM isn't set")
  command = exec.any_program(program, ["--listen", "127.0.0.1:{port}", "--seed", "6"])
  start = exec.Start { output: :pipe, error: :inherit }
  :started(server) = exec.start(command, start) else panic("the server didn't start")
  if Exec.stream(server, :output)?.next() is none { panic("the server didn't start") }

  students = backlogs.flat_map(requests => Departure.all.map(departure => (requests, departure)))
  _ = tasks.map(students, student => pause_and_read(port, student.0, student.1))
  _ = exec.stop(server, :term, 10s)
}
