import server/scenarios

// Returns the student's end of a new connection, and the server's.
pub fn connected_pair() -> (net.Conn, net.Conn) {
  :ok(door) = Net.listen("127.0.0.1", 8090) else panic("couldn't listen")
  student = net.connect("127.0.0.1", 8090)
  :ok(socket) = Net.accept(door) else panic("nobody came")
  (student, socket)
}

// The same, with more sent than the student's end can hold.
fn backed_up() -> (net.Conn, net.Conn) {
  (student, socket) = connected_pair()
  socket.add("x".repeat(60_000))
  (student, socket)
}

fn minutes_waited(socket: net.Conn) -> Int {
  started = Clock.monotonic()
  end_output_and_wait(socket, 30m)
  (Clock.monotonic() - started).seconds() / 60
}

fn read_after(student: net.Conn, pause: Duration, size: Int) {
  _ = tasks.sleep(pause)
  var received = List<u8>()
  while received.size < size {
    expect Net.read(student, edit received, size - received.size) is :ok(_)
  }
}

test "a connection stays open for as long as the student keeps coming back to read" with scenarios {
  (student, socket) = backed_up()
  if each(false, true) { Net.shutdown(student) }
  (minutes, _) = tasks.all(
    () => minutes_waited(socket),
    () => {
      for _ in 0..3 { read_after(student, 29m, 10_000) }
    },
  )

  expect minutes == 3 * 29
}

test "a student who never reads is given up on" with scenarios {
  (student, socket) = backed_up()
  if each(false, true) { Net.shutdown(student) }
  expect minutes_waited(socket) == 30
}

test "a student who has gone isn't waited for" with scenarios {
  (student, socket) = backed_up()
  if each(false, true) { Net.shutdown(student) }
  (minutes, _) = tasks.all(
    () => minutes_waited(socket),
    () => {
      _ = tasks.sleep(5m)
      net.reset(student)
    },
  )

  expect minutes == 5
}

test "a student may send any amount before reading" with scenarios {
  (student, socket) = backed_up()
  (minutes, _) = tasks.all(
    () => minutes_waited(socket),
    () => {
      student.add("help\n".repeat(100_000))
      read_after(student, 0s, 60_000)
    },
  )

  expect minutes == 0 and student.next() is none
}
