// What a student does in a scene. One who takes turns with the server goes by a name, such as
// "ann". One who sends and reads at their own pace has a socket.
import net
import random
import tasks
import server/scenarios { wait, write_bytes }
import ../names { name }
import ../statement { Statement }

// Returns what arrives on the student's connection, which is opened if it has to be.
pub fn receive(student: Str) -> Text { write_bytes(student, "", 1s).bytes().utf8_lossy() }

// Sends a line, and returns the reply without its last newline.
pub fn say(student: Str, line: Str) -> Text {
  reply = write_bytes(student, "{line}\n", 1s).bytes().utf8_lossy()
  reply.strip_suffix("\n") else panic("the reply didn't end its line")
}

// Asks for products that are written as in "ab ba".
pub fn ask_all(student: Str, products: Str) {
  for pair in products.words() { _ = say(student, "ask {pair[..1]} {pair[1..]}") }
}

pub fn ask_and_claim(student: Str, products: Str) {
  ask_all(student, products)
  expect say(student, "claim").ends_with("ok: in claim mode, make your claims, or type help")
}

pub fn typed(claimed: Statement) -> Text {
  match claimed {
    :identity(x) => "identity {name(x)}"
    :order(x, n) => "order {name(x)} {n}"
    :subgroup(members) => "subgroup {members.keys().sorted().map(name).join(" ")}"
    :abelian => "abelian"
    :nonabelian => "nonabelian"
    :group(named) => "group {named.name()}"
  }
}

// Returns the line that ends a reply, which has to be the only one that isn't indented.
pub fn last_line(reply: Str) -> Text {
  lines = reply.lines()
  expect lines[..lines.size - 1].all(line => line.starts_with("  "))
  copy lines[lines.size - 1]
}

pub fn connect() -> net.Conn { net.connect("127.0.0.1", 8090) }

// Fails if the connection is reset, which can lose what a client has yet to read.
pub fn read_to_the_end(socket: net.Conn, pause: Duration = 0s) -> Text {
  var received = List<u8>()
  while socket.next() is some(bytes) {
    received += bytes
    _ = tasks.sleep(pause)
  }

  received.utf8_lossy()
}

// Sends the text, closes the sending side, and returns all that comes after the greeting.
pub fn pipe_in(text: Str) -> Text {
  socket = connect()
  socket.add(text)
  Net.shutdown(socket)
  copy read_to_the_end(socket).cut_text(" about a b c d f g\n").1 else panic("no greeting")
}

// Sends the text in pieces, which needn't end where its lines do.
pub fn dribble(socket: net.Conn, text: Str, edit rng: random.Rng) {
  var sent = 0
  while sent < text.size {
    size = rng.between(1, text.size - sent)
    _ = Net.write(socket, text.bytes[sent..sent + size])
    sent += size
    wait(10ms)
  }
}

// The lines of an exam that earns five credits and is then ended, among slips of every kind.
pub fn untidy_exam(edit rng: random.Rng) -> List<Text> {
  questions: List<Text> = ["ask b b", "ask f a", "ask a b", "ask b a", "claim"]
  claims: List<Text> = ["identity f by 2", "order b 2 by 1 2", "subgroup b f by 1 2"]
  about_the_group: List<Text> = ["group D3 by 3 4", "nonabelian by 3 4"]
  var lines = questions + claims + about_the_group + ["reveal", "ask a a"]
  slips: List<Text> = ["", " \t", "help", "aks a b", "order a 6", "ask a a"]
  for _ in 0..rng.below(5) {
    width = [0, 0, 1024, 1025, 20_000][rng.below(5)]
    slip = slips[rng.below(slips.size)]
    padded = if rng.chance(0.5) { slip.pad_start(width) } else { slip.pad_end(width) }
    lines.insert(rng.below(lines.size), padded)
  }

  lines
}
