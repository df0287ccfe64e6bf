// examiner --listen HOST:PORT
//
// Hides a small group from each student who connects, and examines them on it.

import cli
import net
import tasks
import server/listener
import ./group { Group }
import ./talk

data Options is cli.Cli {
  listen: net.Address,  // where students connect
}

// The exit code is 2 for a bad option, and 1 for any other failure.
fn main() {
  Options { listen: address } = cli.read<Options>("examiner")
  hidden = Group.of(4, (x, y) => (x + y) % 4) else panic("addition modulo 4 is a group")
  has_listened = listener.serve(
    address.host,
    address.port,
    talk.options,
    port => Console.line("listening on {address.line_with_port(port)}"),
    connection => talk.handle_connection(edit connection, hidden),
    talk.send_goodbye,
  )
  if not has_listened { tasks.quit(1) }
}
