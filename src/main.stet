// examiner --listen HOST:PORT [--seed N]
//
// Hides a small group from each student who connects, and examines them on it.

import cli
import net
import tasks
import server/listener
import ./collection { NamedGroup }
import ./secrecy
import ./shutdown
import ./talk

data Options is cli.Cli {
  listen: net.Address,  // where students connect
  seed: u64?,           // gives every student the same table
}

// Only talk.stet speaks to a student.
claim never uses network except [listener.serve, talk.handle_connection, talk.send_goodbye]

// The exit code is 2 for a bad option, and 1 for any other failure.
fn main() {
  // Exams can't be resumed, so the server outlives its terminal. This returns at once, and from
  // then on SIGHUP is only counted. Unlike sockets.ignore_signals, that lasts right up to the exit.
  _ = Reload.wait(-1)

  Options { listen: address, seed } = cli.read<Options>("examiner")
  has_listened = listener.serve(
    address.host,
    address.port,
    talk.options,
    port => Console.line("listening on {address.line_with_port(port)}"),
    connection => {
      claim before talk.handle_connection(_, hidden) { last choose_group(seed) returned hidden }

      talk.handle_connection(edit connection, choose_group(seed))
    },
    talk.send_goodbye,
    background: shutdown.announce,
  )
  if not has_listened { tasks.quit(1) }
}

// Each exam gets 64 random bits of its own, so a table that has been revealed says nothing about
// the next one.
fn choose_group(fixed_seed: u64?) -> NamedGroup {
  claim if fixed_seed is some(seed) {
    result == collection.draw(seed)
  } else {
    last Random.bytes(8) returned bytes and result == collection.draw(bytes.load_le64(0))
  }

  collection.draw(fixed_seed else Random.bytes(8).load_le64(0))
}
