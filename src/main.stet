// snapdiff --listen HOST:PORT
//
// Compares two sorted exports as they stream in, and returns what changed. README.md describes the
// protocol.

import cli
import net
import tasks
import server/listener
import ./listening
import ./talk

data Options is cli.Cli {
  listen: net.Address,  // where jobs connect
}

// The exit code is 2 for a bad option, and 1 for any other failure.
fn main() {
  Options { listen: address } = cli.read<Options>("snapdiff")
  has_listened = listener.serve(
    address.host,
    address.port,
    listening.options(),
    port => Console.line("listening on {address.line_with_port(port)}"),
    connection => talk.handle_connection(edit connection),
    listening.send_goodbye,
  )
  if not has_listened { tasks.quit(1) }
}
