// whiteboard --listen HOST:PORT
//
// Serves one shared whiteboard over TCP. README.md describes the protocol.
import cli
import net
import shared_state
import tasks
import server/listener
import ./room { Room, Shared }
import ./talk

data Options is cli.Cli {
  listen: net.Address,  // where clients connect
}

// The exit code is 2 for a bad option, and 1 for any other failure.
fn main() {
  Options { listen: address } = cli.read<Options>("whiteboard")
  with Shared = shared_state.new(Room(), Room.visit_tables) {
    has_listened = listener.serve(
      address.host,
      address.port,
      talk.options,
      port => Console.line("listening on {address.line_with_port(port)}"),
      connection => talk.handle_connection(edit connection),
      talk.send_goodbye,
    )
    if not has_listened { tasks.quit(1) }
  }
}
