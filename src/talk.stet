// Handles one connection: it sends the board, and then answers each command.
import net
import shared_state
import tasks
import server/listener
import ./commands
import ./messages
import ./objects { Id }
import ./refusal { Refusal }
import ./room { Shared }

const max_line_size = 16 << 10
const chunk_size = 64 << 10

// A latecomer holds a list of all the objects while it's being sent them.
pub const options: listener.Options = listener.Options {
  shutdown_timeout: 4s,
  files_per_connection: 0,
  memory_per_connection: 4 << 20,
  limits: tasks.Limits { cpu: :per_slice(10s), memory: 256 << 20 },
}

pub fn handle_connection(edit connection: listener.Connection) {
  send_whole_board(edit connection)
  loop {
    connection.mark_idle()
    line = connection.read_line(max_line_size)
    ids = run_line(line) catch refusal {
      connection.send(messages.error_line(refusal))

      // The client may be speaking some other protocol.
      if refusal is :bad_command { return }
      continue
    }

    connection.send(messages.ok_line(ids))
  }
}

fn run_line(line: [u8]) -> List<Id> fails Refusal {
  command = commands.parse(line)
  shared_state.change(Shared, (state, _) => state.run(command))
}

fn send_whole_board(edit connection: listener.Connection) {
  var chunk: Text = messages.board_line
  for object in shared_state.read(Shared, state => state.whole_board()) {
    chunk.add(messages.object_line(object))
    if chunk.size >= chunk_size { connection.send(replace(edit chunk, "")) }
  }

  connection.send(chunk)
}

pub fn send_goodbye(socket: net.Conn, reason: listener.EndReason) {
  match reason {
    :full => _ = Net.write(socket, "error server_full\n")
    :too_long => _ = Net.write(socket, messages.error_line(:bad_command))
    :draining | :idle | :stopped(_) | :closed | :aborted => {}
  }
}
