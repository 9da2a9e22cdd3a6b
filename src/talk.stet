// Handles one connection: it sends the board, and then its changes and the replies to commands.
import net
import shared_state
import tasks
import server/listener
import ./commands
import ./history { Revision }
import ./messages
import ./objects { Id }
import ./refusal { Refusal }
import ./room { Shared, UserId }

const max_line_size = 16 << 10
const chunk_size = 64 << 10
const board_changed = tasks.Notify.new()

// A latecomer holds a list of all the objects while it's being sent them.
pub const options: listener.Options = listener.Options {
  shutdown_timeout: 4s,
  read_timeout: 60s,
  write_timeout: 60s,
  evict_when_full: :never,  // A client that has sent nothing may be watching.
  files_per_connection: 0,
  memory_per_connection: 4 << 20,
  limits: tasks.Limits { cpu: :per_slice(10s), memory: 256 << 20 },
}

// However the connection ends, its Member is dropped, and that runs the cleanup.
unique type Member { user: UserId } cleanup leave(user)

fn leave(user: UserId) {
  shared_state.change(Shared, (state, tx) => {
    tx.wake_all(board_changed)
    state.leave(user)
  })
}

pub fn handle_connection(edit connection: listener.Connection) {
  member = Member { user: shared_state.change(Shared, (state, _) => state.join()) }

  // A client may only watch. TCP keepalive drops a dead one.
  connection.idle_timeout = forever
  var sent = send_update(edit connection, none), has_been_accepted = false
  loop {
    sent = catch_up(edit connection, sent)
    connection.mark_idle()
    line = connection.read_line_or(max_line_size, board_changed, () => latest_revision() > sent)
      else continue

    ids = run_line(member.user, line, sent) catch refusal {
      connection.send(messages.error_line(refusal))

      // Until it has had a command accepted, the client may be speaking some other protocol.
      if refusal is :bad_command and not has_been_accepted { return }
      continue
    }

    has_been_accepted = true

    // The reply comes after the change that it's about.
    sent = catch_up(edit connection, sent)
    connection.send(messages.ok_line(ids))
  }
}

// Returns the ids for the reply. `sent` is the last revision that this user has been sent.
pub fn run_line(user: UserId, line: [u8], sent: Revision) -> List<Id> fails Refusal {
  command = commands.parse(line)
  if command.seen() is some(seen) and seen > sent { fail Refusal.not_sent }
  shared_state.change(Shared, (state, tx) => {
    tx.wake_all(board_changed)
    state.run(user, command)
  })
}

fn latest_revision() -> Revision { shared_state.read(Shared, state => state.revision()) }

// Sends the changes that have been made so far, and returns the client's new revision. It doesn't
// chase later ones, or a slow client's own commands might never be read.
fn catch_up(edit connection: listener.Connection, sent: Revision) -> Revision {
  target = latest_revision()
  var reached = sent
  while reached < target { reached = send_update(edit connection, reached) }
  reached
}

// Returns the client's new revision.
fn send_update(edit connection: listener.Connection, sent: Revision?) -> Revision {
  match shared_state.read(Shared, state => state.update_after(sent, chunk_size)) {
    :changes(batch) => {
      connection.send(batch.text.value)
      batch.revision
    }
    :whole_board(objects, revision) => {
      var chunk: Text = messages.board_line
      for object in objects {
        chunk.add(messages.object_line(object))
        if chunk.size >= chunk_size { connection.send(replace(edit chunk, "")) }
      }

      connection.send(chunk + messages.revision_line(revision))
      revision
    }
  }
}

pub fn send_goodbye(socket: net.Conn, reason: listener.EndReason) {
  match reason {
    :full => _ = Net.write(socket, "error server_full\n")
    :too_long => _ = Net.write(socket, messages.error_line(:bad_command))
    :draining | :idle | :stopped(_) | :closed | :aborted => {}
  }
}
