// Lets a test speak the protocol to a Room, with no network.
import ./commands
import ./history { History, Revision }
import ./messages
import ./room { Room }

pub type Team { pub room: Room }

pub fn Team.new(take history: History = History()) -> Team { Team { room: Room(history) } }

// Runs a command on a draft of the room, as the server does, and returns the reply.
pub fn Team.say(edit self, line: Str) -> Text {
  var draft = @room
  ids = draft.run(commands.parse(line)) catch refusal { return messages.error_line(refusal).trim() }

  @room = draft
  messages.ok_line(ids).trim()
}

// What a client would be sent next if it had this revision, or had just connected.
pub fn Team.update_after(self, sent: Revision?, max_size: Size = 1 << 20) -> Text {
  match @room.update_after(sent, max_size) {
    :changes(batch) => batch.text.value
    :whole_board(objects, revision) => messages.board_line
      + objects.map(messages.object_line).join("")
      + messages.revision_line(revision)
  }
}
