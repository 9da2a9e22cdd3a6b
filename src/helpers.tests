// Lets a test speak the protocol to a Room, with no network.
import shared_state
import ./board { Limits }
import ./history { History, Revision }
import ./messages
import ./objects { Object }
import ./room { Room, Shared, UserId }
import ./talk

pub const ann: UserId = 1
pub const bob: UserId = 2

pub type Team { pub room: Room }

pub fn Team.new(take history: History = History(), limits: Limits = Limits {}) -> Team {
  var room = Room(history, limits)
  expect room.join() == ann and room.join() == bob
  Team { room }
}

// Runs a command through the server's own code, and returns the reply. The room is whatever the
// server was left with, even after a refusal.
pub fn Team.say(edit self, user: UserId, line: Str) -> Text {
  sent = @room.revision()
  with Shared = shared_state.new(replace(edit @room, Room()), Room.visit_tables) {
    reply = messages.ok_line(talk.run_line(user, line, sent)) catch refusal {
      messages.error_line(refusal)
    }

    @room = shared_state.read(Shared, state => state)
    reply.trim()
  }
}

// Runs commands that all have to succeed.
pub fn Team.run(edit self, user: UserId, lines: [Str]) {
  for line in lines { expect @say(user, line).starts_with("ok") }
}

// From the back to the front.
pub fn Team.objects(self) -> List<Object> { @room.view(@room.revision()).objects_where(_ => true) }

// The line of each object that a latecomer would be sent.
pub fn Team.board(self) -> List<Text> {
  whole = @update_after(none)
  lines = whole.lines()
  lines[1..lines.size - 1].map(line => "{line}")
}

// The same, for the board as the server thinks that it was.
pub fn Team.board_at(self, revision: Revision) -> List<Text> {
  @room.view(revision)
    .objects_where(_ => true)
    .map(object => "{messages.object_line(object).trim()}")
}

// What a client would be sent next if it had this revision, or had just connected.
pub fn Team.update_after(self, sent: Revision?, max_size: Size = 1 << 20) -> Text {
  match @room.update_after(sent, max_size) {
    :changes(batch) => batch.text.value
    :whole_board(objects, revision) => messages.board_line
      + objects.map(messages.object_line).join("")
      + messages.revision_line(revision)
  }
}

pub const diagram: List<Text> = [
  "box 1 1 - 000000 1 0 0 100 100",
  "box 2 2 - 000000 1 300 0 400 100",
  "arrow 3 3 - 000000 1 100 20 1 300 20 2",
]

// Ann has drawn that diagram. The revision is 3.
pub fn Team.with_diagram() -> Team {
  var team = Team()
  team.run(ann, ["box 000000 1 0 0 100 100", "box 000000 1 300 0 400 100"])
  team.run(ann, ["arrow 2 000000 1 100 20 300 20"])
  team
}

pub const two_lines: List<Text> = [
  "stroke 1 1 - ff0000 2 done 0 50 100 50 0 50 100 50",
  "stroke 2 2 - 0000ff 2 done 0 80 100 80 0 80 100 80",
]

// Ann has drawn those lines. The revision is 4.
pub fn Team.with_two_lines(limits: Limits = Limits {}) -> Team {
  var team = Team(limits: limits)
  team.run(ann, ["down ff0000 2 0 50 100 50", "up", "down 0000ff 2 0 80 100 80", "up"])
  team
}
