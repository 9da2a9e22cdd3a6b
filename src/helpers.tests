// Lets a test speak the protocol to a Room, with no network.
import shared_state
import ./board { Limits }
import ./history { History, Revision }
import ./messages
import ./objects { Object }
import ./room { Room, Shared, UserId }
import ./talk

pub const ann: UserId = 1
pub const bob: UserId = 2

pub type Team { pub room: Room }

pub fn Team.new(take history: History = History(), limits: Limits = Limits {}) -> Team {
  var room = Room(history, limits)
  expect room.join() == ann and room.join() == bob
  Team { room }
}

// Runs a command through the server's own code, and returns the reply. The room is whatever the
// server was left with, even after a refusal.
pub fn Team.say(edit self, user: UserId, line: Str) -> Text {
  sent = @room.revision()
  with Shared = shared_state.new(replace(edit @room, Room()), Room.visit_tables) {
    reply = messages.ok_line(talk.run_line(user, line, sent)) catch refusal {
      messages.error_line(refusal)
    }

    @room = shared_state.read(Shared, state => state)
    reply.trim()
  }
}

// Runs commands that all have to succeed.
pub fn Team.run(edit self, user: UserId, lines: [Str]) {
  for line in lines { expect @say(user, line).starts_with("ok") }
}

// From the back to the front.
pub fn Team.objects(self) -> List<Object> { @room.view(@room.revision()).objects_where(_ => true) }

// The line of each object that a latecomer would be sent.
pub fn Team.board(self) -> List<Text> {
  whole = @update_after(none)
  lines = whole.lines()
  lines[1..lines.size - 1].map(line => "{line}")
}

// The same, for the board as the server thinks that it was.
pub fn Team.board_at(self, revision: Revision) -> List<Text> {
  @room.view(revision)
    .objects_where(_ => true)
    .map(object => "{messages.object_line(object).trim()}")
}

// The parts of an object's line. Only a stroke has the last two.
pub type Column = id | layer | group | state | points

fn Column.in_line(self, line: Str) -> Text {
  words = line.words().list()
  match self {
    :id => words[1]
    :layer => words[2]
    :group => words[3]
    :state => words[6]
    :points => words[11..].join(" ")
  }
}

// Just these parts of each line of the board.
pub fn Team.columns(self, wanted: [Column]) -> List<Text> {
  @board().map(line => wanted.map(column => column.in_line(line)).join(" "))
}

// What a client would be sent next if it had this revision, or had just connected.
pub fn Team.update_after(self, sent: Revision?, max_size: Size = 1 << 20) -> Text {
  match @room.update_after(sent, max_size) {
    :changes(batch) => batch.text.value
    :whole_board(objects, revision) => messages.board_line
      + objects.map(messages.object_line).join("")
      + messages.revision_line(revision)
  }
}

pub const diagram: List<Text> = [
  "box 1 1 - 000000 1 0 0 100 100",
  "box 2 2 - 000000 1 300 0 400 100",
  "arrow 3 3 - 000000 1 100 20 1 300 20 2",
]

// Ann has drawn that diagram's two boxes. The revision is 2.
pub fn Team.with_facing_boxes() -> Team {
  var team = Team()
  team.run(ann, ["box 000000 1 0 0 100 100", "box 000000 1 300 0 400 100"])
  team
}

// She has drawn its arrow too. The revision is 3.
pub fn Team.with_diagram() -> Team {
  var team = Team.with_facing_boxes()
  team.run(ann, ["arrow 2 000000 1 100 20 300 20"])
  team
}

pub const begin_red_line = "down ff0000 2 0 50 100 50"
pub const red_line: Text = "stroke 1 1 - ff0000 2 done 0 50 100 50 0 50 100 50"
pub const blue_line: Text = "stroke 2 2 - 0000ff 2 done 0 80 100 80 0 80 100 80"

// Ann has drawn the red line, and her pen is still down. The revision is 1.
pub fn Team.with_open_line(limits: Limits = Limits {}) -> Team {
  var team = Team(limits: limits)
  team.run(ann, [begin_red_line])
  team
}

// She has finished it. The revision is 2.
pub fn Team.with_line(limits: Limits = Limits {}) -> Team {
  var team = Team.with_open_line(limits)
  team.run(ann, ["up"])
  team
}

// She has drawn the blue line too. The revision is 4.
pub fn Team.with_two_lines(limits: Limits = Limits {}) -> Team {
  var team = Team.with_line(limits)
  team.run(ann, ["down 0000ff 2 0 80 100 80", "up"])
  team
}
