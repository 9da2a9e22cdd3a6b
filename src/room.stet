// The state that all connections share, and how a command is run on it. A command edits a draft,
// which is dropped if the command is refused or panics, so it never has to undo anything.
part room_commands

import shared_state { SharedState, Table, Visitor }
import ./actions { Action }
import ./arranging { Reassignment }
import ./arrows { Arrow }
import ./board { Board, Limits }
import ./choices { Choice, Growth }
import ./commands { Command }
import ./cutting { Cut, spares_unreceived }
import ./drags { Drags }
import ./eraser { Eraser }
import ./geometry { Drag, Point, Rect, unit }
import ./history { Batch, History, Revision }
import ./journal { Journal }
import ./objects { Id, Object, Style, Trace }
import ./pen { Pen, PenTips }
import ./refusal { Refusal }
import ./reversals { is_same }
import ./selection { Selection, Target }
import ./sweep { Segment }
import ./view { View }

pub shared port Shared = SharedState<Room>

pub type UserId = Int

// What one connection has in its hands.
data User {
  pen: Pen? = none,
  selection: Selection = Selection.empty(),
  journal: Journal = Journal(),
}

pub type Room {
  board: Board,
  history: History,
  users: Table<UserId, User> = Table(),
  last_user: UserId = 0,
}
  claim is_same(@history.boards[@history.revision], @board.published)

// What a client is sent to bring its copy closer to the board.
pub type Update = changes(Batch) | whole_board(List<Object>, Revision)

pub fn Room.new(take history: History = History(), limits: Limits = Limits {}) -> Room {
  require history.revision == 0

  Room { board: Board(limits), history }
}

pub fn Room.visit_tables(edit self, edit visitor: Visitor) {
  @board.visit_tables(edit visitor)
  @history.visit_tables(edit visitor)
  @users.visit(edit visitor)
}

pub fn Room.join(edit self) -> UserId {
  @last_user += 1
  @users.put(@last_user, User {})
  @last_user
}

// A stroke that the user was drawing stays on the board, finished. It's safe to call this twice.
pub fn Room.leave(edit self, id: UserId) {
  user = @users.get(id) else return
  if user.pen is some(held) {
    held.up(edit @board) catch _ { panic("lifting a pen adds nothing to the board") }
  }

  @users.remove(id)
  @publish_change(none)
}

pub fn Room.revision(self) -> Revision { @history.revision }

pub fn Room.view(self, seen: Revision) -> View {
  require @board.is_settled()

  @history.view(@board, seen)
}

// `sent` is none for a client that has just connected.
pub fn Room.update_after(self, sent: Revision?, max_size: Size) -> Update {
  // A whole board has all the objects and no others, from the back to the front.
  claim if result is :whole_board(listed, revision) {
    revision == @history.revision and objects.is_stacked(listed) and every object: Object {
      listed.has(object) == (@board.objects.get(object.id) == object)
    }
  }

  if sent is some(revision) and @history.reaches_back_to(revision) {
    return :changes(@history.batch_after(revision, max_size))
  }

  :whole_board(@board.objects_where(_ => true), @history.revision)
}

// Returns the ids for the reply.
pub fn Room.run(edit self, user: UserId, command: Command) -> List<Id> fails Refusal {
  require @board.is_settled()  // The draft of a refused command has been dropped.
  claim if succeeds { board.has_arrows_in_place(@board.objects) }

  // An eraser removes no ink that wasn't on the board at the revision that its user saw.
  claim if succeeds and command is :erase(seen, _) | :wipe(seen, _) {
    seen <= old @history.revision
      and spares_unreceived((old @history).boards[seen], (old @board).objects, @board.objects)
  }

  // Nothing is chosen that has arrived since the user looked.
  claim if succeeds and command is :pick(seen, _) | :select(seen, _) {
    seen <= old @history.revision and every id in result { (old @history).boards[seen].has(id) }
  }

  // An end whose box is deleted stays where it was.
  claim if succeeds and command is :delete {
    every id: Id {
      if @board.has(id) {
        board.has_followed((old @board).objects.get(id), @board.objects.get(id), @board.objects)
      }
    }
  }

  // Nor does any other end move, however the boxes lay.
  claim if succeeds and command is :delete {
    every id: Id {
      board.has_stayed((old @board).objects.get(id), @board.objects.get(id))
    }
  }

  Outcome { ids, action, found, growth } = @carry_out(user, command)
  @users.at_to_edit(user).journal.record(command, action, found)
  if not @board.is_within_limits() { fail Refusal.board_full }
  if growth is some(:rejoined(strokes)) { @offer_to_selections(strokes.value) }
  @publish_change(growth)
  ids
}

fn Room.offer_to_selections(edit self, rejoined: [Trace]) {
  for id in @users.keys() {
    wider = @users.at(id).selection.with_rejoined(rejoined) else continue
    @users.at_to_edit(id).selection = wider
  }
}

fn Room.publish_change(edit self, take growth: Growth?) {
  edits = @board.finish_change()
  if not edits.is_empty() { @history.record(edits, growth, proof_only(@board.objects)) }
}
