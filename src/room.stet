// The state that all connections share, and what each command does to it. A command edits a draft,
// which is dropped if the command is refused or panics, so it never has to undo anything.
import shared_state { SharedState, Visitor }
import ./board { Board }
import ./commands { Command }
import ./geometry { unit }
import ./objects { Id, Object }
import ./refusal { Refusal }

pub shared port Shared = SharedState<Room>

pub type Room { board: Board = Board() }

pub fn Room.new() -> Room { Room {} }

pub fn Room.visit_tables(edit self, edit visitor: Visitor) { @board.visit_tables(edit visitor) }

pub fn Room.whole_board(self) -> List<Object> { @board.objects_where(_ => true) }

// Returns the ids for the reply.
pub fn Room.run(edit self, command: Command) -> List<Id> fails Refusal {
  match command {
    :box(style, frame) => {
      if frame.width() < unit or frame.height() < unit { fail Refusal.too_small }
      [@board.add(style, :box(frame))]
    }
  }
}
