// The state that all connections share, and what each command does to it. A command edits a draft,
// which is dropped if the command is refused or panics, so it never has to undo anything.
import shared_state { SharedState, Visitor }
import ./board { Board }
import ./commands { Command }
import ./geometry { unit }
import ./history { Batch, History, Revision }
import ./objects { Id, Object }
import ./refusal { Refusal }

pub shared port Shared = SharedState<Room>

pub type Room { board: Board = Board(), history: History }

// What a client is sent to bring its copy closer to the board.
pub type Update = changes(Batch) | whole_board(List<Object>, Revision)

pub fn Room.new(take history: History = History()) -> Room { Room { history } }

pub fn Room.visit_tables(edit self, edit visitor: Visitor) {
  @board.visit_tables(edit visitor)
  @history.visit_tables(edit visitor)
}

pub fn Room.revision(self) -> Revision { @history.revision }

// `sent` is none for a client that has just connected.
pub fn Room.update_after(self, sent: Revision?, max_size: Size) -> Update {
  if sent is some(revision) and @history.reaches_back_to(revision) {
    return :changes(@history.batch_after(revision, max_size))
  }

  :whole_board(@board.objects_where(_ => true), @history.revision)
}

// Returns the ids for the reply.
pub fn Room.run(edit self, command: Command) -> List<Id> fails Refusal {
  ids = @carry_out(command)
  @publish_change()
  ids
}

fn Room.carry_out(edit self, command: Command) -> List<Id> {
  match command {
    :box(style, frame) => {
      if frame.width() < unit or frame.height() < unit { fail Refusal.too_small }
      [@board.add(style, :box(frame))]
    }
  }
}

fn Room.publish_change(edit self) {
  events = @board.finish_change()
  if not events.is_empty() { @history.record(events) }
}
