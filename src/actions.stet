// What one of a user's steps did, or what their undo did. Taking an action back is itself an
// action, so undo and redo follow the same rules.
import ./arranging { Reassignment }
import ./board { Board }
import ./cutting { Cut }
import ./deletion { Deletion }
import ./drags { Drags }
import ./mending
import ./objects { Id, Object, Trace, record_size }
import ./pen { PenTips }
import ./relatives { had_all_of }

// Whatever is off the board is held by at most one action, the one that removed it. That's why
// nothing can come back twice.
pub type Action =
  | added(List<Trace>)
  | deleted(Deletion)
  | erased(List<Cut>)  // by erases or by wipes
  | mended(List<Cut>)
  | arranged(List<Reassignment>)
  | moved(Drags)
  | resized(Drags)

// Takes back what's left of it, and returns what that did.
pub fn Action.take_back(self, edit board: Board, tips: PenTips) -> Action {
  // Nobody else's work is removed along with mine, or loses the group or the layer that they gave
  // it.
  claim if self is :added(traces) {
    every id: Id {
      if (old board).objects.get(id) is some(object) and not board.has(id) {
        any trace in traces { had_all_of(trace, object) }
      }
    }
  }

  claim if self is :arranged(made) {
    arranging.changes_only_the_held(made, (old board).objects, board.objects)
  }

  match self {
    :added(traces) => :deleted(deletion.delete(edit board, board.remains_of(traces)))
    :deleted(deleted) => {
      deleted.take_back(edit board)
      :added(deleted.objects.map(Object.trace))
    }
    :erased(cuts) => :mended(mending.mend(edit board, cuts, tips))
    :mended(cuts) => :erased(mending.cut_again(edit board, cuts))
    :arranged(made) => :arranged(arranging.take_back(edit board, made))
    :moved(made) => :moved(made.move_back(edit board))
    :resized(made) => :resized(made.resize_back(edit board))
  }
}

// Adds the next action of the same run.
pub fn Action.add(edit self, next: Action) {
  match edit self {
    :moved(made) if next is :moved(later) => made.add(later)
    :resized(made) if next is :resized(later) => made.add(later)
    :erased(cuts) if next is :erased(later) => mending.extend(edit cuts, later)
    else => panic("a run has one kind of action")
  }
}

// Returns a run without the objects that it has now found somewhere else, or none if it keeps all
// that it has. Only resizes go back to exact places, and so could undo somebody else's move.
pub fn Action.without_disturbed(self, found: [Object]) -> Action? {
  :resized(made) = self else return none
  :resized(try made.without_disturbed(found))
}

// Returns a step as it stands once it has been undone and redone. It still covers whatever the undo
// couldn't reach.
pub fn Action.redone(take self, undo: Action, redo: Action) -> Action {
  if self is :moved(_) | :resized(_) {
    @add(undo)
    @add(redo)
  }

  self
}

// The strokes that it has put back together from their pieces.
pub fn Action.rejoined(self) -> List<Trace> {
  :mended(cuts) = self else return []
  cuts.filter_map(cut => if cut.left.is_empty() { none } else { cut.whole.trace() })
}

// Whether it holds what it removed, and so can be taken back only once.
pub fn Action.is_removal(self) -> Bool { self is :deleted(_) | :erased(_) }

// About how many bytes it takes, if the board comes to share none of its ink.
pub fn Action.memory(self) -> Size {
  match self {
    :added(traces) => record_size * traces.size
    :deleted(deleted) => deleted.objects.sum(Object.memory) + record_size * deleted.ties.size
    :erased(cuts) | :mended(cuts) =>
      cuts.sum(cut => cut.whole.memory() + cut.left.sum(Object.memory))
    :arranged(made) => record_size * made.size
    :moved(made) | :resized(made) => record_size * made.record_count()
  }
}
