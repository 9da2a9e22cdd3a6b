// The steps that one connection can undo and redo.
import ./actions { Action }
import ./board { Board }
import ./refusal { Refusal }

const max_steps = 100

// `step` is none if it was a removal, which the undo has used up.
data Undone { step: Frozen<Action>?, undo: Frozen<Action> }

// Each list ends with its latest.
pub type Journal { done: List<Frozen<Action>> = [], undone: List<Undone> = [] }

pub fn Journal.new() -> Journal { Journal {} }

// Takes account of an accepted command. `action` is none if that doesn't make a step.
pub fn Journal.record(edit self, take action: Action?) {
  step = action else return
  @undone.clear()
  @done.push(Frozen.of(step))
  if @done.size > max_steps { @done.remove(0) }
}

pub fn Journal.undo(edit self, edit board: Board) {
  step = @done.pop() else fail Refusal.nothing_to_undo
  undo = Frozen.of(step.take_back(edit board))
  @undone.push(Undone { step: if step.is_removal() { none } else { step }, undo })
}

pub fn Journal.redo(edit self, edit board: Board) {
  Undone { step, undo } = @undone.pop() else fail Refusal.nothing_to_redo
  redo = undo.take_back(edit board)
  @done.push(step else Frozen.of(redo))
}
