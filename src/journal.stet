// The steps that one connection can undo and redo.
import ./actions { Action }
import ./board { Board }
import ./commands { Command }
import ./erasure { PenTips }
import ./geometry { Point }
import ./refusal { Refusal }

const max_steps = 100

// `step` is none if it was a removal, which the undo has used up.
data Undone { step: Frozen<Action>?, undo: Frozen<Action> }

// Commands that make one step together. The point is where the last erase ended.
type Run = moves | resizes | erases(Point)

fn run_after(command: Command) -> Run? {
  match command {
    :move(_) => :moves
    :resize(_) => :resizes
    :erase(_, eraser) => :erases(eraser.end())
    else => none
  }
}

fn Run.is_continued_by(self, command: Command) -> Bool {
  match self {
    :moves => command is :move(_)
    :resizes => command is :resize(_)
    :erases(end) => command is :erase(_, eraser) and eraser.start() == end
  }
}

// Each list ends with its latest.
pub type Journal {
  done: List<Frozen<Action>> = [],
  undone: List<Undone> = [],
  run: Run? = none,  // that of the latest step, until it ends
}

pub fn Journal.new() -> Journal { Journal {} }

// Takes account of an accepted command. `action` is none if that adds nothing to any step.
pub fn Journal.record(edit self, command: Command, take action: Action?) {
  is_in_run = @run is some(run) and run.is_continued_by(command)
  @run = if is_in_run or action is not none { run_after(command) } else { none }
  made = action else return

  if is_in_run {
    @done[@done.size - 1].edit_value(step => step.add(made))
  } else {
    @undone.clear()
    @done.push(Frozen.of(made))
    if @done.size > max_steps { @done.remove(0) }
  }
}

pub fn Journal.undo(edit self, edit board: Board, tips: PenTips) {
  step = @done.pop() else fail Refusal.nothing_to_undo
  undo = Frozen.of(step.take_back(edit board, tips))
  @undone.push(Undone { step: if step.is_removal() { none } else { step }, undo })
}

pub fn Journal.redo(edit self, edit board: Board, tips: PenTips) {
  Undone { step, undo } = @undone.pop() else fail Refusal.nothing_to_redo
  redo = undo.take_back(edit board, tips)
  @done.push(
    Frozen.of(if step is some(first) { first.value.redone(undo.value, redo) } else { redo })
  )
}
