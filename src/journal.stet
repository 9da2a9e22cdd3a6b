// The steps that one connection can undo and redo.
import ./actions { Action }
import ./board { Board }
import ./commands { Command }
import ./geometry { Point }
import ./objects { Object, Trace }
import ./pen { PenTips }
import ./refusal { Refusal }

const max_steps = 100

// Deleting a full board takes about half of this, and cutting every stroke of one takes most of it.
const default_capacity = 64 << 20

// What one `undo` or `redo` takes back. It's frozen since every command copies its user's journal.
data Step { action: Frozen<Action>, size: Size }

fn Step.new(take action: Action) -> Step {
  size = action.memory()
  Step { action: Frozen.of(action), size }
}

// `step` is none if it was a removal, which the undo has used up.
data Undone { step: Step?, undo: Step }

// Commands that make one step together. The point is where the last erase or wipe ended.
type Run = moves | resizes | erases(Point) | wipes(Point)

fn run_after(command: Command) -> Run? {
  match command {
    :move(_) => :moves
    :resize(_) => :resizes
    :erase(_, eraser) => :erases(eraser.end())
    :wipe(_, eraser) => :wipes(eraser.end())
    else => none
  }
}

fn Run.is_continued_by(self, command: Command) -> Bool {
  match self {
    :moves => command is :move(_)
    :resizes => command is :resize(_)
    :erases(end) => command is :erase(_, eraser) and eraser.start() == end
    :wipes(end) => command is :wipe(_, eraser) and eraser.start() == end
  }
}

// Each list ends with its latest.
pub type Journal {
  done: List<Step> = [],
  undone: List<Undone> = [],
  run: Run? = none,  // that of the latest step, until it ends
  capacity: Size,
}
  claim @done.size + @undone.size <= 100

// The oldest steps are forgotten once they all take about `capacity` bytes.
pub fn Journal.new(capacity: Size = default_capacity) -> Journal { Journal { capacity } }

// Takes account of an accepted command. `action` is none if that adds nothing to any step.
// `found` has what a drag took hold of, whether or not it went on to change that.
pub fn Journal.record(edit self, command: Command, take action: Action?, found: [Object] = []) {
  is_in_run = @run is some(run) and run.is_continued_by(command)
  @run = if is_in_run or action is not none { run_after(command) } else { none }
  if is_in_run { @trim_run(found) }
  made = action else return

  if is_in_run {
    var step = copy @done[@done.size - 1].action.value
    step.add(made)

    // A run could grow for ever, so one that no longer fits begins a new step.
    longer = Step(step)
    if longer.size <= @capacity {
      @done[@done.size - 1] = longer
      @make_room()
      return
    }
  }

  @undone.clear()
  if @done.size == max_steps { @done.remove(0) }
  @done.push(Step(made))
  @make_room()
}

// Drops from the latest step whatever it could no longer take back, now that its run has found
// these objects where they are.
fn Journal.trim_run(edit self, found: [Object]) {
  edit step = @done[@done.size - 1]
  if step.action.without_disturbed(found) is some(rest) { step = Step(rest) }
}

// Returns the strokes that have been rejoined.
pub fn Journal.undo(edit self, edit board: Board, tips: PenTips) -> List<Trace> {
  step = @done.pop() else fail Refusal.nothing_to_undo
  undo = Step(step.action.take_back(edit board, tips))
  @undone.push(Undone { step: if step.action.is_removal() { none } else { step }, undo })
  @make_room()
  undo.action.rejoined()
}

pub fn Journal.redo(edit self, edit board: Board, tips: PenTips) {
  Undone { step, undo } = @undone.pop() else fail Refusal.nothing_to_redo
  var redone = undo.action.take_back(edit board, tips)
  if step is some(first) {
    redone = first.action.value.redone(undo.action.value, redone)
  }

  @done.push(Step(redone))
  @make_room()
}

// The next step to undo and the next to redo are always kept.
fn Journal.make_room(edit self) {
  while @done.size > 1 and @memory() > @capacity { @done.remove(0) }
  while @undone.size > 1 and @memory() > @capacity { @undone.remove(0) }
}

fn Journal.memory(self) -> Size {
  @done.sum(step => step.size) + @undone.sum(each => each.undo.size + (each.step?.size else 0))
}
