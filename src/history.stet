// The board's recent changes. Every client reads them from here at its own pace, so all get the
// same lines in the same order, and a slow one holds up nobody. Undoing them gives the board as a
// client saw it.
import shared_state { Queue, Visitor }
import ./board { Board, Edit }
import ./messages
import ./refusal { Refusal }
import ./undo { Step }
import ./view { View }

const default_capacity = 64 << 20

// About how many bytes of memory these take.
const change_overhead = 128
const undo_size = 160
const mark_size = 24

// The number of changes that have been made to the board.
pub type Revision = Size

data Change { text: Frozen<Text>, steps: Frozen<List<Step>>, size: Size }

// The lines of one or more whole changes, and the revision that they lead to.
pub data Batch { text: Frozen<Text>, revision: Revision }

pub type History {
  pub readonly revision: Revision = 0,
  changes: Queue<Change> = Queue(),
  size: Size = 0,
  capacity: Size,
}

// The oldest changes are forgotten once they all take about `capacity` bytes.
pub fn History.new(capacity: Size = default_capacity) -> History { History { capacity } }

pub fn History.visit_tables(edit self, edit visitor: Visitor) { @changes.visit(edit visitor) }

// Adds a change. Its events make one revision, which a client shows all at once.
pub fn History.record(edit self, edits: [Edit]) {
  @revision += 1
  var text = ""
  for each in edits { text.add(messages.event_line(each.event)) }
  text.add(messages.revision_line(@revision))

  steps = edits.map(each => each.step)
  size = change_overhead + text.size + edits.sum(memory_to_undo)
  while @size + size > @capacity and @changes.pop_front() is some(oldest) { @size -= oldest.size }
  @changes.push_back(Change { text: Frozen.of(text), steps: Frozen.of(steps), size })
  @size += size
}

// After most events, the earlier version shares its marks with the one on the board.
fn memory_to_undo(made: Edit) -> Size {
  if made.event is :put(_) | :remove(_) and made.step.undo is :restore(some(version)) {
    return undo_size + mark_size * version.point_count()
  }

  undo_size
}

// Whether all the changes after this revision are still here.
pub fn History.reaches_back_to(self, revision: Revision) -> Bool {
  0 <= @revision - revision <= @changes.size()
}

fn History.change_after(self, revision: Revision) -> read Change {
  @changes.get(@changes.size() - (@revision - revision)) else panic("that change isn't kept")
}

pub fn History.view(self, present: Board, seen: Revision) -> View {
  if not @reaches_back_to(seen) { fail Refusal.too_far_behind }
  var view = View(present)
  for revision in seen..@revision {
    for step in @change_after(revision).steps.value { view.undo(step.id, step.undo) }
  }

  view
}

// Returns as many of the changes after `sent` as fit in `max_size` bytes. A change that's larger
// comes by itself, and is shared among its readers without being copied.
pub fn History.batch_after(self, sent: Revision, max_size: Size) -> Batch {
  require @reaches_back_to(sent)

  var text = "", revision = sent
  while revision < @revision {
    next = @change_after(revision).text
    if text.size + next.size > max_size {
      if revision == sent { return Batch { text: next, revision: sent + 1 } }
      break
    }

    text.add(next.value)
    revision += 1
  }

  Batch { text: Frozen.of(text), revision }
}
