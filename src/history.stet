// The board's recent changes. Every client reads them from here at its own pace, so all get the
// same lines in the same order, and a slow one holds up nobody. Reversing them gives the board as
// a client saw it.
import shared_state { Table, Visitor }
import ./board { Board, Edit, Objects, reversals_of }
import ./choices { Growth }
import ./messages
import ./objects { Id, record_size }
import ./refusal { Refusal }
import ./reversals { Reversal, is_same, leads, reached }
import ./view { Rewind, View }

const default_capacity = 64 << 20

// About how many bytes of memory a change takes, besides its lines and its reversals.
const change_overhead = 128

// The number of changes that have been made to the board.
pub type Revision = Size

data Change { text: Frozen<Text>, reversals: Frozen<List<Reversal>>, growth: Growth?, size: Size }

// The lines of one or more whole changes, and the revision that they lead to.
pub data Batch { text: Frozen<Text>, revision: Revision }

pub type History {
  pub readonly revision: Revision = 0,
  oldest: Revision = 0,                        // the earliest that it reaches back to
  changes: Table<Revision, Change> = Table(),  // by the revision that each was made on
  size: Size = 0,
  capacity: Size,
  pub readonly boards: ProofOnly<List<Objects>> = proof_only([Table()]),  // one for each revision
}
  claim @boards.size == @revision + 1
  claim every objects in @boards { board.has_right_ids(objects) }
  claim every revision in @oldest..@revision {
    @changes.get(revision) is some(change)
      and leads(change.reversals.value, @boards[revision], @boards[revision + 1])
  }
  claim every id: Id { @boards[0].get(id) is none }

// The oldest changes are forgotten once they all take about `capacity` bytes.
pub fn History.new(capacity: Size = default_capacity) -> History { History { capacity } }

pub fn History.visit_tables(edit self, edit visitor: Visitor) { @changes.visit(edit visitor) }

// Adds a change. Its events make one revision, which a client shows all at once.
pub fn History.record(edit self, edits: [Edit], take growth: Growth?, after: ProofOnly<Objects>) {
  proved require leads(reversals_of(edits), @boards[@revision], after)
    and board.has_right_ids(after)

  // A copy that had the last revision is stacked as the board is, once it has these events.
  proved require board.restacks(edits, @boards[@revision], after)
  claim identical(@boards, old @boards + [after])

  var text = ""
  for each in edits { text.add(messages.event_line(each.event)) }
  text.add(messages.revision_line(@revision + 1))

  reversals = edits.map(each => each.reversal)
  size = change_overhead + text.size + edits.sum(memory_to_reverse)
  while @size + size > @capacity and @oldest < @revision { @forget_oldest() }
  @changes.put(@revision, Change {
    text: Frozen.of(text),
    reversals: Frozen.of(reversals),
    growth,
    size,
  })

  @size += size
  @revision += 1
  @boards = proof_only(@boards + [after])
}

fn History.forget_oldest(edit self) {
  @size -= @changes.at(@oldest).size
  @changes.remove(@oldest)
  @oldest += 1
}

// After most events, the earlier version shares its marks with the one on the board.
fn memory_to_reverse(made: Edit) -> Size {
  if made.event is :put(_) | :remove(_) and made.reversal.previous is :version(some(version)) {
    return version.memory()
  }

  record_size
}

// Whether all the changes after this revision are still here.
pub fn History.reaches_back_to(self, revision: Revision) -> Bool {
  @oldest <= revision <= @revision
}

pub fn History.view(self, present: Board, seen: Revision) -> View {
  proved require is_same(@boards[@revision], present.objects)
  claim fails == not @reaches_back_to(seen)
  claim if succeeds { identical(result.objects(), @boards[seen]) }

  if not @reaches_back_to(seen) { fail Refusal.too_far_behind }
  var rewind = Rewind(proof_only(@boards[seen]))
  for revision in seen..@revision {
    invariant is_same(rewind.later, @boards[revision])

    reversals = @changes.at(revision).reversals.value
    for i, reversal in reversals {
      invariant is_same(rewind.later, reached(reversals, @boards[revision], i))

      rewind.add(reversal)
    }
  }

  View(present, rewind)
}

pub fn History.growth_after(self, seen: Revision) -> List<Growth> {
  require @reaches_back_to(seen)

  var all = List<Growth>()
  for revision in seen..@revision {
    if @changes.at(revision).growth is some(growth) { all.push(growth) }
  }

  all
}

// Returns as many of the changes after `sent` as fit in `max_size` bytes. A change that's larger
// comes by itself, and is shared among its readers without being copied.
pub fn History.batch_after(self, sent: Revision, max_size: Size) -> Batch {
  require @reaches_back_to(sent)

  var text = "", revision = sent
  while revision < @revision {
    next = @changes.at(revision).text
    if text.size + next.size > max_size {
      if revision == sent { return Batch { text: next, revision: sent + 1 } }
      break
    }

    text.add(next.value)
    revision += 1
  }

  Batch { text: Frozen.of(text), revision }
}
