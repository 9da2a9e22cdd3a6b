// How to get back what an edit replaced. The boards before and after each edit are kept only for
// proofs, and take no memory. This is for rebuilding what a user saw, and journal.stet has the
// `undo` command.
import ./board { Objects }
import ./objects { Id, Object }

// A pen's events don't keep the earlier version, since each would hold another copy of the stroke.
pub type Undo = restore(Object?) | shorten(Size)

// One edit of one object.
pub type Step {
  pub readonly id: Id,
  pub readonly undo: Undo,
  pub readonly before: ProofOnly<Objects>,
  pub readonly after: ProofOnly<Objects>,
}
  claim undoes(@id, @undo, @before, @after)

pub fn Step.new(
  id: Id,
  take undo: Undo,
  before: ProofOnly<Objects>,
  after: ProofOnly<Objects>,
) -> Step {
  proved require undoes(id, undo, before, after)

  Step { id, undo, before, after }
}

// The undo gives exactly the version that there was, and no other object has changed.
spec fn undoes(id: Id, undo: Undo, before: Objects, after: Objects) -> Bool {
  (every other: Id {
    other == id or identical(after.get(other), before.get(other))
  })
    and match undo {
      :restore(version) => identical(version, before.get(id))
      :shorten(count) => is_start_of(before.get(id), after.get(id), count)
    }
}

// They're the same open stroke, and the earlier one has just the first `count` marks.
pub spec fn is_start_of(earlier: Object?, later: Object?, count: Int) -> Bool {
  was = earlier else return false
  now = later else return false
  identical(now, Object { ..was, figure: now.figure })
    and was.figure is :ink(start)
    and now.figure is :ink(whole)
    and start.is_open
    and whole.is_open
    and 0 < count <= whole.marks.size
    and start.marks.value == whole.marks.value[..count]
}

// The steps lead from one board to the other, with none missing.
pub spec fn leads(steps: [Step], from: Objects, to: Objects) -> Bool {
  (every i, step in steps { is_same(reached(steps, from, i), step.before) })
    and is_same(reached(steps, from, steps.size), to)
}

// The board after the first `count` steps.
pub spec fn reached(steps: [Step], from: Objects, count: Int) -> Objects {
  if 0 < count <= steps.size { steps[count - 1].after } else { from }
}

pub spec fn is_same(a: Objects, b: Objects) -> Bool {
  every id: Id { identical(a.get(id), b.get(id)) }
}
