// How to get back what an edit replaced, so that the board can be rebuilt as a user saw it. The
// boards before and after each edit are kept only for proofs, and take no memory.
import ./board { Objects }
import ./objects { Id, Object }

// What an object was before an edit. A pen's events keep only how many marks its stroke had, since
// each would otherwise hold another copy of it.
pub type Previous = version(Object?) | mark_count(Size)

// The way back from one edit of one object.
pub type Reversal {
  pub readonly id: Id,
  pub readonly previous: Previous,
  pub readonly before: ProofOnly<Objects>,
  pub readonly after: ProofOnly<Objects>,
}
  claim reverses(@id, @previous, @before, @after)

pub fn Reversal.new(
  id: Id,
  take previous: Previous,
  before: ProofOnly<Objects>,
  after: ProofOnly<Objects>,
) -> Reversal {
  proved require reverses(id, previous, before, after)

  Reversal { id, previous, before, after }
}

// `previous` gives exactly the version that there was, and no other object has changed.
spec fn reverses(id: Id, previous: Previous, before: Objects, after: Objects) -> Bool {
  (every other: Id {
    other == id or identical(after.get(other), before.get(other))
  })
    and match previous {
      :version(version) => identical(version, before.get(id))
      :mark_count(count) => is_start_of(before.get(id), after.get(id), count)
    }
}

// They're the same open stroke, and the earlier one has just the first `count` marks.
pub spec fn is_start_of(earlier: Object?, later: Object?, count: Int) -> Bool {
  was = earlier else return false
  now = later else return false
  identical(now, Object { ..was, figure: now.figure })
    and was.figure is :ink(start)
    and now.figure is :ink(whole)
    and start.is_open
    and whole.is_open
    and 0 < count <= whole.marks.size
    and start.marks.value == whole.marks.value[..count]
}

// The reversals lead from one board to the other, with none missing.
pub spec fn leads(reversals: [Reversal], from: Objects, to: Objects) -> Bool {
  (every i, reversal in reversals { is_same(reached(reversals, from, i), reversal.before) })
    and is_same(reached(reversals, from, reversals.size), to)
}

// The board after the first `count` reversals.
pub spec fn reached(reversals: [Reversal], from: Objects, count: Int) -> Objects {
  if 0 < count <= reversals.size { reversals[count - 1].after } else { from }
}

pub spec fn is_same(a: Objects, b: Objects) -> Bool {
  every id: Id { identical(a.get(id), b.get(id)) }
}
