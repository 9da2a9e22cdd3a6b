// Takes ink off the board, for an `erase` or a `wipe`. The positions of that ink are found on the
// strokes as the user saw them, and are then cut out of the strokes as they are now, which may have
// grown, moved or been cut by someone else. mending.stet puts the ink back.
part cutting_proof

import ./board { Board, Objects }
import ./eraser { Eraser, is_within }
import ./gaps
import ./objects { Id, Object }
import ./relatives { Relatives }
import ./spans { Span }

// All the ink that was on the board, and that the user didn't have, is still there.
pub spec fn spares_unreceived(seen: Objects, before: Objects, after: Objects) -> Bool {
  every stroke: Id, at: Int {
    if has_ink(before, stroke, at) and not has_ink(seen, stroke, at) { has_ink(after, stroke, at) }
  }
}

pub spec fn has_ink(objects: Objects, stroke: Id, at: Int) -> Bool {
  any id: Id { holds(objects.get(id), stroke, at) }
}

// Whether it's a piece of that stroke, and has the ink at that position.
spec fn holds(object: Object?, stroke: Id, at: Int) -> Bool {
  found = object else return false
  :ink(piece) = found.figure else return false
  found.origin == stroke
    and piece.marks.value[0].at <= at <= piece.marks.value[piece.marks.size - 1].at
}

// Every object is exactly as it was, unless it had some of the ink of one of these strokes.
spec fn changes_only(strokes: [Object], before: Objects, after: Objects) -> Bool {
  every id: Id {
    if before.get(id) is some(object) and not identical(after.get(id), before.get(id)) {
      any stroke in strokes { shares_ink(stroke, object) }
    }
  }
}

spec fn shares_ink(a: Object, b: Object) -> Bool {
  a.origin == b.origin
    and a.figure is :ink(one)
    and b.figure is :ink(other)
    and one.span().first <= other.span().last
    and other.span().first <= one.span().last
}

// A stroke, and the pieces that were left of it, from its start to its end.
pub data Cut { whole: Object, left: Frozen<List<Object>> }

// Takes the ink along an eraser's path. `screen` is the whole board that its user saw.
pub fn erase(
  edit board: Board,
  eraser: Eraser,
  nearby: [Object],
  screen: ProofOnly<Objects>,
) -> List<Cut> {
  proved require every object in nearby { screen.get(object.id) == object }
  claim if succeeds {
    spares_unreceived(screen, (old board).objects, board.objects)
  }

  cut_as_seen(edit board, nearby, screen, :along(eraser))
}

// Takes all that the user saw of each stroke.
pub fn wipe(edit board: Board, touched: [Object], screen: ProofOnly<Objects>) -> List<Cut> {
  proved require every object in touched { screen.get(object.id) == object }
  claim if succeeds {
    spares_unreceived(screen, (old board).objects, board.objects)
  }

  // A wipe never changes a box, an arrow or a stroke that it didn't touch.
  claim if succeeds { changes_only(touched, (old board).objects, board.objects) }

  cut_as_seen(edit board, touched, screen, :whole)
}

// How much is taken of each stroke on a user's screen.
type Bite = along(Eraser) | whole

// Cuts whatever has become of those strokes.
fn cut_as_seen(
  edit board: Board,
  seen_strokes: [Object],
  screen: ProofOnly<Objects>,
  bite: Bite,
) -> List<Cut> {
  proved require every object in seen_strokes { screen.get(object.id) == object }
  claim if succeeds {
    spares_unreceived(screen, (old board).objects, board.objects)
  }

  claim if succeeds {
    changes_only(seen_strokes, (old board).objects, board.objects)
  }

  spec start = board
  received = Relatives(seen_strokes)
  related = board.relatives_of(seen_strokes.map(Object.trace))
  var met = Set<Id>(), cuts = List<Cut>()
  for seen in seen_strokes {
    invariant has_spared(screen, start, board)

    for present in related.overlapping(seen.trace()) {
      invariant has_spared(screen, start, board)
      invariant changes_only(seen_strokes, start.objects, board.objects)

      // What the user saw as several pieces may have been rejoined, and has to be cut all at once.
      if not met.add(present.id) { continue }
      covered = bite.covered_ink(received.overlapping(present.trace()), present.piece().span())

      // All that these cuts can reach was on the user's screen.
      prove every at: Int {
        if spans.covers(covered, at) { has_ink(screen, present.origin, at) }
      }

      // Only a stroke that the user saw some of is cut.
      prove every at: Int {
        if spans.covers(covered, at) and holds(present, present.origin, at) {
          any stroke in seen_strokes { shares_ink(stroke, present) }
        }
      }

      spec before = board
      if cut(edit board, present, covered) is some(made) { cuts.push(made) }
      proof cut_spares(screen, start, before, board, present, covered)
    }
  }

  cuts
}

// Returns what it takes of some pieces of one stroke. It needn't look outside `remaining`.
fn Bite.covered_ink(self, received: [Object], remaining: Span) -> List<Span> {
  claim spans.is_in_order(result)
  claim every span in result {
    any seen in received { is_within(span, seen) }
  }

  var covered = List<Span>()
  for seen in received {
    match self {
      :along(eraser) => covered.append(eraser.covered_of(seen, remaining))
      :whole => covered.push(seen.piece().span())
    }
  }

  covered.sort_by(span => span.first)
  covered
}

// Cuts out of a stroke those of the covered stretches that would leave a gap. Returns none if there
// are none.
pub fn cut(edit board: Board, stroke: Object, covered: [Span]) -> Cut? {
  proved require spans.is_in_order(covered)
  claim if succeeds { leaves_the_rest(old board, board, stroke.id) }
  claim if succeeds { keeps_outside(old board, board, stroke, covered) }
  claim identical(board.objects, (old board).objects) or any at: Int {
    spans.covers(covered, at) and holds(stroke, stroke.origin, at)
  }

  cut_exactly(edit board, stroke, gaps.among(stroke.piece(), covered))
}

// The piece that has the stroke's last point keeps its id, so that a pen can go on adding to it.
// Returns none if none of the stroke was covered.
fn cut_exactly(edit board: Board, stroke: Object, covered: [Span]) -> Cut? {
  proved require spans.is_in_order(covered)
  claim if succeeds { leaves_the_rest(old board, board, stroke.id) }
  claim if succeeds { keeps_outside(old board, board, stroke, covered) }

  // A stroke that wasn't covered at all is left alone.
  claim if every span in covered { spans.misses(span, stroke.trace().span) } {
    identical(board.objects, (old board).objects)
  }

  // The pieces that are put back have exactly the ink that wasn't covered.
  claim if succeeds and (old board).objects.get(stroke.id) == stroke {
    every at: Int {
      pieces_hold(board.objects, stroke.id, old board.next_id, stroke.origin, at)
        == (holds(stroke, stroke.origin, at) and not spans.covers(covered, at))
    }
  }

  piece = stroke.piece()
  var kept = piece.span().without(covered)
  if kept == [piece.span()] { return none }

  if kept.last() is some(end) and end.last == piece.span().last {
    board.apply(:put(Object { ..stroke, figure: :ink(piece.slice(end)) }))
    _ = kept.pop()
  } else {
    board.apply(:remove(stroke.id))
  }

  spec start = old board
  spec middle = board
  var left = List<Object>()
  for i, span in kept {
    invariant leaves_the_rest(start, board, stroke.id) and board.next_id == start.next_id + i
    invariant identical(board.objects.get(stroke.id), middle.objects.get(stroke.id))
    invariant every j in 0..i {
      is_part(board.objects.get(start.next_id + j), stroke, kept[j])
    }

    part = Object { ..stroke, id: board.new_id(), figure: :ink(piece.slice(span)) }
    board.apply(:put(part))
    left.push(part)
  }

  if board.objects.get(stroke.id) is some(last) { left.push(last) }
  Cut { whole: stroke, left: Frozen.of(left) }
}
