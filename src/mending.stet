// How an eraser's cuts are mended by an undo, and made again by a redo.
import ./board { Board }
import ./cutting { Cut }
import ./ink { Mark }
import ./objects { Id, Object, Trace }
import ./pen { PenTips }
import ./spans { Span }

// Returns the erased ink to the board, and gives the cuts that would remove it again.
pub fn mend(edit board: Board, cuts: [Cut], tips: PenTips) -> List<Cut> {
  var mended = List<Cut>()
  for cut in cuts {
    if to_rejoin(cut, board, tips) is some(joined) {
      exchange(edit board, joined.left.value, [joined.whole])
      mended.push(joined)
      continue
    }

    for gap in gaps(cut) {
      var piece = cut.whole.piece().slice(gap)
      piece.finish()
      returned = Object { ..cut.whole, id: board.new_id(), figure: :ink(piece) }
      board.apply(:put(returned))
      mended.push(Cut { whole: returned, left: Frozen.of([]) })
    }
  }

  mended
}

// Removes what's left of the ink that `mend` returned, wherever it is.
pub fn cut_again(edit board: Board, mended: [Cut]) -> List<Cut> {
  // Slicing rounds, so only the old pieces are sure to be exactly what a run of erases left.
  var cuts = List<Cut>(), elsewhere = List<Trace>()
  for cut in mended {
    if board.objects.get(cut.whole.id) == cut.whole {
      cuts.push(cut)
    } else {
      elsewhere.append(gaps(cut).map(span => Trace { origin: cut.whole.origin, span }))
    }
  }

  for cut in cuts { exchange(edit board, [cut.whole], cut.left.value) }

  var covered = Map<Id, List<Span>>()
  related = board.relatives_of(elsewhere)
  for trace in elsewhere {
    for stroke in related.overlapping(trace) {
      covered.get_or_insert(stroke.id, []).push(trace.span)
    }
  }

  for id, ink in covered {
    in_order = ink.sorted_by(span => span.first)
    if cutting.cut(edit board, board.at(id), in_order) is some(cut) { cuts.push(cut) }
  }

  cuts
}

// Adds the cuts of the next erase in a run. A piece that's as the run left it is still part of its
// stroke's cut, so that the stroke is rejoined whole or not at all.
pub fn extend(edit cuts: List<Cut>, later: [Cut]) {
  var unmatched = Map.of(later, cut => (cut.whole.id, cut))
  for edit cut in cuts {
    if unmatched.get(cut.whole.id) is some(next) and with_pen_work(cut, next.whole) is some(drawn) {
      cut = drawn
    }

    if not cut.left.any(piece => unmatched.has(piece.id)) { continue }
    var left = List<Object>()
    for piece in cut.left.value {
      if unmatched.get(piece.id) is some(next) and next.whole == piece {
        left.extend(next.left.value)
        unmatched.swap_remove(piece.id)
      } else {
        left.push(piece)
      }
    }

    cut.left = Frozen.of(left)
  }

  cuts.append(later.filter(cut => unmatched.has(cut.whole.id)))
}

// The ink that a cut removed.
fn gaps(cut: Cut) -> List<Span> {
  cut.whole.trace().span.without(cut.left.map(piece => piece.trace().span))
}

// Returns a cut with what the pen has since done, or none if anything else has happened to its
// pieces, or its id isn't free.
fn to_rejoin(take cut: Cut, board: Board, tips: PenTips) -> Cut? {
  id = cut.whole.id
  if cut.whole.piece().is_open {
    if board.objects.get(id) is some(now) {
      cut = try with_pen_work(cut, now)
    } else if tips.get(id) is some(tip) {
      // If the pen has gone on, that ink has been erased too, and its next would be drawn across
      // the gap.
      if tip != cut.whole.piece().span().last { return none }
    } else {
      cut.whole.piece().finish()
    }
  }

  is_id_taken = board.has(id) and cut.left.last()?.id != id
  if is_id_taken or cut.left.any(piece => board.objects.get(piece.id) != piece) { return none }
  cut
}

// Returns a cut as it would be if the pen had done its later work first. `now` has the stroke's id.
// It's none unless only the pen has made that what it is.
fn with_pen_work(take cut: Cut, now: Object) -> Cut? {
  whole = cut.whole.piece()
  if not whole.is_open or Object { ..cut.whole, figure: now.figure } != now { return none }

  // A pen whose tip was erased begins again just after it.
  tip = whole.marks.value[whole.marks.size - 1]
  added = if cut.left.last() is some(last) and last.id == now.id {
    try now.piece().drawn_after(last.piece().marks.value)
  } else {
    try now.piece().drawn_after([Mark { ..tip, at: tip.at + 1 }])
  }

  // allow(slow-guard): it only goes through the marks that are added
  if not added.is_empty() { cut.whole.piece().extend(added) }
  if not now.piece().is_open { cut.whole.piece().finish() }
  cut.left = Frozen.of(cut.left.filter(piece => piece.id != now.id) + [now])
  cut
}

// Replaces some pieces of a stroke with others. Only the last of each can have the stroke's id.
fn exchange(edit board: Board, leaving: [Object], coming: [Object]) {
  require every piece in coming { piece.figure is :ink(_) }

  for piece in leaving {
    if coming.last()?.id != piece.id { board.apply(:remove(piece.id)) }
  }

  for piece in coming { board.apply(:put(piece)) }
}
