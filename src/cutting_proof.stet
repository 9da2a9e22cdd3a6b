// Why an eraser's cuts, made one after another, spare all that its user hadn't received.
part of cutting

// Each bit of ink that the user didn't have is under the id that it began with, or in a new piece.
spec fn has_spared(screen: Objects, start: Board, now: Board) -> Bool {
  start.next_id <= now.next_id and every id: Id, stroke: Id, at: Int {
    if holds(start.objects.get(id), stroke, at) and not has_ink(screen, stroke, at) {
      pieces_hold(now.objects, id, start.next_id, stroke, at)
    }
  }
}

// The ink is in the object with this id, or in one of those that are new.
spec fn pieces_hold(objects: Objects, id: Id, first_new: Id, stroke: Id, at: Int) -> Bool {
  holds(objects.get(id), stroke, at)
    or any new: Id { new >= first_new and holds(objects.get(new), stroke, at) }
}

// No other object that was on the board has changed.
spec fn leaves_the_rest(before: Board, after: Board, changed: Id) -> Bool {
  before.next_id <= after.next_id and every id: Id {
    if id != changed and id < before.next_id {
      identical(after.objects.get(id), before.objects.get(id))
    }
  }
}

// Either nothing was cut, or the stroke's pieces have all its ink that's outside `covered`.
spec fn keeps_outside(before: Board, after: Board, stroke: Object, covered: [Span]) -> Bool {
  identical(after.objects, before.objects) or every at: Int {
    if holds(stroke, stroke.origin, at) and not spans.covers(covered, at) {
      pieces_hold(after.objects, stroke.id, before.next_id, stroke.origin, at)
    }
  }
}

proof fn cut_spares(
  screen: Objects,
  start: Board,
  before: Board,
  after: Board,
  stroke: Object,
  covered: [Span],
) {
  require has_spared(screen, start, before), start.objects.get(stroke.id) == stroke
  require leaves_the_rest(before, after, stroke.id), keeps_outside(before, after, stroke, covered)
  require every at: Int {
    if spans.covers(covered, at) { has_ink(screen, stroke.origin, at) }
  }

  claim has_spared(screen, start, after)
}

spec fn is_part(object: Object?, stroke: Object, span: Span) -> Bool {
  object is some(part)
    and part.origin == stroke.origin
    and part.figure is :ink(piece)
    and piece.span() == span
}
