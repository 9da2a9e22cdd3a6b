// An eraser is run over the strokes as its user saw them, which gives the positions of the ink that
// it covered. Those are then cut out of the strokes as they are now, which may have grown, moved or
// been cut by someone else.
part eraser_proof

import ./board { Board, Objects }
import ./geometry { Point, Rect, Thickness }
import ./ink { Mark, Piece }
import ./objects { Id, Object }
import ./spans { Span }
import ./sweep { Segment, Stretch }
import ./view { View }

// Each of a path's segments may have to be tried against all the ink on the board.
pub const max_path_points = 64

pub type Eraser { radius: Thickness, path: List<Segment>, bounds: Rect }

// All the ink that was on the board, and that the user didn't have, is still there.
pub spec fn spares_unreceived(seen: Objects, before: Objects, after: Objects) -> Bool {
  every stroke: Id, at: Int {
    if has_ink(before, stroke, at) and not has_ink(seen, stroke, at) { has_ink(after, stroke, at) }
  }
}

pub spec fn has_ink(objects: Objects, stroke: Id, at: Int) -> Bool {
  any id: Id { holds(objects.get(id), stroke, at) }
}

// Whether it's a piece of that stroke, and has the ink at that position.
spec fn holds(object: Object?, stroke: Id, at: Int) -> Bool {
  found = object else return false
  :ink(piece) = found.figure else return false
  found.origin == stroke
    and piece.marks.value[0].at <= at <= piece.marks.value[piece.marks.size - 1].at
}

// What an eraser covered of one piece. `received` is all of that piece that its user had.
type Cuts { received: Span, covered: List<Span> }
  claim every span in @covered {
    @received.first <= span.first and span.last <= @received.last
  }
  claim spans.is_in_order(@covered)

// Returns what's left of a piece of the same stroke, as that is now.
fn Cuts.leave_of(self, present: Span) -> List<Span> {
  // Ink that the user hadn't received always stays.
  claim every at: Int {
    if present.first <= at <= present.last and not @received.first <= at <= @received.last {
      spans.covers(result, at)
    }
  }

  // Exactly the ink that was covered goes.
  claim every at: Int {
    spans.covers(result, at)
      == (present.first <= at <= present.last and not spans.covers(@covered, at))
  }

  present.without(@covered)
}

pub fn Eraser.new(radius: Thickness, points: [Point]) -> Eraser {
  require points.size > 0

  path = List.filled_by(max(points.size - 1, 1), i => {
    Segment { from: points[i], to: points[min(i + 1, points.size - 1)] }
  })

  var bounds = Rect.around(points[0])
  for segment in path { bounds = bounds.union(segment.bounds()) }
  Eraser { radius, path, bounds }
}

// Returns the strokes that it may have touched, as the user saw them.
pub fn Eraser.strokes_nearby(self, seen: View) -> List<Object> {
  claim every object in result { seen.objects().get(object.id) == object }

  seen.objects_where(object => {
    object.figure is :ink(piece) and piece.frame.is_near(@bounds, @reach(object))
  })
}

// `screen` is the whole board that its user saw.
pub fn Eraser.erase(self, edit board: Board, seen_strokes: [Object], screen: ProofOnly<Objects>) {
  proved require every object in seen_strokes { screen.get(object.id) == object }
  claim if succeeds {
    spares_unreceived(screen, (old board).objects, board.objects)
  }

  spec start = board
  related = board.relatives_of(seen_strokes.map(Object.trace))
  for seen in seen_strokes {
    invariant has_spared(screen, start, board)

    for present in related.overlapping(seen.trace()) {
      invariant has_spared(screen, start, board)

      cuts = @covered_ink(seen.piece(), @reach(seen), present.piece().span())

      // All that these cuts can reach was on the user's screen.
      prove every at: Int {
        if cuts.received.first <= at <= cuts.received.last {
          holds(screen.get(seen.id), seen.origin, at)
        }
      }

      spec before = board
      cut(edit board, present, cuts)
      proof cut_spares(screen, start, before, board, present, cuts.received)
    }
  }
}

// Half of a line's width is added, so that the round end of what's left stays clear of the eraser.
fn Eraser.reach(self, stroke: Object) -> Int { @radius + stroke.style.width / 2 }

// It looks only at the segments that have ink in `remaining`, so what has already gone takes no
// time.
fn Eraser.covered_ink(self, piece: Piece, reach: Int, remaining: Span) -> Cuts {
  claim result.received == piece.span()

  var covered = List<Span>()
  piece.each_segment(remaining, (from, to) => {
    invariant every span in covered {
      piece.span().first <= span.first and span.last <= piece.span().last
    }

    line = Segment { from: from.point, to: to.point }
    if not line.bounds().is_near(@bounds, reach) { return }
    for leg in @path {
      if line.part_near(leg, reach) is some(part) {
        add_span(edit covered, positions(from, to, part))
      }
    }
  })

  covered.sort_by(span => span.first)
  Cuts { received: piece.span(), covered }
}

// Joins a span to the last one if they touch, which keeps the list short where the eraser runs
// along a stroke.
fn add_span(edit covered: List<Span>, span: Span) {
  if edit covered.get(covered.size - 1) is some(previous)
      and span.first <= previous.last + 1
      and previous.first <= span.last + 1 {
    previous = Span { first: min(previous.first, span.first), last: max(previous.last, span.last) }
  } else {
    covered.push(span)
  }
}

fn positions(from: Mark, to: Mark, part: Stretch) -> Span {
  length = to.at - from.at
  Span {
    first: from.at + (part.start * F64(length)).round().to_int_clamped(0, length),
    last: from.at + (part.end * F64(length)).round().to_int_clamped(0, length),
  }
}

// The piece that has the stroke's last point keeps its id, so that a pen can go on adding to it.
fn cut(edit board: Board, stroke: Object, cuts: Cuts) {
  claim if succeeds { leaves_the_rest(old board, board, stroke.id) }
  claim if succeeds { keeps_outside(old board, board, stroke, cuts.received) }

  // The pieces that are put back have exactly the ink that wasn't covered.
  claim if succeeds and (old board).objects.get(stroke.id) == stroke {
    every at: Int {
      pieces_hold(board.objects, stroke.id, old board.next_id, stroke.origin, at)
        == (holds(stroke, stroke.origin, at) and not spans.covers(cuts.covered, at))
    }
  }

  piece = stroke.piece()
  var kept = cuts.leave_of(piece.span())
  if kept == [piece.span()] { return }

  if kept.last() is some(end) and end.last == piece.span().last {
    board.apply(:put(Object { ..stroke, figure: :ink(piece.slice(end)) }))
    _ = kept.pop()
  } else {
    board.apply(:remove(stroke.id))
  }

  spec start = old board
  spec middle = board
  for i, span in kept {
    invariant leaves_the_rest(start, board, stroke.id) and board.next_id == start.next_id + i
    invariant identical(board.objects.get(stroke.id), middle.objects.get(stroke.id))
    invariant every j in 0..i {
      is_part(board.objects.get(start.next_id + j), stroke, kept[j])
    }

    board.apply(:put(Object { ..stroke, id: board.new_id(), figure: :ink(piece.slice(span)) }))
  }
}
