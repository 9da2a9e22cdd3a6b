// An eraser is run over the strokes as its user saw them, which gives the positions of the ink that
// it covered. Those are then cut out of the strokes as they are now, which may have grown, moved or
// been cut by someone else.
import ./board { Board }
import ./geometry { Point, Rect, Thickness }
import ./ink { Mark, Piece }
import ./objects { Object }
import ./spans { Span }
import ./sweep { Segment, Stretch }
import ./view { View }

// Each of a path's segments may have to be tried against all the ink on the board.
pub const max_path_points = 64

pub type Eraser { radius: Thickness, path: List<Segment>, bounds: Rect }

// What an eraser covered of one piece. `received` is all of that piece that its user had.
type Cuts { received: Span, covered: List<Span> }
  claim every span in @covered {
    @received.first <= span.first and span.last <= @received.last
  }
  claim spans.is_in_order(@covered)

// Returns what's left of a piece of the same stroke, as that is now.
fn Cuts.leave_of(self, present: Span) -> List<Span> {
  // Ink that the user hadn't received always stays.
  claim every at: Int {
    if present.first <= at <= present.last and not @received.first <= at <= @received.last {
      spans.covers(result, at)
    }
  }

  // Exactly the ink that was covered goes.
  claim every at: Int {
    spans.covers(result, at)
      == (present.first <= at <= present.last and not spans.covers(@covered, at))
  }

  present.without(@covered)
}

pub fn Eraser.new(radius: Thickness, points: [Point]) -> Eraser {
  require points.size > 0

  path = List.filled_by(max(points.size - 1, 1), i => {
    Segment { from: points[i], to: points[min(i + 1, points.size - 1)] }
  })

  var bounds = Rect.around(points[0])
  for segment in path { bounds = bounds.union(segment.bounds()) }
  Eraser { radius, path, bounds }
}

// Returns the strokes that it may have touched, as the user saw them.
pub fn Eraser.strokes_nearby(self, seen: View) -> List<Object> {
  seen.objects_where(object => {
    object.figure is :ink(piece) and piece.frame.is_near(@bounds, @reach(object))
  })
}

pub fn Eraser.erase(self, edit board: Board, seen_strokes: [Object]) {
  remains = board.remains_of(seen_strokes.map(Object.trace))
  for i, seen in seen_strokes {
    cuts = @covered_ink(seen.piece(), @reach(seen))
    for present in remains[i] { cut(edit board, present, cuts) }
  }
}

// Half of a line's width is added, so that the round end of what's left stays clear of the eraser.
fn Eraser.reach(self, stroke: Object) -> Int { @radius + stroke.style.width / 2 }

fn Eraser.covered_ink(self, piece: Piece, reach: Int) -> Cuts {
  claim result.received == piece.span()

  var covered = List<Span>()
  piece.each_segment((from, to) => {
    invariant every span in covered {
      piece.span().first <= span.first and span.last <= piece.span().last
    }

    line = Segment { from: from.point, to: to.point }
    if not line.bounds().is_near(@bounds, reach) { return }
    for leg in @path {
      if line.part_near(leg, reach) is some(part) {
        add_span(edit covered, positions(from, to, part))
      }
    }
  })

  covered.sort_by(span => span.first)
  Cuts { received: piece.span(), covered }
}

// Joins a span to the last one if they touch, which keeps the list short where the eraser runs
// along a stroke.
fn add_span(edit covered: List<Span>, span: Span) {
  if edit covered.get(covered.size - 1) is some(previous)
      and span.first <= previous.last + 1
      and previous.first <= span.last + 1 {
    previous = Span { first: min(previous.first, span.first), last: max(previous.last, span.last) }
  } else {
    covered.push(span)
  }
}

fn positions(from: Mark, to: Mark, part: Stretch) -> Span {
  length = to.at - from.at
  Span {
    first: from.at + (part.start * F64(length)).round().to_int_clamped(0, length),
    last: from.at + (part.end * F64(length)).round().to_int_clamped(0, length),
  }
}

// The piece that has the stroke's last point keeps its id, so that a pen can go on adding to it.
fn cut(edit board: Board, stroke: Object, cuts: Cuts) {
  piece = stroke.piece()
  var kept = cuts.leave_of(piece.span())
  if kept == [piece.span()] { return }

  if kept.last() is some(end) and end.last == piece.span().last {
    board.apply(:put(Object { ..stroke, figure: :ink(piece.slice(end)) }))
    _ = kept.pop()
  } else {
    board.apply(:remove(stroke.id))
  }

  for span in kept {
    board.apply(:put(Object { ..stroke, id: board.new_id(), figure: :ink(piece.slice(span)) }))
  }
}
