// The ink of pen strokes.
import ./geometry { Point, Rect, Transform }
import ./spans { Position, Span, segment_length }
import ./sweep { Segment }

pub data Mark { at: Position, point: Point }

// Returns the point at a position that's between this mark and the next.
fn Mark.toward(self, next: Mark, at: Position) -> Point {
  @point.toward(next.point, at - @at, next.at - @at)
}

// An unbroken part of a stroke, which runs straight from each mark to the next. Moving or
// resizing it changes only its frame, so that costs the same for any length and loses no detail.
pub type Piece {
  pub readonly marks: Frozen<List<Mark>>,
  drawn: Rect,                 // the bounds of its marks
  pub readonly frame: Rect,    // its bounds on the board
  pub readonly is_open: Bool,  // whether the pen is still adding to it
} where marks.size > 0
  claim every mark in @marks.value {
    @marks.value[0].at <= mark.at <= @marks.value[@marks.size - 1].at
  }

  // So an open piece depends only on its marks.
  claim are_bounds_of(@drawn, @marks.value) and if @is_open { @frame == @drawn }

// The rectangle holds all the marks, and each of its edges has one.
spec fn are_bounds_of(rect: Rect, marks: [Mark]) -> Bool {
  (every mark in marks {
    rect.left <= mark.point.x <= rect.right and rect.top <= mark.point.y <= rect.bottom
  })
    and (any mark in marks { mark.point.x == rect.left })
    and (any mark in marks { mark.point.x == rect.right })
    and (any mark in marks { mark.point.y == rect.top })
    and (any mark in marks { mark.point.y == rect.bottom })
}

pub proof fn marks_decide(a: Piece, b: Piece) {
  claim if a.is_open and b.is_open and a.marks.value == b.marks.value { identical(a, b) }
}

pub fn Piece.new(take marks: List<Mark>, is_open: Bool) -> Piece {
  require marks.size > 0
  require every mark in marks { marks[0].at <= mark.at <= marks[marks.size - 1].at }

  frame = bounds(marks)
  Piece { marks: Frozen.of(marks), drawn: frame, frame, is_open }
}

fn bounds(marks: [Mark]) -> Rect {
  claim are_bounds_of(result, marks)

  var rect = Rect.around(marks[0].point)
  for mark in marks { rect = rect.union(Rect.around(mark.point)) }

  rect
}

pub fn Piece.span(self) -> Span {
  Span { first: @marks.value[0].at, last: @marks.value[@marks.size - 1].at }
}

// Returns a part of this piece, which is open only if it reaches the pen.
pub fn Piece.slice(self, span: Span) -> Piece {
  require @span().first <= span.first <= span.last <= @span().last
  claim result.span() == span

  var marks: List<Mark> = [@mark_at(span.first)]
  if span.last > span.first {
    for i in @count_before(span.first + 1)..@count_before(span.last) { marks.push(@placed_mark(i)) }
    marks.push(@mark_at(span.last))
  }

  Piece(marks, is_open: @is_open and span.last == @span().last)
}

// Says of each of some parts of this piece whether it's more than a dot, where it now is on the
// board. They have to be in order and apart, since there may be dozens on every segment.
pub fn Piece.have_length(self, parts: [Span]) -> List<Bool> {
  var answers = List.filled(parts.size, false), i = 0
  if parts.is_empty() { return answers }
  @each_segment(Span { first: parts[0].first, last: parts[parts.size - 1].last }, (from, to) => {
    while i < parts.size and parts[i].first < to.at {
      (first, last) = (max(parts[i].first, from.at), min(parts[i].last, to.at))
      answers[i] = answers[i] or from.toward(to, first) != from.toward(to, last)
      if parts[i].last > to.at { break }
      i += 1
    }
  })

  answers
}

// Whether it ends between two of its pen's points, where a cut has had to round.
pub fn Piece.has_cut_end(self) -> Bool {
  @span().first % segment_length != 0 or @span().last % segment_length != 0
}

// Returns a mark, with its point where it now is on the board.
fn Piece.placed_mark(self, index: Size) -> Mark {
  mark = @marks.value[index]
  Mark { ..mark, point: Transform { from: @drawn, to: @frame }.point(mark.point) }
}

fn Piece.count_before(self, at: Position) -> Size { @marks.partition_point(mark => mark.at < at) }

fn Piece.mark_at(self, at: Position) -> Mark {
  index = @count_before(at)
  next = @placed_mark(index)
  if next.at == at { return next }

  Mark { at, point: @placed_mark(index - 1).toward(next, at) }
}

// Calls `visit` with the two ends of each segment that has ink in `span`. A dot is one segment with
// no length.
pub fn Piece.each_segment(self, span: Span, visit: fn(Mark, Mark)) {
  if @marks.size == 1 { visit(@placed_mark(0), @placed_mark(0)) }
  for i in max(@count_before(span.first), 1)..min(@count_before(span.last + 1) + 1, @marks.size) {
    visit(@placed_mark(i - 1), @placed_mark(i))
  }
}

pub fn Piece.is_near(self, point: Point, reach: Int) -> Bool {
  var is_near = false
  @each_segment(@span(), (from, to) => {
    if (Segment { from: from.point, to: to.point }).is_near(point, reach) { is_near = true }
  })

  is_near
}

pub fn Piece.extend(edit self, marks: [Mark]) {
  require @is_open and marks.size > 0
  require every mark in marks { @span().last < mark.at <= marks[marks.size - 1].at }

  @marks.edit_value(earlier => earlier.extend(marks))
  @drawn = @drawn.union(bounds(marks))
  @frame = @drawn
}

// Returns the rest of its marks, if it begins with these and is still where it was drawn.
pub fn Piece.drawn_after(self, start: [Mark]) -> [Mark]? {
  if @frame != @drawn or @marks.first_items(start.size) != start { return none }
  @marks.value[start.size..]
}

pub fn Piece.set_frame(edit self, frame: Rect) {
  require not @is_open

  @frame = frame
}

pub fn Piece.finish(edit self) { @is_open = false }

// Takes an open piece back to when it had this many marks.
pub fn Piece.shorten(edit self, count: Size) {
  require @is_open and 0 < count <= @marks.size
  claim @is_open and @marks.value == (old @marks.value)[..count]

  self = Piece(copy @marks.value[..count], is_open: true)
}
