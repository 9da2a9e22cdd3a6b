// The ink of pen strokes.
import ./geometry { Point, Rect }
import ./sweep { Segment }

// Says which bit of a stroke's ink is meant, wherever that has been moved to. The pen's first point
// is at 0, and each later one is `segment_length` further on.
pub type Position = Int

// Even the longest segment has more than one position for each thousandth of a unit.
pub const segment_length = 1 << 32

pub data Mark { at: Position, point: Point }

// An unbroken part of a stroke, which runs straight from each mark to the next.
pub type Piece {
  pub readonly marks: Frozen<List<Mark>>,
  pub readonly frame: Rect,    // its bounds on the board
  pub readonly is_open: Bool,  // whether the pen is still adding to it
} where marks.size > 0

pub fn Piece.new(take marks: List<Mark>, is_open: Bool) -> Piece {
  require marks.size > 0

  frame = bounds(marks)
  Piece { marks: Frozen.of(marks), frame, is_open }
}

fn bounds(marks: [Mark]) -> Rect {
  var rect = Rect.around(marks[0].point)
  for mark in marks { rect = rect.union(Rect.around(mark.point)) }
  rect
}

// Calls `visit` with the two ends of each segment. A dot is one segment with no length.
pub fn Piece.each_segment(self, visit: fn(Mark, Mark)) {
  if @marks.size == 1 { visit(@marks.value[0], @marks.value[0]) }
  for i in 1..@marks.size { visit(@marks.value[i - 1], @marks.value[i]) }
}

pub fn Piece.is_near(self, point: Point, reach: Int) -> Bool {
  var is_near = false
  @each_segment((from, to) => {
    if (Segment { from: from.point, to: to.point }).is_near(point, reach) { is_near = true }
  })

  is_near
}

pub fn Piece.extend(edit self, marks: [Mark]) {
  require @is_open and marks.size > 0

  @marks.edit_value(earlier => earlier.extend(marks))
  @frame = @frame.union(bounds(marks))
}

pub fn Piece.finish(edit self) { @is_open = false }

// Takes an open piece back to when it had this many marks.
pub fn Piece.shorten(edit self, count: Size) {
  require @is_open and 0 < count <= @marks.size

  self = Piece(copy @marks.value[..count], is_open: true)
}
