// Points and rectangles on the board. Every distance is a whole number of thousandths of a unit, so
// that rounding doesn't visibly distort things that are resized or cut many times.
import ./refusal { Refusal }

// A distance as the protocol writes it.
pub type Units = Decimal(3)

pub const unit = 1000
const board_radius = 1_000_000 * unit

pub type Coordinate = Int where -board_radius <= it <= board_radius

// How far something is moved. It can cross the whole board.
pub type Offset = Int where -2 * board_radius <= it <= 2 * board_radius

// The width of a line, or the radius of an eraser.
pub type Thickness = Int where 1 <= it <= 1000 * unit

pub data Point { x: Coordinate, y: Coordinate }

// Returns the point that's `part / whole` of the way to another.
pub fn Point.toward(self, to: Point, part: Int, whole: Int) -> Point {
  Point { x: interpolate(@x, to.x, part, whole), y: interpolate(@y, to.y, part, whole) }
}

fn interpolate(from: Coordinate, to: Coordinate, part: Int, whole: Int) -> Coordinate {
  require 0 <= part <= whole and 0 < whole <= 1 << 32

  // It's rounded to the nearest thousandth.
  claim 2 * ((result - from) * whole - (to - from) * part).abs() <= whole

  from + ((to - from) * part + whole / 2).floor_div(whole)
}

// One vector is no longer than another if each of its parts is no longer than a different one of
// the other's. It's shorter if one of them is.
pub proof fn compare_lengths(x1: Int, y1: Int, x2: Int, y2: Int) {
  spec fits = (x1.abs() <= x2.abs() and y1.abs() <= y2.abs())
    or (x1.abs() <= y2.abs() and y1.abs() <= x2.abs())
  claim if fits { x1 * x1 + y1 * y1 <= x2 * x2 + y2 * y2 }
  claim if fits and x1.abs() + y1.abs() < x2.abs() + y2.abs() {
    x1 * x1 + y1 * y1 < x2 * x2 + y2 * y2
  }
}

// How far along something is. It's exact, so it loses nothing however far that's stretched.
pub data Fraction { part: Int, whole: Int } where 0 <= part <= whole and 0 < whole <= 1 << 32

// It includes its outline, and may have no width or no height.
pub data Rect { left: Coordinate, top: Coordinate, right: Coordinate, bottom: Coordinate }
  where left <= right and top <= bottom

// The outline of a box. One that went flat could never be stretched again.
pub type Frame = Rect where it.left < it.right and it.top < it.bottom

pub fn Rect.between(a: Point, b: Point) -> Rect {
  Rect { left: min(a.x, b.x), top: min(a.y, b.y), right: max(a.x, b.x), bottom: max(a.y, b.y) }
}

pub fn Rect.around(point: Point) -> Rect { Rect.between(point, point) }

pub fn Rect.union(self, other: Rect) -> Rect {
  Rect {
    left: min(@left, other.left),
    top: min(@top, other.top),
    right: max(@right, other.right),
    bottom: max(@bottom, other.bottom),
  }
}

pub fn Rect.contains(self, other: Rect) -> Bool {
  claim result == encloses(self, other) by {
    // These two corners settle it.
    prove has_point(other, other.left, other.top) and has_point(other, other.right, other.bottom)
  }

  @left <= other.left and other.right <= @right and @top <= other.top and other.bottom <= @bottom
}

// Every point of the inner one is a point of the outer one, so they may share edges.
pub spec fn encloses(outer: Rect, inner: Rect) -> Bool {
  every x: Int, y: Int {
    if has_point(inner, x, y) { has_point(outer, x, y) }
  }
}

spec fn has_point(rect: Rect, x: Int, y: Int) -> Bool {
  rect.left <= x <= rect.right and rect.top <= y <= rect.bottom
}

// Whether the gap between them is at most `margin` both across and down.
pub fn Rect.is_near(self, other: Rect, margin: Int) -> Bool {
  max(@left - other.right, other.left - @right) <= margin
    and max(@top - other.bottom, other.top - @bottom) <= margin
}

pub fn Rect.width(self) -> Int { @right - @left }

pub fn Rect.height(self) -> Int { @bottom - @top }

// How far each edge of a rectangle is dragged. For a move, opposite edges go equally far.
pub data Drag { left: Offset, top: Offset, right: Offset, bottom: Offset }

// A side can't be shrunk to less than one unit, since what's flat can't be stretched again.
pub fn Rect.dragged(self, drag: Drag) -> Rect fails Refusal {
  left = Coordinate.of(@left + drag.left) else fail Refusal.out_of_range
  top = Coordinate.of(@top + drag.top) else fail Refusal.out_of_range
  right = Coordinate.of(@right + drag.right) else fail Refusal.out_of_range
  bottom = Coordinate.of(@bottom + drag.bottom) else fail Refusal.out_of_range
  if right - left < min(@width(), unit) or bottom - top < min(@height(), unit) {
    fail Refusal.too_small
  }

  Rect { left, top, right, bottom }
}

pub fn Rect.shifted(self, across: Int, down: Int) -> Rect fails Refusal {
  x = Offset.of(across) else fail Refusal.out_of_range
  y = Offset.of(down) else fail Refusal.out_of_range
  @dragged(Drag { left: x, top: y, right: x, bottom: y })
}

// Moves and scales what's in one rectangle so that it fills another.
pub data Transform { from: Rect, to: Rect }

pub fn Transform.point(self, point: Point) -> Point {
  require @from.contains(Rect.around(point))
  claim @to.left <= result.x <= @to.right and @to.top <= result.y <= @to.bottom

  // A move distorts nothing.
  claim if @from.width() == @to.width() and @from.height() == @to.height() {
    result.x - point.x == @to.left - @from.left and result.y - point.y == @to.top - @from.top
  }

  Point {
    x: interpolate(@to.left, @to.right, point.x - @from.left, max(@from.width(), 1)),
    y: interpolate(@to.top, @to.bottom, point.y - @from.top, max(@from.height(), 1)),
  }
}

pub fn Transform.rect(self, rect: Rect) -> Rect {
  Rect.between(
    @point(Point { x: rect.left, y: rect.top }),
    @point(Point { x: rect.right, y: rect.bottom }),
  )
}
