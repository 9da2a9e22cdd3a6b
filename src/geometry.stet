// Points and rectangles on the board. Every distance is a whole number of thousandths of a unit, so
// that rounding doesn't visibly distort things that are resized or cut many times.

// A distance as the protocol writes it.
pub type Units = Decimal(3)

pub const unit = 1000
const board_radius = 1_000_000 * unit

pub type Coordinate = Int where -board_radius <= it <= board_radius

// The width of a line, or the radius of an eraser.
pub type Thickness = Int where 1 <= it <= 1000 * unit

pub data Point { x: Coordinate, y: Coordinate }

// Returns the point that's `part / whole` of the way to another.
pub fn Point.toward(self, to: Point, part: Int, whole: Int) -> Point {
  Point { x: interpolate(@x, to.x, part, whole), y: interpolate(@y, to.y, part, whole) }
}

fn interpolate(from: Coordinate, to: Coordinate, part: Int, whole: Int) -> Coordinate {
  require 0 <= part <= whole and 0 < whole <= 1 << 32

  from + ((to - from) * part + whole / 2).floor_div(whole)
}

// It includes its outline, and may have no width or no height.
pub data Rect { left: Coordinate, top: Coordinate, right: Coordinate, bottom: Coordinate }
  where left <= right and top <= bottom

pub fn Rect.between(a: Point, b: Point) -> Rect {
  Rect { left: min(a.x, b.x), top: min(a.y, b.y), right: max(a.x, b.x), bottom: max(a.y, b.y) }
}

pub fn Rect.around(point: Point) -> Rect { Rect.between(point, point) }

pub fn Rect.union(self, other: Rect) -> Rect {
  Rect {
    left: min(@left, other.left),
    top: min(@top, other.top),
    right: max(@right, other.right),
    bottom: max(@bottom, other.bottom),
  }
}

pub fn Rect.contains(self, other: Rect) -> Bool {
  @left <= other.left and other.right <= @right and @top <= other.top and other.bottom <= @bottom
}

// Whether the gap between them is at most `margin` both across and down.
pub fn Rect.is_near(self, other: Rect, margin: Int) -> Bool {
  max(@left - other.right, other.left - @right) <= margin
    and max(@top - other.bottom, other.top - @bottom) <= margin
}

pub fn Rect.width(self) -> Int { @right - @left }

pub fn Rect.height(self) -> Int { @bottom - @top }
