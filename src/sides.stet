// The four sides of a box.
import ./geometry { Point, Rect }
import ./sweep { Segment }

// A tie for the nearest side goes to the one that's listed first.
pub type Side = left | right | top | bottom

pub fn Side.nearest(frame: Rect, target: Point) -> Side {
  claim every side: Side { is_nearest_side(frame, side, target) == (side == result) } by {
    prove every other: Side { rank(frame, result, target) <= rank(frame, other, target) } by {
      spec near = gaps_to(frame, result, target)
      spec far = gaps_to(frame, other, target)
      geometry.compare_lengths(near.0, near.1, far.0, far.1)
    }
  }

  // A target that's outside is moved onto an edge, so its gap is 0.
  Point { x, y } = nearest_in(frame, target)
  gap = min(min(x - frame.left, frame.right - x), min(y - frame.top, frame.bottom - y))
  if gap == x - frame.left { return :left }
  if gap == frame.right - x { return :right }
  if gap == y - frame.top { return :top }
  :bottom
}

// Returns the point on this side of a frame that's nearest to a target.
pub fn Side.point_facing(self, frame: Rect, target: Point) -> Point {
  Point { x, y } = nearest_in(frame, target)
  match self {
    :left => Point { x: frame.left, y }
    :right => Point { x: frame.right, y }
    :top => Point { x, y: frame.top }
    :bottom => Point { x, y: frame.bottom }
  }
}

// This side of a frame, as a line that starts at its top or its left.
pub fn Side.line(self, frame: Rect) -> Segment {
  Segment {
    from: @point_facing(frame, Point { x: frame.left, y: frame.top }),
    to: @point_facing(frame, Point { x: frame.right, y: frame.bottom }),
  }
}

fn nearest_in(frame: Rect, target: Point) -> Point {
  Point { x: target.x.clamp(frame.left, frame.right), y: target.y.clamp(frame.top, frame.bottom) }
}

pub spec fn is_on_side(frame: Rect, side: Side, point: Point) -> Bool {
  gaps_to(frame, side, point) == (0, 0)
}

// No other side is nearer to the point, and none that's as near comes first.
pub spec fn is_nearest_side(frame: Rect, side: Side, point: Point) -> Bool {
  every other: Side { rank(frame, side, point) <= rank(frame, other, point) }
}

spec fn rank(frame: Rect, side: Side, point: Point) -> (Int, Int) {
  (across, down) = gaps_to(frame, side, point)
  (across * across + down * down, Int(side))
}

// How far a point is from a side, across and down.
spec fn gaps_to(frame: Rect, side: Side, point: Point) -> (Int, Int) {
  beside = max(max(frame.left - point.x, point.x - frame.right), 0)
  above_or_below = max(max(frame.top - point.y, point.y - frame.bottom), 0)
  match side {
    :left => ((point.x - frame.left).abs(), above_or_below)
    :right => ((point.x - frame.right).abs(), above_or_below)
    :top => (beside, (point.y - frame.top).abs())
    :bottom => (beside, (point.y - frame.bottom).abs())
  }
}
