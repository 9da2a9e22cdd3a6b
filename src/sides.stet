// The four sides of a box.
import ./geometry { Point, Rect }

// A tie for the nearest side goes to the one that's listed first.
pub type Side = left | right | top | bottom

pub spec fn is_on_side(frame: Rect, side: Side, point: Point) -> Bool {
  gaps_to(frame, side, point) == (0, 0)
}

// No other side is nearer to the point, and none that's as near comes first.
pub spec fn is_nearest_side(frame: Rect, side: Side, point: Point) -> Bool {
  every other: Side {
    (squared_distance(frame, side, point), Int(side))
      <= (squared_distance(frame, other, point), Int(other))
  }
}

spec fn squared_distance(frame: Rect, side: Side, point: Point) -> Int {
  (across, down) = gaps_to(frame, side, point)
  across * across + down * down
}

// How far a point is from a side, across and down.
spec fn gaps_to(frame: Rect, side: Side, point: Point) -> (Int, Int) {
  beside = max(max(frame.left - point.x, point.x - frame.right), 0)
  above_or_below = max(max(frame.top - point.y, point.y - frame.bottom), 0)
  match side {
    :left => ((point.x - frame.left).abs(), above_or_below)
    :right => ((point.x - frame.right).abs(), above_or_below)
    :top => (beside, (point.y - frame.top).abs())
    :bottom => (beside, (point.y - frame.bottom).abs())
  }
}
