// Where an arrow's ends go on its boxes, as those are now.
part of arrows

// Puts each attached end on its box, as near as it can be to the other end unless it has a side to
// keep. A frame is none if that end has no box, or its box has been deleted.
pub fn Arrow.routed(self, tail_frame: Frame?, head_frame: Frame?) -> Arrow {
  claim follows(@tail, tail_frame, result.tail) and follows(@head, head_frame, result.head)

  // No part of the head's box is nearer to the tail. The same goes for a tail whose head is free.
  claim if head_frame is some(frame) and side_to_keep(self, tail_frame, head_frame) is none {
    is_nearest(frame, result.head.point, result.tail.point)
  }

  claim if tail_frame is some(frame) and head_frame is none {
    is_nearest(frame, result.tail.point, result.head.point)
  }

  claim is_in_place(result, tail_frame, head_frame)

  if tail_frame is some(a) and head_frame is some(b) and @across_to_side(a, b) is some(line) {
    return Arrow {
      ..self,
      tail: End { ..@tail, point: line.from },
      head: End { ..@head, point: line.to },
    }
  }

  // With a box at both ends, the head first gets a point that faces the tail's box.
  aim = if tail_frame is some(from) and head_frame is some(to) {
    nearest_on_outline(to, crossing(from, to, @fraction))
  } else {
    @head.point
  }

  tail = @tail.facing(aim, tail_frame)
  Arrow { ..self, tail, head: @head.facing(tail.point, head_frame) }
}

// Its way between the same side of both boxes. It's none unless the box that it was drawn to as the
// outer one is around the other.
fn Arrow.across_to_side(self, tail_frame: Rect, head_frame: Rect) -> Segment? {
  (side, outer, inner) = match try @side {
    :tail(side) => (side, tail_frame, head_frame)
    :head(side) => (side, head_frame, tail_frame)
  }

  if not outer.contains(inner) { return none }
  Segment { from, to } = side.line(inner)
  through = from.toward(to, @fraction.part, @fraction.whole)
  Segment {
    from: side.point_facing(tail_frame, through),
    to: side.point_facing(head_frame, through),
  }
}

fn End.facing(self, target: Point, frame: Rect?) -> End {
  outline = frame else return End { point: @point, box: none }
  End { point: nearest_on_outline(outline, target), box: @box }
}

// A point that an arrow between two boxes is routed through.
fn crossing(a: Rect, b: Rect, fraction: Fraction) -> Point {
  claim is_at(result, a, b, fraction.part, fraction.whole)

  facing = facing_part(a, b) else return midway(a, b)
  facing.from.toward(facing.to, fraction.part, fraction.whole)
}

// The part where two boxes face each other, as a line midway between them that starts at its top or
// its left. It's none if they overlap or lie diagonally apart, or if it would have no length.
fn facing_part(a: Rect, b: Rect) -> Segment? {
  Point { x, y } = midway(a, b)
  (left, right) = (max(a.left, b.left), min(a.right, b.right))
  (top, bottom) = (max(a.top, b.top), min(a.bottom, b.bottom))
  if top < bottom and (a.right <= b.left or b.right <= a.left) {
    return Segment { from: Point { x, y: top }, to: Point { x, y: bottom } }
  }

  if left < right and (a.bottom <= b.top or b.bottom <= a.top) {
    return Segment { from: Point { x: left, y }, to: Point { x: right, y } }
  }

  none
}

// In each direction, this is the middle of the gap between two boxes, or of what they have in
// common.
fn midway(a: Rect, b: Rect) -> Point {
  Point {
    x: (max(a.left, b.left) + min(a.right, b.right)) / 2,
    y: (max(a.top, b.top) + min(a.bottom, b.bottom)) / 2,
  }
}

fn nearest_on_outline(frame: Rect, target: Point) -> Point {
  claim is_on_outline(frame, result.x, result.y)
  claim is_nearest(frame, result, target) by {
    prove every x: Int, y: Int {
      if is_on_outline(frame, x, y) {
        squared_distance(result.x, result.y, target) <= squared_distance(x, y, target)
      }
    } by {
      geometry.compare_lengths(result.x - target.x, result.y - target.y, x - target.x, y - target.y)
    }
  }

  Side.nearest(frame, target).point_facing(frame, target)
}

spec fn is_nearest(frame: Rect, end: Point, target: Point) -> Bool {
  every x: Int, y: Int {
    if is_on_outline(frame, x, y) {
      squared_distance(end.x, end.y, target) <= squared_distance(x, y, target)
    }
  }
}

spec fn squared_distance(x: Int, y: Int, target: Point) -> Int {
  (x - target.x) * (x - target.x) + (y - target.y) * (y - target.y)
}

// If the boxes face each other, the point is `part / whole` of the way along where they do, to the
// nearest thousandth of a unit.
spec fn is_at(point: Point, a: Rect, b: Rect, part: Int, whole: Int) -> Bool {
  (offset, length) = how_far_along(Segment { from: point, to: point }, a, b) else return true
  (offset * whole - length * part).abs() <= whole
}

// How far a line's midpoint is along the part where two boxes face each other, and the length of
// that part. Both are doubled, so that they're whole numbers.
spec fn how_far_along(line: Segment, a: Rect, b: Rect) -> (Int, Int)? {
  (left, top) = (max(a.left, b.left), max(a.top, b.top))
  (width, height) = (min(a.right, b.right) - left, min(a.bottom, b.bottom) - top)
  if not are_apart(a, b) { return none }
  if width > 0 { return (line.from.x + line.to.x - 2 * left, 2 * width) }
  if height > 0 { return (line.from.y + line.to.y - 2 * top, 2 * height) }
  none
}
