// Arrows, and where they meet the boxes that they're attached to. This file says what an arrow is,
// and what it means for one to be in place.
part arrows_drawing, arrows_routing, arrows_proof

import ./geometry { Fraction, Frame, Point, Rect, Transform }
import ./objects { Id, Object }
import ./sides { Side, is_nearest_side, is_on_side }
import ./sweep { Segment }
import ./view { View }

const halfway = Fraction { part: 1, whole: 2 }

// `box` is none for an end that isn't attached.
pub data End { point: Point, box: Id? }

// For an arrow that was drawn between a box and the box around it, which end is on the outer one,
// and the side that it belongs to.
pub type OuterSide = tail(Side) | head(Side)

// `fraction` is how far along it crosses the part where its boxes face each other, or meets the
// inner box's side. That and `side` are set when the arrow is drawn, and never change.
pub data Arrow { tail: End, head: End, fraction: Fraction = halfway, side: OuterSide? = none }

pub fn Arrow.segment(self) -> Segment { Segment { from: @tail.point, to: @head.point } }

// The result has to be routed, to put its attached ends back on their boxes.
pub fn Arrow.transformed(self, transform: Transform) -> Arrow {
  Arrow {
    ..self,
    tail: End { ..@tail, point: transform.point(@tail.point) },
    head: End { ..@head, point: transform.point(@head.point) },
  }
}

// Frees each end whose box has gone, and moves neither end.
pub fn Arrow.released(self, tail_frame: Rect?, head_frame: Rect?) -> Arrow {
  Arrow {
    ..self,
    tail: if tail_frame is none { End { ..@tail, box: none } } else { @tail },
    head: if head_frame is none { End { ..@head, box: none } } else { @head },
  }
}

// Each attached end has a box, and is on its outline. If there are two boxes and they don't
// overlap, the arrow takes a shortest way between them. If it has a side to keep, it's on that
// side.
pub spec fn is_in_place(arrow: Arrow, tail_frame: Rect?, head_frame: Rect?) -> Bool {
  ends_on(arrow.tail, tail_frame)
    and ends_on(arrow.head, head_frame)
    and if tail_frame is some(a) and head_frame is some(b) {
      (if are_apart(a, b) { spans_only_the_gap(arrow, a, b) })
        and if side_to_keep(arrow, a, b) is some(side) { joins_sides(arrow, a, b, side) }
    }
}

// The side that an arrow belongs to, while the box that it was drawn to is around the other.
spec fn side_to_keep(arrow: Arrow, tail_frame: Rect?, head_frame: Rect?) -> Side? {
  a = tail_frame else return none
  b = head_frame else return none
  match arrow.side {
    some(:tail(side)) if a.contains(b) => side
    some(:head(side)) if b.contains(a) => side
    else => none
  }
}

// Each end is on that side of its box, and the arrow is square to them.
spec fn joins_sides(arrow: Arrow, a: Rect, b: Rect, side: Side) -> Bool {
  (tail, head) = (arrow.tail.point, arrow.head.point)
  is_on_side(a, side, tail)
    and is_on_side(b, side, head)
    and if side is :left | :right { tail.y == head.y } else { tail.x == head.x }
}

spec fn ends_on(end: End, frame: Rect?) -> Bool {
  outline = frame else return end.box is none
  is_on_outline(outline, end.point.x, end.point.y)
}

// An end stays attached and ends on its box. If the box has gone, the end is left where it was.
pub spec fn follows(before: End, frame: Rect?, after: End) -> Bool {
  if frame is some(outline) {
    after.box == before.box and is_on_outline(outline, after.point.x, after.point.y)
  } else {
    after.box is none and after.point == before.point
  }
}

spec fn is_on_outline(frame: Rect, x: Int, y: Int) -> Bool {
  (frame.left <= x <= frame.right and (y == frame.top or y == frame.bottom))
    or (frame.top <= y <= frame.bottom and (x == frame.left or x == frame.right))
}

spec fn are_apart(a: Rect, b: Rect) -> Bool {
  a.right <= b.left or b.right <= a.left or a.bottom <= b.top or b.bottom <= a.top
}

// No way between the boxes can be shorter than this, either across or down.
spec fn spans_only_the_gap(arrow: Arrow, a: Rect, b: Rect) -> Bool {
  (tail, head) = (arrow.tail.point, arrow.head.point)
  (head.x - tail.x).abs() == max(max(b.left - a.right, a.left - b.right), 0)
    and (head.y - tail.y).abs() == max(max(b.top - a.bottom, a.top - b.bottom), 0)
}
