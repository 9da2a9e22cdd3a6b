// Arrows, and where they meet the boxes that they're attached to.
import ./geometry { Fraction, Frame, Point, Rect, Transform }
import ./objects { Id, Object }
import ./sides { Side, is_nearest_side, is_on_side }
import ./sweep { Segment }
import ./view { View }

const halfway = Fraction { part: 1, whole: 2 }

// `box` is none for an end that isn't attached.
pub data End { point: Point, box: Id? }

// For an arrow that was drawn between a box and the box around it, which end is on the outer one,
// and the side that it belongs to.
pub type OuterSide = tail(Side) | head(Side)

// `fraction` is how far along it crosses the part where its boxes face each other, or meets the
// inner box's side. That and `side` are set when the arrow is drawn, and never change.
pub data Arrow { tail: End, head: End, fraction: Fraction = halfway, side: OuterSide? = none }

// Attaches each end of a line to the box that its user saw there. The result has to be routed.
pub fn Arrow.drawn_on(seen: View, line: Segment) -> Arrow {
  Arrow.drawn(line, box_under(seen, line.from), box_under(seen, line.to))
}

fn box_under(seen: View, point: Point) -> Object? {
  claim if result is some(box) { seen.objects().get(box.id) == box and is_box_at(box, point) }

  // No box that the user saw there is in front of it.
  claim every id: Id {
    if seen.objects().get(id) is some(other) and is_box_at(other, point) {
      result is some(box) and (other.layer, other.id) <= (box.layer, box.id)
    }
  }

  seen.objects_where(object => object.figure is :box(_) and object.is_under(point)).last()
}

// The point may miss it, across and down, by 3 units plus half the line's width.
spec fn is_box_at(object: Object, point: Point) -> Bool {
  :box(frame) = object.figure else return false
  margin = 3000 + object.style.width / 2
  frame.left - margin <= point.x <= frame.right + margin
    and frame.top - margin <= point.y <= frame.bottom + margin
}

// Each box is the one that was under that end, as its user saw it.
fn Arrow.drawn(line: Segment, tail_box: Object?, head_box: Object?) -> Arrow {
  claim result.segment() == line
  claim holds_what_was_meant(result.tail, tail_box, head_box)
  claim holds_what_was_meant(result.head, head_box, tail_box)

  arrow = Arrow {
    tail: End { point: line.from, box: box_to_attach(line.from, tail_box, head_box) },
    head: End { point: line.to, box: box_to_attach(line.to, head_box, tail_box) },
  }

  if arrow.tail.box is none or arrow.head.box is none { return arrow }
  if tail_box?.figure is some(:box(a)) and head_box?.figure is some(:box(b)) {
    arrow.measured(a, b)
  } else {
    arrow
  }
}

fn box_to_attach(point: Point, under: Object?, under_other_end: Object?) -> Id? {
  box = try under
  other = under_other_end else return box.id

  // An arrow within one box points at something that's drawn on it. So does one between a box and
  // open space in the box around it.
  if other.id == box.id { return none }
  if box.bounds().contains(other.bounds()) and not hits_outline(box, point) { return none }
  box.id
}

fn hits_outline(box: Object, point: Point) -> Bool {
  Rect.around(nearest_on_outline(box.bounds(), point)).is_near(Rect.around(point), box.reach())
}

// Returns an arrow between two boxes with the side and the fraction that it was drawn at. If they
// have the same frame, the head's box is the outer one.
fn Arrow.measured(self, tail_frame: Frame, head_frame: Frame) -> Arrow {
  line = @segment()
  if head_frame.contains(tail_frame) {
    side = Side.nearest(head_frame, line.to)
    return Arrow {
      ..self,
      side: :head(side),
      fraction: fraction_along(side.line(tail_frame), line),
    }
  }

  if tail_frame.contains(head_frame) {
    side = Side.nearest(tail_frame, line.from)
    return Arrow {
      ..self,
      side: :tail(side),
      fraction: fraction_along(side.line(head_frame), line),
    }
  }

  facing = facing_part(tail_frame, head_frame) else return self
  Arrow { ..self, fraction: fraction_along(facing, line) }
}

// Where a line's midpoint lies along a part that runs across or down, or the nearer end.
fn fraction_along(part: Segment, line: Segment) -> Fraction {
  Segment { from, to } = part

  // These are doubled, since a midpoint may fall between two thousandths.
  (offset, length) = if from.y == to.y {
    (line.from.x + line.to.x - 2 * from.x, 2 * (to.x - from.x))
  } else {
    (line.from.y + line.to.y - 2 * from.y, 2 * (to.y - from.y))
  }

  Fraction { part: offset.clamp(0, length), whole: length }
}

// An end is attached to the box under it, unless that box is only the arrow's background.
spec fn holds_what_was_meant(end: End, under: Object?, under_other_end: Object?) -> Bool {
  box = under else return end.box is none
  is_background = under_other_end is some(other)
    and (other.id == box.id
      or (geometry.encloses(box.bounds(), other.bounds()) and misses_outline(box, end.point)))
  if is_background { end.box is none } else { end.box == box.id }
}

// All of the outline is further off, across or down, than 3 units plus half the line's width.
spec fn misses_outline(box: Object, point: Point) -> Bool {
  every x: Int, y: Int {
    if is_on_outline(box.bounds(), x, y) {
      max((x - point.x).abs(), (y - point.y).abs()) > 3000 + box.style.width / 2
    }
  }
}

pub fn Arrow.segment(self) -> Segment { Segment { from: @tail.point, to: @head.point } }

// The result has to be routed, to put its attached ends back on their boxes.
pub fn Arrow.transformed(self, transform: Transform) -> Arrow {
  Arrow {
    ..self,
    tail: End { ..@tail, point: transform.point(@tail.point) },
    head: End { ..@head, point: transform.point(@head.point) },
  }
}

// Puts each attached end on its box, as near as it can be to the other end unless it has a side to
// keep. A frame is none if that end has no box, or its box has been deleted.
pub fn Arrow.routed(self, tail_frame: Frame?, head_frame: Frame?) -> Arrow {
  claim follows(@tail, tail_frame, result.tail) and follows(@head, head_frame, result.head)

  // No part of the head's box is nearer to the tail. The same goes for a tail whose head is free.
  claim if head_frame is some(frame) and side_to_keep(self, tail_frame, head_frame) is none {
    is_nearest(frame, result.head.point, result.tail.point)
  }

  claim if tail_frame is some(frame) and head_frame is none {
    is_nearest(frame, result.tail.point, result.head.point)
  }

  claim if tail_frame is some(a) and head_frame is some(b) and are_apart(a, b) {
    spans_only_the_gap(result, a, b)
  }

  claim is_in_place(result, tail_frame, head_frame)

  if tail_frame is some(a) and head_frame is some(b) and @across_to_side(a, b) is some(line) {
    return Arrow {
      ..self,
      tail: End { ..@tail, point: line.from },
      head: End { ..@head, point: line.to },
    }
  }

  // With a box at both ends, the head first gets a point that faces the tail's box.
  aim = if tail_frame is some(from) and head_frame is some(to) {
    nearest_on_outline(to, crossing(from, to, @fraction))
  } else {
    @head.point
  }

  tail = @tail.facing(aim, tail_frame)
  Arrow { ..self, tail, head: @head.facing(tail.point, head_frame) }
}

// Its way between the same side of both boxes. It's none unless the box that it was drawn to as the
// outer one is around the other.
fn Arrow.across_to_side(self, tail_frame: Rect, head_frame: Rect) -> Segment? {
  (side, outer, inner) = match try @side {
    :tail(side) => (side, tail_frame, head_frame)
    :head(side) => (side, head_frame, tail_frame)
  }

  if not outer.contains(inner) { return none }
  Segment { from, to } = side.line(inner)
  through = from.toward(to, @fraction.part, @fraction.whole)
  Segment {
    from: side.point_facing(tail_frame, through),
    to: side.point_facing(head_frame, through),
  }
}

// Frees each end whose box has gone, and moves neither end.
pub fn Arrow.released(self, tail_frame: Rect?, head_frame: Rect?) -> Arrow {
  Arrow {
    ..self,
    tail: if tail_frame is none { End { ..@tail, box: none } } else { @tail },
    head: if head_frame is none { End { ..@head, box: none } } else { @head },
  }
}

// Each attached end has a box, and is on its outline. If there are two boxes and they don't
// overlap, the arrow takes a shortest way between them. If it has a side to keep, it's on that
// side.
pub spec fn is_in_place(arrow: Arrow, tail_frame: Rect?, head_frame: Rect?) -> Bool {
  ends_on(arrow.tail, tail_frame)
    and ends_on(arrow.head, head_frame)
    and if tail_frame is some(a) and head_frame is some(b) {
      (if are_apart(a, b) { spans_only_the_gap(arrow, a, b) })
        and if side_to_keep(arrow, a, b) is some(side) { joins_sides(arrow, a, b, side) }
    }
}

// The side that an arrow belongs to, while the box that it was drawn to is around the other.
spec fn side_to_keep(arrow: Arrow, tail_frame: Rect?, head_frame: Rect?) -> Side? {
  a = tail_frame else return none
  b = head_frame else return none
  match arrow.side {
    some(:tail(side)) if a.contains(b) => side
    some(:head(side)) if b.contains(a) => side
    else => none
  }
}

spec fn ends_on(end: End, frame: Rect?) -> Bool {
  outline = frame else return end.box is none
  is_on_outline(outline, end.point.x, end.point.y)
}

// An end stays attached and ends on its box. If the box has gone, the end is left where it was.
pub spec fn follows(before: End, frame: Rect?, after: End) -> Bool {
  if frame is some(outline) {
    after.box == before.box and is_on_outline(outline, after.point.x, after.point.y)
  } else {
    after.box is none and after.point == before.point
  }
}

spec fn is_on_outline(frame: Rect, x: Int, y: Int) -> Bool {
  (frame.left <= x <= frame.right and (y == frame.top or y == frame.bottom))
    or (frame.top <= y <= frame.bottom and (x == frame.left or x == frame.right))
}

spec fn are_apart(a: Rect, b: Rect) -> Bool {
  a.right <= b.left or b.right <= a.left or a.bottom <= b.top or b.bottom <= a.top
}

// No way between the boxes can be shorter than this, either across or down.
spec fn spans_only_the_gap(arrow: Arrow, a: Rect, b: Rect) -> Bool {
  (tail, head) = (arrow.tail.point, arrow.head.point)
  (head.x - tail.x).abs() == max(max(b.left - a.right, a.left - b.right), 0)
    and (head.y - tail.y).abs() == max(max(b.top - a.bottom, a.top - b.bottom), 0)
}

spec fn is_nearest(frame: Rect, end: Point, target: Point) -> Bool {
  every x: Int, y: Int {
    if is_on_outline(frame, x, y) {
      squared_distance(end.x, end.y, target) <= squared_distance(x, y, target)
    }
  }
}

spec fn squared_distance(x: Int, y: Int, target: Point) -> Int {
  (x - target.x) * (x - target.x) + (y - target.y) * (y - target.y)
}

fn End.facing(self, target: Point, frame: Rect?) -> End {
  outline = frame else return End { point: @point, box: none }
  End { point: nearest_on_outline(outline, target), box: @box }
}

// A point that an arrow between two boxes is routed through.
fn crossing(a: Rect, b: Rect, fraction: Fraction) -> Point {
  claim is_at(result, a, b, fraction.part, fraction.whole)

  facing = facing_part(a, b) else return midway(a, b)
  facing.from.toward(facing.to, fraction.part, fraction.whole)
}

// The part where two boxes face each other, as a line midway between them that starts at its top or
// its left. It's none if they overlap or lie diagonally apart, or if it would have no length.
fn facing_part(a: Rect, b: Rect) -> Segment? {
  Point { x, y } = midway(a, b)
  (left, right) = (max(a.left, b.left), min(a.right, b.right))
  (top, bottom) = (max(a.top, b.top), min(a.bottom, b.bottom))
  if top < bottom and (a.right <= b.left or b.right <= a.left) {
    return Segment { from: Point { x, y: top }, to: Point { x, y: bottom } }
  }

  if left < right and (a.bottom <= b.top or b.bottom <= a.top) {
    return Segment { from: Point { x: left, y }, to: Point { x: right, y } }
  }

  none
}

// In each direction, this is the middle of the gap between two boxes, or of what they have in
// common.
fn midway(a: Rect, b: Rect) -> Point {
  Point {
    x: (max(a.left, b.left) + min(a.right, b.right)) / 2,
    y: (max(a.top, b.top) + min(a.bottom, b.bottom)) / 2,
  }
}

fn nearest_on_outline(frame: Rect, target: Point) -> Point {
  claim is_on_outline(frame, result.x, result.y)
  claim is_nearest(frame, result, target) by {
    prove every x: Int, y: Int {
      if is_on_outline(frame, x, y) {
        squared_distance(result.x, result.y, target) <= squared_distance(x, y, target)
      }
    } by {
      geometry.compare_lengths(result.x - target.x, result.y - target.y, x - target.x, y - target.y)
    }
  }

  Side.nearest(frame, target).point_facing(frame, target)
}

// Wherever an arrow's boxes have gone, it crosses the part where they face each other as far along
// as it was drawn. `keeps_its_side` covers one that was drawn between a box and the box around it.
pub proof fn keeps_its_fraction(
  line: Segment,
  tail_box: Object,
  head_box: Object,
  a: Frame,
  b: Frame,
) {
  require tail_box.figure is :box(_) and head_box.figure is :box(_) and tail_box.id != head_box.id
  require not tail_box.bounds().contains(head_box.bounds())
  require not head_box.bounds().contains(tail_box.bounds())
  claim crosses_at(
    Arrow.drawn(line, tail_box, head_box).routed(a, b),
    a,
    b,
    how_far_along(line, tail_box.bounds(), head_box.bounds()) else (1, 2),
  )

  arrow = Arrow.drawn(line, tail_box, head_box)
  (part, whole) = how_far_along(line, tail_box.bounds(), head_box.bounds()) else (1, 2)
  prove arrow.fraction.part == min(max(part, 0), whole) and arrow.fraction.whole == whole
  ends_are_level_with_crossing(arrow, a, b)
}

proof fn ends_are_level_with_crossing(arrow: Arrow, a: Frame, b: Frame) {
  spec routed = arrow.routed(a, b)
  spec through = crossing(a, b, arrow.fraction)
  claim if are_apart(a, b) and max(a.left, b.left) < min(a.right, b.right) {
    routed.tail.point.x == through.x and routed.head.point.x == through.x
  }

  claim if are_apart(a, b) and max(a.top, b.top) < min(a.bottom, b.bottom) {
    routed.tail.point.y == through.y and routed.head.point.y == through.y
  }
}

// Both ends are at that fraction of the part, or at its nearer end if the fraction is beyond it.
spec fn crosses_at(arrow: Arrow, a: Rect, b: Rect, fraction: (Int, Int)) -> Bool {
  (offset, length) = fraction
  part = min(max(offset, 0), length)
  is_at(arrow.tail.point, a, b, part, length) and is_at(arrow.head.point, a, b, part, length)
}

// If the boxes face each other, the point is `part / whole` of the way along where they do, to the
// nearest thousandth of a unit.
spec fn is_at(point: Point, a: Rect, b: Rect, part: Int, whole: Int) -> Bool {
  (offset, length) = how_far_along(Segment { from: point, to: point }, a, b) else return true
  (offset * whole - length * part).abs() <= whole
}

// How far a line's midpoint is along the part where two boxes face each other, and the length of
// that part. Both are doubled, so that they're whole numbers.
spec fn how_far_along(line: Segment, a: Rect, b: Rect) -> (Int, Int)? {
  (left, top) = (max(a.left, b.left), max(a.top, b.top))
  (width, height) = (min(a.right, b.right) - left, min(a.bottom, b.bottom) - top)
  if not are_apart(a, b) { return none }
  if width > 0 { return (line.from.x + line.to.x - 2 * left, 2 * width) }
  if height > 0 { return (line.from.y + line.to.y - 2 * top, 2 * height) }
  none
}

// An arrow that's drawn between a box and the box around it goes straight across to the side that
// was nearest to that end, whenever that box is around the other. The head's box is the outer one
// if they had the same frame. Between boxes that face each other, it keeps the same fraction.
pub proof fn keeps_its_side(
  line: Segment,
  tail_box: Object,
  head_box: Object,
  side: Side,
  a: Frame,
  b: Frame,
) {
  require tail_box.figure is :box(_) and head_box.figure is :box(_)

  spec drawn = Arrow.drawn(line, tail_box, head_box)
  spec is_attached = drawn.tail.box is not none and drawn.head.box is not none
  spec seen_a = tail_box.bounds()
  spec seen_b = head_box.bounds()
  spec routed = drawn.routed(a, b)
  claim if is_attached and seen_b.contains(seen_a) and is_nearest_side(seen_b, side, line.to) {
    (if b.contains(a) {
      goes_across(routed, a, b, side, a, how_far_along_side(line, seen_a, side))
    }) and crosses_at(routed, a, b, how_far_along_side(line, seen_a, side))
  }

  claim if is_attached
      and seen_a.contains(seen_b)
      and seen_a != seen_b
      and is_nearest_side(seen_a, side, line.from) {
    (if a.contains(b) {
      goes_across(routed, a, b, side, b, how_far_along_side(line, seen_b, side))
    }) and crosses_at(routed, a, b, how_far_along_side(line, seen_b, side))
  }

  prove if is_attached and seen_b.contains(seen_a) and is_nearest_side(seen_b, side, line.to) {
    drawn.side == :head(side)
      and is_fraction(drawn.fraction, how_far_along_side(line, seen_a, side))
  }

  prove if is_attached
      and seen_a.contains(seen_b)
      and seen_a != seen_b
      and is_nearest_side(seen_a, side, line.from) {
    drawn.side == :tail(side)
      and is_fraction(drawn.fraction, how_far_along_side(line, seen_b, side))
  }

  is_routed_to_its_side(drawn, side, a, b)
  ends_are_level_with_crossing(drawn, a, b)
}

spec fn is_fraction(fraction: Fraction, along: (Int, Int)) -> Bool {
  fraction.part == min(max(along.0, 0), along.1) and fraction.whole == along.1
}

proof fn is_routed_to_its_side(arrow: Arrow, side: Side, a: Frame, b: Frame) {
  spec fraction = (arrow.fraction.part, arrow.fraction.whole)
  claim if arrow.side == :head(side) and b.contains(a) {
    goes_across(arrow.routed(a, b), a, b, side, a, fraction)
  }

  claim if arrow.side == :tail(side) and a.contains(b) {
    goes_across(arrow.routed(a, b), a, b, side, b, fraction)
  }
}

// It's at that fraction along the inner box's side, or at the nearer end if the fraction is beyond
// it, to the nearest thousandth of a unit.
spec fn goes_across(
  arrow: Arrow,
  a: Rect,
  b: Rect,
  side: Side,
  inner: Rect,
  fraction: (Int, Int),
) -> Bool {
  (part, whole) = (min(max(fraction.0, 0), fraction.1), fraction.1)
  (offset, length) = how_far_along_side(arrow.segment(), inner, side)
  joins_sides(arrow, a, b, side) and (offset * whole - length * part).abs() <= whole
}

// Each end is on that side of its box, and the arrow is square to them.
spec fn joins_sides(arrow: Arrow, a: Rect, b: Rect, side: Side) -> Bool {
  (tail, head) = (arrow.tail.point, arrow.head.point)
  is_on_side(a, side, tail)
    and is_on_side(b, side, head)
    and if side is :left | :right { tail.y == head.y } else { tail.x == head.x }
}

// How far a line's midpoint is along a side, and the length of that side. Both are doubled.
spec fn how_far_along_side(line: Segment, frame: Rect, side: Side) -> (Int, Int) {
  match side {
    :left | :right => (line.from.y + line.to.y - 2 * frame.top, 2 * frame.height())
    :top | :bottom => (line.from.x + line.to.x - 2 * frame.left, 2 * frame.width())
  }
}

// Where an arrow is between two boxes doesn't depend on where they've been, or on its having been
// dragged. So putting them back puts it back.
pub proof fn comes_back(
  arrow: Arrow,
  a: Frame,
  b: Frame,
  moved_a: Frame,
  moved_b: Frame,
  drag: Transform,
) {
  claim arrow.routed(moved_a, moved_b).routed(a, b) == arrow.routed(a, b)
  claim if drag.from.contains(arrow.segment().bounds()) {
    arrow.transformed(drag).routed(a, b) == arrow.routed(a, b)
  }
}
