// What drawing and routing do together: an arrow keeps its fraction and its side, and comes back
// with its boxes.
part of arrows

// Wherever an arrow's boxes have gone, it crosses the part where they face each other as far along
// as it was drawn. `keeps_its_side` covers one that was drawn between a box and the box around it.
pub proof fn keeps_its_fraction(
  line: Segment,
  tail_box: Object,
  head_box: Object,
  a: Frame,
  b: Frame,
) {
  require tail_box.figure is :box(_) and head_box.figure is :box(_) and tail_box.id != head_box.id
  require not tail_box.bounds().contains(head_box.bounds())
  require not head_box.bounds().contains(tail_box.bounds())
  claim crosses_at(
    Arrow.drawn(line, tail_box, head_box).routed(a, b),
    a,
    b,
    how_far_along(line, tail_box.bounds(), head_box.bounds()) else (1, 2),
  )

  arrow = Arrow.drawn(line, tail_box, head_box)
  (part, whole) = how_far_along(line, tail_box.bounds(), head_box.bounds()) else (1, 2)
  prove arrow.fraction.part == min(max(part, 0), whole) and arrow.fraction.whole == whole
  ends_are_level_with_crossing(arrow, a, b)
}

proof fn ends_are_level_with_crossing(arrow: Arrow, a: Frame, b: Frame) {
  spec routed = arrow.routed(a, b)
  spec through = crossing(a, b, arrow.fraction)
  claim if are_apart(a, b) and max(a.left, b.left) < min(a.right, b.right) {
    routed.tail.point.x == through.x and routed.head.point.x == through.x
  }

  claim if are_apart(a, b) and max(a.top, b.top) < min(a.bottom, b.bottom) {
    routed.tail.point.y == through.y and routed.head.point.y == through.y
  }
}

// Both ends are at that fraction of the part, or at its nearer end if the fraction is beyond it.
spec fn crosses_at(arrow: Arrow, a: Rect, b: Rect, fraction: (Int, Int)) -> Bool {
  (offset, length) = fraction
  part = min(max(offset, 0), length)
  is_at(arrow.tail.point, a, b, part, length) and is_at(arrow.head.point, a, b, part, length)
}

// An arrow that's drawn between a box and the box around it goes straight across to the side that
// was nearest to that end, whenever that box is around the other. The head's box is the outer one
// if they had the same frame. Between boxes that face each other, it keeps the same fraction.
pub proof fn keeps_its_side(
  line: Segment,
  tail_box: Object,
  head_box: Object,
  side: Side,
  a: Frame,
  b: Frame,
) {
  require tail_box.figure is :box(_) and head_box.figure is :box(_)

  spec drawn = Arrow.drawn(line, tail_box, head_box)
  spec is_attached = drawn.tail.box is not none and drawn.head.box is not none
  spec seen_a = tail_box.bounds()
  spec seen_b = head_box.bounds()
  spec routed = drawn.routed(a, b)
  claim if is_attached and seen_b.contains(seen_a) and is_nearest_side(seen_b, side, line.to) {
    (if b.contains(a) {
      goes_across(routed, a, b, side, a, how_far_along_side(line, seen_a, side))
    }) and crosses_at(routed, a, b, how_far_along_side(line, seen_a, side))
  }

  claim if is_attached
      and seen_a.contains(seen_b)
      and seen_a != seen_b
      and is_nearest_side(seen_a, side, line.from) {
    (if a.contains(b) {
      goes_across(routed, a, b, side, b, how_far_along_side(line, seen_b, side))
    }) and crosses_at(routed, a, b, how_far_along_side(line, seen_b, side))
  }

  prove if is_attached and seen_b.contains(seen_a) and is_nearest_side(seen_b, side, line.to) {
    drawn.side == :head(side)
      and is_fraction(drawn.fraction, how_far_along_side(line, seen_a, side))
  }

  prove if is_attached
      and seen_a.contains(seen_b)
      and seen_a != seen_b
      and is_nearest_side(seen_a, side, line.from) {
    drawn.side == :tail(side)
      and is_fraction(drawn.fraction, how_far_along_side(line, seen_b, side))
  }

  is_routed_to_its_side(drawn, side, a, b)
  ends_are_level_with_crossing(drawn, a, b)
}

spec fn is_fraction(fraction: Fraction, along: (Int, Int)) -> Bool {
  fraction.part == min(max(along.0, 0), along.1) and fraction.whole == along.1
}

proof fn is_routed_to_its_side(arrow: Arrow, side: Side, a: Frame, b: Frame) {
  spec fraction = (arrow.fraction.part, arrow.fraction.whole)
  claim if arrow.side == :head(side) and b.contains(a) {
    goes_across(arrow.routed(a, b), a, b, side, a, fraction)
  }

  claim if arrow.side == :tail(side) and a.contains(b) {
    goes_across(arrow.routed(a, b), a, b, side, b, fraction)
  }
}

// It's at that fraction along the inner box's side, or at the nearer end if the fraction is beyond
// it, to the nearest thousandth of a unit.
spec fn goes_across(
  arrow: Arrow,
  a: Rect,
  b: Rect,
  side: Side,
  inner: Rect,
  fraction: (Int, Int),
) -> Bool {
  (part, whole) = (min(max(fraction.0, 0), fraction.1), fraction.1)
  (offset, length) = how_far_along_side(arrow.segment(), inner, side)
  joins_sides(arrow, a, b, side) and (offset * whole - length * part).abs() <= whole
}

// How far a line's midpoint is along a side, and the length of that side. Both are doubled.
spec fn how_far_along_side(line: Segment, frame: Rect, side: Side) -> (Int, Int) {
  match side {
    :left | :right => (line.from.y + line.to.y - 2 * frame.top, 2 * frame.height())
    :top | :bottom => (line.from.x + line.to.x - 2 * frame.left, 2 * frame.width())
  }
}

// Where an arrow is between two boxes doesn't depend on where they've been, or on its having been
// dragged. So putting them back puts it back.
pub proof fn comes_back(
  arrow: Arrow,
  a: Frame,
  b: Frame,
  moved_a: Frame,
  moved_b: Frame,
  drag: Transform,
) {
  claim arrow.routed(moved_a, moved_b).routed(a, b) == arrow.routed(a, b)
  claim if drag.from.contains(arrow.segment().bounds()) {
    arrow.transformed(drag).routed(a, b) == arrow.routed(a, b)
  }
}
