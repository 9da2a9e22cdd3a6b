// Which boxes a new arrow is attached to, and the side and the fraction that it's given.
part of arrows

// Attaches each end of a line to the box that its user saw there. The result has to be routed.
pub fn Arrow.drawn_on(seen: View, line: Segment) -> Arrow {
  Arrow.drawn(line, box_under(seen, line.from), box_under(seen, line.to))
}

fn box_under(seen: View, point: Point) -> Object? {
  claim if result is some(box) { seen.objects().get(box.id) == box and is_box_at(box, point) }

  // No box that the user saw there is in front of it.
  claim every id: Id {
    if seen.objects().get(id) is some(other) and is_box_at(other, point) {
      result is some(box) and (other.layer, other.id) <= (box.layer, box.id)
    }
  }

  seen.objects_where(object => object.figure is :box(_) and object.is_under(point)).last()
}

// The point may miss it, across and down, by 3 units plus half the line's width.
spec fn is_box_at(object: Object, point: Point) -> Bool {
  :box(frame) = object.figure else return false
  margin = 3000 + object.style.width / 2
  frame.left - margin <= point.x <= frame.right + margin
    and frame.top - margin <= point.y <= frame.bottom + margin
}

// Each box is the one that was under that end, as its user saw it.
fn Arrow.drawn(line: Segment, tail_box: Object?, head_box: Object?) -> Arrow {
  claim result.segment() == line
  claim holds_what_was_meant(result.tail, tail_box, head_box)
  claim holds_what_was_meant(result.head, head_box, tail_box)

  arrow = Arrow {
    tail: End { point: line.from, box: box_to_attach(line.from, tail_box, head_box) },
    head: End { point: line.to, box: box_to_attach(line.to, head_box, tail_box) },
  }

  if arrow.tail.box is none or arrow.head.box is none { return arrow }
  if tail_box?.figure is some(:box(a)) and head_box?.figure is some(:box(b)) {
    arrow.measured(a, b)
  } else {
    arrow
  }
}

fn box_to_attach(point: Point, under: Object?, under_other_end: Object?) -> Id? {
  box = try under
  other = under_other_end else return box.id

  // An arrow within one box points at something that's drawn on it. So does one between a box and
  // open space in the box around it.
  if other.id == box.id { return none }
  if box.bounds().contains(other.bounds()) and not hits_outline(box, point) { return none }
  box.id
}

fn hits_outline(box: Object, point: Point) -> Bool {
  Rect.around(nearest_on_outline(box.bounds(), point)).is_near(Rect.around(point), box.reach())
}

// Returns an arrow between two boxes with the side and the fraction that it was drawn at. If they
// have the same frame, the head's box is the outer one.
fn Arrow.measured(self, tail_frame: Frame, head_frame: Frame) -> Arrow {
  line = @segment()
  if head_frame.contains(tail_frame) {
    side = Side.nearest(head_frame, line.to)
    return Arrow {
      ..self,
      side: :head(side),
      fraction: fraction_along(side.line(tail_frame), line),
    }
  }

  if tail_frame.contains(head_frame) {
    side = Side.nearest(tail_frame, line.from)
    return Arrow {
      ..self,
      side: :tail(side),
      fraction: fraction_along(side.line(head_frame), line),
    }
  }

  facing = facing_part(tail_frame, head_frame) else return self
  Arrow { ..self, fraction: fraction_along(facing, line) }
}

// Where a line's midpoint lies along a part that runs across or down, or the nearer end.
fn fraction_along(part: Segment, line: Segment) -> Fraction {
  Segment { from, to } = part

  // These are doubled, since a midpoint may fall between two thousandths.
  (offset, length) = if from.y == to.y {
    (line.from.x + line.to.x - 2 * from.x, 2 * (to.x - from.x))
  } else {
    (line.from.y + line.to.y - 2 * from.y, 2 * (to.y - from.y))
  }

  Fraction { part: offset.clamp(0, length), whole: length }
}

// An end is attached to the box under it, unless that box is only the arrow's background.
spec fn holds_what_was_meant(end: End, under: Object?, under_other_end: Object?) -> Bool {
  box = under else return end.box is none
  is_background = under_other_end is some(other)
    and (other.id == box.id
      or (geometry.encloses(box.bounds(), other.bounds()) and misses_outline(box, end.point)))
  if is_background { end.box is none } else { end.box == box.id }
}

// All of the outline is further off, across or down, than 3 units plus half the line's width.
spec fn misses_outline(box: Object, point: Point) -> Bool {
  every x: Int, y: Int {
    if is_on_outline(box.bounds(), x, y) {
      max((x - point.x).abs(), (y - point.y).abs()) > 3000 + box.style.width / 2
    }
  }
}
