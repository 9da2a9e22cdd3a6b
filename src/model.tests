// What each gesture should do, written plainly from README.md and NOTES.md. It reads the fields of
// the server's objects, and leaves the server's geometry alone. A board is a list of objects, from
// the back to the front.
import ./arrows { Arrow, End }
import ./board { Limits }
import ./client { number }
import ./geometry { Point }
import ./ink { Piece }
import ./objects { Id, Object }

// The numbers that end a command, in thousandths.
fn last_numbers(line: Str, count: Size) -> List<Int> {
  line.words().list().last_items(count).map(word => {
    (1000.0 * number(word)).round().to_int() else panic("not a distance")
  })
}

fn last_points(line: Str, count: Size) -> List<Point> {
  numbers = last_numbers(line, 2 * count)
  List.filled_by(count, i => Point { x: numbers[2 * i], y: numbers[2 * i + 1] })
}

fn ok_with(chosen: [Object]) -> Text { "ok{chosen.map(object => " {object.id}").join("")}" }

// Two opposite corners of an object.
pub fn corners(object: Object) -> [Point; 2] {
  frame = match object.figure {
    :box(outline) => outline
    :ink(piece) => piece.frame
    :arrow(arrow) => return [arrow.tail.point, arrow.head.point]
  }

  [Point { x: frame.left, y: frame.top }, Point { x: frame.right, y: frame.bottom }]
}

fn is_between(point: Point, a: Point, b: Point, margin: Int = 0) -> Bool {
  min(a.x, b.x) - margin <= point.x <= max(a.x, b.x) + margin
    and min(a.y, b.y) - margin <= point.y <= max(a.y, b.y) + margin
}

fn margin_of(object: Object) -> Int { 3000 + object.style.width / 2 }

fn is_finished(object: Object) -> Bool { not (object.figure is :ink(piece) and piece.is_open) }

fn with_groups(seen: [Object], hits: [Object]) -> List<Object> {
  seen.filter(object => {
    hits.any(hit => hit.id == object.id or (hit.group is not none and hit.group == object.group))
  })
}

// Returns what was selected.
pub fn check_select(line: Str, reply: Str, seen: [Object]) -> List<Object> {
  area = last_points(line, 2)
  hits = seen.filter(object => {
    is_finished(object) and corners(object).all(corner => is_between(corner, area[0], area[1]))
  })

  chosen = with_groups(seen, hits)
  expect reply == ok_with(chosen)
  chosen
}

// Returns what was selected.
pub fn check_pick(line: Str, reply: Str, seen: [Object]) -> List<Object> {
  point = last_points(line, 1)[0]
  for object in reverse seen {
    miss = miss_by(object, point)
    if not is_finished(object) or miss > 0.002 { continue }

    // Rounding decides a click that's right at the edge of a line's margin.
    chosen = with_groups(seen, [object])
    if miss > -0.002 and reply != ok_with(chosen) { continue }
    expect reply == ok_with(chosen)
    return chosen
  }

  expect reply == "ok"
  []
}

// It's less than 0 if the pointer is on the object.
fn miss_by(object: Object, point: Point) -> F64 {
  path = match object.figure {
    :box(_) => return if is_on_box(object, point) { -1.0 } else { 1.0 }
    :ink(piece) => piece.marks.value.map(mark => place_of(piece, mark.at))
    :arrow(_) => corners(object).map(spot_of)
  }

  distance(spot_of(point), path) - F64(margin_of(object)) / 1000.0
}

fn is_on_box(object: Object, point: Point) -> Bool {
  [a, b] = corners(object)
  object.figure is :box(_) and is_between(point, a, b, margin_of(object))
}

pub fn check_new_arrow(line: Str, seen: [Object], after: [Object]) {
  :arrow(arrow) = after[after.size - 1].figure else panic("a new arrow is in front")
  drawn = last_points(line, 2)
  for i, end in [arrow.tail, arrow.head] {
    if box_meant(seen, drawn[i], drawn[1 - i]) is some(id) and after.any(box => box.id == id) {
      expect end.box == id
    } else {
      expect end.box is none and end.point == drawn[i]
    }
  }
}

fn box_meant(seen: [Object], end: Point, other_end: Point) -> Id? {
  box = try seen.last_where(object => is_on_box(object, end))
  other = seen.last_where(object => is_on_box(object, other_end)) else return box.id
  [a, b] = corners(box)
  is_around = corners(other).all(corner => is_between(corner, a, b))
  is_in_open_space = is_between(end, a, b, margin: -margin_of(box) - 1)
  if other.id == box.id or (is_around and is_in_open_space) { none } else { box.id }
}

pub fn fits(objects: [Object], limits: Limits) -> Bool {
  strokes = objects.filter(object => object.figure is :ink(_))
  objects.size <= limits.objects and strokes.flat_map(points_of).size <= limits.points
}

// The new object is in front, and nothing else has changed.
pub fn check_added(reply: Str, before: [Object], after: [Object]) {
  expect after[..after.size - 1] == before
  expect reply == ok_with(after.last_items(1))
  expect after[after.size - 1].group is none
}

// `stroke` is as its pen last left it. If its tip has since been erased, the pen goes on from
// there. Returns the stroke as it is now.
pub fn check_draw(line: Str, stroke: Object, before: [Object], after: [Object]) -> Object {
  expect all_but(after, [stroke]) == all_but(before, [stroke])

  earlier = if before.first_where(object => object.id == stroke.id) is some(was) {
    points_of(was)
  } else {
    copy points_of(stroke).last_items(1)
  }

  now = after.first_where(object => object.id == stroke.id) else panic("the pen drew nothing")
  expect Object { ..now, figure: stroke.figure } == stroke and not is_finished(now)
  expect points_of(now) == earlier + last_points(line, line.words().count() / 2)
  now
}

fn points_of(stroke: Object) -> List<Point> { stroke.piece().marks.value.map(mark => mark.point) }

// The pen's stroke is finished, if it's still there, and nothing else has changed.
pub fn check_up(stroke: Object?, before: [Object], after: [Object]) {
  expect ids(after) == ids(before)
  for i, object in after {
    was = before[i]
    if stroke?.id == was.id {
      expect Object { ..object, figure: was.figure } == was and is_finished(object)
      expect points_of(object) == points_of(was) and corners(object) == corners(was)
    } else {
      expect object == was
    }
  }
}

// The strokes that have ink from the earlier board, and more besides.
pub fn grown(before: [Object], after: [Object]) -> List<Object> {
  after.filter(object => {
    shares_ink(before, object) and not before.any(whole => is_part_of(object, whole))
  })
}

// What a selection holds now. `shown` has each board up to the one that its user saw, and `since`
// the strokes that have grown after that.
pub fn held(
  chosen: [Object],
  shown: [List<Object>],
  since: [Object],
  now: [Object],
) -> List<Object> {
  rejoined = since.filter(stroke => {
    pieces = shown[shown.size - 1].filter(object => shares_ink([object], stroke))
    not pieces.is_empty()
      and pieces.all(piece => chosen.has(piece))
      and shown.any(board => locate(board, stroke.origin, stroke.trace().span.last) is not none)
  })

  now.filter(object => is_finished(object) and is_covered_by(chosen + rejoined, object))
}

// A piece may have been cut across several of these, if they overlap.
fn is_covered_by(wholes: [Object], object: Object) -> Bool {
  span = object.trace().span
  spans = wholes.filter(whole => whole.origin == object.origin).map(whole => whole.trace().span)
  spans.any(each => each.first <= span.first <= each.last) and spans.all(each => {
    not (span.first <= each.last < span.last)
      or spans.any(next => next.first <= each.last < next.last)
  })
}

// What's left of the objects that a user chose, including the pieces that they've been cut into.
pub fn left_of(chosen: [Object], board: [Object]) -> List<Object> {
  board.filter(object => chosen.any(whole => is_part_of(object, whole)))
}

pub fn is_part_of(object: Object, whole: Object) -> Bool {
  :ink(piece) = object.figure else return object.id == whole.id
  object.origin == whole.origin
    and whole.figure is :ink(all)
    and all.span().first <= piece.span().first
    and piece.span().last <= all.span().last
}

fn ids(board: [Object]) -> List<Id> { board.map(object => object.id) }

fn all_but(board: [Object], selected: [Object]) -> List<Object> {
  board.filter(object => not ids(selected).has(object.id))
}

pub fn check_group(group: Id?, selected: [Object], before: [Object], after: [Object]) {
  expect group is none or before.all(object => object.group != group)
  expect after == before.map(object => {
    if ids(selected).has(object.id) { Object { ..object, group } } else { object }
  })
}

pub fn check_restack(is_to_front: Bool, selected: [Object], before: [Object], after: [Object]) {
  rest = all_but(before, selected)
  expect all_but(after, selected) == rest

  order = if is_to_front { rest + selected } else { selected + rest }
  expect ids(after) == ids(order)
  for i, object in after {
    expect Object { ..object, layer: order[i].layer } == order[i]
  }
}

pub fn check_delete(selected: [Object], before: [Object], after: [Object]) {
  rest = all_but(before, selected)
  expect ids(after) == ids(rest)
  for i, object in after { check_left_alone(rest[i], object, before, after) }
}

// All that may happen to an object that wasn't selected is that it follows a box that has moved, or
// lets go of one that has gone. `check_arrows` says what each end is attached to.
fn check_left_alone(was: Object, object: Object, before: [Object], after: [Object]) {
  :arrow(earlier) = was.figure else {
    expect object == was
    return
  }

  :arrow(arrow) = object.figure else panic("an arrow stays an arrow")
  expect Object { ..object, figure: was.figure } == was
  expect Arrow { ..arrow, tail: earlier.tail, head: earlier.head } == earlier

  follows_a_box = after.any(box => {
    (earlier.tail.box == box.id or earlier.head.box == box.id)
      and before.any(other => other.id == box.id and other.figure != box.figure)
  })

  for (old_end, end) in [(earlier.tail, arrow.tail), (earlier.head, arrow.head)] {
    if old_end.box is none or not follows_a_box { expect end.point == old_end.point }
  }
}

// Where a drag takes a selection's bounds, either across or down.
data Stretch { low: Int, high: Int, new_low: Int, new_high: Int }

fn Stretch.of(values: [Int], low_by: Int, high_by: Int) -> Stretch {
  (low, high) = (values.min() else panic("no values"), values.max() else panic("no values"))
  Stretch { low, high, new_low: low + low_by, new_high: high + high_by }
}

fn Stretch.is_too_small(self) -> Bool { @new_high - @new_low < min(@high - @low, 1000) }

// Whether two places become one. A half of a thousandth is rounded up.
fn Stretch.merges(self, a: Int, b: Int) -> Bool {
  (length, new_length) = (@high - @low, @new_high - @new_low)
  (a - @low).mul_div(new_length, length, :half_up)
    == (b - @low).mul_div(new_length, length, :half_up)
}

// It's to the nearest thousandth of a unit.
fn Stretch.takes(self, from: Int, to: Int) -> Bool {
  fraction = F64(from - @low) / F64(max(@high - @low, 1))
  (mix(@new_low, @new_high, fraction) - F64(to)).abs() < 0.501
}

pub fn check_drag(line: Str, reply: Str, selected: [Object], before: [Object], after: [Object]) {
  by = if line.starts_with("move") {
    last_numbers(line, 2) + last_numbers(line, 2)
  } else {
    last_numbers(line, 4)
  }

  points = selected.flat_map(object => copy corners(object)[..])
  across = Stretch.of(points.map(point => Int(point.x)), by[0], by[2])
  down = Stretch.of(points.map(point => Int(point.y)), by[1], by[3])
  flattens_a_box = selected.any(object => {
    object.figure is :box(frame)
      and (across.merges(frame.left, frame.right) or down.merges(frame.top, frame.bottom))
  })

  if across.is_too_small() or down.is_too_small() or flattens_a_box {
    expect reply == "error too_small"
    return
  }

  expect reply == "ok" and ids(after) == ids(before)
  for i, object in after {
    was = before[i]
    if not ids(selected).has(was.id) {
      check_left_alone(was, object, before, after)
      continue
    }

    expect Object { ..object, figure: was.figure } == was
    if was.figure is :ink(piece) {
      expect object.figure is :ink(now) and now.marks == piece.marks
    }

    for end, from in corners(was) {
      if was.figure is :arrow(arrow) and [arrow.tail, arrow.head][end].box is not none { continue }
      to = corners(object)[end]
      expect across.takes(from.x, to.x) and down.takes(from.y, to.y)
    }
  }
}

pub fn check_ends_on_boxes(after: [Object]) {
  for object in after {
    :arrow(arrow) = object.figure else continue
    for end in [arrow.tail, arrow.head] {
      id = end.box else continue
      box = after.first_where(other => other.id == id) else panic("an end is attached to nothing")
      :box(frame) = box.figure else panic("an end is attached to something that isn't a box")
      expect frame.left <= end.point.x <= frame.right and frame.top <= end.point.y <= frame.bottom
      expect [frame.left, frame.right].has(end.point.x)
        or [frame.top, frame.bottom].has(end.point.y)
    }
  }
}

// An arrow's end as it was when it was last on the board, and when it was last attached. That's
// none once it has been free with its box there.
pub data EndRecord { latest: End, attached: End? }

// An end is attached just if its box is there, and it has been nowhere else with that box there.
pub fn check_attachments(edit records: Map<(Id, Int), EndRecord>, now: [Object]) {
  for object in now {
    :arrow(arrow) = object.figure else continue
    for i, end in [arrow.tail, arrow.head] {
      edit record = records.get_or_insert((object.id, i), EndRecord { latest: end, attached: end })
      if record.attached is some(left) and now.any(box => box.id == left.box) {
        expect end.box == if record.latest.point == left.point { left.box } else { none }
        record.attached = if end.box is none { none } else { end }
      } else {
        expect end.box is none
      }

      record.latest = end
    }
  }
}

// This is for any command but undo and redo, which may attach an end again.
pub fn check_arrows(before: [Object], after: [Object]) {
  check_ends_on_boxes(after)
  for object in after {
    :arrow(arrow) = object.figure else continue
    earlier = before.first_where(other => other.id == object.id) else continue
    :arrow(was) = earlier.figure else panic("an arrow stays an arrow")
    for (old_end, end) in [(was.tail, arrow.tail), (was.head, arrow.head)] {
      if old_end.box is some(id) and not after.any(other => other.id == id) {
        expect end.point == old_end.point and end.box is none
      } else {
        expect end.box == old_end.box
      }
    }
  }
}

// Boxes and arrows are spared, and a piece keeps its stroke's style, layer and group.
fn check_only_cut(before: [Object], after: [Object]) {
  expect after.filter(object => object.figure is not :ink(_))
    == before.filter(object => object.figure is not :ink(_))
  for object in after {
    expect before.any(whole => {
      is_part_of(object, whole) and Object { ..object, id: whole.id, figure: whole.figure } == whole
    })
  }

  check_gaps(before, after)
}

// A stroke that has changed has lost some ink, and each cut shows, since it has taken some length.
pub fn check_gaps(before: [Object], after: [Object]) {
  for whole in before {
    pieces = left_of([whole], after).sorted_by(piece => piece.trace().span.first)
    if pieces.is_empty() or pieces == [whole] { continue }

    // Each gap is from an even one of these to the next.
    spans = pieces.map(piece => piece.trace().span)
    all = whole.trace().span
    ends = [all.first] + spans.flat_map(span => [span.first, span.last]) + [all.last]
    expect spans != [all]
    for i in 0..ends.size by 2 {
      expect ends[i] == ends[i + 1] or has_length(whole.piece(), ends[i], ends[i + 1])
    }
  }
}

// Whether the ink between two positions is in more than one place, to the nearest thousandth.
fn has_length(piece: Piece, first: Int, last: Int) -> Bool {
  between = piece.marks.value.map(mark => mark.at).filter(at => first < at < last)
  spots = ([first, last] + between).map(at => {
    (x, y) = place_of(piece, at)
    ((1000.0 * x + 0.5).floor(), (1000.0 * y + 0.5).floor())
  })

  spots.any(spot => spot != spots[0])
}

// Whether an eraser has to leave a stroke's ink between two positions, as its cut wouldn't show.
pub fn would_leave_no_gap(stroke: Object, first: Int, last: Int) -> Bool {
  all = stroke.piece().span()
  (from, to) = (max(first, all.first), min(last, all.last))
  (from, to) != (all.first, all.last) and not has_length(stroke.piece(), from, to)
}

// Whether a stroke has changed since the user saw it, and what they had of its segments around a
// position has no length now.
fn is_late_for(seen: [Object], stroke: Object, at: Int) -> Bool {
  had = piece_with(seen, stroke.origin, at) else return false
  marks = stroke.piece().marks.value
  first = marks.last_where(mark => mark.at < at)?.at else at
  last = marks.first_where(mark => mark.at > at)?.at else at
  not seen.has(stroke)
    and would_leave_no_gap(stroke, max(first, had.span().first), min(last, had.span().last))
}

// Every random stroke is 2 wide.
fn reach_and_path(line: Str) -> (F64, List<Spot>) {
  numbers = line.words().list()[2..].map(number)
  path = List.filled_by(numbers.size / 2, i => (numbers[1 + 2 * i], numbers[2 + 2 * i]))
  (numbers[0] + 1.0, path)
}

// Samples all the ink. A bit of it has to go if the user had it and it was under the eraser on
// their screen, unless it has no length, and otherwise has to stay where it is.
pub fn check_eraser(line: Str, seen: [Object], before: [Object], after: [Object]) {
  check_only_cut(before, after)
  (reach, path) = reach_and_path(line)
  for object in before {
    :ink(piece) = object.figure else continue
    for step in 0..=12 {
      at = piece.span().first + (piece.span().last - piece.span().first) * step / 12
      gap = if locate(seen, object.origin, at) is some(spot) {
        distance(spot, path) - reach
      } else {
        1.0
      }

      if gap.abs() < 0.01 { continue }

      left = locate(after, object.origin, at)
      if left is none or not is_late_for(seen, object, at) { expect (left is none) == (gap < 0.0) }
      if left is some(spot) { expect distance(spot, [place_of(piece, at)]) < 0.01 }
    }
  }
}

// Ink has to go just if it was part of a stroke that the path touched on the user's screen, and
// taking that leaves a gap.
pub fn check_wipe(line: Str, seen: [Object], before: [Object], after: [Object]) {
  check_only_cut(before, after)
  (reach, path) = reach_and_path(line)
  touched = seen.filter(object => {
    :ink(piece) = object.figure else return false
    gap = distance_between(piece.marks.value.map(mark => place_of(piece, mark.at)), path) - reach

    // Rounding decides a stroke that's right at the edge of the reach.
    if gap.abs() < 0.01 { not shares_ink(after, object) } else { gap < 0.0 }
  })

  for object in before {
    if not shares_ink(touched, object) {
      expect after.has(object)
      continue
    }

    // Between the ends of these pieces, all the ink fares alike.
    related = (touched + before + after).filter(other => other.origin == object.origin)
    for span in related.map(other => other.piece().span()) {
      for at in [span.first - 1, span.first, span.last, span.last + 1] {
        was = locate([object], object.origin, at) else continue
        left = locate(after, object.origin, at)
        is_taken = piece_with(touched, object.origin, at) is some(piece)
          and not would_leave_no_gap(object, piece.span().first, piece.span().last)
        expect (left is none) == is_taken
        if left is some(spot) { expect distance(spot, [was]) < 0.01 }
      }
    }
  }
}

fn shares_ink(board: [Object], stroke: Object) -> Bool {
  board.any(other => {
    (a, b) = (other.trace().span, stroke.trace().span)
    other.origin == stroke.origin and a.first <= b.last and b.first <= a.last
  })
}

pub type Spot = (F64, F64)

fn spot_of(point: Point) -> Spot { (F64(point.x) / 1000.0, F64(point.y) / 1000.0) }

fn locate(board: [Object], stroke: Id, at: Int) -> Spot? {
  place_of(try piece_with(board, stroke, at), at)
}

fn piece_with(board: [Object], stroke: Id, at: Int) -> Piece? {
  for object in board {
    if object.origin == stroke
        and object.figure is :ink(piece)
        and piece.span().first <= at <= piece.span().last {
      return piece
    }
  }

  none
}

// Where a client draws this position, in units.
pub fn place_of(piece: Piece, at: Int) -> Spot {
  marks = piece.marks.value
  next = marks.first_where(mark => mark.at >= at) else panic("past the end")
  previous = marks.last_where(mark => mark.at <= at) else panic("before the start")
  t = F64(at - previous.at) / F64(max(next.at - previous.at, 1))
  (
    fit(
      mix(previous.point.x, next.point.x, t),
      marks.map(mark => Int(mark.point.x)),
      piece.frame.left,
      piece.frame.right,
    ),
    fit(
      mix(previous.point.y, next.point.y, t),
      marks.map(mark => Int(mark.point.y)),
      piece.frame.top,
      piece.frame.bottom,
    ),
  )
}

fn mix(from: Int, to: Int, t: F64) -> F64 { F64(from) + t * F64(to - from) }

fn fit(value: F64, drawn: [Int], low: Int, high: Int) -> F64 {
  (least, most) = (drawn.min() else panic("no marks"), drawn.max() else panic("no marks"))
  mix(low, high, (value - F64(least)) / F64(max(most - least, 1))) / 1000.0
}

pub fn distance(spot: Spot, path: [Spot]) -> F64 {
  var nearest = F64.infinity()
  for i, (x, y) in path {
    next = path[min(i + 1, path.size - 1)]
    (dx, dy, px, py) = (next.0 - x, next.1 - y, spot.0 - x, spot.1 - y)
    t = ((px * dx + py * dy) / max(dx * dx + dy * dy, 1e-9)).clamp(0.0, 1.0)
    nearest = min(nearest, ((px - t * dx).powi(2) + (py - t * dy).powi(2)).sqrt())
  }

  nearest
}

// Unless two paths cross, they're nearest at a corner of one of them.
fn distance_between(a: [Spot], b: [Spot]) -> F64 {
  for i in 1..a.size {
    for j in 1..b.size {
      if side(a[i - 1], a[i], b[j - 1]) * side(a[i - 1], a[i], b[j]) < 0.0
          and side(b[j - 1], b[j], a[i - 1]) * side(b[j - 1], b[j], a[i]) < 0.0 {
        return 0.0
      }
    }
  }

  distances = a.map(spot => distance(spot, b)) + b.map(spot => distance(spot, a))
  distances.min() else panic("a path has a point")
}

// Its sign says which side of a line the spot is on.
fn side(from: Spot, to: Spot, spot: Spot) -> F64 {
  (to.0 - from.0) * (spot.1 - from.1) - (to.1 - from.1) * (spot.0 - from.0)
}
