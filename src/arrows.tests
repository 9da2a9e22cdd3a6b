import random
import ./geometry
import ./helpers { Team, ann, bob }
import ./model

// Box 1 is at the left, box 2 is at the right, and arrow 3 goes from one to the other, a quarter of
// the way down.
fn team_with_linked_boxes() -> Team {
  var team = Team()
  team.run(ann, [
    "box 000000 1 0 0 20 20",
    "box 000000 1 100 0 120 20",
    "arrow 2 000000 1 5 5 105 5",
  ])
  team
}

test "an arrow between two boxes joins the edges that face each other" {
  expect team_with_linked_boxes().board()[2] == "arrow 3 3 - 000000 1 20 5 1 100 5 2"
}

test "an arrow goes to the nearest edge in the same change that moves or resizes its box" {
  var team = team_with_linked_boxes()
  team.run(bob, ["pick 3 110 10", "move -100 100", "resize 10 -50 0 0", "move -100 -100"])
  expect team.update_after(3).lines() == [
    "frame 2 0 100 20 120",
    "arrow 3 3 - 000000 1 5 20 1 5 100 2",
    "revision 4",
    "frame 2 10 50 20 120",
    "arrow 3 3 - 000000 1 12.5 20 1 12.5 50 2",
    "revision 5",
    "frame 2 -90 -50 -80 20",
    "arrow 3 3 - 000000 1 0 5 1 -80 5 2",
    "revision 6",
  ]
}

test "deleting a box leaves that end where it was, and the other end still follows its box" {
  var team = team_with_linked_boxes()
  team.run(bob, ["pick 3 110 10", "delete"])
  expect team.update_after(3) == "remove 2\narrow 3 3 - 000000 1 20 5 1 100 5 -\nrevision 4\n"

  team.run(bob, ["pick 4 10 10", "move 200 0"])
  expect team.board()[1] == "arrow 3 3 - 000000 1 200 5 1 100 5 -"
}

// The tail of arrow 3 isn't the nearest point of box 1 to its head, since the two boxes overlap.
fn team_with_overlapping_boxes() -> Team {
  var team = Team()
  team.run(ann, ["box 000000 1 0 0 390 290", "box 000000 1 270 40 500 250"])
  team.run(ann, ["arrow 2 000000 1 20 20 450 100"])
  expect team.board()[2] == "arrow 3 3 - 000000 1 390 145 1 390 40 2"
  team
}

test "deleting one of two boxes that overlap moves neither end" {
  var team = Team()
  team.run(ann, ["box 000000 1 0 0 60 60", "box 000000 1 40 10 80 30"])
  team.run(ann, ["arrow 2 000000 1 10 50 70 20"])
  expect team.board()[2] == "arrow 3 3 - 000000 1 60 20 1 60 10 2"

  team.run(ann, ["pick 3 75 25", "delete"])
  expect team.board()[1] == "arrow 3 3 - 000000 1 60 20 1 60 10 -"
}

test "the end on the box that's left stays where it is until that box is moved" {
  var team = team_with_overlapping_boxes()
  team.run(ann, ["pick 3 450 100", "delete"])
  expect team.update_after(3) == "remove 2\narrow 3 3 - 000000 1 390 145 1 390 40 -\nrevision 4\n"

  team.run(ann, ["box 000000 1 600 0 700 100", "pick 5 650 50", "move 10 0"])
  team.run(ann, ["pick 6 20 20", "front"])
  expect not team.update_after(4).contains("arrow")

  team.run(ann, ["move -10 0"])
  expect team.board()[0] == "arrow 3 3 - 000000 1 380 40 1 390 40 -"
}

test "the end on the box that's left goes to the nearest edge once it or the arrow is dragged" {
  var team = team_with_overlapping_boxes()
  (pick, drag, ends) = each(
    ("pick 4 20 20", "resize 0 0 0 10", "390 40 1 390 40 -"),
    ("pick 4 390 100", "move 10 0", "390 40 1 400 40 -"),
    ("pick 4 390 100", "resize 0 -10 0 0", "390 30 1 390 30 -"),
    ("select 4 0 0 400 300", "move 10 0", "400 40 1 400 40 -"),
  )
  team.run(ann, ["pick 3 450 100", "delete", pick, "move 0 0"])
  expect team.board()[1] == "arrow 3 3 - 000000 1 390 145 1 390 40 -"

  team.run(ann, [drag])
  expect team.board()[1] == "arrow 3 3 - 000000 1 {ends}"
}

test "an arrow attaches to the box that its user saw, which may have moved or gone" {
  var team = Team()
  team.run(ann, ["box 000000 1 0 0 20 20", "box 000000 1 100 0 120 20"])
  team.run(ann, ["pick 2 10 10", "move 0 50", "pick 2 110 10", "delete", "box 000000 1 0 0 200 20"])
  team.run(bob, ["arrow 2 000000 1 5 5 105 5"])
  expect team.board()[2] == "arrow 4 4 - 000000 1 20 50 1 105 5 -"
}

test "moving an arrow moves only an end that isn't attached" {
  var team = Team()
  team.run(ann, ["box 000000 1 0 0 20 20", "arrow 1 000000 1 100 10 10 10"])
  expect team.say(ann, "pick 2 60 12") == "ok 2"
  team.run(ann, ["move -90 90"])
  expect team.update_after(2) == "arrow 2 2 - 000000 1 10 100 - 10 20 1\nrevision 3\n"
}

test "an arrow that's moved with its boxes is sent once" {
  var team = team_with_linked_boxes()
  team.run(ann, ["select 3 0 0 120 20", "move 0 5"])
  expect team.update_after(3).lines() == [
    "frame 1 0 5 20 25",
    "frame 2 100 5 120 25",
    "arrow 3 3 - 000000 1 20 10 1 100 10 2",
    "revision 4",
  ]
}

test "an arrow that's drawn within one box isn't attached to it" {
  var team = Team()
  team.run(ann, ["box 000000 1 0 0 100 100", "arrow 1 000000 1 10 10 50 50"])
  expect team.board()[1] == "arrow 2 2 - 000000 1 10 10 - 50 50 -"
}

test "an arrow from a box to the outline of the box around it doesn't cross either" {
  var team = Team()
  team.run(ann, [
    "box 000000 1 0 0 100 100",
    "box 000000 1 70 40 90 60",
    "arrow 2 000000 1 80 50 0 10",
  ])
  expect team.board()[2] == "arrow 3 3 - 000000 1 70 40 2 0 40 1"
}

// Box 1 marks off an area, and box 2 is inside it.
fn team_with_nested_boxes() -> Team {
  var team = Team()
  team.run(ann, ["box 000000 1 0 0 1000 1000", "box 000000 1 100 400 200 500"])
  team
}

test "an arrow to open space in the box around its own ends where it was drawn" {
  var team = team_with_nested_boxes()
  team.run(ann, ["arrow 2 000000 1 200 450 600 450"])
  expect team.board()[2] == "arrow 3 3 - 000000 1 200 450 2 600 450 -"

  team.run(ann, ["pick 3 150 450", "move 0 100"])
  expect team.board()[2] == "arrow 3 3 - 000000 1 200 500 2 600 450 -"
}

test "an arrow from open space in the box around its own starts where it was drawn" {
  var team = team_with_nested_boxes()
  team.run(ann, ["arrow 2 000000 1 600 450 150 450"])
  expect team.board()[2] == "arrow 3 3 - 000000 1 600 450 - 200 450 2"
}

test "an end attaches to the outer box only within reach of its outline" {
  var team = team_with_nested_boxes()
  team.run(ann, ["arrow 2 000000 1 150 450 3.5 450", "arrow 3 000000 1 150 450 3.501 450"])
  expect team.board()[2] == "arrow 3 3 - 000000 1 100 450 2 0 450 1"
  expect team.board()[3] == "arrow 4 4 - 000000 1 100 450 2 3.501 450 -"
}

test "each of two boxes with the same frame counts as the outer one" {
  var team = Team()
  team.run(ann, ["box 000000 20 0 0 100 100", "box 000000 1 0 0 100 100"])
  team.run(ann, ["arrow 2 000000 1 70 50 110 50"])
  expect team.board()[2] == "arrow 3 3 - 000000 1 70 50 - 100 50 1"
}

// Arrow 3 is an output from the inner box to the right side of the outer one.
fn team_with_an_output() -> Team {
  var team = team_with_nested_boxes()
  team.run(ann, ["arrow 2 000000 1 200 420 1000 420"])
  expect team.board()[2] == "arrow 3 3 - 000000 1 200 420 2 1000 420 1"
  team
}

test "an arrow keeps to its side of the box around it, whenever that box is around it" {
  var team = team_with_an_output()
  team.run(ann, ["arrow 3 000000 1 150 0 150 450"])
  expect team.board()[3] == "arrow 4 4 - 000000 1 150 0 1 150 400 2"

  team.run(ann, ["pick 4 150 450", "resize 0 100 0 200"])
  resized = team.board()
  expect resized[2] == "arrow 3 3 - 000000 1 200 540 2 1000 540 1"
  expect resized[3] == "arrow 4 4 - 000000 1 150 0 1 150 500 2"

  team.run(ann, ["move 1200 0"])
  expect team.board()[2] == "arrow 3 3 - 000000 1 1300 540 2 1000 540 1"
  expect team.board()[3] == "arrow 4 4 - 000000 1 1000 600 1 1300 600 2"

  team.run(ann, ["move -1200 0"])
  expect team.board() == resized
}

test "an end at a corner of the outer box takes the first of left, right, top and bottom" {
  var team = team_with_nested_boxes()
  (drawn, ends) = each(
    ("1000 1000", "200 500 2 1000 500 1"),
    ("0 0", "100 400 2 0 400 1"),
    ("998 2", "200 400 2 1000 400 1"),
    ("997.999 2", "200 400 2 200 0 1"),
    ("1002 1001", "200 500 2 1000 500 1"),  // Outside the corner, both sides are equally near.
    ("999 1002", "200 500 2 200 1000 1"),
  )
  team.run(ann, ["arrow 2 000000 1 150 450 {drawn}"])
  expect team.board()[2] == "arrow 3 3 - 000000 1 {ends}"
}

test "once the inner box is deleted, the end on the outer one stays until that's moved" {
  var team = team_with_an_output()
  team.run(ann, ["pick 3 150 450", "delete"])
  expect team.board()[1] == "arrow 3 3 - 000000 1 200 420 - 1000 420 1"

  team.run(ann, ["pick 4 500 900", "move 10 0"])
  expect team.board()[1] == "arrow 3 3 - 000000 1 200 420 - 10 420 1"
}

test "once the outer box is deleted, the end on the inner one stays" {
  var team = team_with_an_output()
  team.run(ann, ["pick 3 500 900", "delete"])
  expect team.board()[1] == "arrow 3 3 - 000000 1 200 420 2 1000 420 -"
}

test "between boxes with the same frame, an arrow belongs to a side of its head's box" {
  var team = Team()
  team.run(ann, ["box 000000 20 0 0 100 100", "box 000000 1 0 0 100 100"])
  team.run(ann, ["arrow 2 000000 1 0 20 110 40", "arrow 2 000000 1 110 40 0 20"])
  expect team.board()[2] == "arrow 3 3 - 000000 1 100 30 2 100 30 1"
  expect team.board()[3] == "arrow 4 4 - 000000 1 0 30 1 0 30 2"

  // Box 2 is now the inner one, so only arrow 3 has a side to go to.
  team.run(ann, ["pick 4 50 50", "resize 20 10 -20 -60"])
  expect team.board()[2] == "arrow 3 3 - 000000 1 80 19 2 100 19 1"
  expect team.board()[3] == "arrow 4 4 - 000000 1 50 0 1 50 10 2"
}

test "an arrow has no side if its user didn't see one box around the other" {
  var team = Team()
  team.run(ann, ["box 000000 1 0 0 1000 1000", "box 000000 1 1100 400 1200 500"])
  team.run(bob, ["pick 2 1150 450", "move -1000 0"])
  team.run(ann, ["arrow 2 000000 1 1100 420 1000 420"])
  expect team.board()[2] == "arrow 3 3 - 000000 1 100 450 2 0 450 1"
}

test "a request and its reply keep their own fractions, wherever their boxes go" {
  var team = Team.with_facing_boxes()
  team.run(ann, ["arrow 2 000000 1 100 20 300 20", "arrow 3 000000 1 300 80 100 80"])
  as_drawn = team.board()
  expect as_drawn[2] == "arrow 3 3 - 000000 1 100 20 1 300 20 2"
  expect as_drawn[3] == "arrow 4 4 - 000000 1 300 80 2 100 80 1"

  team.run(ann, ["pick 4 350 50", "move 0 50"])
  expect team.board()[2] == "arrow 3 3 - 000000 1 100 60 1 300 60 2"
  expect team.board()[3] == "arrow 4 4 - 000000 1 300 90 2 100 90 1"

  team.run(ann, ["move 0 100"])
  expect team.board()[2] == "arrow 3 3 - 000000 1 100 100 1 300 150 2"
  expect team.board()[3] == "arrow 4 4 - 000000 1 300 150 2 100 100 1"

  team.run(ann, ["move 0 -150"])
  expect team.board() == as_drawn

  team.run(ann, ["move -300 300"])
  expect team.board()[2] == "arrow 3 3 - 000000 1 20 100 1 20 300 2"
  expect team.board()[3] == "arrow 4 4 - 000000 1 80 300 2 80 100 1"
}

test "an arrow's fraction is measured on the boxes as its user saw them" {
  var team = Team.with_facing_boxes()
  team.run(bob, ["pick 2 350 50", "move 0 50"])
  team.run(ann, ["arrow 2 000000 1 50 10 350 30"])
  expect team.board()[2] == "arrow 3 3 - 000000 1 100 60 1 300 60 2"
}

test "an arrow that's drawn beyond the part where its boxes face takes the nearer end" {
  var team = Team()
  team.run(ann, ["box 000000 1 0 0 100 100", "box 000000 1 300 60 400 160"])
  team.run(ann, ["arrow 2 000000 1 50 10 350 70", "arrow 2 000000 1 50 90 350 150"])
  expect team.board()[2] == "arrow 3 3 - 000000 1 100 60 1 300 60 2"
  expect team.board()[3] == "arrow 4 4 - 000000 1 100 100 1 300 100 2"
}

test "an arrow that's drawn between boxes that don't face each other takes the middle later" {
  // Box 2 lies diagonally apart, faces box 1 at just one point, or overlaps it.
  (left, top) = each((300, 200), (300, 100), (50, 30))
  var team = Team()
  team.run(ann, ["box 000000 1 0 0 100 100", "box 000000 1 {left} {top} {left + 100} {top + 100}"])
  team.run(ann, ["arrow 2 000000 1 10 10 {left + 90} {top + 10}"])
  team.run(ann, ["pick 2 {left + 90} {top + 10}", "move {300 - left} {-top}"])
  expect team.board()[2] == "arrow 3 3 - 000000 1 100 50 1 300 50 2"
}

test "an arrow's fraction is still right when tiny boxes are stretched across the board" {
  var team = Team()
  team.run(ann, ["box 000000 1 0 0 1 3", "box 000000 1 10 0 11 3", "arrow 2 000000 1 1 1 10 1.001"])
  team.run(ann, ["select 3 0 0 11 3", "resize 0 -1000000 0 999997"])
  expect team.board()[2] == "arrow 3 3 - 000000 1 1 -333000 1 10 -333000 2"
}

// Writes thousandths as the words of a command.
fn in_units(distances: [Int]) -> Text {
  distances.map(distance => "{geometry.Units.units(distance)}").join(" ")
}

fn Team.draw_box(edit self, frame: Rect, width: Int = 1000) {
  @run(ann, ["box 000000 {in_units([width, frame.left, frame.top, frame.right, frame.bottom])}"])
}

fn Team.draw_arrow(edit self, seen: Int, from: Point, to: Point) {
  @run(ann, ["arrow {seen} 000000 1 {in_units([from.x, from.y, to.x, to.y])}"])
}

fn Team.arrow(self, id: Id) -> Arrow { @room.board.at(id).arrow() }

test "an end in the box around the other's attaches only on the outline that its user saw" (
  seed: u32,
) {
  var rng = random.new(seed), team = Team()
  width = rng.between(1, 20_000)
  reach = 3000 + width / 2
  team.draw_box(Rect { left: 0, top: 0, right: 900_000, bottom: 900_000 }, width)

  // The small box is well inside, shares an edge, or just sticks out.
  right = [400_000, 900_000, 900_001][rng.below(3)]
  team.draw_box(Rect { left: 300_000, top: 300_000, right, bottom: 400_000 })

  // Ann hasn't seen this, so it mustn't change what she attaches to.
  meanwhile = ["move 0 0", "move 0 2000", "resize -50 -50 50 50", "front"][rng.below(4)]
  team.run(bob, ["pick 2 100 100", meanwhile])

  on_small_box = Point { x: 350_000, y: 350_000 }
  var id: Id = 3
  for depth in [-reach - 1, -reach, 0, reach, reach + 1, rng.between(reach + 1, 250_000)] {
    is_attached = depth >= -reach and (depth <= reach or right > 900_000)
    along = rng.between(500_000, 800_000)
    for (x, y) in [
      (depth, along),
      (900_000 - depth, along),
      (along, depth),
      (along, 900_000 - depth),
    ] {
      point = Point { x, y }
      team.draw_arrow(2, on_small_box, point)
      team.draw_arrow(2, point, on_small_box)
      (outward, inward) = (team.arrow(id), team.arrow(id + 1))
      id += 2

      expect outward.tail.box == 2 and inward.head.box == 2
      for end in [outward.head, inward.tail] {
        if is_attached { expect end.box == 1 } else { expect end == End { point, box: none } }
      }
    }
  }
}

// Its edges are on a coarse grid, so that two boxes often touch or line up.
fn random_frame(edit rng: random.Rng, step: Int) -> Rect {
  (left, top) = (rng.between(-4, 3), rng.between(-4, 3))
  (right, bottom) = (rng.between(left + 1, 4), rng.between(top + 1, 4))
  Rect { left: left * step, top: top * step, right: right * step, bottom: bottom * step }
}

fn random_point(edit rng: random.Rng, frame: Rect) -> Point {
  Point { x: rng.between(frame.left, frame.right), y: rng.between(frame.top, frame.bottom) }
}

test "among boxes that overlap, an arrow moves only when one of its own boxes does" (seed: u32) {
  var rng = random.new(seed), team = Team()
  frames = List.filled_by(12, _ => {
    (left, top) = (rng.between(0, 200_000), rng.between(0, 200_000))
    (width, height) = (rng.between(1000, 300_000), rng.between(1000, 300_000))
    Rect { left, top, right: left + width, bottom: top + height }
  })

  for frame in frames { team.draw_box(frame) }

  // Each box was in front when it was new, so it's found by a gesture on that revision.
  for i, frame in frames {
    for other in frames[..i] {
      (from, to) = (random_point(edit rng, other), random_point(edit rng, frame))
      team.draw_arrow(i + 1, from, to)
      team.draw_arrow(i + 1, to, from)
    }
  }

  for _ in 0..16 {
    id = rng.between(1, frames.size)
    team.run(bob, ["pick {id} {in_units([frames[id - 1].left, frames[id - 1].top])}"])
    before = team.objects()
    selected = before.filter(object => object.id == id)
    if selected.is_empty() { continue }

    line = ["delete", "front", "move 0 0", "move 30 -20"][rng.below(4)]
    reply = team.say(bob, line)
    after = team.objects()
    model.check_arrows(before, after)
    match line {
      "delete" => model.check_delete(selected, before, after)
      "front" => model.check_restack(true, selected, before, after)
      else => model.check_drag(line, reply, selected, before, after)
    }
  }
}

// What an arrow's fraction is measured along. It runs down if the arrow goes from side to side.
data Part { runs_down: Bool, low: F64, high: F64 }

fn Part.facing(a: Rect, b: Rect) -> Part? {
  (left, right) = (F64(max(a.left, b.left)), F64(min(a.right, b.right)))
  (top, bottom) = (F64(max(a.top, b.top)), F64(min(a.bottom, b.bottom)))
  if top < bottom and left >= right { return Part { runs_down: true, low: top, high: bottom } }
  if left < right and top >= bottom { return Part { runs_down: false, low: left, high: right } }
  none
}

// Sides are numbered in this order.
fn edges(frame: Rect) -> [Int; 4] { [frame.left, frame.right, frame.top, frame.bottom] }

fn Part.of_side(frame: Rect, side: Int) -> Part {
  (low, high) = if side < 2 { (frame.top, frame.bottom) } else { (frame.left, frame.right) }
  Part { runs_down: side < 2, low: F64(low), high: F64(high) }
}

fn Part.fraction_at(self, point: Point) -> F64 {
  (F64(if @runs_down { point.y } else { point.x }) - @low) / (@high - @low)
}

fn Part.fraction_of(self, from: Point, to: Point) -> F64 {
  ((@fraction_at(from) + @fraction_at(to)) / 2.0).clamp(0.0, 1.0)
}

fn Part.check_crossing(self, arrow: Arrow, fraction: F64) {
  expect @fraction_at(arrow.tail.point) == @fraction_at(arrow.head.point)
  expect (@fraction_at(arrow.tail.point) - fraction).abs() * (@high - @low) < 0.501
}

fn surrounds(outer: Rect, inner: Rect) -> Bool {
  outer.left <= inner.left <= inner.right <= outer.right
    and outer.top <= inner.top <= inner.bottom <= outer.bottom
}

fn side_nearest_to(frame: Rect, point: Point) -> Int {
  squares = List.filled_by(4, side => {
    edge = edges(frame)[side]
    x = if side < 2 { edge } else { Int(point.x).clamp(frame.left, frame.right) }
    y = if side < 2 { Int(point.y).clamp(frame.top, frame.bottom) } else { edge }
    (x - point.x).pow(2) + (y - point.y).pow(2)
  })

  squares.find(squares.min() else panic("no sides")) else panic("no sides")
}

// Draws two boxes and a line, and checks the arrow as the boxes are given other frames. Box 1 is
// behind box 2, and its line is `width` wide.
fn check_through_drags(as_drawn: [Rect], width: Int, line: [Point; 2], later: [Rect]) {
  // Ann holds box 1, and Bob holds box 2.
  var team = Team()
  team.draw_box(as_drawn[0], width)
  team.draw_box(as_drawn[1])
  team.run(ann, ["pick 1 {in_units([as_drawn[0].left, as_drawn[0].top])}"])
  team.run(bob, ["pick 2 {in_units([as_drawn[1].left, as_drawn[1].top])}"])
  team.draw_arrow(2, line[0], line[1])
  first = team.arrow(3)

  // If the boxes overlap, it may not be between them.
  tail = (first.tail.box else return) - 1
  head = (first.head.box else return) - 1

  outer = [head, tail].first_where(i => surrounds(as_drawn[i], as_drawn[1 - i]))
  side = outer.map(i => side_nearest_to(as_drawn[i], line[if i == head { 1 } else { 0 }]))
  drawn_along = if outer is some(i) and side is some(nearest) {
    Part.of_side(as_drawn[1 - i], nearest)
  } else {
    Part.facing(as_drawn[0], as_drawn[1])
  }

  fraction = drawn_along?.fraction_of(line[0], line[1]) else 0.5

  // The last two turns put the boxes back.
  var frames = copy as_drawn
  for turn, next in later + as_drawn {
    was = frames[turn % 2]
    drag = [
      next.left - was.left,
      next.top - was.top,
      next.right - was.right,
      next.bottom - was.bottom,
    ]
    team.run([ann, bob][turn % 2], ["resize {in_units(drag)}"])
    frames[turn % 2] = next

    arrow = team.arrow(3)
    if outer is some(i) and side is some(its_side) and surrounds(frames[i], frames[1 - i]) {
      Part.of_side(frames[1 - i], its_side).check_crossing(arrow, fraction)
      for (end, frame) in [(arrow.tail.point, frames[tail]), (arrow.head.point, frames[head])] {
        expect edges(frame)[its_side] == if its_side < 2 { end.x } else { end.y }
      }
    } else if Part.facing(frames[0], frames[1]) is some(part) {
      part.check_crossing(arrow, fraction)
    }
  }

  expect team.arrow(3) == first
}

test "an arrow keeps the fraction where it was drawn, through any moves and resizes" (seed: u32) {
  var rng = random.new(seed)
  step = [10_001, 777_777, 250_000_000][rng.below(3)]
  as_drawn = [random_frame(edit rng, step), random_frame(edit rng, step)]
  line = [random_point(edit rng, as_drawn[0]), random_point(edit rng, as_drawn[1])]
  check_through_drags(as_drawn, 1000, line, List.filled_by(10, _ => random_frame(edit rng, step)))
}

// The first is around the second. They often share edges, and sometimes all of them.
fn random_nested_frames(edit rng: random.Rng, step: Int) -> List<Rect> {
  inner = random_frame(edit rng, step)
  [if rng.below(5) == 0 { inner } else { inner.union(random_frame(edit rng, step)) }, inner]
}

test "an arrow keeps the side that it was drawn to, through any moves and resizes" (seed: u32) {
  var rng = random.new(seed)
  step = [10_001, 777_777, 249_000_000][rng.below(3)]
  for _ in 0..8 {
    as_drawn = random_nested_frames(edit rng, step)

    // It's near a side or a corner of the outer box, whose wide line reaches 13 units.
    outer = as_drawn[0]
    Point { x, y } = random_point(edit rng, outer)
    (x_edge, y_edge) = (edges(outer)[rng.below(2)], edges(outer)[2 + rng.below(2)])
    (x_near, y_near) = [(x_edge, Int(y)), (Int(x), y_edge), (x_edge, y_edge)][rng.below(3)]
    on_outline = Point {
      x: x_near + 4000 * rng.between(-3, 3),
      y: y_near + 4000 * rng.between(-3, 3),
    }

    // Mostly the same box is the outer one, but sometimes it's the other.
    var later = List<Rect>()
    for _ in 0..5 {
      pair = random_nested_frames(edit rng, step)
      later.append(if rng.below(4) == 0 { pair.reversed() } else { pair })
    }

    on_inner = random_point(edit rng, as_drawn[1])
    check_through_drags(as_drawn, 20_000, [on_inner, on_outline], later)
    check_through_drags(as_drawn, 20_000, [on_outline, on_inner], later)
  }
}
