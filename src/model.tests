// What each gesture should do, written plainly from README.md and NOTES.md. It reads the fields of
// the server's objects, and leaves the server's geometry alone. A board is a list of objects, from
// the back to the front.
import ./client { number }
import ./ink { Piece }
import ./objects { Id, Object }

pub fn check_arrows(before: [Object], after: [Object]) {
  for object in after {
    :arrow(arrow) = object.figure else continue
    for end in [arrow.tail, arrow.head] {
      id = end.box else continue
      box = after.first_where(other => other.id == id) else panic("an end is attached to nothing")
      :box(frame) = box.figure else panic("an end is attached to something that isn't a box")
      expect frame.left <= end.point.x <= frame.right and frame.top <= end.point.y <= frame.bottom
      expect [frame.left, frame.right].has(end.point.x)
        or [frame.top, frame.bottom].has(end.point.y)
    }

    earlier = before.first_where(other => other.id == object.id) else continue
    :arrow(was) = earlier.figure else panic("an arrow stays an arrow")
    for (old_end, end) in [(was.tail, arrow.tail), (was.head, arrow.head)] {
      if old_end.box is some(id) and not after.any(other => other.id == id) {
        expect end.point == old_end.point and end.box is none
      } else {
        expect end.box == old_end.box
      }
    }
  }
}

// Samples all the ink. A bit of it has to go if the user had it and it was under the eraser on
// their screen, and otherwise has to stay where it is.
pub fn check_eraser(line: Str, seen: [Object], before: [Object], after: [Object]) {
  numbers = line.words().list()[2..].map(number)
  reach = numbers[0] + 1.0
  path = List.filled_by(numbers.size / 2, i => (numbers[1 + 2 * i], numbers[2 + 2 * i]))
  for object in before {
    :ink(piece) = object.figure else continue
    for step in 0..=12 {
      at = piece.span().first + (piece.span().last - piece.span().first) * step / 12
      gap = if locate(seen, object.origin, at) is some(spot) {
        distance(spot, path) - reach
      } else {
        1.0
      }

      if gap.abs() < 0.01 { continue }

      left = locate(after, object.origin, at)
      expect (left is none) == (gap < 0.0)
      if left is some(spot) { expect distance(spot, [place_of(piece, at)]) < 0.01 }
    }
  }
}

type Spot = (F64, F64)

fn locate(board: [Object], stroke: Id, at: Int) -> Spot? {
  for object in board {
    if object.origin == stroke
        and object.figure is :ink(piece)
        and piece.span().first <= at <= piece.span().last {
      return place_of(piece, at)
    }
  }

  none
}

// Where a client draws this position, in units.
fn place_of(piece: Piece, at: Int) -> Spot {
  marks = piece.marks.value
  next = marks.first_where(mark => mark.at >= at) else panic("past the end")
  previous = marks.last_where(mark => mark.at <= at) else panic("before the start")
  t = F64(at - previous.at) / F64(max(next.at - previous.at, 1))
  (
    fit(
      mix(previous.point.x, next.point.x, t),
      marks.map(mark => Int(mark.point.x)),
      piece.frame.left,
      piece.frame.right,
    ),
    fit(
      mix(previous.point.y, next.point.y, t),
      marks.map(mark => Int(mark.point.y)),
      piece.frame.top,
      piece.frame.bottom,
    ),
  )
}

fn mix(from: Int, to: Int, t: F64) -> F64 { F64(from) + t * F64(to - from) }

fn fit(value: F64, drawn: [Int], low: Int, high: Int) -> F64 {
  (least, most) = (drawn.min() else panic("no marks"), drawn.max() else panic("no marks"))
  mix(low, high, (value - F64(least)) / F64(max(most - least, 1))) / 1000.0
}

fn distance(spot: Spot, path: [Spot]) -> F64 {
  var nearest = F64.infinity()
  for i, (x, y) in path {
    next = path[min(i + 1, path.size - 1)]
    (dx, dy, px, py) = (next.0 - x, next.1 - y, spot.0 - x, spot.1 - y)
    t = ((px * dx + py * dy) / max(dx * dx + dy * dy, 1e-9)).clamp(0.0, 1.0)
    nearest = min(nearest, ((px - t * dx).powi(2) + (py - t * dy).powi(2)).sqrt())
  }

  nearest
}
