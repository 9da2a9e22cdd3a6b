// Users whose copies lag behind the board make random gestures, and the rules in NOTES.md are
// checked after each one.
import random
import ./client { BoardCopy, number }
import ./helpers { Team }
import ./ink { Piece }
import ./messages

type Gesture =
  | down
  | draw
  | up
  | box
  | arrow
  | erase
  | pick
  | select
  | move
  | resize
  | group
  | ungroup
  | front
  | back
  | delete

type Player { user: UserId, screen: BoardCopy = BoardCopy() }

// `boards` has the objects that there were at each revision.
type Session { team: Team, players: List<Player>, boards: List<List<Object>>, rng: random.Rng }

fn Session.new(seed: u32, take history: History) -> Session {
  var session = Session { team: Team(history), players: [], boards: [[]], rng: random.new(seed) }
  for i in 0..3 {
    session.players.push(Player { user: session.team.room.join() })
    session.catch_up(i)
  }

  session
}

fn Session.objects(self) -> List<Object> { @team.room.board.objects_where(_ => true) }

// Delivers some of what a player has yet to receive.
fn Session.catch_up(edit self, player: Int) {
  edit screen = @players[player].screen
  screen.receive(@team.update_after(screen.revision, max_size: 100 * @rng.below(10)))
  then = @boards[screen.revision else panic("an update ends with its revision")]
  expect screen.lines() == then.map(object => "{messages.object_line(object).trim()}")
}

fn Session.numbers(edit self, count: Int, low: Int, high: Int) -> Text {
  var words = List<Text>()
  for _ in 0..count { words.push("{low + @rng.below(high - low + 1)}") }
  words.join(" ")
}

fn Session.points(edit self, count: Int) -> Text { @numbers(2 * count, 0, 60) }

fn Session.random_line(edit self, seen: Int) -> Text {
  count = 1 + @rng.below(3)
  gesture: Gesture = Gesture.all[@rng.below(Gesture.all.size)]
  match gesture {
    :down => "down 000000 2 {@points(count)}"
    :draw => "draw {@points(count)}"
    :box => "box 000000 2 {@points(2)}"
    :arrow => "arrow {seen} 000000 2 {@points(2)}"
    :erase => "erase {seen} {@numbers(1, 1, 15)} {@points(count)}"
    :pick => "pick {seen} {@points(1)}"
    :select => "select {seen} {@points(2)}"
    :move => "move {@numbers(2, -15, 15)}"
    :resize => "resize {@numbers(4, -10, 10)}"
    :up | :group | :ungroup | :front | :back | :delete => gesture.name
  }
}

fn Session.step(edit self) {
  player = @rng.below(@players.size)
  if @rng.below(2) == 0 { @catch_up(player) }
  seen = @players[player].screen.revision else panic("a player has received the board")
  if @team.room.history.reaches_back_to(seen) {
    expect @team.room.view(seen).objects_where(_ => true) == @boards[seen]
  }

  before = @objects()
  line = @random_line(seen)
  reply = @team.say(@players[player].user, line)
  after = @objects()
  if @team.room.revision() == @boards.size { @boards.push(after) } else { expect after == before }

  check_arrows(before, after)
  if line.starts_with("erase") and reply == "ok" {
    check_eraser(line, @boards[seen], before, after)
  }
}

fn check_arrows(before: [Object], after: [Object]) {
  for object in after {
    :arrow(arrow) = object.figure else continue
    for end in [arrow.tail, arrow.head] {
      id = end.box else continue
      box = after.first_where(other => other.id == id) else panic("an end is attached to nothing")
      :box(frame) = box.figure else panic("an end is attached to something that isn't a box")
      expect frame.left <= end.point.x <= frame.right and frame.top <= end.point.y <= frame.bottom
      expect [frame.left, frame.right].has(end.point.x)
        or [frame.top, frame.bottom].has(end.point.y)
    }

    earlier = before.first_where(other => other.id == object.id) else continue
    :arrow(was) = earlier.figure else panic("an arrow stays an arrow")
    for (old_end, end) in [(was.tail, arrow.tail), (was.head, arrow.head)] {
      if old_end.box is some(id) and not after.any(other => other.id == id) {
        expect end.point == old_end.point and end.box is none
      } else {
        expect end.box == old_end.box
      }
    }
  }
}

// Samples all the ink. A bit of it has to go if the user had it and it was under the eraser on
// their screen, and otherwise has to stay where it is.
fn check_eraser(line: Str, seen: [Object], before: [Object], after: [Object]) {
  numbers = line.words().list()[2..].map(number)
  reach = numbers[0] + 1.0
  path = List.filled_by(numbers.size / 2, i => (numbers[1 + 2 * i], numbers[2 + 2 * i]))
  for object in before {
    :ink(piece) = object.figure else continue
    for step in 0..=12 {
      at = piece.span().first + (piece.span().last - piece.span().first) * step / 12
      gap = if locate(seen, object.origin, at) is some(spot) {
        distance(spot, path) - reach
      } else {
        1.0
      }

      if gap.abs() < 0.01 { continue }

      left = locate(after, object.origin, at)
      expect (left is none) == (gap < 0.0)
      if left is some(spot) { expect distance(spot, [place_of(piece, at)]) < 0.01 }
    }
  }
}

type Spot = (F64, F64)

fn locate(board: [Object], stroke: Id, at: Int) -> Spot? {
  for object in board {
    if object.origin == stroke
        and object.figure is :ink(piece)
        and piece.span().first <= at <= piece.span().last {
      return place_of(piece, at)
    }
  }

  none
}

// Where a client draws this position, in units.
fn place_of(piece: Piece, at: Int) -> Spot {
  marks = piece.marks.value
  next = marks.first_where(mark => mark.at >= at) else panic("past the end")
  previous = marks.last_where(mark => mark.at <= at) else panic("before the start")
  t = F64(at - previous.at) / F64(max(next.at - previous.at, 1))
  (
    fit(
      mix(previous.point.x, next.point.x, t),
      marks.map(mark => Int(mark.point.x)),
      piece.frame.left,
      piece.frame.right,
    ),
    fit(
      mix(previous.point.y, next.point.y, t),
      marks.map(mark => Int(mark.point.y)),
      piece.frame.top,
      piece.frame.bottom,
    ),
  )
}

fn mix(from: Int, to: Int, t: F64) -> F64 { F64(from) + t * F64(to - from) }

fn fit(value: F64, drawn: [Int], low: Int, high: Int) -> F64 {
  (least, most) = (drawn.min() else panic("no marks"), drawn.max() else panic("no marks"))
  mix(low, high, (value - F64(least)) / F64(max(most - least, 1))) / 1000.0
}

fn distance(spot: Spot, path: [Spot]) -> F64 {
  var nearest = F64.infinity()
  for i, (x, y) in path {
    next = path[min(i + 1, path.size - 1)]
    (dx, dy, px, py) = (next.0 - x, next.1 - y, spot.0 - x, spot.1 - y)
    t = ((px * dx + py * dy) / max(dx * dx + dy * dy, 1e-9)).clamp(0.0, 1.0)
    nearest = min(nearest, ((px - t * dx).powi(2) + (py - t * dy).powi(2)).sqrt())
  }

  nearest
}

// With the small history, players often fall behind it and are sent the whole board.
test "the rules hold whatever lagging users do" (seed: u32, is_history_small: Bool) {
  set_time_limit(120s)
  var session = Session(seed, if is_history_small { History(capacity: 2000) } else { History() })
  for _ in 0..150 { session.step() }
}
