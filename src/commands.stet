// What clients send. A command is one line of words, and README.md lists them.
import ./eraser { Eraser, max_path_points }
import ./geometry { Coordinate, Drag, Offset, Point, Rect, Thickness }
import ./history { Revision }
import ./objects { Color, Style }
import ./refusal { Refusal }
import ./sweep { Segment }

pub type Points = List<Point> where it.size > 0

pub type Command =
  | down(Style, Points)
  | draw(Points)
  | up
  | box(Style, Rect)
  | arrow(Revision, Style, Segment)
  | erase(Revision, Eraser)
  | wipe(Revision, Eraser)
  | pick(Revision, Point)
  | select(Revision, Rect)
  | move(Drag)
  | resize(Drag)
  | group
  | ungroup
  | front
  | back
  | delete
  | undo
  | redo

// The revision that a gesture was made on, if it depends on one.
pub fn Command.seen(self) -> Revision? {
  match self {
    :arrow(seen, _, _) | :erase(seen, _) | :wipe(seen, _) | :pick(seen, _) | :select(seen, _) =>
      seen
    :down(_, _)
      | :draw(_)
      | :up
      | :box(_, _)
      | :move(_)
      | :resize(_)
      | :group
      | :ungroup
      | :front
      | :back
      | :delete
      | :undo
      | :redo => none
  }
}

pub fn parse(line: [u8]) -> Command fails Refusal {
  text = line.utf8() else fail Refusal.bad_command
  words = text.words().list()
  match words {
    ["down", color, width, ..] => :down(parse_style(color, width), parse_points(words[3..]))
    ["draw", ..] => :draw(parse_points(words[1..]))
    ["up"] => :up
    ["box", color, width, x1, y1, x2, y2] =>
      :box(parse_style(color, width), parse_rect(x1, y1, x2, y2))
    ["arrow", seen, color, width, x1, y1, x2, y2] => {
      drawn = Segment { from: parse_point(x1, y1), to: parse_point(x2, y2) }
      :arrow(parse_revision(seen), parse_style(color, width), drawn)
    }
    ["erase", seen, radius, ..] => :erase(parse_revision(seen), parse_eraser(radius, words[3..]))
    ["wipe", seen, radius, ..] => :wipe(parse_revision(seen), parse_eraser(radius, words[3..]))
    ["pick", seen, x, y] => :pick(parse_revision(seen), parse_point(x, y))
    ["select", seen, x1, y1, x2, y2] => :select(parse_revision(seen), parse_rect(x1, y1, x2, y2))
    ["move", dx, dy] => :move(parse_drag(dx, dy, dx, dy))
    ["resize", left, top, right, bottom] => :resize(parse_drag(left, top, right, bottom))
    ["group"] => :group
    ["ungroup"] => :ungroup
    ["front"] => :front
    ["back"] => :back
    ["delete"] => :delete
    ["undo"] => :undo
    ["redo"] => :redo
    else => fail Refusal.bad_command
  }
}

fn parse_revision(word: Str) -> Revision {
  number = word.parse_int() catch error { fail refusal_for(error) }
  Revision.of(number) else fail Refusal.out_of_range
}

fn parse_style(color: Str, width: Str) -> Style {
  if color.size != 6 { fail Refusal.bad_command }
  rgb = color.parse_digits(16) else fail Refusal.bad_command
  Style { color: Color(rgb), width: parse_thickness(width) }
}

fn parse_eraser(radius: Str, path: [Str]) -> Eraser {
  points = parse_points(path)
  if points.size > max_path_points { fail Refusal.path_too_long }
  Eraser(parse_thickness(radius), points)
}

fn parse_drag(left: Str, top: Str, right: Str, bottom: Str) -> Drag {
  Drag {
    left: parse_offset(left),
    top: parse_offset(top),
    right: parse_offset(right),
    bottom: parse_offset(bottom),
  }
}

fn parse_offset(word: Str) -> Offset {
  Offset.of(parse_distance(word)) else fail Refusal.out_of_range
}

fn parse_thickness(word: Str) -> Thickness {
  Thickness.of(parse_distance(word)) else fail Refusal.out_of_range
}

fn parse_rect(x1: Str, y1: Str, x2: Str, y2: Str) -> Rect {
  Rect.between(parse_point(x1, y1), parse_point(x2, y2))
}

fn parse_points(words: [Str]) -> Points {
  if words.is_empty() or words.size % 2 != 0 { fail Refusal.bad_command }
  Points(List.filled_by(words.size / 2, i => parse_point(words[2 * i], words[2 * i + 1])))
}

fn parse_point(x: Str, y: Str) -> Point {
  Point {
    x: Coordinate.of(parse_distance(x)) else fail Refusal.out_of_range,
    y: Coordinate.of(parse_distance(y)) else fail Refusal.out_of_range,
  }
}

fn parse_distance(word: Str) -> Int {
  if geometry.Units.read(word) is some(distance) { return distance.units }

  // It isn't a number, or has too many decimal places, or is more than Units can hold.
  number = word.parse_float() catch error { fail refusal_for(error) }
  fail refusal_for(if number.abs() > 1e15 { :too_large } else { :malformed })
}

table refusal_for(error: ParseError) -> Refusal {
  :malformed => :bad_command
  :too_large => :out_of_range
}
