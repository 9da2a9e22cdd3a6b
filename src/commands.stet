// What clients send. A command is one line of words, and README.md lists them.
import ./geometry { Coordinate, Point, Rect, Thickness }
import ./objects { Color, Style }
import ./refusal { Refusal }

pub type Command = box(Style, Rect)

pub fn parse(line: [u8]) -> Command fails Refusal {
  text = line.utf8() else fail Refusal.bad_command
  match text.words().list() {
    ["box", color, width, x1, y1, x2, y2] =>
      :box(parse_style(color, width), Rect.between(parse_point(x1, y1), parse_point(x2, y2)))
    else => fail Refusal.bad_command
  }
}

fn parse_style(color: Str, width: Str) -> Style {
  if color.size != 6 { fail Refusal.bad_command }
  rgb = color.parse_digits(16) else fail Refusal.bad_command
  Style { color: Color(rgb), width: parse_thickness(width) }
}

fn parse_thickness(word: Str) -> Thickness {
  Thickness.of(parse_distance(word)) else fail Refusal.out_of_range
}

fn parse_point(x: Str, y: Str) -> Point {
  Point {
    x: Coordinate.of(parse_distance(x)) else fail Refusal.out_of_range,
    y: Coordinate.of(parse_distance(y)) else fail Refusal.out_of_range,
  }
}

fn parse_distance(word: Str) -> Int {
  geometry.Units.read(word)?.units else fail Refusal.bad_command
}
