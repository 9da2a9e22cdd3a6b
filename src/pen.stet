// A pen that's down. Its stroke is on the board from the first point, and grows as more arrive.
import ./board { Board }
import ./geometry { Point }
import ./ink { Mark, Piece, segment_length }
import ./objects { Id, Style }
import ./refusal { Refusal }

const max_stroke_points = 10_000

pub type Pen { pub readonly stroke: Id, tip: Mark }

pub fn down(edit board: Board, style: Style, points: [Point]) -> Pen {
  marks = marks_from(0, points)
  tip = marks[marks.size - 1]
  Pen { stroke: board.add(style, :ink(Piece(marks, is_open: true))), tip }
}

pub fn Pen.draw(edit self, edit board: Board, points: [Point]) {
  marks = marks_from(@tip.at / segment_length + 1, points)
  board.apply(:ink(@stroke, marks))
  @tip = marks[marks.size - 1]
}

pub fn Pen.up(self, edit board: Board) { board.apply(:done(@stroke)) }

// Gives positions to the points that follow the first `count` of a stroke.
fn marks_from(count: Int, points: [Point]) -> List<Mark> {
  if count + points.size > max_stroke_points { fail Refusal.stroke_too_long }
  List.filled_by(points.size, i => Mark { at: (count + i) * segment_length, point: points[i] })
}
