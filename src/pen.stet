// A pen that's down. Its stroke is on the board from the first point, and grows as more arrive.
import ./board { Board }
import ./geometry { Point }
import ./ink { Mark, Piece }
import ./objects { Figure, Id, Object, Style }
import ./refusal { Refusal }
import ./spans { Position, segment_length }

const max_stroke_points = 10_000

pub type Pen { pub readonly stroke: Id, layer: Int, style: Style, pub readonly tip: Mark }

// How far each pen that's down has got, by its stroke's id.
pub type PenTips = Map<Id, Position>

pub fn down(edit board: Board, style: Style, points: [Point]) -> Pen {
  marks = marks_from(0, points)
  tip = marks[marks.size - 1]
  stroke = board.add(style, :ink(Piece(marks, is_open: true)))
  Pen { stroke, layer: board.at(stroke).layer, style, tip }
}

pub fn Pen.draw(edit self, edit board: Board, points: [Point]) {
  marks = marks_from(@tip.at / segment_length + 1, points)
  if board.has(@stroke) {
    board.apply(:ink(@stroke, marks))
  } else {
    // The ink under the pen was erased, so a new piece begins just after it.
    figure: Figure = :ink(Piece([Mark { ..@tip, at: @tip.at + 1 }] + marks, is_open: true))
    board.apply(:put(Object { id: @stroke, origin: @stroke, layer: @layer, style: @style, figure }))
  }

  @tip = marks[marks.size - 1]
}

pub fn Pen.up(self, edit board: Board) {
  if board.has(@stroke) { board.apply(:done(@stroke)) }
}

// Gives positions to the points that follow the first `count` of a stroke.
fn marks_from(count: Int, points: [Point]) -> List<Mark> {
  if count + points.size > max_stroke_points { fail Refusal.stroke_too_long }
  List.filled_by(points.size, i => Mark { at: (count + i) * segment_length, point: points[i] })
}
