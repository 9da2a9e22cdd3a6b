// The things that are on the board.
import ./geometry { Point, Rect, Thickness }
import ./ink { Piece }
import ./spans { Span }

pub type Id = Int where it >= 1
pub type Color = Int where 0 <= it <= 0xffffff

pub data Style { color: Color, width: Thickness }

pub type Figure = box(Rect) | ink(Piece)

pub data Object {
  id: Id,
  origin: Id,  // the stroke that it was cut from, or else its own id
  layer: Int,
  style: Style,
  figure: Figure,
}

// Stands for an object in a way that outlasts its being cut into pieces.
pub data Trace { origin: Id, span: Span }

pub fn Object.trace(self) -> Trace {
  span = if @figure is :ink(piece) { piece.span() } else { Span { first: 0, last: 0 } }
  Trace { origin: @origin, span }
}

// The width of its line isn't counted.
pub fn Object.bounds(self) -> Rect {
  match @figure {
    :box(frame) => frame
    :ink(piece) => piece.frame
  }
}

// Whether it's drawn within `margin` of a point. A box is solid, and hides what's behind it.
pub fn Object.is_near(self, point: Point, margin: Int) -> Bool {
  reach = margin + @style.width / 2
  if not @bounds().is_near(Rect.around(point), reach) { return false }
  match @figure {
    :box(_) => true
    :ink(piece) => piece.is_near(point, reach)
  }
}

pub fn Object.set_frame(edit self, frame: Rect) {
  match edit @figure {
    :box(bounds) => bounds = frame
    :ink(piece) => piece.set_frame(frame)
  }
}

pub fn Object.piece(self) -> edit Piece {
  match edit @figure {
    :ink(piece) => piece
    else => panic("the object is a stroke")
  }
}

pub fn Object.point_count(self) -> Size {
  if @figure is :ink(piece) { piece.marks.size } else { 0 }
}

// Sorts from the back to the front. Clients are sent both parts of the key, so that they can't come
// to different orders.
pub fn stack(edit objects: List<Object>) { objects.sort_by(object => (object.layer, object.id)) }
