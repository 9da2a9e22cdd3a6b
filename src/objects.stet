// The things that are on the board.
import ./arrows { Arrow }
import ./geometry { Frame, Point, Rect, Thickness, unit }
import ./ink { Piece }
import ./spans { Position, Span }

// How far a pointer may miss, since a thin line is hard to hit.
const pointer_margin = 3 * unit

// About how many bytes of memory these take. A record is an object, or a note of what was done to
// one.
pub const record_size = 160
const mark_size = 24

pub type Id = Int where it >= 1
pub type Color = Int where 0 <= it <= 0xffffff

pub data Style { color: Color, width: Thickness }

pub type Figure = box(Frame) | ink(Piece) | arrow(Arrow)

pub data Object {
  id: Id,
  origin: Id,  // the stroke that it was cut from, or else its own id
  layer: Int,
  group: Id? = none,
  style: Style,
  figure: Figure,
}

// Stands for an object in a way that outlasts its being cut into pieces.
pub data Trace { origin: Id, span: Span }

// Stands for a new object, with all that its pen will go on to draw.
pub fn Trace.all_of(origin: Id) -> Trace {
  Trace { origin, span: Span { first: 0, last: Int.max_value() } }
}

// Stands for all that a pen will go on to draw, once it has got this far.
pub fn Trace.after(origin: Id, tip: Position) -> Trace {
  Trace { origin, span: Span { first: tip + 1, last: Int.max_value() } }
}

// These are for sorting and searching traces.
pub fn Trace.start(self) -> (Id, Position) { (@origin, @span.first) }

pub fn Trace.end(self) -> (Id, Position) { (@origin, @span.last) }

pub fn Object.trace(self) -> Trace {
  span = if @figure is :ink(piece) { piece.span() } else { Span { first: 0, last: 0 } }
  Trace { origin: @origin, span }
}

// The width of its line isn't counted.
pub fn Object.bounds(self) -> Rect {
  claim if @figure is :box(frame) { result == frame }

  match @figure {
    :box(frame) => frame
    :ink(piece) => piece.frame
    :arrow(arrow) => arrow.segment().bounds()
  }
}

// How far a pointer may be from the middle of its line, and still be on it.
pub fn Object.reach(self) -> Int { pointer_margin + @style.width / 2 }

// Whether a pointer there is on it. The inside of a box counts.
pub fn Object.is_under(self, point: Point) -> Bool {
  reach = @reach()
  if not @bounds().is_near(Rect.around(point), reach) { return false }
  match @figure {
    :box(_) => true
    :ink(piece) => piece.is_near(point, reach)
    :arrow(arrow) => arrow.segment().is_near(point, reach)
  }
}

pub fn Object.set_frame(edit self, frame: Rect) {
  match edit @figure {
    :box(bounds) => bounds = frame
    :ink(piece) => piece.set_frame(frame)
    :arrow(_) => panic("an arrow is moved by its ends")
  }
}

pub fn Object.piece(self) -> edit Piece {
  match edit @figure {
    :ink(piece) => piece
    else => panic("the object is a stroke")
  }
}

pub fn Object.arrow(self) -> Arrow {
  :arrow(arrow) = @figure else panic("the object is an arrow")
  arrow
}

pub fn Object.point_count(self) -> Size {
  if @figure is :ink(piece) { piece.marks.size } else { 0 }
}

pub fn Object.memory(self) -> Size { record_size + mark_size * @point_count() }

// Sorts from the back to the front. Clients are sent both parts of the key, so that they can't come
// to different orders.
pub fn stack(edit objects: List<Object>) {
  claim every object in objects { (old objects).has(object) }
  claim every object in old objects { objects.has(object) }
  claim is_stacked(objects)

  objects.sort_by(object => (object.layer, object.id))
}

// The order that README.md gives clients: by layer, and then by id.
pub spec fn is_stacked(objects: [Object]) -> Bool {
  every i in 0..objects.size {
    every j in i + 1..objects.size {
      objects[i].layer < objects[j].layer
        or (objects[i].layer == objects[j].layer and objects[i].id <= objects[j].id)
    }
  }
}
