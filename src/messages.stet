// The lines that clients are sent. README.md lists them.
import ./arrows { End }
import ./board { Event }
import ./geometry { Point, Rect, Units }
import ./ink { Mark }
import ./objects { Id, Object }
import ./refusal { Refusal }

// Tells a client to empty its copy, since the whole board follows.
pub const board_line = "board\n"

// Ends a change, or the whole board.
pub fn revision_line(revision: Int) -> Text { "revision {revision}\n" }

pub fn ok_line(ids: [Id]) -> Text { "ok{ids.map(id => " {id}").join("")}\n" }

pub fn error_line(refusal: Refusal) -> Text { "error {refusal.name}\n" }

pub fn event_line(event: Event) -> Text {
  match event {
    :put(object) => object_line(object)
    :ink(id, marks) => "ink {id} {points(marks)}\n"
    :done(id) => "done {id}\n"
    :frame(id, frame) => "frame {id} {rect(frame)}\n"
    :group(id, group) => "group {id} {optional_id(group)}\n"
    :layer(id, layer) => "layer {id} {layer}\n"
    :remove(id) => "remove {id}\n"
  }
}

pub fn object_line(object: Object) -> Text {
  style = "{object.style.color.hex(6)} {distance(object.style.width)}"
  header = "{object.id} {object.layer} {optional_id(object.group)} {style}"
  match object.figure {
    :box(frame) => "box {header} {rect(frame)}\n"
    :arrow(arrow) => "arrow {header} {end(arrow.tail)} {end(arrow.head)}\n"
    :ink(piece) => {
      state = if piece.is_open { "open" } else { "done" }
      "stroke {header} {state} {rect(piece.frame)} {points(piece.marks.value)}\n"
    }
  }
}

fn end(of: End) -> Text { "{point(of.point)} {optional_id(of.box)}" }

fn optional_id(id: Id?) -> Text {
  if id is some(number) { "{number}" } else { "-" }
}

fn points(marks: [Mark]) -> Text { marks.map(mark => point(mark.point)).join(" ") }

fn point(at: Point) -> Text { "{distance(at.x)} {distance(at.y)}" }

fn rect(frame: Rect) -> Text {
  "{distance(frame.left)} {distance(frame.top)} {distance(frame.right)} {distance(frame.bottom)}"
}

fn distance(thousandths: Int) -> Text { Units.units(thousandths).text().without_trailing_zeros() }
