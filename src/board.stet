// The board as it is now. Every edit is an Event that goes through `apply`, which also keeps it to
// be sent, so the board can't change without its clients being told.
import shared_state { Table, Visitor }
import ./ink { Mark, Piece }
import ./objects { Figure, Id, Object, Style }
import ./refusal { Refusal }

const max_objects = 20_000
const max_points = 1_000_000

pub type Event =
  | put(Object)
  | ink(Id, List<Mark>)  // The pen has added to an open piece.
  | done(Id)             // The pen has been lifted from it.

pub fn Event.id(self) -> Id {
  match self {
    :put(object) => object.id
    :ink(id, _) | :done(id) => id
  }
}

pub type Board {
  objects: Table<Id, Object> = Table(),
  point_count: Size = 0,
  next_id: Id = 1,
  front_layer: Int = 0,
  events: List<Event> = [],  // those of the change that's being made
}

pub fn Board.new() -> Board { Board {} }

pub fn Board.visit_tables(edit self, edit visitor: Visitor) { @objects.visit(edit visitor) }

// Returns the objects that match, from the back to the front.
pub fn Board.objects_where(self, matches: fn(Object) -> Bool) -> List<Object> {
  var found = List<Object>()
  @objects.each((_, object) => if matches(object) { found.push(object) })
  objects.stack(edit found)
  found
}

// Adds an object in front of all the others.
pub fn Board.add(edit self, style: Style, take figure: Figure) -> Id {
  id = @next_id
  @next_id += 1
  @front_layer += 1
  @apply(:put(Object { id, layer: @front_layer, style, figure }))
  id
}

pub fn Board.apply(edit self, take event: Event) {
  @point_count -= @points_in(event.id())
  match event {
    :put(object) => @objects.put(object.id, object)
    :ink(id, marks) => @piece_to_edit(id).extend(marks)
    :done(id) => @piece_to_edit(id).finish()
  }

  @point_count += @points_in(event.id())
  @events.push(event)
  if @objects.size() > max_objects or @point_count > max_points { fail Refusal.board_full }
}

fn Board.points_in(self, id: Id) -> Size { @objects.get(id)?.point_count() else 0 }

fn Board.piece_to_edit(edit self, id: Id) -> edit Piece {
  match edit @objects.at_to_edit(id).figure {
    :ink(piece) => piece
    else => panic("a pen's id is that of a piece")
  }
}

// Ends the change that's being made, and returns its events.
pub fn Board.finish_change(edit self) -> List<Event> { replace(edit @events, []) }
