// The board as it is now. Every edit is an Event that goes through `apply`, which also keeps it to
// be sent, so the board can't change without its clients being told.
import shared_state { Table, Visitor }
import ./objects { Figure, Id, Object, Style }
import ./refusal { Refusal }

const max_objects = 20_000

pub type Event = put(Object)

pub type Board {
  objects: Table<Id, Object> = Table(),
  next_id: Id = 1,
  front_layer: Int = 0,
  events: List<Event> = [],  // those of the change that's being made
}

pub fn Board.new() -> Board { Board {} }

pub fn Board.visit_tables(edit self, edit visitor: Visitor) { @objects.visit(edit visitor) }

// Returns the objects that match, from the back to the front.
pub fn Board.objects_where(self, matches: fn(Object) -> Bool) -> List<Object> {
  var found = List<Object>()
  @objects.each((_, object) => if matches(object) { found.push(object) })
  objects.stack(edit found)
  found
}

// Adds an object in front of all the others.
pub fn Board.add(edit self, style: Style, take figure: Figure) -> Id {
  id = @next_id
  @next_id += 1
  @front_layer += 1
  @apply(:put(Object { id, layer: @front_layer, style, figure }))
  id
}

pub fn Board.apply(edit self, take event: Event) {
  match event {
    :put(object) => @objects.put(object.id, object)
  }

  @events.push(event)
  if @objects.size() > max_objects { fail Refusal.board_full }
}

// Ends the change that's being made, and returns its events.
pub fn Board.finish_change(edit self) -> List<Event> { replace(edit @events, []) }
