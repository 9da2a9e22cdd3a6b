// The board as it is now.
import shared_state { Table, Visitor }
import ./objects { Figure, Id, Object, Style }
import ./refusal { Refusal }

const max_objects = 20_000

pub type Board { objects: Table<Id, Object> = Table(), next_id: Id = 1, front_layer: Int = 0 }

pub fn Board.new() -> Board { Board {} }

pub fn Board.visit_tables(edit self, edit visitor: Visitor) { @objects.visit(edit visitor) }

// Returns the objects that match, from the back to the front.
pub fn Board.objects_where(self, matches: fn(Object) -> Bool) -> List<Object> {
  var found = List<Object>()
  @objects.each((_, object) => if matches(object) { found.push(object) })
  objects.stack(edit found)
  found
}

// Adds an object in front of all the others.
pub fn Board.add(edit self, style: Style, take figure: Figure) -> Id {
  if @objects.size() >= max_objects { fail Refusal.board_full }
  id = @next_id
  @next_id += 1
  @front_layer += 1
  @objects.put(id, Object { id, layer: @front_layer, style, figure })
  id
}
