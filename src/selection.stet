// What a user has taken hold of. It's chosen on the board as they saw it, and the commands that
// follow act on whatever is left of it.
import ./board { Board }
import ./geometry { Point, Rect, unit }
import ./objects { Id, Object }
import ./refusal { Refusal }
import ./view { View }

// How far a click may miss, since a thin line is hard to hit.
const pick_margin = 3 * unit

pub type Selection { pub readonly ids: Frozen<List<Id>> }

pub fn Selection.empty() -> Selection { Selection { ids: Frozen.of([]) } }

// Selects what's wholly inside an area.
pub fn inside(seen: View, area: Rect) -> Selection {
  select(seen.objects_where(object => can_select(object) and area.contains(object.bounds())))
}

// Selects the frontmost object at a point.
pub fn at_point(seen: View, point: Point) -> Selection {
  hits = seen.objects_where(object => can_select(object) and object.is_near(point, pick_margin))
  select(hits.last_items(1))
}

fn select(chosen: [Object]) -> Selection {
  Selection { ids: Frozen.of(chosen.map(object => object.id)) }
}

// A stroke that's still being drawn may have ink that the user hasn't received.
fn can_select(object: Object) -> Bool { not (object.figure is :ink(piece) and piece.is_open) }

// Returns the selected objects as they are now, from the back to the front.
fn Selection.objects(self, board: Board) -> List<Object> {
  var remaining: List<Object> = @ids.filter(id => board.has(id)).map(id => board.at(id))
  if remaining.is_empty() { fail Refusal.nothing_selected }
  objects.stack(edit remaining)
  remaining
}

pub fn Selection.delete(self, edit board: Board) {
  for object in @objects(board) { board.apply(:remove(object.id)) }
}
