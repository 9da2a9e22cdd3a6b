// What a user has taken hold of. It's chosen on the board as they saw it, and the commands that
// follow act on whatever is left of it.
import ./arranging { Reassignment, assign }
import ./board { Board, Objects }
import ./choices { Choice }
import ./deletion { Deletion }
import ./drags { Drags }
import ./geometry { Drag, Frame, Point, Rect, Transform }
import ./objects { Id, Object, Trace }
import ./refusal { Refusal }
import ./traces { Traces }
import ./view { View }

// `held` is what was chosen, and the rejoined strokes that the choice extends to.
pub type Selection { choice: Choice, held: Traces }

pub fn Selection.empty() -> Selection { Selection.of(Choice.empty(), []) }

// `rejoined` has the strokes that have been put back together since the board that the user saw.
pub fn Selection.of(take choice: Choice, rejoined: [Trace]) -> Selection {
  as_seen = Selection { held: choice.chosen, choice }
  as_seen.with_rejoined(rejoined) else as_seen
}

// Returns the selection once these strokes have been rejoined, or none if it holds none of them.
pub fn Selection.with_rejoined(self, strokes: [Trace]) -> Selection? {
  gained = strokes.filter(stroke => @choice.extends_to(stroke))
  if gained.is_empty() { return none }
  Selection { ..self, held: Traces(@held.sorted.value + gained) }
}

// Where a user has pointed, with a `pick` or a `select`.
pub type Target = point(Point) | area(Rect)

// Returns what that chooses on the board that they saw.
pub fn Target.objects(self, seen: View) -> List<Object> {
  match self {
    :point(point) => at_point(seen, point)
    :area(area) => inside(seen, area)
  }
}

// Returns what's wholly inside an area.
fn inside(seen: View, area: Rect) -> List<Object> {
  claim every object: Object {
    result.has(object) == is_selected_by(area, seen.objects(), object)
  }

  hits = seen.objects_where(object => can_select(object) and area.contains(object.bounds()))
  with_groups(seen, hits)
}

// It was on the user's screen, where it or a member of its group was finished and in the area.
spec fn is_selected_by(area: Rect, screen: Objects, object: Object) -> Bool {
  screen.get(object.id) == object and any id: Id {
    screen.get(id) is some(hit)
      and not (hit.figure is :ink(piece) and piece.is_open)
      and geometry.encloses(area, hit.bounds())
      and goes_with(hit, object)
  }
}

spec fn goes_with(hit: Object, object: Object) -> Bool {
  hit.id == object.id or (hit.group is not none and hit.group == object.group)
}

// Returns the frontmost object at a point.
fn at_point(seen: View, point: Point) -> List<Object> {
  hits = seen.objects_where(object => can_select(object) and object.is_under(point))
  with_groups(seen, hits.last_items(1))
}

// Adds the other members of their groups, as the user saw those.
fn with_groups(seen: View, hits: [Object]) -> List<Object> {
  claim every object: Object {
    result.has(object)
      == (seen.objects().get(object.id) == object and any hit in hits { goes_with(hit, object) })
  }

  ids = Set.of(hits.map(object => object.id))
  groups = Set.of(hits.filter_map(object => object.group))
  seen.objects_where(object => ids.has(object.id) or (object.group is some(id) and groups.has(id)))
}

// A stroke that's still being drawn may have ink that the user hasn't received.
fn can_select(object: Object) -> Bool { not (object.figure is :ink(piece) and piece.is_open) }

// Returns the selected objects as they are now, from the back to the front.
pub fn Selection.objects(self, board: Board) -> List<Object> {
  var remaining = board.remains_of(@held.sorted.value)
  remaining.retain(can_select)
  if remaining.is_empty() { fail Refusal.nothing_selected }
  remaining
}

pub fn Selection.set_group(self, edit board: Board, group: Id?) -> List<Reassignment> {
  @objects(board).filter_map(object => assign(edit board, object, :group(group)))
}

pub fn Selection.bring_to_front(self, edit board: Board) -> List<Reassignment> {
  @objects(board).filter_map(object => assign(edit board, object, :layer(board.new_front_layer())))
}

pub fn Selection.send_to_back(self, edit board: Board) -> List<Reassignment> {
  @objects(board)
    .reversed()
    .filter_map(object => assign(edit board, object, :layer(board.new_back_layer())))
}

pub fn Selection.delete(self, edit board: Board) -> Deletion {
  claim every id: Id {
    not board.has(id) or identical(board.objects.get(id), (old board).objects.get(id))
  }

  claim identical(board.moved, (old board).moved)

  deletion.delete(edit board, @objects(board))
}

// Drags the edges of the bounds of a selection's objects. A drag is relative, so it adds to what
// others have done meanwhile. Returns none if it changed nothing.
pub fn drag(edit board: Board, selected: [Object], edges: Drag) -> Drags? {
  var bounds = selected[0].bounds()
  for object in selected { bounds = bounds.union(object.bounds()) }

  transform = Transform { from: bounds, to: bounds.dragged(edges) }
  poses = drags.poses_before(board, selected)
  for object in selected {
    if object.figure is :arrow(_) { continue }
    frame = transform.rect(object.bounds())
    if object.figure is :box(_) and Frame.of(frame) is none { fail Refusal.too_small }
    board.apply(:frame(object.id, frame))
  }

  // Arrows come last, since they depend on where their boxes are.
  for object in selected {
    :arrow(arrow) = object.figure else continue
    dragged = arrow.transformed(transform)
    if dragged != arrow { board.set_arrow(object, board.routed(dragged)) }
  }

  if drags.has_moved_any(board, selected) { Drags(board, selected, poses) } else { none }
}
