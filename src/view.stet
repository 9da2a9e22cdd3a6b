// The board as it was at some revision, which is what a client had on its screen when it made a
// gesture. It's the present board, seen through the versions that have since been replaced.
import ./board { Board }
import ./objects { Id, Object }
import ./undo { Undo }

pub type View {
  present: read Board,
  versions: Map<Id, Object?> = Map(),  // None means that there was no such object.
  mark_counts: Map<Id, Size> = Map(),  // for the pieces that a pen has since added to
}

pub fn View.new(present: Board) -> View { View { present } }

// Takes account of a later edit. Call it for each one, from the oldest to the newest.
pub fn View.undo(edit self, id: Id, undo: Undo) {
  if @versions.has(id) { return }
  match undo {
    :restore(version) => @versions[id] = version
    :shorten(count) => if not @mark_counts.has(id) { @mark_counts[id] = count }
  }
}

// Returns the objects that match, from the back to the front.
pub fn View.objects_where(self, matches: fn(Object) -> Bool) -> List<Object> {
  var found = @present.objects_where(object => not @has_changed(object.id) and matches(object))
  for id in Set.of(@versions.keys() + @mark_counts.keys()) {
    if @changed_object(id) is some(object) and matches(object) { found.push(object) }
  }

  objects.stack(edit found)
  found
}

fn View.has_changed(self, id: Id) -> Bool { @versions.has(id) or @mark_counts.has(id) }

fn View.changed_object(self, id: Id) -> Object? {
  var object: Object = if @versions.get(id) is some(version) {
    try version
  } else {
    @present.at(id)
  }

  if @mark_counts.get(id) is some(count) { object.piece().shorten(count) }
  object
}
