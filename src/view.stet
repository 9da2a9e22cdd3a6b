// The board as it was at some revision, which is what a client had on its screen when it made a
// gesture. It's the present board, seen through the versions that have since been replaced.
import ./board { Board, Objects }
import ./ink
import ./objects { Id, Object }
import ./reversals { Reversal, is_same, is_start_of }

// How to get back to an earlier board from a later one.
pub type Rewind {
  versions: Map<Id, Object?> = Map(),  // None means that there was no such object.
  mark_counts: Map<Id, Size> = Map(),  // for the pieces that a pen has since added to
  pub readonly earlier: ProofOnly<Objects>,
  pub readonly later: ProofOnly<Objects>,
}
  claim board.has_right_ids(@earlier)
  claim every id: Id {
    rewinds(@versions.get(id) else @later.get(id), @mark_counts.get(id), @earlier.get(id))
  }

spec fn rewinds(version: Object?, mark_count: Size?, earlier: Object?) -> Bool {
  if mark_count is some(count) {
    is_start_of(earlier, version, count)
  } else {
    identical(version, earlier)
  }
}

pub fn Rewind.new(earlier: ProofOnly<Objects>) -> Rewind {
  proved require board.has_right_ids(earlier)

  Rewind { earlier, later: earlier }
}

// Takes account of the next edit.
pub fn Rewind.add(edit self, reversal: Reversal) {
  proved require is_same(@later, reversal.before)

  @later = reversal.after
  if @versions.has(reversal.id) { return }
  match reversal.previous {
    :version(version) => @versions[reversal.id] = version
    :mark_count(count) => if not @mark_counts.has(reversal.id) { @mark_counts[reversal.id] = count }
  }
}

pub type View { present: read Board, rewind: Rewind }
  claim is_same(@rewind.later, @present.objects)

pub fn View.new(present: Board, take rewind: Rewind) -> View {
  proved require is_same(rewind.later, present.objects)

  View { present, rewind }
}

// The board that it shows.
pub spec fn View.objects(self) -> Objects { @rewind.earlier }

// Returns the objects that match, from the back to the front.
pub fn View.objects_where(self, matches: fn(Object) -> Bool) -> List<Object> {
  claim every object in result { @objects().get(object.id) == object and matches(object) }
  claim every id: Id {
    if @objects().get(id) is some(object) and matches(object) { result.has(object) }
  }

  claim objects.is_stacked(result)

  var found = @present.objects_where(object => not @has_changed(object.id) and matches(object))
  found.append(@changed_objects().filter(matches))
  objects.stack(edit found)
  found
}

fn View.has_changed(self, id: Id) -> Bool {
  @rewind.versions.has(id) or @rewind.mark_counts.has(id)
}

// Returns them as they were.
fn View.changed_objects(self) -> List<Object> {
  claim every object in result { @objects().get(object.id) == object }
  claim every id: Id {
    if @has_changed(id) and @objects().get(id) is some(object) { result.has(object) }
  }

  var found = List<Object>()
  ids = Set.of(@rewind.versions.keys() + @rewind.mark_counts.keys()).keys()
  prove every id: Id {
    if @has_changed(id) { ids.has(id) }
  }

  for i, id in ids {
    invariant every done in ids[..i] {
      if @objects().get(done) is some(object) { found.has(object) }
    }

    if @changed_object(id) is some(object) { found.push(object) }
  }

  found
}

fn View.changed_object(self, id: Id) -> Object? {
  claim identical(result, @objects().get(id))

  var object: Object = if @rewind.versions.get(id) is some(version) {
    try version
  } else {
    @present.at(id)
  }

  if @rewind.mark_counts.get(id) is some(count) {
    object.piece().shorten(count)
    proof ink.marks_decide(@objects().at(id).piece(), object.piece())
  }

  object
}
