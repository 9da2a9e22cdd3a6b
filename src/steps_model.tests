// What undo and redo should do, written plainly from README.md and NOTES.md. A step is kept as the
// whole board before and after each of its commands, and everything is worked out from those.
import ./arrows { End }
import ./geometry { Point }
import ./model { corners, distance, is_part_of, place_of, would_leave_no_gap }
import ./objects { Id, Object }

// `selected` is what the command found in its user's selection, if it acts on that.
pub data Change { before: List<Object>, after: List<Object>, selected: List<Object> }

// `verb` is that of the command that began it.
data Step { verb: Text, changes: List<Change> }

fn Step.is_erasing(self) -> Bool { @verb is "erase" | "wipe" }

pub type Steps {
  done: List<Step> = [],
  undone: List<(Step, Change)> = [],
  last_words: List<Text> = [],  // of the last command, if it was part of the latest step
}

pub fn Steps.new() -> Steps { Steps {} }

pub fn Steps.can_undo(self) -> Bool { not @done.is_empty() }

pub fn Steps.can_redo(self) -> Bool { not @undone.is_empty() }

// Takes account of an accepted command. `drawn` has each stroke whose pen is down, as that left it.
pub fn Steps.check(edit self, line: Str, change: Change, drawn: [Object]) {
  words: List<Text> = line.words().map(word => "{word}")
  verb = words[0]
  last_words = replace(edit @last_words, [])
  if verb == "undo" {
    step = @done.pop() else panic("there was nothing to undo")
    if step.is_undisturbed(change.before, drawn) { expect change.after == step.changes[0].before }
    step.check_taken_back(change)
    @undone.push((step, change))
  } else if verb == "redo" {
    (step, undo) = @undone.pop() else panic("there was nothing to redo")
    undoing = Step { ..step, changes: [undo] }

    // If a delete's undo had to route an arrow, deleting the box again leaves the new route.
    may_have_routed = step.verb == "delete" and not step.is_undisturbed(undo.before, drawn)
    if undoing.is_undisturbed(change.before, drawn) and not may_have_routed {
      expect change.after == undo.before
    }

    undoing.check_taken_back(change)
    changes: List<Change> = if step.verb is "delete" | "erase" | "wipe" {
      [change]
    } else {
      step.changes + [undo, change]
    }

    @done.push(Step { ..step, changes })
  } else if verb is "draw" | "up" {
    edit stroke = @done.last_where(step => step.verb == "down") else panic("the pen is up")
    stroke.changes.push(change)
  } else if is_run(last_words, words) {
    @done[@done.size - 1].changes.push(change)
    @last_words = words
  } else if change.after != change.before {
    @done.push(Step { verb, changes: [change] })
    @undone.clear()
    @last_words = words
  }
}

fn is_run(earlier: [Text], later: [Text]) -> Bool {
  if earlier.first() != later[0] { return false }
  later[0] is "move" | "resize"
    or (later[0] is "erase" | "wipe" and later[3..5] == earlier.last_items(2))
}

// A box, an arrow, or one position of a stroke's ink.
data Bit { origin: Id, at: Int }

fn holders(board: [Object], bit: Bit) -> List<Object> {
  board.filter(object => {
    object.origin == bit.origin and object.trace().span.first <= bit.at <= object.trace().span.last
  })
}

fn holder(board: [Object], bit: Bit) -> Object? { holders(board, bit).first() }

// If two pieces overlap, one of them has an end of the other.
fn bits_of(board: [Object]) -> List<Bit> {
  board.flat_map(object => {
    span = object.trace().span
    [span.first, span.last].map(at => Bit { origin: object.origin, at })
  })
}

pub fn check_no_ink_twice(board: [Object]) {
  for bit in bits_of(board) { expect holders(board, bit).size == 1 }
}

fn Step.check_taken_back(self, change: Change) {
  boards = (@changes + [change]).flat_map(each => each.before + each.after)
  for bit in Set.of(bits_of(boards)) {
    var was = holder(change.before, bit)
    if @removed(bit) is some(removed) {
      expect was is none
      was = removed
    }

    now = holder(change.after, bit)
    expect (now is not none) == (was is some(object) and not @added(bit, object))
    if was is some(earlier) and now is some(later) { @check_bit(bit, earlier, later, change) }
  }
}

// A pen can be lifted without changing the board, if its tip has been erased.
fn Step.is_undisturbed(self, board: [Object], drawn: [Object]) -> Bool {
  for i in 1..@changes.size {
    if @changes[i].before != @changes[i - 1].after { return false }
  }

  open = @changes[0].before.filter(object => object.figure is :ink(piece) and piece.is_open)
  board == @changes[@changes.size - 1].after and open.all(stroke => {
    drawn.any(
      other => other.id == stroke.id and other.trace().span.last == stroke.trace().span.last
    )
  })
}

// An adding that has been redone still counts as what it was at first.
fn Step.comings_and_goings(self) -> [Change] {
  if @is_erasing() { @changes } else { @changes[..1] }
}

// Returns the object that this step removed a bit from.
fn Step.removed(self, bit: Bit) -> Object? {
  for change in @comings_and_goings() {
    if holder(change.before, bit) is some(object) and holder(change.after, bit) is none {
      return object
    }
  }

  none
}

// Whether this step brought a bit that's now in this object, and can take it away again.
fn Step.added(self, bit: Bit, object: Object) -> Bool {
  Change { before, after, .. } = @changes[0]
  if @is_erasing() {
    if holder(before, bit) is not none { return false }
    var returned = (holder(after, bit) else return false).trace().span
    for other in bits_of(before).filter(other => other.origin == bit.origin) {
      if other.at < bit.at { returned.first = max(returned.first, other.at + 1) }
      if other.at > bit.at { returned.last = min(returned.last, other.at - 1) }
    }

    // The pieces of a stroke that's as the undo left it come back exactly.
    return after.has(object) or not would_leave_no_gap(object, returned.first, returned.last)
  }

  after.any(new => {
    not before.any(other => other.id == new.id)
      and if @verb == "down" { object.origin == new.origin } else { is_part_of(object, new) }
  })
}

// What had all of this object, before and after each command that changed it.
fn Step.versions(self, object: Object) -> List<(Object, Object)> {
  @changes.filter_map(change => {
    from = try change.before.first_where(whole => is_part_of(object, whole))
    to = try change.after.first_where(whole => is_part_of(object, whole))
    if from == to { none } else { (copy from, copy to) }
  })
}

fn Step.check_bit(self, bit: Bit, was: Object, now: Object, change: Change) {
  versions = @versions(was)
  var header = Object { ..was, id: now.id, figure: now.figure }
  if versions.first() is some((from, to)) {
    if was.layer == to.layer { header.layer = from.layer }
    if was.group == to.group { header.group = from.group }
  }

  expect now == header
  expect now.id == was.id or @is_erasing() or change.before.any(other => other.id == was.id)

  if was.figure is :arrow(_) {
    @check_arrow(was, now)
  } else if @is_erasing() and was.figure is :ink(piece) {
    expect distance(place_of(now.piece(), bit.at), [place_of(piece, bit.at)]) < 0.01
  } else {
    expect corners(now)[..] == @corners_taken_back(was, [0, 1])
    if was.figure is :ink(piece) { expect now.piece().marks == piece.marks }
  }
}

// Where some corners of an object should go, if they have to go together.
fn Step.corners_taken_back(self, object: Object, which: [Int]) -> List<Point> {
  var points = some_corners(object, which)
  dragged =
    @versions(object).filter(((from, to)) => some_corners(from, which) != some_corners(to, which))
  if @verb == "move" {
    for (from, to) in dragged {
      (start, end) = (corners(from)[which[0]], corners(to)[which[0]])
      points = points.map(at => Point { x: at.x + start.x - end.x, y: at.y + start.y - end.y })
    }
  }

  if @verb == "resize" and @resizing_of(object, which) is some((first, left)) and left == points {
    return first
  }

  points
}

// Where some corners of an uncut object were before these resizes, and where they left them. One
// that finds them somewhere else begins afresh.
fn Step.resizing_of(self, object: Object, which: [Int]) -> (List<Point>, List<Point>)? {
  var resizing: (List<Point>, List<Point>)? = none
  for change in @changes {
    from = change.before.first_where(other => other.trace() == object.trace()) else continue
    to = change.after.first_where(other => other.trace() == object.trace()) else continue
    (found, left) = (some_corners(from, which), some_corners(to, which))
    if found == left and not change.selected.has(from) { continue }
    resizing = (if resizing is some((first, last)) and last == found { first } else { found }, left)
  }

  resizing
}

fn some_corners(object: Object, which: [Int]) -> List<Point> { which.map(i => corners(object)[i]) }

fn ends(object: Object) -> [End; 2] { [object.arrow().tail, object.arrow().head] }

fn find(board: [Object], id: Id?) -> Object? { board.first_where(object => object.id == id) }

// `model.check_attachments` says what each end is attached to.
fn Step.check_arrow(self, was: Object, now: Object) {
  expect now.arrow().fraction == was.arrow().fraction and now.arrow().side == was.arrow().side

  versions = @versions(was)
  for i, end in ends(now) {
    // drags.tests has the ends that were attached when they were dragged, and have since been
    // freed.
    was_free = versions.all(((from, _)) => ends(from)[i].box is none)
    if end.box is none and (was_free or @verb is not "move" | "resize") {
      expect [end.point] == @corners_taken_back(was, [i])
    }
  }

  // An arrow that the step had nothing to do with stays exactly as it is.
  own_ids = [some(was.id)] + [was, now].flat_map(arrow => ends(arrow).map(end => end.box))
  if @changes.all(each => own_ids.all(id => find(each.before, id) == find(each.after, id))) {
    expect now == was
  }
}
