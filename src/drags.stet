// What a run of moves or resizes did, and how it's taken back.
import ./arrows { Arrow, End }
import ./board { Board }
import ./geometry { Point, Rect }
import ./objects { Id, Object, Trace }
import ./poses { Pose }

// A box or a stroke is dragged by its frame, and an arrow by its ends.
type Handle = frame | tail | head

data Grip { trace: Trace, handle: Handle }

// `across` and `down` leave out what others did partway through the run.
data Travel { from: Rect, to: Rect, across: Int, down: Int }

// If a stroke is cut during the run, its pieces get grips of their own, which lie within its grip.
pub type Drags { travels: Map<Grip, Travel>, poses: Map<Id, Pose> }

// Where some handles of the objects that are on the board are to go.
type Targets = Map<(Id, Handle), Rect>

// Only an arrow with one free end can be anywhere but where routing would put it back.
pub fn poses_before(board: Board, dragged: [Object]) -> Map<Id, Pose> {
  board.poses_touching(dragged).filter((_, pose) => {
    (pose.arrow.tail.box is none) != (pose.arrow.head.box is none)
  })
}

// Whether a drag has changed any of these objects.
pub fn has_moved_any(board: Board, before: [Object]) -> Bool {
  before.any(was => {
    handles_of(was).any(handle => place_of(was, handle) != place_of(board.at(was.id), handle))
  })
}

// `before` has the objects that have just been dragged, as they were.
pub fn Drags.new(board: Board, before: [Object], take poses: Map<Id, Pose>) -> Drags {
  var travels = Map<Grip, Travel>()
  ids = Set.of(before.map(object => object.id))
  for was in before {
    now = board.at(was.id)
    for handle in handles_of(was) {
      (from, to) = (place_of(was, handle), place_of(now, handle))
      has_only_followed = end_of(was, handle)?.box is some(box) and not ids.has(box)
      if from == to or has_only_followed { continue }
      travels[Grip { trace: was.trace(), handle }] = Travel {
        from,
        to,
        across: to.left - from.left,
        down: to.top - from.top,
      }
    }
  }

  Drags { travels, poses }
}

pub fn Drags.record_count(self) -> Size { @travels.size + @poses.size }

pub fn Drags.add(edit self, later: Drags) {
  for grip, next in later.travels {
    edit travel = @travels.get_or_insert(grip, Travel { ..next, across: 0, down: 0 })
    travel.to = next.to
    travel.across += next.across
    travel.down += next.down
  }

  for id, pose in later.poses {
    if not @poses.has(id) { @poses[id] = pose }
  }
}

// Returns a run of resizes without whatever has now been found other than where it left it, since
// that could only go back by losing somebody else's work. It's none if there's no such thing.
pub fn Drags.without_disturbed(self, found: [Object]) -> Drags? {
  var disturbed = Set<Grip>()
  for object in found {
    for handle in handles_of(object) {
      grip = Grip { trace: object.trace(), handle }
      if @travels.get(grip) is some(travel) and travel.to != place_of(object, handle) {
        disturbed.add(grip)
      }
    }
  }

  if disturbed.is_empty() { return none }
  Drags { travels: @travels.filter((grip, _) => not disturbed.has(grip)), poses: @poses }
}

// What's left goes back as far as it was moved, from wherever it is now.
pub fn Drags.move_back(self, edit board: Board) -> Drags {
  var distances = Map<(Id, Handle), (Int, Int)>()
  related = board.relatives_of(@travels.map((grip, _) => grip.trace))
  for grip, travel in @travels {
    for object in related.held_by(grip.trace) {
      edit distance = distances.get_or_insert((object.id, grip.handle), (0, 0))
      distance = (distance.0 + travel.across, distance.1 + travel.down)
    }
  }

  var targets: Targets = Map()
  for (id, handle), (across, down) in distances {
    place = place_of(board.at(id), handle)
    is_attached = end_of(board.at(id), handle)?.box is not none
    targets[(id, handle)] = if is_attached { place } else { place.shifted(-across, -down) }
  }

  @put_back(edit board, targets)
}

// Whatever is uncut, and still where it was left, gets its old place back.
pub fn Drags.resize_back(self, edit board: Board) -> Drags {
  var targets: Targets = Map()
  related = board.relatives_of(@travels.map((grip, _) => grip.trace))
  for grip, travel in @travels {
    [object] = related.overlapping(grip.trace) else continue
    if object.trace() == grip.trace and place_of(object, grip.handle) == travel.to {
      targets[(object.id, grip.handle)] = travel.from
    }
  }

  @put_back(edit board, targets)
}

// Returns what that did.
fn Drags.put_back(self, edit board: Board, targets: Targets) -> Drags {
  before = Set.of(targets.map((key, _) => key.0)).map(id => copy board.at(id))
  posed = @poses.keys().filter(id => board.has(id)).map(id => copy board.at(id))
  poses = poses_before(board, before + posed)

  for object in before {
    if targets.get((object.id, :frame)) is some(frame) and frame != object.bounds() {
      board.apply(:frame(object.id, frame))
    }
  }

  for object in before {
    :arrow(arrow) = object.figure else continue
    tail = taken_to(arrow.tail, targets.get((object.id, :tail)))
    head = taken_to(arrow.head, targets.get((object.id, :head)))
    dragged = Arrow { ..arrow, tail, head }
    if dragged != arrow { board.set_arrow(object, board.routed(dragged)) }
  }

  // An end that the run sent to its nearest edge goes back too, once all the routing is over.
  board.follow_boxes()
  for id, pose in @poses {
    object = board.objects.get(id) else continue
    if board.recalled(pose, object.arrow()) is some(arrow) { board.set_arrow(object, arrow) }
  }

  Drags(board, before, poses)
}

fn taken_to(end: End, target: Rect?) -> End {
  if end.box is none and target is some(place) {
    End { ..end, point: Point { x: place.left, y: place.top } }
  } else {
    end
  }
}

const ends: [Handle] = [:tail, :head]
const just_the_frame: [Handle] = [:frame]

fn handles_of(object: Object) -> [Handle] {
  if object.figure is :arrow(_) { ends } else { just_the_frame }
}

fn end_of(object: Object, handle: Handle) -> End? {
  match handle {
    :frame => none
    :tail => object.arrow().tail
    :head => object.arrow().head
  }
}

fn place_of(object: Object, handle: Handle) -> Rect {
  if end_of(object, handle) is some(end) { Rect.around(end.point) } else { object.bounds() }
}
