// The board as it is now. Every edit of an object is an Event that goes through `perform`, which
// also keeps it to be sent, so nothing that clients see can change without their being told. The
// board also keeps its arrows' ties, which they never see.
import shared_state { Table, Visitor }
import ./arrows { Arrow, End }
import ./geometry { Frame, Rect }
import ./ink { Mark }
import ./objects { Figure, Id, Object, Style, Trace }
import ./poses { Pose }
import ./refusal { Refusal }
import ./relatives { Relatives, had_all_of }
import ./reversals { Reversal, Previous, is_same, leads }
import ./ties { Ties }

// The most that a board may hold.
pub data Limits { objects: Size = 20_000, points: Size = 1_000_000 }

pub type Event =
  | put(Object)
  | ink(Id, List<Mark>)  // The pen has added to an open piece.
  | done(Id)             // The pen has been lifted from it.
  | frame(Id, Rect)      // A box or a piece has been moved or resized.
  | group(Id, Id?)
  | layer(Id, Int)
  | remove(Id)

pub fn Event.id(self) -> Id {
  match self {
    :put(object) => object.id
    :ink(id, _) | :done(id) | :frame(id, _) | :group(id, _) | :layer(id, _) | :remove(id) => id
  }
}

pub data Edit { event: Event, reversal: Reversal }

pub spec fn reversals_of(edits: [Edit]) -> [Reversal] { edits.map(made => made.reversal) }

// A copy of one board that's sent these edits then has the objects of the other, on the same
// layers.
pub spec fn restacks(edits: [Edit], from: Objects, to: Objects) -> Bool {
  every id: Id {
    layer_after(edits, id, from.get(id)?.layer) == to.get(id)?.layer
  }
}

// What README.md tells a client to do. The layer is none while its copy has no such object.
spec fn layer_after(edits: [Edit], id: Id, layer: Int?) -> Int? {
  last = edits.last() else return layer
  earlier = layer_after(edits[..edits.size - 1], id, layer)
  match last.event {
    :put(object) if object.id == id => object.layer
    :layer(restacked, new_layer) if restacked == id and earlier is not none => new_layer
    :remove(removed) if removed == id => none
    else => earlier
  }
}

pub type Objects = Table<Id, Object>

pub type Board {
  limits: Limits,
  pub readonly objects: Objects = Table(),
  ties: Table<Id, Ties> = Table(),  // of its arrows, to boxes that are off the board
  point_count: Size = 0,
  pub readonly next_id: Id = 1,
  front_layer: Int = 0,
  back_layer: Int = 0,
  edits: List<Edit> = [],  // those of the change that's being made
  pub readonly moved: Set<Id> = Set(),  // the boxes that it has given new frames
  pub readonly published: ProofOnly<Objects> = proof_only(Table()),  // as the last change left them
}
  claim has_right_ids(@objects)
  claim every id: Id {
    if @objects.has(id) { id < @next_id }
  }

  // So an id is given out once, even if its object is undone.
  claim every method { @next_id >= old @next_id }

  // The edits account for all that has changed since then.
  claim leads(reversals_of(@edits), @published, @objects)
  claim restacks(@edits, @published, @objects)

  // An arrow can be off its box only partway through a change to a box.
  claim has_changed_a_box(@edits) or has_arrows_in_place(@objects)
  claim every id: Id {
    if @objects.get(id) is some(Object { figure: :arrow(arrow), .. }) {
      is_ready_to_follow(@objects, @moved, arrow)
    }
  }

pub spec fn has_right_ids(objects: Objects) -> Bool {
  every id: Id {
    if objects.get(id) is some(object) { object.id == id }
  }
}

pub spec fn has_arrows_in_place(objects: Objects) -> Bool {
  every id: Id {
    if objects.get(id) is some(object) { is_in_place(objects, object.figure) }
  }
}

pub spec fn is_in_place(objects: Objects, figure: Figure) -> Bool {
  :arrow(arrow) = figure else return true
  arrows.is_in_place(arrow, box_at(objects, arrow.tail), box_at(objects, arrow.head))
}

// Unless one of its own boxes has moved, an arrow only has to let go of those that have gone.
spec fn is_ready_to_follow(objects: Objects, moved: Set<Id>, arrow: Arrow) -> Bool {
  (tail_frame, head_frame) = (box_at(objects, arrow.tail), box_at(objects, arrow.head))
  is_on_any(arrow, moved)
    or arrows.is_in_place(arrow.released(tail_frame, head_frame), tail_frame, head_frame)
}

// The frame of the box that an end is attached to, if that's on the board.
spec fn box_at(objects: Objects, end: End) -> Rect? {
  if end.box is some(id) and objects.get(id) is some(Object { figure: :box(frame), .. }) {
    frame
  } else {
    none
  }
}

// An arrow's ends have followed their boxes, and one whose box has gone is free, where it was.
// Nothing else about it has changed, and nothing about any other object.
pub spec fn has_followed(before: Object?, after: Object?, objects: Objects) -> Bool {
  was = before else return after is none
  :arrow(earlier) = was.figure else return identical(after, before)
  after is some(object)
    and identical(object, Object { ..was, figure: object.figure })
    and object.figure is :arrow(arrow)
    and arrows.follows(earlier.tail, box_at(objects, earlier.tail), arrow.tail)
    and arrows.follows(earlier.head, box_at(objects, earlier.head), arrow.head)
}

// If it's an arrow that's still there, both its ends are where they were.
pub spec fn has_stayed(before: Object?, after: Object?) -> Bool {
  if before?.figure is some(:arrow(earlier)) and after?.figure is some(:arrow(arrow)) {
    arrow.segment() == earlier.segment()
  }
}

pub fn Board.new(limits: Limits) -> Board { Board { limits } }

pub fn Board.visit_tables(edit self, edit visitor: Visitor) {
  @objects.visit(edit visitor)
  @ties.visit(edit visitor)
}

// Whether it's between two changes.
pub fn Board.is_settled(self) -> Bool {
  claim if result { is_same(@published, @objects) }

  @edits.is_empty() and @moved.is_empty()
}

pub fn Board.has(self, id: Id) -> Bool { @objects.has(id) }

pub fn Board.at(self, id: Id) -> read Object { @objects.at(id) }

// Returns the objects that match, from the back to the front.
pub fn Board.objects_where(self, matches: fn(Object) -> Bool) -> List<Object> {
  claim every object in result { @objects.get(object.id) == object and matches(object) }
  claim every id: Id {
    if @objects.get(id) is some(object) and matches(object) { result.has(object) }
  }

  claim objects.is_stacked(result)

  @stacked(@ids_where(matches))
}

fn Board.ids_where(self, matches: fn(Object) -> Bool) -> List<Id> {
  claim every id in result { @objects.get(id) is some(object) and matches(object) }
  claim every id: Id {
    if @objects.get(id) is some(object) and matches(object) { result.has(id) }
  }

  @objects.keys_where((_, object) => matches(object))
}

fn Board.stacked(self, ids: [Id]) -> List<Object> {
  proved require every id in ids { @objects.has(id) }
  claim every object in result { @objects.get(object.id) == object and ids.has(object.id) }
  claim every id in ids { result.has(@objects.at(id)) }
  claim objects.is_stacked(result)

  var found = ids.map(id => copy @objects.at(id))
  objects.stack(edit found)
  found
}

// Returns the objects that have the origin of any of these traces.
pub fn Board.relatives_of(self, traces: [Trace]) -> Relatives {
  claim every object in result.sorted { @objects.get(object.id) == object }

  origins = Set.of(traces.map(trace => trace.origin))
  Relatives(@objects_where(object => origins.has(object.origin)))
}

// Returns what's left of some traces that don't overlap, from the back to the front.
pub fn Board.remains_of(self, traces: [Trace]) -> List<Object> {
  claim every object in result {
    @objects.get(object.id) == object and any trace in traces { had_all_of(trace, object) }
  }

  related = @relatives_of(traces)
  var remains = traces.flat_map(trace => related.held_by(trace))
  objects.stack(edit remains)
  remains
}

pub fn Board.new_id(edit self) -> Id { replace(edit @next_id, @next_id + 1) }

pub fn Board.new_front_layer(edit self) -> Int {
  @front_layer += 1
  @front_layer
}

pub fn Board.new_back_layer(edit self) -> Int {
  @back_layer -= 1
  @back_layer
}

// Adds an object in front of all the others.
pub fn Board.add(edit self, style: Style, take figure: Figure) -> Id {
  proved require is_in_place(@objects, figure)
  claim if succeeds { result >= old @next_id }

  id = @new_id()
  layer = @new_front_layer()
  @apply(:put(Object { id, origin: id, layer, style, figure }))
  id
}

pub fn Board.apply(edit self, take event: Event) {
  proved require if event is :put(object) { is_in_place(@objects, object.figure) }

  @perform(event)

  // Only a whole change has to fit, since an eraser may add pieces before it removes others. But it
  // can remove one full board at most, so it's hopeless beyond two.
  if not @fits_in(boards: 2) { fail Refusal.board_full }
}

pub fn Board.is_within_limits(self) -> Bool { @fits_in(boards: 1) }

fn Board.fits_in(self, boards: Size) -> Bool {
  @objects.size() <= boards * @limits.objects and @point_count <= boards * @limits.points
}

fn Board.perform(edit self, take event: Event) {
  require event.id() < @next_id
  proved require if event is :put(object) { is_in_place(@objects, object.figure) }
  claim every id: Id {
    id == event.id() or identical(@objects.get(id), (old @objects).get(id))
  }

  claim if event is :put(object) { identical(@objects.get(object.id), some(object)) }
  claim if event is :remove(id) { not @objects.has(id) }

  spec before = @objects
  earlier_frame = frame_of(@objects, event.id())
  previous: Previous = if event is :ink(id, _) {
    :mark_count(points_in(@objects, id))
  } else {
    :version(@objects.get(event.id()))
  }

  @point_count -= points_in(@objects, event.id())
  match event {
    :put(object) => @objects.put(object.id, object)
    // allow(slow-guard): it only goes through the marks that are added
    :ink(id, marks) => @objects.at_to_edit(id).piece().extend(marks)
    :done(id) => @objects.at_to_edit(id).piece().finish()
    :frame(id, frame) => @objects.at_to_edit(id).set_frame(frame)
    :group(id, group) => @objects.at_to_edit(id).group = group
    :layer(id, layer) => @objects.at_to_edit(id).layer = layer
    :remove(id) => @objects.remove(id)
  }

  @point_count += points_in(@objects, event.id())
  if frame_of(@objects, event.id()) is some(frame) and frame != earlier_frame {
    @moved.add(event.id())
  }

  @edits.push(Edit {
    event,
    reversal: Reversal(event.id(), previous, proof_only(before), proof_only(@objects)),
  })
}

fn points_in(objects: Objects, id: Id) -> Size { objects.get(id)?.point_count() else 0 }

// Returns an arrow with its ends on their boxes as those are now.
pub fn Board.routed(self, arrow: Arrow) -> Arrow {
  claim is_in_place(@objects, :arrow(result))
  claim arrows.follows(arrow.tail, box_at(@objects, arrow.tail), result.tail)
  claim arrows.follows(arrow.head, box_at(@objects, arrow.head), result.head)

  arrow.routed(frame_of(@objects, arrow.tail.box), frame_of(@objects, arrow.head.box))
}

// Returns the pose of each arrow that's one of these objects, or is attached to one.
pub fn Board.poses_touching(self, touched: [Object]) -> Map<Id, Pose> {
  ids = Set.of(touched.map(object => object.id))
  found = @objects.keys_where((id, object) => {
    object.figure is :arrow(arrow) and (ids.has(id) or is_on_any(arrow, ids))
  })

  Map.of(found.sorted(), id => (id, @pose_of(id)))
}

fn Board.pose_of(self, id: Id) -> Pose {
  require @is_settled()

  arrow = @objects.at(id).arrow()
  Pose(arrow, frame_of(@objects, arrow.tail.box), frame_of(@objects, arrow.head.box))
}

// Returns an arrow as it was in a pose, if its boxes and its free ends are where they were then.
pub fn Board.recalled(self, pose: Pose, now: Arrow) -> Arrow? {
  claim if result is some(arrow) { is_in_place(@objects, :arrow(arrow)) }

  pose.recall(now, frame_of(@objects, now.tail.box), frame_of(@objects, now.head.box))
}

// Keeps the ties of an arrow that's on the board, to those boxes that are off it. Any other tie has
// had its chance, so an end that's free while its arrow and its box are both here is free for good.
pub fn Board.keep_ties(edit self, arrow: Id, ties: Ties) {
  require @has(arrow) and not @ties.has(arrow)

  waiting = ties.waiting(self)
  if not waiting.is_empty() { @ties.put(arrow, waiting) }
}

// Gives up the ties that it has kept for an arrow.
pub fn Board.take_ties(edit self, arrow: Id) -> Ties {
  if not @ties.has(arrow) { return Ties() }
  kept = copy @ties.at(arrow)
  @ties.remove(arrow)
  kept
}

// Returns the arrows that have a tie to a box that has just come back.
pub fn Board.arrows_to_retie(self) -> List<Id> {
  @ties.keys_where((_, ties) => ties.has_any_box(self)).sorted()
}

// An arrow is routed only if one of its boxes has moved, since routing could move an end that was
// left behind when the other's box was deleted.
fn followed(objects: Objects, moved: Set<Id>, arrow: Arrow) -> Arrow {
  proved require is_ready_to_follow(objects, moved, arrow)
  claim is_in_place(objects, :arrow(result))
  claim arrows.follows(arrow.tail, box_at(objects, arrow.tail), result.tail)
  claim arrows.follows(arrow.head, box_at(objects, arrow.head), result.head)
  claim is_on_any(arrow, moved) or result.segment() == arrow.segment()

  (tail_frame, head_frame) = (frame_of(objects, arrow.tail.box), frame_of(objects, arrow.head.box))
  if is_on_any(arrow, moved) { return arrow.routed(tail_frame, head_frame) }
  arrow.released(tail_frame, head_frame)
}

fn frame_of(objects: Objects, box: Id?) -> Frame? {
  :box(frame) = (try objects.get(try box)).figure else return none
  frame
}

fn is_on_any(arrow: Arrow, boxes: Set<Id>) -> Bool {
  (arrow.tail.box is some(tail) and boxes.has(tail))
    or (arrow.head.box is some(head) and boxes.has(head))
}

// Ends the change that's being made, and returns its edits. Arrows follow their boxes here, so that
// no command can forget to do that.
pub fn Board.finish_change(edit self) -> List<Edit> {
  claim has_arrows_in_place(@objects)
  claim every id: Id {
    has_followed((old @objects).get(id), @objects.get(id), @objects)
  }

  claim if (old @moved).is_empty() {
    every id: Id { has_stayed((old @objects).get(id), @objects.get(id)) }
  }

  claim leads(reversals_of(result), old @published, @objects) and is_same(@published, @objects)
  claim restacks(result, old @published, @objects)

  @follow_boxes()
  @published = proof_only(@objects)
  replace(edit @edits, [])
}

// Has arrows follow their boxes now, so that the end of the change won't route them again.
pub fn Board.follow_boxes(edit self) {
  if has_changed_a_box(@edits) { @route_arrows() }
  @moved = Set()
}

fn has_changed_a_box(edits: [Edit]) -> Bool {
  edits.any(made => made.reversal.previous is :version(some(Object { figure: :box(_), .. })))
}

fn Board.route_arrows(edit self) {
  claim has_arrows_in_place(@objects)
  claim every id: Id {
    has_followed((old @objects).get(id), @objects.get(id), @objects)
  }

  claim if (old @moved).is_empty() {
    every id: Id { has_stayed((old @objects).get(id), @objects.get(id)) }
  }

  spec before = @objects
  spec moved = @moved
  all = @objects_where(object => object.figure is :arrow(_))
  for i, object in all {
    invariant identical(@moved, moved)
    invariant every id: Id {
      identical(@objects.get(id), before.get(id)) or is_rerouted(before, @objects, moved, id)
    }

    invariant every done in all[..i] { is_rerouted(before, @objects, moved, done.id) }

    prove every end: End { box_at(@objects, end) == box_at(before, end) }
    if object.figure is :arrow(arrow) { @set_arrow(object, followed(@objects, @moved, arrow)) }
  }

  prove every end: End { box_at(@objects, end) == box_at(before, end) }
}

spec fn is_rerouted(before: Objects, after: Objects, moved: Set<Id>, id: Id) -> Bool {
  before.get(id) is some(Object { figure: :arrow(arrow), .. })
    and (is_on_any(arrow, moved) or has_stayed(before.get(id), after.get(id)))
    and has_followed(before.get(id), after.get(id), before)
    and after.get(id) is some(object)
    and is_in_place(before, object.figure)
}

// Makes an arrow the object's figure, if that's a change.
pub fn Board.set_arrow(edit self, object: Object, arrow: Arrow) {
  proved require is_in_place(@objects, :arrow(arrow))

  figure: Figure = :arrow(arrow)
  if figure != object.figure { @perform(:put(Object { ..object, figure })) }
}
