// Where an arrow was, so that it can be put back exactly. Routing it again isn't enough, since an
// end that a deletion has left needn't be at its nearest edge.
import ./arrows { Arrow, End }
import ./geometry { Frame }

// An arrow, and the frames that its boxes had.
pub type Pose { pub readonly arrow: Arrow, tail_frame: Frame?, head_frame: Frame? }
  claim arrows.is_in_place(@arrow, @tail_frame, @head_frame)

pub fn Pose.new(arrow: Arrow, tail_frame: Frame?, head_frame: Frame?) -> Pose {
  proved require arrows.is_in_place(arrow, tail_frame, head_frame)

  Pose { arrow, tail_frame, head_frame }
}

// Returns the arrow with its ends where they were, or none if one of its boxes or free ends is now
// somewhere else.
pub fn Pose.recall(self, now: Arrow, tail_frame: Frame?, head_frame: Frame?) -> Arrow? {
  claim if result is some(arrow) { arrows.is_in_place(arrow, tail_frame, head_frame) }
  claim if now == @arrow and tail_frame == @tail_frame and head_frame == @head_frame {
    result == @arrow
  }

  if not is_back(@arrow.tail, @tail_frame, now.tail, tail_frame) { return none }
  if not is_back(@arrow.head, @head_frame, now.head, head_frame) { return none }
  tail = End { ..now.tail, point: @arrow.tail.point }
  head = End { ..now.head, point: @arrow.head.point }
  Arrow { ..@arrow, tail, head }.released(tail_frame, head_frame)
}

fn is_back(was: End, old_frame: Frame?, now: End, frame: Frame?) -> Bool {
  if frame is none { now.point == was.point } else { frame == old_frame }
}
