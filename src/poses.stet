// Where an arrow was, so that it can be put back exactly. Routing it again isn't enough, since an
// end that a deletion has left needn't be at its nearest edge.
import ./arrows { Arrow, End }
import ./geometry { Frame }

// An arrow, and the frames that its boxes had.
pub type Pose { pub readonly arrow: Arrow, tail_frame: Frame?, head_frame: Frame? }
  claim arrows.is_in_place(@arrow, @tail_frame, @head_frame)

pub fn Pose.new(arrow: Arrow, tail_frame: Frame?, head_frame: Frame?) -> Pose {
  proved require arrows.is_in_place(arrow, tail_frame, head_frame)

  Pose { arrow, tail_frame, head_frame }
}

// Returns the arrow with its ends where they were, unless a box or a free end is now somewhere
// else. Then it's routed.
pub fn Pose.resume(self, now: Arrow, tail_frame: Frame?, head_frame: Frame?) -> Arrow {
  claim arrows.is_in_place(result, tail_frame, head_frame)

  if is_back(@arrow.tail, @tail_frame, now.tail, tail_frame)
      and is_back(@arrow.head, @head_frame, now.head, head_frame) {
    tail = End { ..@arrow.tail, box: now.tail.box }
    head = End { ..@arrow.head, box: now.head.box }
    return Arrow { ..@arrow, tail, head }.released(tail_frame, head_frame)
  }

  now.routed(tail_frame, head_frame)
}

fn is_back(was: End, old_frame: Frame?, now: End, frame: Frame?) -> Bool {
  if frame is none { now.point == was.point } else { frame == old_frame }
}
