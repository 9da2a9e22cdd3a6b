// What an arrow's ends were attached to, which is kept while the arrow or its box is off the board.
// Clients aren't sent it, so it's no part of the arrow. The board keeps the ties of its own arrows,
// and a Deletion those of the arrows that it removed.
import ./arrows { Arrow, End }
import ./board { Board }
import ./poses { Pose }

// For each end, the arrow's pose when that end was last attached.
pub type Ties { tail: Frozen<Pose>? = none, head: Frozen<Pose>? = none }

pub fn Ties.new() -> Ties { Ties {} }

pub fn Ties.is_empty(self) -> Bool { @tail is none and @head is none }

// Adds the ends that are attached in this pose.
pub fn Ties.with_pose(self, pose: Pose) -> Ties {
  shared = Frozen.of(pose)
  Ties {
    tail: if pose.arrow.tail.box is none { @tail } else { shared },
    head: if pose.arrow.head.box is none { @head } else { shared },
  }
}

pub fn Ties.has_any_box(self, board: Board) -> Bool {
  has_box(board, @tail?.arrow.tail) or has_box(board, @head?.arrow.head)
}

// Returns the ties to boxes that are off the board.
pub fn Ties.waiting(self, board: Board) -> Ties {
  Ties {
    tail: if has_box(board, @tail?.arrow.tail) { none } else { @tail },
    head: if has_box(board, @head?.arrow.head) { none } else { @head },
  }
}

// Attaches each end that's where it was left, if its box is on the board. The result has to be put
// back.
pub fn Ties.reattach(self, board: Board, arrow: Arrow) -> Arrow {
  Arrow {
    ..arrow,
    tail: reattached(board, arrow.tail, @tail?.arrow.tail),
    head: reattached(board, arrow.head, @head?.arrow.head),
  }
}

// Returns an arrow exactly as it was when it was attached, or routes it if something has moved.
pub fn Ties.put_back(self, board: Board, arrow: Arrow) -> Arrow {
  if @lone_end_pose(board, arrow) is some(pose)
      and board.recalled(pose.value, arrow) is some(exact) {
    return exact
  }

  board.routed(arrow)
}

// If just one end is on a box, a deletion may have left it away from its nearest edge, and only
// that end's pose says where. Routing puts back any other arrow exactly.
fn Ties.lone_end_pose(self, board: Board, arrow: Arrow) -> Frozen<Pose>? {
  match (has_box(board, arrow.tail), has_box(board, arrow.head)) {
    (true, false) => @tail
    (false, true) => @head
    else => none
  }
}

fn reattached(board: Board, now: End, left: End?) -> End {
  if left is some(was) and has_box(board, was) and now.point == was.point { was } else { now }
}

fn has_box(board: Board, end: End?) -> Bool { end?.box is some(id) and board.has(id) }
