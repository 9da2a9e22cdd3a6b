// Removes objects from the board, in a way that can be taken back.
import ./arrows { Arrow, End }
import ./board { Board }
import ./objects { Id, Object }
import ./poses { Pose }

// The poses are those of the arrows that were removed, or had an end freed.
pub type Deletion { pub readonly objects: List<Object>, pub readonly poses: Map<Id, Pose> }

pub fn delete(edit board: Board, take objects: List<Object>) -> Deletion {
  claim every id: Id {
    not board.has(id) or identical(board.objects.get(id), (old board).objects.get(id))
  }

  claim every id: Id {
    if (old board).has(id) and not board.has(id) {
      any object in old objects { object.id == id }
    }
  }

  claim identical(board.moved, (old board).moved)

  poses = board.poses_touching(objects)
  for object in objects { board.apply(:remove(object.id)) }
  Deletion { objects, poses }
}

pub fn Deletion.take_back(self, edit board: Board) {
  for object in @objects {
    if object.figure is :arrow(_) { continue }

    // Two parts of a stroke have had the same id if its pen went on after its tip was erased.
    id = if board.has(object.id) { board.new_id() } else { object.id }
    board.apply(:put(Object { ..object, id }))
  }

  // An arrow that's on the board at this point wasn't removed.
  returned = Set.of(@objects.map(object => object.id))
  for id, pose in @poses {
    object = board.objects.get(id) else continue
    now = object.arrow()
    tail = reattached(now.tail, pose.arrow.tail, returned)
    head = reattached(now.head, pose.arrow.head, returned)
    arrow = Arrow { ..now, tail, head }
    if arrow != now { board.set_arrow(object, put_back(board, pose, arrow)) }
  }

  for object in @objects {
    :arrow(arrow) = object.figure else continue
    pose = @poses.get(object.id) else panic("a removed arrow has a pose")
    board.apply(:put(Object { ..object, figure: :arrow(put_back(board, pose, arrow)) }))
  }
}

fn put_back(board: Board, pose: Pose, arrow: Arrow) -> Arrow {
  board.recalled(pose, arrow) else board.routed(arrow)
}

fn reattached(now: End, was: End, returned: Set<Id>) -> End {
  if was.box is some(box) and returned.has(box) and now.point == was.point { was } else { now }
}
