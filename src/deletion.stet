// Removes objects from the board, in a way that can be taken back.
import ./board { Board }
import ./objects { Id, Object }
import ./ties { Ties }

// An arrow takes its ties with it when it's removed.
pub type Deletion { pub readonly objects: List<Object>, pub readonly ties: Map<Id, Ties> }

pub fn delete(edit board: Board, take objects: List<Object>) -> Deletion {
  claim every id: Id {
    not board.has(id) or identical(board.objects.get(id), (old board).objects.get(id))
  }

  claim every id: Id {
    if (old board).has(id) and not board.has(id) {
      any object in old objects { object.id == id }
    }
  }

  claim identical(board.moved, (old board).moved)

  poses = board.poses_touching(objects)
  for object in objects { board.apply(:remove(object.id)) }

  var taken = Map<Id, Ties>()
  for id, pose in poses {
    ties = (board.ties.get(id) else Ties()).with_pose(pose)
    if board.has(id) {
      keep_waiting(edit board, id, ties)
    } else {
      board.ties.remove(id)
      taken[id] = ties
    }
  }

  Deletion { objects, ties: taken }
}

pub fn Deletion.take_back(self, edit board: Board) {
  for object in @objects {
    if object.figure is :arrow(_) { continue }

    // Two parts of a stroke have had the same id if its pen went on after its tip was erased.
    id = if board.has(object.id) { board.new_id() } else { object.id }
    board.apply(:put(Object { ..object, id }))
  }

  // These are the arrows that were on the board already.
  for id in board.ties.keys_where((_, ties) => ties.has_any_box(board)).sorted() {
    object = board.at(id)
    ties = copy board.ties.at(id)
    arrow = ties.reattach(board, object.arrow())
    if arrow != object.arrow() { board.set_arrow(object, ties.put_back(board, arrow)) }
    keep_waiting(edit board, id, ties)
  }

  for object in @objects {
    :arrow(removed) = object.figure else continue
    ties = @ties.get(object.id) else panic("a removed arrow has ties")
    arrow = ties.put_back(board, ties.reattach(board, removed))
    board.apply(:put(Object { ..object, figure: :arrow(arrow) }))
    keep_waiting(edit board, object.id, ties)
  }
}

// An end that's free while both its arrow and its box are on the board is free for good.
fn keep_waiting(edit board: Board, arrow: Id, ties: Ties) {
  waiting = ties.waiting(board)
  if waiting.is_empty() { board.ties.remove(arrow) } else { board.ties.put(arrow, waiting) }
}
