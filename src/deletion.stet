// Removes objects from the board, in a way that can be taken back.
import ./board { Board }
import ./objects { Id, Object }
import ./ties { Ties }

// `ties` has those of each arrow among the objects.
pub type Deletion { pub readonly objects: List<Object>, pub readonly ties: Map<Id, Ties> }

pub fn delete(edit board: Board, take objects: List<Object>) -> Deletion {
  claim every id: Id {
    not board.has(id) or identical(board.objects.get(id), (old board).objects.get(id))
  }

  claim every id: Id {
    if (old board).has(id) and not board.has(id) {
      any object in old objects { object.id == id }
    }
  }

  claim identical(board.moved, (old board).moved)

  poses = board.poses_touching(objects)
  for object in objects { board.apply(:remove(object.id)) }

  // An arrow's ties are kept wherever the arrow is, so a removed one's are forgotten with its step.
  var taken = Map<Id, Ties>()
  for id, pose in poses {
    ties = board.take_ties(id).with_pose(pose)
    if board.has(id) { board.keep_ties(id, ties) } else { taken[id] = ties }
  }

  Deletion { objects, ties: taken }
}

pub fn Deletion.take_back(self, edit board: Board) {
  for object in @objects {
    if object.figure is :arrow(_) { continue }

    // Two parts of a stroke have had the same id if its pen went on after its tip was erased.
    id = if board.has(object.id) { board.new_id() } else { object.id }
    board.apply(:put(Object { ..object, id }))
  }

  for id in board.arrows_to_retie() {
    ties = board.take_ties(id)
    retie(edit board, board.at(id), ties)
  }

  for object in @objects {
    if object.figure is not :arrow(_) { continue }
    retie(edit board, object, @ties.get(object.id) else panic("a removed arrow has ties"))
  }
}

// Attaches again each end that can be, and puts the arrow on the board. One that's there already
// isn't touched unless an end attaches.
fn retie(edit board: Board, object: Object, ties: Ties) {
  arrow = ties.reattach(board, object.arrow())
  if not board.has(object.id) or arrow != object.arrow() {
    board.apply(:put(Object { ..object, figure: :arrow(ties.put_back(board, arrow)) }))
  }

  board.keep_ties(object.id, ties)
}
