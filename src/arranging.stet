// Gives objects new groups or layers, in a way that can be taken back.
import ./board { Board }
import ./objects { Id, Object, Trace }

pub type Setting = group(Id?) | layer(Int)

pub data Reassignment { trace: Trace, from: Setting, to: Setting }

// Returns none if the object has that setting already.
pub fn assign(edit board: Board, object: Object, to: Setting) -> Reassignment? {
  from = setting_like(to, object)
  if from == to { return none }
  match to {
    :group(group) => board.apply(:group(object.id, group))
    :layer(layer) => board.apply(:layer(object.id, layer))
  }

  Reassignment { trace: object.trace(), from, to }
}

// Each object, or piece of one, gets its old setting back if it still has the one that it was
// given.
pub fn take_back(edit board: Board, made: [Reassignment]) -> List<Reassignment> {
  related = board.relatives_of(made.map(each => each.trace))
  made.flat_map(each => {
    related.held_by(each.trace)
      .filter(object => setting_like(each.to, object) == each.to)
      .filter_map(object => assign(edit board, object, each.from))
  })
}

// The object's own setting of the same kind.
fn setting_like(setting: Setting, object: Object) -> Setting {
  match setting {
    :group(_) => :group(object.group)
    :layer(_) => :layer(object.layer)
  }
}
