// Gives objects new groups or layers, in a way that can be taken back.
import ./board { Board, Objects }
import ./objects { Id, Object, Trace }
import ./relatives { had_all_of }

pub type Setting = group(Id?) | layer(Int)

pub data Reassignment { trace: Trace, from: Setting, to: Setting }

// Returns none if the object has that setting already.
pub fn assign(edit board: Board, object: Object, to: Setting) -> Reassignment? {
  claim every id: Id {
    id == object.id or identical(board.objects.get(id), (old board).objects.get(id))
  }

  from = setting_like(to, object)
  if from == to { return none }
  match to {
    :group(group) => board.apply(:group(object.id, group))
    :layer(layer) => board.apply(:layer(object.id, layer))
  }

  Reassignment { trace: object.trace(), from, to }
}

// Each object, or piece of one, gets its old setting back if it still has the one that it was
// given.
pub fn take_back(edit board: Board, made: [Reassignment]) -> List<Reassignment> {
  claim changes_only_the_held(made, (old board).objects, board.objects)

  spec before = board.objects
  var taken_back = List<Reassignment>()
  related = board.relatives_of(made.map(each => each.trace))
  for each in made {
    invariant changes_only_the_held(made, before, board.objects)

    for object in related.held_by(each.trace) {
      invariant changes_only_the_held(made, before, board.objects)

      if setting_like(each.to, object) != each.to { continue }
      if assign(edit board, object, each.from) is some(back) { taken_back.push(back) }
    }
  }

  taken_back
}

// An object changes only if the step had all of it, and it still has what the step gave it.
pub spec fn changes_only_the_held(made: [Reassignment], before: Objects, after: Objects) -> Bool {
  every id: Id {
    identical(after.get(id), before.get(id))
      or (before.get(id) is some(object) and any each in made {
        had_all_of(each.trace, object)
          and (each.to == :group(object.group) or each.to == :layer(object.layer))
      })
  }
}

// The object's own setting of the same kind.
fn setting_like(setting: Setting, object: Object) -> Setting {
  match setting {
    :group(_) => :group(object.group)
    :layer(_) => :layer(object.layer)
  }
}
