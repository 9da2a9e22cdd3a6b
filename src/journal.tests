import ./board { Limits }
import ./cutting { Cut }
import ./helpers { Team, ann, begin_red_line, bob, red_line }
import ./history { History }
import ./objects { Object, Trace, record_size }

const a_box = "box 000000 1 0 0 20 20"

test "undo takes back my own stroke, redo returns it, and a new step empties what I can redo" {
  var team = Team()
  expect team.say(ann, "undo") == "error nothing_to_undo"
  team.run(ann, [begin_red_line])
  expect team.say(ann, each("undo", "redo")) == "error pen_is_down"
  team.run(ann, ["up"])
  team.run(bob, [a_box])

  expect team.say(ann, "undo") == "ok"
  expect team.update_after(3) == "remove 1\nrevision 4\n"
  expect team.say(ann, "redo") == "ok"
  expect team.update_after(4) == "{red_line}\nrevision 5\n"

  team.run(ann, ["undo"])
  expect team.say(ann, "box 000000 1 30 0 50 20") == "ok 3"
  expect team.say(ann, "redo") == "error nothing_to_redo"
}

test "a stroke is one step, placed at its down" {
  var team = Team()
  team.run(ann, ["down 000000 2 0 0", a_box, "draw 5 5", "up", "undo", "undo"])
  expect team.update_after(4) == "remove 2\nrevision 5\nremove 1\nrevision 6\n"
  expect team.say(ann, "undo") == "error nothing_to_undo"
}

test "what I can redo outlasts others' work, and my commands that change nothing" {
  var team = Team()
  team.run(ann, [a_box, a_box, "undo", "pick 3 5 5", "select 3 0 0 50 50"])
  team.run(ann, ["move 0 0", "resize 0 0 0 0", "ungroup", "erase 3 5 5 5", "wipe 3 5 5 5"])
  team.run(bob, [a_box, "undo"])
  team.run(ann, ["redo"])
  expect team.objects().map(object => object.id) == [1, 2]
}

test "a connection keeps its last 100 steps, whatever others do and the history forgets" {
  var team = Team(History(capacity: 1))
  for _ in 0..101 { team.run(ann, [a_box]) }
  for _ in 0..101 { team.run(bob, [a_box, "undo"]) }

  for _ in 0..100 { team.run(ann, ["undo"]) }
  expect team.say(ann, "undo") == "error nothing_to_undo"
  expect team.board() == ["box 1 1 - 000000 1 0 0 20 20"]

  for _ in 0..100 { team.run(ann, ["redo"]) }
  expect team.say(ann, "redo") == "error nothing_to_redo"
  expect team.board().size == 101
}

test "a step with nothing left is used up with no revision, and can be redone and undone again" {
  var team = Team()
  team.run(ann, [a_box])
  team.run(bob, ["pick 1 5 5", "delete"])
  team.run(ann, ["undo"])
  expect team.say(ann, "undo") == "error nothing_to_undo"
  team.run(ann, ["redo"])
  expect team.room.revision() == 2

  team.run(bob, ["undo"])
  team.run(ann, ["undo"])
  expect team.update_after(3) == "remove 1\nrevision 4\n"
}

test "an undo or a redo that would overfill the board keeps its step" {
  var team = Team(limits: each(Limits { objects: 1 }, Limits { points: 2 }))
  (removal, retry) = each(("delete", "undo"), ("undo", "redo"))
  team.run(ann, ["down 000000 2 0 0 9 9", "up", "pick 2 0 0", removal])
  team.run(bob, ["down 000000 2 5 5", "up"])
  expect team.say(ann, retry) == "error board_full"

  team.run(bob, ["undo"])
  team.run(ann, [retry])
  expect team.board() == ["stroke 1 1 - 000000 2 done 0 0 9 9 0 0 9 9"]
}

fn adding(count: Size) -> Action { :added(List.filled_by(count, i => Trace.all_of(i + 1))) }

fn Journal.record_counts(self) -> List<Int> { @done.map(step => step.size / record_size) }

test "the oldest steps go when they take too much memory, but never the latest" {
  var journal = Journal(capacity: 9 * record_size)
  for count in [1, 2, 3, 4] { journal.record(:delete, adding(count)) }
  expect journal.record_counts() == [2, 3, 4]
  journal.record(:delete, adding(10))
  expect journal.record_counts() == [10]
}

fn a_dot() -> Object {
  var team = Team()
  team.run(ann, ["down 000000 1 0 0", "up"])
  team.objects()[0]
}

test "a run that outgrows the memory loses its earlier part" {
  dot = a_dot()
  var journal = Journal(capacity: 3 * dot.memory())
  for expected in [1, 2, 3, 1, 2] {
    journal.record(
      commands.parse("erase 0 1 0 0"),
      :erased([Cut { whole: dot, left: Frozen.of([]) }]),
    )
    expect journal.done.map(step => step.size / dot.memory()) == [expected]
  }
}

test "what can be redone takes memory too" {
  dot = a_dot()
  var journal = Journal(capacity: 4 * record_size), dots = Board(Limits {})
  for _ in 0..4 {
    journal.record(:up, :added([Trace.all_of(dots.add(dot.style, :ink(dot.piece())))]))
  }

  // An undone step holds its dot, and so takes more room than two that are done.
  for expected in [(1, 1), (0, 1)] {
    _ = dots.finish_change()
    _ = journal.undo(edit dots, Map())
    expect (journal.done.size, journal.undone.size) == expected
  }
}
