import ./helpers { Team, ann, blue_line, bob, red_line }

test "a run of erases is undone as one, and the stroke keeps what its pen has added" {
  var team = Team.with_open_line()
  team.run(bob, ["erase 1 4 30 0 30 100", "erase 2 4 30 100 70 100 70 0"])
  team.run(ann, ["draw 100 80"])
  team.run(bob, ["undo"])
  expect team.board() == ["stroke 1 1 - ff0000 2 open 0 50 100 80 0 50 100 50 100 80"]

  team.run(bob, ["redo"])
  expect team.board() == [
    "stroke 1 1 - ff0000 2 open 75 50 100 80 75 50 100 50 100 80",
    "stroke 2 1 - ff0000 2 done 0 50 25 50 0 50 25 50",
    "stroke 3 1 - ff0000 2 done 35 50 65 50 35 50 65 50",
  ]
}

test "pieces rejoin only if they're unchanged, and a selection of one doesn't get the stroke" {
  var team = Team.with_line()
  team.run(ann, ["erase 2 4 30 0 30 100"])
  expect team.say(bob, "pick 3 10 50") == "ok 2"
  team.run(ann, ["undo"])
  expect team.update_after(3).lines() == ["remove 2", red_line, "revision 4"]
  expect team.say(bob, "delete") == "error nothing_selected"

  team.run(ann, ["redo"])
  expect team.board() == team.board_at(3)
  team.run(bob, ["pick 5 10 50", "move 0 40"])
  team.run(ann, ["undo"])
  expect team.update_after(6) == "stroke 3 1 - ff0000 2 done 25 50 35 50 25 50 35 50\nrevision 7\n"

  team.run(ann, ["redo", "undo"])
  expect team.board_at(8) == team.board_at(6) and team.board() == team.board_at(7)
}

test "a selection or a step that had all of a stroke holds it once it's rejoined" {
  var team = Team.with_line()
  team.run(ann, ["pick 2 0 50", "group"])
  team.run(bob, ["erase 2 4 30 50", "undo"])
  team.run(ann, ["undo"])
  expect team.board() == [red_line]
  team.run(ann, [each("delete", "undo")])
  expect team.board().is_empty()
}

test "a step that had only the pieces doesn't hold the rejoined stroke" {
  var team = Team.with_line()
  team.run(ann, ["erase 2 4 30 50"])
  team.run(bob, ["select 3 0 0 100 100"])
  team.run(bob, [each("delete", "move 0 5", "resize 0 0 5 0", "group", "front"), "undo"])
  team.run(ann, ["undo"])
  team.run(bob, ["redo"])
  expect team.board() == [red_line] and team.room.revision() == 6
}

test "a run of erases goes on through a miss, and ends where the eraser jumps" {
  var team = Team.with_open_line()
  team.run(bob, ["erase 1 4 30 0 30 100", "erase 1 4 30 100 50 100", "erase 1 4 50 100 50 0"])
  before = team.board()
  team.run(bob, ["erase 1 4 60 0 70 0", "erase 1 4 70 0 70 100", "undo"])
  expect team.board() == before
  team.run(bob, ["undo"])
  expect team.columns([:id, :state, :points]) == ["1 open 0 50 100 50"]
}

test "if one piece has changed, all of a run's ink returns in new pieces, with its layer and group" {
  var team = Team.with_line()
  team.run(ann, ["pick 2 0 50", "group"])
  team.run(bob, ["erase 3 4 30 50", "erase 3 4 30 50 40 50", "erase 3 4 40 50 40 0 70 0 70 50"])
  team.run(ann, ["erase 3 4 0 50", "ungroup", "front"])
  team.run(bob, ["undo"])
  expect team.update_after(9).lines() == [
    "stroke 5 1 2 ff0000 2 done 25 50 45 50 25 50 45 50",
    "stroke 6 1 2 ff0000 2 done 65 50 75 50 65 50 75 50",
    "revision 10",
  ]
}

test "a piece that was moved partway through a run isn't pulled back into its stroke" {
  var team = Team.with_line()
  team.run(bob, ["erase 2 4 30 0 30 100"])
  team.run(ann, ["pick 3 90 50", "move 0 10"])
  team.run(bob, ["erase 4 4 30 100 70 100 70 0", "undo"])
  expect team.columns([:id, :state, :points])
    == ["1 done 35 50 100 50", "2 done 0 50 25 50", "4 done 25 50 35 50"]
  expect team.board()[0] == team.board_at(4)[0]
}

test "a stroke whose tip was erased rejoins with whatever its pen has done" {
  var team = Team.with_open_line(), untouched = Team.with_open_line()
  team.run(bob, ["erase 1 {each(4, 500)} 100 50"])
  work = ["draw 100 80", "draw 0 80", "up"][each(0, 2)..]
  undone_after = each(0..=work.size)
  team.run(ann, work[..undone_after])
  team.run(bob, ["undo"])
  team.run(ann, work[undone_after..])

  untouched.run(ann, work)
  expect team.objects() == untouched.objects()
}

test "an eraser that chases a pen is undone as one" {
  var team = Team.with_open_line()
  team.run(bob, ["erase 1 4 100 50"])
  team.run(ann, ["draw 100 80"])
  team.run(bob, ["erase 2 4 100 50 100 80"])
  team.run(ann, ["draw 0 80"])
  team.run(bob, ["undo"])
  expect team.columns([:id, :state, :points]) == ["1 open 0 50 100 50 100 80 0 80"]
}

test "a pen keeps its id if the ink that it went on to draw has been erased too" {
  var team = Team.with_open_line()
  team.run(bob, ["erase 1 500 0 0"])
  team.run(ann, ["draw 100 80", "erase 3 500 0 0"])
  team.run(bob, ["undo"])
  team.run(ann, ["draw 0 80"])
  expect team.columns([:id, :state, :points]) == ["1 open 100 80 0 80", "2 done 0 50 100 50"]
}

test "of two parts that have had a stroke's id, the second to return gets a new one" {
  var team = Team.with_open_line()
  team.run(bob, ["erase 1 500 0 0"])
  team.run(ann, ["draw 100 80", "up", "pick 4 100 80", each("delete", "erase 4 500 0 0")])
  team.run(bob, ["undo"])
  team.run(ann, ["undo"])
  expect team.columns([:id, :state, :points]) == ["1 done 0 50 100 50", "2 done 100 50 100 80"]
}

test "ink returns once, when a stroke is undone by one user and its erase by another" {
  var team = Team.with_line()
  team.run(bob, ["erase 2 4 30 50"])
  team.run(ann, ["undo"])
  team.run(bob, ["undo"])
  expect team.columns([:id, :state, :points]) == ["3 done 25 50 35 50"]
  team.run(ann, ["redo"])
  expect team.columns([:id, :state, :points])
    == ["1 done 35 50 100 50", "2 done 0 50 25 50", "3 done 25 50 35 50"]
  team.run(ann, ["undo"])
  expect team.board().is_empty()
}

test "a redone erase finds its ink wherever it is, and holds only what was left of it" {
  var team = Team.with_line()
  team.run(bob, ["erase 2 4 30 50", "undo"])
  team.run(ann, ["erase 2 4 35 50", "pick 2 0 50", "move 0 10"])
  before = team.board()
  team.run(bob, ["redo"])
  expect team.columns([:id, :state, :points]) == ["1 done 40 50 100 50", "4 done 0 60 25 60"]
  team.run(bob, ["undo"])
  expect team.board() == before
}

test "a late eraser cuts a rejoined stroke once, and spares the ink that has returned" {
  var team = Team.with_line()
  team.run(ann, ["erase 2 4 30 50", "undo"])
  team.run(bob, ["erase 3 4 10 50 70 50"])
  expect team.columns([:id, :state, :points])
    == ["1 done 75 50 100 50", "3 done 0 50 5 50", "4 done 25 50 35 50"]
}

test "a run of wipes is undone and redone as one" {
  var team = Team.with_two_lines()
  team.run(bob, ["wipe 4 4 30 40 30 60", "wipe 5 4 30 60 30 90"])
  expect team.board().is_empty()
  team.run(bob, ["undo"])
  expect team.board() == [red_line, blue_line]
  team.run(bob, ["redo"])
  expect team.board().is_empty()
}

test "a run of wipes goes on through a miss, and ends where the eraser jumps" {
  var team = Team.with_two_lines()
  has_jumped = each(false, true)
  team.run(bob, ["wipe 4 4 30 40 30 60", "wipe 4 4 30 60 40 60"])
  team.run(bob, ["wipe 4 4 {if has_jumped { 41 } else { 40 }} 60 40 90", "undo"])
  expect team.board() == [red_line, blue_line].last_items(if has_jumped { 1 } else { 2 })
}

test "an erase and a wipe never share a run" {
  var team = Team.with_two_lines()
  (first, second) = each(("wipe", "erase"), ("erase", "wipe"))
  team.run(bob, ["{first} 4 4 30 40 30 60", "{second} 5 4 30 60 30 90", "undo"])
  expect team.board() == team.board_at(5) and team.board().last() == blue_line
  team.run(bob, ["undo"])
  expect team.board() == [red_line, blue_line]
}

test "a miss by one eraser ends the other's run" {
  var team = Team.with_two_lines()
  (one, other) = each(("wipe", "erase"), ("erase", "wipe"))
  team.run(bob, ["{one} 4 4 30 40 30 60", "{other} 5 4 30 60", "{one} 5 4 30 60 30 90", "undo"])
  expect team.board() == team.board_at(5)
}

test "a wipe that chases a pen is undone as one" {
  var team = Team.with_open_line()
  team.run(bob, ["wipe 1 4 30 50"])
  team.run(ann, ["draw 100 80", "draw 0 80"])
  team.run(bob, ["wipe 3 4 30 50 100 60"])
  expect team.columns([:id, :state, :points]) == ["1 open 100 80 0 80"]
  team.run(bob, ["undo"])
  expect team.columns([:id, :state, :points]) == ["1 open 0 50 100 50 100 80 0 80"]
  team.run(bob, ["redo"])
  expect team.columns([:id, :state, :points]) == ["1 open 100 80 0 80"]
}

test "a wiped stroke returns finished if its pen has since been lifted" {
  var team = Team.with_open_line()
  team.run(bob, ["wipe 1 4 30 50"])
  team.run(ann, ["up"])
  team.run(bob, ["undo"])
  expect team.board() == [red_line]
}
