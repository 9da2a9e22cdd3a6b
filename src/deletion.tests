import ./helpers { Team, ann, bob, diagram }

test "a deleted box returns, and its arrow attaches again and is routed" {
  var team = Team.with_diagram()
  team.run(ann, ["pick 3 350 50", "delete"])
  team.run(bob, ["pick 4 50 50", "move 0 50"])
  team.run(ann, ["undo"])
  expect team.update_after(5).lines()
    == ["box 2 2 - 000000 1 300 0 400 100", "arrow 3 3 - 000000 1 100 60 1 300 60 2", "revision 6"]

  team.run(ann, ["redo"])
  expect team.update_after(6) == "remove 2\narrow 3 3 - 000000 1 100 60 1 300 60 -\nrevision 7\n"
}

test "a returning arrow follows a box that has moved, and is free of one that has gone" {
  var team = Team.with_diagram()
  team.run(ann, ["pick 3 200 20", "delete"])
  team.run(bob, ["pick 4 350 50", "delete", "pick 5 50 50", "move -50 0"])
  team.run(ann, ["undo"])
  expect team.board()
    == ["box 1 1 - 000000 1 -50 0 50 100", "arrow 3 3 - 000000 1 50 20 1 300 20 -"]
}

test "a freed end that has been moved stays free, even if it's still on the outline" {
  var team = Team.with_diagram()
  team.run(ann, ["pick 3 350 50", "delete"])
  team.run(bob, ["pick 4 200 20", "move 0 10"])
  team.run(ann, ["undo"])
  expect team.update_after(5) == "box 2 2 - 000000 1 300 0 400 100\nrevision 6\n"
}

test "each undo attaches only the end that its own delete freed" {
  var team = Team.with_diagram()
  team.run(ann, ["pick 3 350 50", "delete"])
  team.run(bob, ["pick 4 50 50", "delete"])
  team.run(ann, ["undo"])
  expect team.board().last() == "arrow 3 3 - 000000 1 100 20 - 300 20 2"
  team.run(bob, ["undo"])
  expect team.board() == diagram
}

test "an arrow to the box around it comes back exactly, however it was taken apart" {
  var team = Team()
  team.run(ann, ["box 000000 1 0 0 400 400", "box 000000 1 20 100 120 200"])
  team.run(ann, ["arrow 2 000000 1 120 130 400 130"])

  var boards = List<List<Text>>()
  spots = ["300 300", "50 150", "250 130"]
  (first, stride) = (each(0..3), each(1, 2))
  for i in 0..3 {
    boards.push(team.board())
    team.run(ann, ["pick 3 {spots[(first + i * stride) % 3]}", "delete"])
  }

  for expected in reverse boards {
    team.run(ann, ["undo"])
    expect team.board() == expected
  }

  // It still has its side and its fraction.
  team.run(ann, ["pick 3 50 150", "move 0 10"])
  expect team.board().last() == "arrow 3 3 - 000000 1 120 140 2 400 140 1"
}

test "undoing a stroke removes its pieces wherever they are, and redo returns only those" {
  var team = Team()
  team.run(ann, ["down 000000 2 0 0 100 0", "up"])
  team.run(bob, ["erase 2 4 30 0", "erase 2 4 70 0", "pick 4 0 0", "move 0 40", "group", "back"])
  team.run(bob, ["pick 4 50 0", "delete"])
  before = team.board()

  team.run(ann, ["undo"])
  expect team.board().is_empty()
  team.run(ann, ["redo"])
  expect team.board() == before
}

test "a redone delete holds only what the redo removed" {
  var team = Team.with_diagram()
  team.run(ann, ["select 3 -1 -1 401 101", "delete", "undo"])
  team.run(bob, ["pick 5 50 50", "delete"])
  before = team.board()
  team.run(ann, ["redo", "undo"])
  expect team.board() == before
}

// Ann has drawn a box, and an arrow whose head is on it. The revision is 2.
fn team_with_an_arrow() -> Team {
  var team = Team()
  team.run(ann, ["box 000000 1 0 0 20 20", "arrow 1 000000 1 100 10 10 10"])
  team
}

test "an arrow attaches again, whichever of it and its box is deleted or returned first" {
  var team = team_with_an_arrow()
  if each(true, false) {
    team.run(ann, ["pick 2 60 10", "delete"])
    team.run(bob, ["pick 3 5 5", "delete"])
  } else {
    team.run(bob, ["pick 2 5 5", "delete"])
    team.run(ann, ["pick 3 60 10", "delete"])
  }

  for user in each([ann, bob], [bob, ann]) { team.run(user, ["undo"]) }
  expect team.board()[1] == "arrow 2 2 - 000000 1 100 10 - 20 10 1"
  team.run(bob, ["move 0 100"])
  expect team.board()[1] == "arrow 2 2 - 000000 1 100 10 - 20 100 1"
}

test "an arrow that's moved before its box returns stays free, even once it's put back" {
  var team = team_with_an_arrow()
  team.run(ann, ["pick 2 60 10", "delete"])
  team.run(bob, ["pick 3 5 5", "delete"])
  team.run(ann, ["undo", "move 0 30"])
  team.run(bob, ["undo"])
  expect team.board()[1] == "arrow 2 2 - 000000 1 100 40 - 20 40 -"

  team.run(ann, ["undo"])
  team.run(each(ann, bob), ["delete", "undo"])
  expect team.board()[1] == "arrow 2 2 - 000000 1 100 10 - 20 10 -"
}

test "an end that's drawn on a box that has since been deleted stays free when that returns" {
  var team = Team()
  team.run(ann, ["box 000000 1 0 0 20 20"])
  team.run(bob, ["pick 1 5 5", "delete"])
  team.run(ann, ["arrow 1 000000 1 100 10 10 10"])
  expect team.update_after(2) == "arrow 2 2 - 000000 1 100 10 - 10 10 -\nrevision 3\n"
  team.run(bob, ["undo"])
  expect team.update_after(3) == "box 1 1 - 000000 1 0 0 20 20\nrevision 4\n"
  team.run(bob, ["move 0 100"])
  expect team.update_after(4) == "frame 1 0 100 20 120\nrevision 5\n"
}

type Part = outer | inner | arrow

test "a diagram is exactly as it was once all its parts are back, in whatever order" (
  toggles: List<Part>,
  has_inner_box: Bool,
) {
  var team = Team()
  team.run(ann, ["box 000000 1 0 0 400 400", "box 000000 1 20 100 120 200"])
  team.run(ann, ["arrow 2 000000 1 120 130 400 130"])

  // This leaves the head on the right, though the left is nearer to its free tail.
  if not has_inner_box { team.run(ann, ["pick 3 50 150", "delete"]) }
  before = team.objects()

  // Each part has a user who deletes and returns it.
  users = [team.room.join(), team.room.join(), team.room.join()]
  for i, spot in ["300 300", "50 150", "250 130"] { team.run(users[i], ["pick 3 {spot}"]) }
  var gone = List<Part>()
  for part in toggles {
    if gone.has(part) {
      team.run(users[Int(part)], ["undo"])
      gone.retain(other => other != part)
    } else if has_inner_box or part is not :inner {
      team.run(users[Int(part)], ["delete"])
      gone.push(part)
    }

    var restored = copy team
    for each in gone { restored.run(users[Int(each)], ["undo"]) }
    expect restored.objects() == before
  }
}

test "an end that was moved and put back attaches again, if it never met its box meanwhile" {
  var team = team_with_an_arrow()
  team.run(bob, ["pick 2 5 5", "delete"])
  team.run(ann, ["pick 3 60 10", "move 0 30", "delete"])
  team.run(bob, ["undo", "move 200 0", "delete"])
  team.run(ann, ["undo", "undo"])
  team.run(bob, ["undo"])
  expect team.board()[1] == "arrow 2 2 - 000000 1 100 10 - 200 10 1"
}

test "an arrow attaches again when it and its box were removed by undoing them" {
  var team = Team()
  team.run(bob, ["box 000000 1 0 0 20 20"])
  team.run(ann, ["arrow 1 000000 1 100 10 10 10"])
  for user in each([ann, bob], [bob, ann]) { team.run(user, ["undo"]) }
  for user in each([ann, bob], [bob, ann]) { team.run(user, ["redo"]) }
  expect team.board() == team.board_at(2)
}
