import ./helpers { Team, ann, bob }

test "a board can be filled exactly, and deleting makes room again" {
  var team = Team(limits: Limits { objects: 2, points: 3 })
  team.run(ann, ["down 000000 1 0 0 1 1"])
  expect team.say(ann, "draw 2 2 3 3") == "error board_full"
  team.run(ann, ["draw 2 2", "up", "box 000000 1 0 0 10 10"])
  expect team.say(ann, "box 000000 1 0 0 10 10") == "error board_full"

  team.run(ann, ["select 4 0 0 10 10", "delete", "down 000000 1 0 0 1 1 2 2", "up"])
  team.run(ann, ["box 000000 1 0 0 10 10"])
}

test "a full board takes an erase that cuts one stroke in two and removes another" {
  var team = Team(limits: each(Limits { objects: 2 }, Limits { points: 4 }))
  team.run(ann, ["down 000000 2 0 0 100 0", "up", "down 000000 2 50 10 50 20", "up"])
  expect team.say(bob, "erase 4 4 50 -10 50 20") == "ok"
  expect team.board() == [
    "stroke 1 1 - 000000 2 done 55 0 100 0 55 0 100 0",
    "stroke 3 1 - 000000 2 done 0 0 45 0 0 0 45 0",
  ]
}

test "an erase may replace all of a full board with pieces, but not with one more" {
  var team = Team(limits: Limits { objects: 4 })
  team.run(ann, ["down 000000 2 0 0 100 0", "up"])
  for _ in 0..3 { team.run(ann, ["down 000000 2 20 10", "up"]) }

  three_cuts = "erase 8 4 20 10 20 -10 40 -10 40 10 60 10 60 -10"
  expect team.say(bob, "{three_cuts} 80 -10 80 10") == "error board_full"
  expect team.say(bob, three_cuts) == "ok"
  expect team.board().size == 4
}

// Each of these is refused only after it has edited its draft.
test "a command that's refused partway leaves no trace" {
  var team = Team(limits: Limits { objects: 3, points: 7 })
  team.run(ann, ["down 000000 2 0 0 100 0", "up", "down 000000 2 0 20 100 20"])
  var untouched = copy team

  (user, line, reply) = each(
    (bob, "erase 3 4 50 -10 50 30", "error board_full"),
    (bob, "down 000000 2 0 0 1 1 2 2 3 3", "error board_full"),
    (ann, "draw 0 0 1 1 2 2 3 3", "error board_full"),
    (bob, "group", "error nothing_selected"),
  )
  expect team.say(user, line) == reply
  expect team.board() == untouched.board()

  // These would show a used-up id or layer, a pen that had moved, or an edit that was left unsent.
  for (who, next) in [(ann, "draw 100 40"), (bob, "down 000000 2 5 5"), (bob, "erase 5 4 100 40")] {
    expect team.say(who, next) == untouched.say(who, next)
  }

  expect team.update_after(0) == untouched.update_after(0)
}
