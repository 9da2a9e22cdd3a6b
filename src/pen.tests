import ./helpers { Team, ann, bob }

test "a stroke is sent a few points at a time" {
  var team = Team()
  expect team.say(ann, "down 000000 2 0 0") == "ok 1"
  expect team.say(ann, "draw 10 5 20 -5") == "ok"
  expect team.say(ann, "up") == "ok"
  expect team.update_after(0).lines() == [
    "stroke 1 1 - 000000 2 open 0 0 0 0 0 0",
    "revision 1",
    "ink 1 10 5 20 -5",
    "revision 2",
    "done 1",
    "revision 3",
  ]
}

test "each user has a pen, and a latecomer gets the strokes that are still being drawn" {
  var team = Team()
  team.run(ann, ["down 000000 2 0 0"])
  team.run(bob, ["down ff0000 2 50 50", "draw 60 60", "up"])
  team.run(ann, ["draw 10 5"])
  expect team.board() == [
    "stroke 1 1 - 000000 2 open 0 0 10 5 0 0 10 5",
    "stroke 2 2 - ff0000 2 done 50 50 60 60 50 50 60 60",
  ]
}

test "a pen goes down and up in turn" {
  var team = Team()
  expect team.say(ann, each("draw 1 1", "up")) == "error pen_is_up"
  team.run(ann, ["down 000000 2 0 0"])
  expect team.say(ann, "down 000000 2 0 0") == "error pen_is_down"
}

test "a stroke that has all its points can still be finished" {
  var team = Team()
  team.run(ann, ["down 000000 2{" 1 1".repeat(max_stroke_points - 1)}"])
  expect team.say(ann, "draw 2 2 3 3") == "error stroke_too_long"
  team.run(ann, ["draw 2 2"])
  expect team.say(ann, "draw 3 3") == "error stroke_too_long"
  team.run(ann, ["up"])
}
