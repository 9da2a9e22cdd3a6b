import ./helpers { Team, ann, bob, diagram }

test "an object gets its old layer or group back only if it still has the one that I gave it" {
  var team = Team.with_diagram()
  team.run(ann, ["select 3 -1 -1 401 101", "group", "front"])
  expect team.say(bob, "pick 3 50 50") == "ok 1"
  team.run(bob, ["back"])

  team.run(ann, ["undo"])
  expect team.columns([:id, :layer, :group]) == ["1 -1 4", "2 2 4", "3 3 4"]
  team.run(ann, ["undo"])
  expect team.columns([:id, :layer, :group]) == ["1 -1 -", "2 2 -", "3 3 -"]

  team.run(bob, ["group"])
  team.run(ann, ["redo", "redo"])
  expect team.columns([:id, :layer, :group]) == ["1 -1 5", "2 5 4", "3 6 4"]
}

test "groups that were merged or dissolved come apart as they were" {
  var team = Team.with_diagram()
  team.run(ann, ["pick 3 50 50", "group", "pick 3 350 50", "group", "select 3 -1 -1 401 101"])
  team.run(ann, [each("group", "ungroup", "front", "back"), "undo"])
  expect team.columns([:id, :layer, :group]) == ["1 1 4", "2 2 5", "3 3 -"]
  team.run(ann, ["undo", "undo"])
  expect team.board() == diagram
}

test "the pieces that have since been cut from a stroke get its old layer and group" {
  var team = Team()
  team.run(ann, ["down 000000 2 0 0 100 0", "up", "pick 2 0 0", "group", "front"])
  team.run(bob, ["erase 4 4 30 0"])
  team.run(ann, ["undo", "undo"])
  expect team.columns([:id, :layer, :group]) == ["1 1 -", "3 1 -"]
}
