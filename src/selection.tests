import ./helpers { Team, ann, bob }
import ./history { History }

test "a selection has what's wholly inside its area" {
  var team = Team()
  team.run(ann, [
    "box 000000 1 0 0 10 10",
    "box 000000 1 5 5 30 30",
    "down 000000 1 1 1 20 20",
    "up",
  ])
  expect team.say(bob, "select 4 20 20 0 0") == "ok 1 3"
  team.run(bob, ["delete"])
  expect team.update_after(4) == "remove 1\nremove 3\nrevision 5\n"
}

test "a click picks the frontmost object that's drawn there" {
  var team = Team()
  team.run(ann, ["box 000000 2 0 0 100 100", "down 000000 4 0 0 100 100", "up"])
  expect team.say(bob, "pick 3 50 57") == "ok 2"
  expect team.say(bob, "pick 3 50 58") == "ok 1"
  expect team.say(bob, "pick 3 104 50") == "ok 1"
  expect team.say(bob, "pick 3 104.001 50") == "ok"
  expect team.say(bob, "delete") == "error nothing_selected"
}

test "a click picks what the user saw, and not what has since covered it" {
  var team = Team()
  team.run(ann, ["down 000000 1 5 5", "up", "box 000000 1 0 0 10 10"])
  expect team.say(bob, "pick 2 5 5") == "ok 1"
  expect team.say(bob, "pick 3 5 5") == "ok 2"
}

test "what arrived after the user looked isn't selected" {
  var team = Team()
  team.run(ann, ["box 000000 1 0 0 10 10", "box 000000 1 0 0 10 10"])
  expect team.say(bob, "select 1 0 0 10 10") == "ok 1"
}

test "a stroke that the user saw being drawn isn't selected, even if it has since been finished" {
  var team = Team()
  team.run(ann, ["down 000000 1 1 1", "draw 2 2", "up"])
  expect team.say(bob, "select {each(1, 2)} 0 0 10 10") == "ok"
  expect team.say(bob, "delete") == "error nothing_selected"
}

test "a command acts on what's left of the selection" {
  var team = Team()
  team.run(ann, [
    "box 000000 1 0 0 10 10",
    "box 000000 1 20 0 30 10",
    "select 2 0 0 10 10",
    "delete",
  ])
  expect team.say(bob, "select 2 0 0 30 10") == "ok 1 2"
  team.run(bob, ["delete"])
  expect team.update_after(3) == "remove 2\nrevision 4\n"
  expect team.say(bob, "delete") == "error nothing_selected"
}

test "a gesture on a board that the server has forgotten is refused" {
  var team = Team(History(capacity: 1))
  team.run(ann, ["box 000000 1 0 0 10 10", "box 000000 1 0 0 10 10"])
  expect team.say(bob, "select 0 0 0 10 10") == "error too_far_behind"
  expect team.say(bob, "select 1 0 0 10 10") == "ok 1"
}
