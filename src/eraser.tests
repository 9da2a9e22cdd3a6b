import ./helpers { Team, ann, bob }

test "an eraser cuts a stroke into pieces, which keep its place in the stack" {
  var team = Team()
  team.run(ann, ["down 000000 2 0 0 50 0 100 0", "up", "box 000000 1 0 0 100 10"])
  team.run(bob, ["erase 3 4 20 -50 20 50 70 50 70 -50"])
  expect team.board() == [
    "stroke 1 1 - 000000 2 done 75 0 100 0 75 0 100 0",
    "stroke 3 1 - 000000 2 done 0 0 15 0 0 0 15 0",
    "stroke 4 1 - 000000 2 done 25 0 65 0 25 0 50 0 65 0",
    "box 2 2 - 000000 1 0 0 100 10",
  ]
}

test "an eraser that misses changes nothing, and one that covers a dot removes it" {
  var team = Team()
  team.run(ann, ["down 000000 2 0 0", "up", "erase 2 4 4 4"])
  expect team.room.revision() == 2
  team.run(ann, ["erase 2 4 3 3"])
  expect team.update_after(2) == "remove 1\nrevision 3\n"
}

test "a stroke that the user hadn't received is left alone" {
  var team = Team()
  team.run(ann, ["down 000000 2 0 0 10 0", "up", "down ff0000 2 0 0 10 0", "up"])
  team.run(bob, ["erase 2 100 0 0"])
  expect team.board() == ["stroke 2 2 - ff0000 2 done 0 0 10 0 0 0 10 0"]
}

test "the part of a stroke that the user hadn't received is left, and the pen goes on" {
  var team = Team()
  team.run(ann, ["down 000000 2 0 0", "draw 10 0", "draw 0 0"])
  team.run(bob, ["erase 2 100 0 0"])
  team.run(ann, ["draw 0 20", "up"])
  expect team.board() == ["stroke 1 1 - 000000 2 done 0 0 10 20 10 0 0 0 0 20"]
}

test "a pen whose tip was erased starts again from where it is" {
  var team = Team()
  team.run(ann, ["down 000000 2 0 0 100 0"])
  team.run(bob, ["erase 1 9 100 0"])
  expect team.board() == ["stroke 2 1 - 000000 2 done 0 0 90 0 0 0 90 0"]

  // Bob repeats his gesture before he receives the new ink.
  team.run(ann, ["draw 100 5"])
  team.run(bob, ["erase 1 9 100 0"])
  expect team.board()[0] == "stroke 1 1 - 000000 2 open 100 0 100 5 100 0 100 5"
}

test "a pen whose tip was erased leaves no dot when it's lifted" {
  var team = Team()
  team.run(ann, ["down 000000 2 0 0 10 0", "erase 1 100 0 0", "up"])
  expect team.board().is_empty()
}

test "two users erase the same stroke at once, and both cuts are made" {
  var team = Team()
  team.run(ann, ["down 000000 2 0 0 100 0", "up", "erase 2 4 70 0"])
  team.run(bob, ["erase 2 4 20 0"])
  expect team.board() == [
    "stroke 1 1 - 000000 2 done 75 0 100 0 75 0 100 0",
    "stroke 2 1 - 000000 2 done 25 0 65 0 25 0 65 0",
    "stroke 3 1 - 000000 2 done 0 0 15 0 0 0 15 0",
  ]
}

test "an eraser removes the ink that it covered, wherever that has since been moved" {
  var team = Team()
  team.run(ann, ["down 000000 2 0 0 100 0", "up", "pick 2 0 0", "resize 0 50 100 50"])
  team.run(bob, ["erase 2 4 20 0"])
  expect team.board() == [
    "stroke 1 1 - 000000 2 done 50 50 200 50 50 50 200 50",
    "stroke 2 1 - 000000 2 done 0 50 30 50 0 50 30 50",
  ]
}

test "ink that was moved under an eraser after its user looked is left alone" {
  var team = Team()
  team.run(ann, ["down 000000 2 0 0 100 0", "up", "pick 2 0 0", "move 0 50"])
  team.run(bob, ["erase 2 4 20 50"])
  expect team.room.revision() == 3
  team.run(bob, ["erase 3 4 20 50"])
  expect team.board().size == 2
}

test "rubbing along a line leaves no crumbs, and doesn't bend the rest" {
  var team = Team()
  team.run(ann, ["down 000000 2 0 0 1000 10", "up"])
  for x in 0..300 {
    team.run(bob, ["erase {team.room.revision()} 9 {x} 0 {x + 1} 0"])
  }

  [line] = team.board() else panic("one piece is left")
  words = line.words().list()
  (x, y) = (words[11].to_float() else panic("x"), words[12].to_float() else panic("y"))
  expect 309.0 < x < 310.0 and (y - x / 100.0).abs() < 0.1
}

test "a path that's too long is refused" {
  var team = Team()
  expect team.say(ann, "erase 0 1{" 0 0".repeat(max_path_points)}") == "ok"
  expect team.say(ann, "erase 0 1{" 0 0".repeat(max_path_points + 1)}") == "error path_too_long"
}
