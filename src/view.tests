import ./helpers { Team, ann, bob }

test "each past revision is seen exactly as it was" {
  var team = Team(), boards: List<List<Text>> = [[]]
  for (user, line) in [
    (ann, "down 000000 1 0 0"),
    (bob, "box 000000 1 0 0 10 10"),
    (ann, "draw 5 5"),
    (ann, "draw 50 5 60 5"),
    (bob, "down 000000 1 7 7"),
    (bob, "erase 3 1 2 2"),
    (ann, "draw 70 5"),
    (bob, "erase 7 5 70 5"),
    (ann, "draw 80 5"),
    (ann, "draw 90 5"),
    (ann, "up"),
    (bob, "draw 8 8"),
    (ann, "delete"),
  ] {
    team.run(user, ["select {team.room.revision()} 0 0 100 100", line])
    boards.push(team.board())
  }

  for revision, expected in boards { expect team.board_at(revision) == expected }
}
