import ./helpers { Team, ann }

const first_change = "box 1 1 - 000000 1 0 0 10 10\nrevision 1\n"
const second_change = "box 2 2 - 000000 1 0 0 10 10\nrevision 2\n"
const third_change = "box 3 3 - 000000 1 0 0 10 10\nrevision 3\n"

fn team_with_three_boxes(take history: History) -> Team {
  var team = Team(history)
  for _ in 0..3 { team.run(ann, ["box 000000 1 0 0 10 10"]) }
  team
}

test "a client is sent whole changes, as many as fit and at least one" {
  team = team_with_three_boxes(History())
  expect team.update_after(0) == first_change + second_change + third_change
  expect team.update_after(0, max_size: 2 * first_change.size) == first_change + second_change
  expect team.update_after(1, max_size: 1) == second_change
  expect team.update_after(3) == ""
}

test "a client that has fallen behind the history is sent the whole board again" {
  team = team_with_three_boxes(History(capacity: 1))
  expect team.update_after(2) == third_change
  expect team.update_after(1) == team.update_after(none)
  expect team.update_after(1).starts_with("board\n")
}
