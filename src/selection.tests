import random
import ./helpers { Team, ann, begin_red_line, bob }
import ./history { History }
import ./model

test "a selection has what's wholly inside its area" {
  var team = Team()
  team.run(ann, [
    "box 000000 1 0 0 10 10",
    "box 000000 1 5 5 30 30",
    "down 000000 1 1 1 20 20",
    "up",
  ])
  expect team.say(bob, "select 4 20 20 0 0") == "ok 1 3"
  team.run(bob, ["delete"])
  expect team.update_after(4) == "remove 1\nremove 3\nrevision 5\n"
}

test "a click picks the frontmost object that's drawn there" {
  var team = Team()
  team.run(ann, ["box 000000 2 0 0 100 100", "down 000000 4 0 0 100 100", "up"])
  expect team.say(bob, "pick 3 50 57") == "ok 2"
  expect team.say(bob, "pick 3 50 58") == "ok 1"
  expect team.say(bob, "pick 3 104 50") == "ok 1"
  expect team.say(bob, "pick 3 104.001 50") == "ok"
  expect team.say(bob, "delete") == "error nothing_selected"
}

test "a click picks what the user saw, and not what has since covered it" {
  var team = Team()
  team.run(ann, ["down 000000 1 5 5", "up", "box 000000 1 0 0 10 10"])
  expect team.say(bob, "pick 2 5 5") == "ok 1"
  expect team.say(bob, "pick 3 5 5") == "ok 2"
}

test "what arrived after the user looked isn't selected" {
  var team = Team()
  team.run(ann, ["box 000000 1 0 0 10 10", "box 000000 1 0 0 10 10"])
  expect team.say(bob, "select 1 0 0 10 10") == "ok 1"
}

test "a stroke that the user saw being drawn isn't selected, even if it has since been finished" {
  var team = Team()
  team.run(ann, ["down 000000 1 1 1", "draw 2 2", "up"])
  expect team.say(bob, "select {each(1, 2)} 0 0 10 10") == "ok"
  expect team.say(bob, "delete") == "error nothing_selected"
}

test "a command acts on what's left of the selection" {
  var team = Team()
  team.run(ann, [
    "box 000000 1 0 0 10 10",
    "box 000000 1 20 0 30 10",
    "select 2 0 0 10 10",
    "delete",
  ])
  expect team.say(bob, "select 2 0 0 30 10") == "ok 1 2"
  team.run(bob, ["delete"])
  expect team.update_after(3) == "remove 2\nrevision 4\n"
  expect team.say(bob, "delete") == "error nothing_selected"
}

test "a gesture on a board that the server has forgotten is refused" {
  var team = Team(History(capacity: 1))
  team.run(ann, ["box 000000 1 0 0 10 10", "box 000000 1 0 0 10 10"])
  expect team.say(bob, "select 0 0 0 10 10") == "error too_far_behind"
  expect team.say(bob, "select 1 0 0 10 10") == "ok 1"
}

test "two users move a box at once, and both moves count" {
  var team = Team()
  team.run(ann, ["box 000000 1 0 0 10 10", "pick 1 5 5", "move 100 0"])
  team.run(bob, ["pick 1 5 5", "move 0 -0.5"])
  expect team.update_after(2) == "frame 1 100 -0.5 110 9.5\nrevision 3\n"
}

test "a resize scales everything within the selection's bounds" {
  var team = Team()
  team.run(ann, ["box 000000 1 0 0 10 10", "down 000000 1 20 0 20 20", "up"])
  team.run(ann, ["select 3 0 0 20 20", "resize -20 0 0 -10"])
  expect team.board()
    == ["box 1 1 - 000000 1 -20 0 0 5", "stroke 2 2 - 000000 1 done 20 0 20 10 20 0 20 20"]
}

test "a drag that would leave the board or flatten the selection is refused" {
  var team = Team()
  team.run(ann, ["box 000000 1 0 0 10 10", "box 000000 1 20 0 30 10", "select 2 0 0 30 10"])
  before = team.board()
  for offset in ["999971 0", "0 999990.001", "-1000000.001 0", "0 -1000000.001"] {
    expect team.say(ann, "move {offset}") == "error out_of_range"
  }

  expect team.say(ann, "resize 0 0 0 -9.001") == "error too_small"
  expect team.say(ann, "resize 40 0 0 0") == "error too_small"
  expect team.board() == before
  team.run(ann, ["move 999970 0", "resize -1999970 -1000000 0 999990"])
}

test "a selection with no height goes where its top edge is dragged" {
  var team = Team.with_line()
  team.run(ann, ["pick 2 5 50", "resize 0 -10 0 0"])
  expect team.update_after(2) == "frame 1 0 40 100 40\nrevision 3\n"
  expect team.say(ann, "resize 0 10 0 0") == "error too_small"
}

test "a selection's bounds can't leave the board, even at an attached end that wouldn't move" {
  var team = Team()
  team.run(ann, ["box 000000 1 999980 0 1000000 20", "arrow 1 000000 1 999900 10 999990 10"])
  team.run(ann, ["pick 2 999940 10"])
  expect team.say(ann, "move 21 0") == "error out_of_range"
  team.run(ann, ["move 20 0"])
  expect team.update_after(2) == "arrow 2 2 - 000000 1 999920 10 - 999980 10 1\nrevision 3\n"
}

test "a resize that would flatten a small box in a large selection is refused" {
  var team = Team()
  team.run(ann, ["box 000000 1 0 0 2 2", "box 000000 1 4000 4000 5000 5000"])
  team.run(ann, ["select 2 -1 -1 5001 5001"])
  expect team.say(ann, each("resize 0 0 -4999 0", "resize 0 0 0 -4999")) == "error too_small"
  expect team.room.revision() == 2

  team.run(ann, ["resize 0 0 -4990 0"])
  expect team.update_after(2) == "frame 1 0 0 0.004 2\nframe 2 8 4000 10 5000\nrevision 3\n"
}

test "a resize may flatten a stroke or an arrow" {
  var team = Team()
  team.run(ann, ["down 000000 1 0 0 2 2", "up", "arrow 2 000000 1 0 0 2 0"])
  team.run(ann, ["box 000000 1 4000 4000 5000 5000", "select 4 0 0 5000 5000"])
  team.run(ann, ["resize 0 0 -4999 0"])
  expect team.update_after(4).lines() == [
    "frame 1 0 0 0 2",
    "frame 3 0.8 4000 1 5000",
    "arrow 2 2 - 000000 1 0 0 - 0 0 -",
    "revision 5",
  ]
}

test "a resize is refused just when the selection would be too small or a box flat" (seed: u32) {
  var rng = random.new(seed), team = Team()

  // The first box gives the selection its bounds, and the rest are tiny beside it.
  size = [3_000, 5_000, 1_000_000][rng.below(3)]
  team.run(ann, ["box 000000 1 0 0 {size} {size}"])
  for _ in 0..3 {
    (x, y) = (rng.below(size - 5), rng.below(size - 5))
    corners = "{x} {y} {x + rng.between(1, 5)} {y + rng.between(1, 5)}"
    kind = rng.below(3)
    if kind == 0 { team.run(ann, ["box 000000 1 {corners}"]) }
    if kind == 1 { team.run(ann, ["arrow 0 000000 1 {corners}"]) }
    if kind == 2 { team.run(ann, ["down 000000 1 {corners}", "up"]) }
  }

  team.run(ann, ["select {team.room.revision()} 0 0 {size} {size}"])
  for _ in 0..8 {
    before = team.objects()
    bounds = before[0].bounds()
    lengths = [0, 1, 2, rng.between(1, size / 500), size]
    across = lengths[rng.below(5)] - bounds.width() / 1000
    down = lengths[rng.below(5)] - bounds.height() / 1000
    line = "resize 0 {-down} {across} 0"
    reply = team.say(ann, line)
    model.check_drag(line, reply, before, before, team.objects())
  }
}

test "a selected stroke that someone cuts is moved as all of its pieces, and no others" {
  var team = Team()
  team.run(ann, ["down 000000 2 0 0 100 0", "up", "erase 2 4 80 0", "pick 3 10 0"])
  team.run(bob, ["erase 3 4 40 0"])
  team.run(ann, ["move 0 50"])
  expect team.board() == [
    "stroke 1 1 - 000000 2 done 85 0 100 0 85 0 100 0",
    "stroke 2 1 - 000000 2 done 45 50 75 50 45 0 75 0",
    "stroke 3 1 - 000000 2 done 0 50 35 50 0 0 35 0",
  ]
}

// Boxes 1 and 2 are in group 4, and box 3 is by itself. The revision is 4.
fn team_with_a_group() -> Team {
  var team = Team()
  for x in [0, 20, 40] { team.run(ann, ["box 000000 1 {x} 0 {x + 10} 10"]) }
  team.run(ann, ["select 3 0 0 30 10"])
  expect team.say(ann, "group") == "ok 4"
  team
}

test "touching one member of a group selects all of it, until it's ungrouped" {
  var team = team_with_a_group()
  expect team.update_after(3) == "group 1 4\ngroup 2 4\nrevision 4\n"
  expect team.say(bob, each("pick 4 5 5", "select 4 20 0 30 10")) == "ok 1 2"

  team.run(bob, ["ungroup"])
  expect team.update_after(4) == "group 1 -\ngroup 2 -\nrevision 5\n"
  expect team.say(bob, "pick 5 5 5") == "ok 1"
}

test "deleting a group spares what joined it after the user looked" {
  var team = team_with_a_group()
  team.run(ann, ["select 4 20 0 50 10", "group"])
  expect team.say(ann, "pick 5 5 5") == "ok 1 2 3"

  team.run(bob, ["pick 4 5 5", "delete"])
  expect team.board() == ["box 3 3 5 000000 1 40 0 50 10"]
}

test "the pieces of a stroke stay in its group" {
  var team = Team()
  team.run(ann, ["down 000000 2 0 0 100 0", "up", "pick 2 0 0", "group", "erase 3 4 50 0"])
  expect team.say(bob, "pick 4 0 0") == "ok 1 3"
}

test "a selection keeps its own order when it goes to the front or the back" {
  var team = team_with_a_group()
  team.run(bob, ["pick 4 5 5", "front"])
  expect team.columns([:id]) == ["3", "1", "2"]

  team.run(ann, ["box 000000 1 0 0 10 10"])
  expect team.columns([:id]) == ["3", "1", "2", "5"]

  team.run(bob, ["back"])
  expect team.columns([:id]) == ["1", "2", "3", "5"]
}

test "a click goes by the order that the user saw" {
  var team = Team()
  team.run(ann, ["box 000000 1 0 0 10 10", "box 000000 1 0 0 10 10", "pick 2 5 5", "back"])
  expect team.say(bob, "pick 2 5 5") == "ok 2"
  expect team.say(bob, "pick 3 5 5") == "ok 1"
}

// Ann selects, and Bob does some things that she hasn't seen, in either order.
fn Team.race(edit self, selecting: Str, unseen: [Str]) -> Text {
  is_late = each(false, true)
  if is_late { @run(bob, unseen) }
  reply = @say(ann, selecting)
  if not is_late { @run(bob, unseen) }
  reply
}

test "somebody's undo doesn't tear my group apart" {
  var team = Team.with_line()
  team.run(ann, ["box 000000 1 0 0 20 20", "select 3 -1 -1 101 101", "group"])
  team.run(bob, ["erase 4 4 30 50"])
  expect team.race("pick 5 5 5", ["undo"]) == "ok 1 4 2"
  team.run(ann, ["move 0 200"])
  expect team.update_after(6) == "frame 1 0 250 100 250\nframe 2 0 200 20 220\nrevision 7\n"
}

test "a selection holds a rejoined stroke only if it had every piece that was on the screen" {
  var team = Team.with_line()
  x = each(30, 100)
  team.run(bob, ["erase 2 4 {x} 50"])
  expect team.race("pick 3 10 50", ["undo"]) == "ok 2"
  if x == 30 {
    expect team.say(ann, "move 0 200") == "error nothing_selected"
  } else {
    team.run(ann, ["move 0 200"])
    expect team.update_after(4) == "frame 1 0 250 100 250\nrevision 5\n"
  }
}

test "a selection follows a rejoined stroke into pieces that its user saw nothing of" {
  var team = Team.with_line()
  team.run(bob, ["erase 2 4 50 50 100 50"])
  _ = team.race("pick 3 10 50", ["undo", "erase 4 4 70 50"])
  team.run(ann, ["move 0 200"])
  expect team.update_after(5) == "frame 1 75 250 100 250\nframe 3 0 250 65 250\nrevision 6\n"
}

test "a selection doesn't hold ink that returns without rejoining" {
  var team = Team.with_line()
  team.run(bob, ["erase 2 4 30 50"])
  team.run(ann, ["pick 3 10 50", "front"])
  _ = team.race("select 4 0 0 100 100", ["undo"])
  team.run(ann, ["delete"])
  expect team.board() == ["stroke 3 1 - ff0000 2 done 25 50 35 50 25 50 35 50"]
}

test "a selection holds a rejoined stroke once it's finished, unless its pen went on after SEEN" {
  var team = Team()
  cy = team.room.join()
  team.run(bob, [begin_red_line])
  team.run(cy, ["erase 1 4 100 50"])

  // Ann's pick of the piece that she saw can arrive at any point in this.
  has_drawn = each(false, true)
  var events: List<(Int, Str)> = [(cy, "undo")]
  if has_drawn { events.insert(each(0, 1), (bob, "draw 100 80")) }
  picked_after = each(0..=events.size)
  for (user, line) in events[..picked_after] { team.run(user, [line]) }
  expect team.say(ann, "pick 2 10 50") == "ok 2"
  for (user, line) in events[picked_after..] { team.run(user, [line]) }

  expect team.say(ann, "delete") == "error nothing_selected"
  team.run(bob, ["up"])
  expect team.say(ann, "delete") == if has_drawn { "error nothing_selected" } else { "ok" }
}
