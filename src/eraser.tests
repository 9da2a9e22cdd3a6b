import math { pi, tau }
import random
import ./board { Limits }
import ./helpers { Team, ann, blue_line, bob, red_line }
import ./history { History }
import ./model { Spot }

test "an eraser cuts a stroke into pieces, which keep its place in the stack" {
  var team = Team()
  team.run(ann, ["down 000000 2 0 0 50 0 100 0", "up", "box 000000 1 0 0 100 10"])
  team.run(bob, ["erase 3 4 20 -50 20 50 70 50 70 -50"])
  expect team.board() == [
    "stroke 1 1 - 000000 2 done 75 0 100 0 75 0 100 0",
    "stroke 3 1 - 000000 2 done 0 0 15 0 0 0 15 0",
    "stroke 4 1 - 000000 2 done 25 0 65 0 25 0 50 0 65 0",
    "box 2 2 - 000000 1 0 0 100 10",
  ]
}

test "an eraser that misses changes nothing, and one that covers a dot removes it" {
  var team = Team()
  team.run(ann, ["down 000000 2 0 0", "up", "erase 2 4 4 4"])
  expect team.room.revision() == 2
  team.run(ann, ["erase 2 4 3 3"])
  expect team.update_after(2) == "remove 1\nrevision 3\n"
}

test "a stroke that the user hadn't received is left alone" {
  var team = Team()
  team.run(ann, ["down 000000 2 0 0 10 0", "up", "down ff0000 2 0 0 10 0", "up"])
  team.run(bob, ["erase 2 100 0 0"])
  expect team.board() == ["stroke 2 2 - ff0000 2 done 0 0 10 0 0 0 10 0"]
}

test "the part of a stroke that the user hadn't received is left, and the pen goes on" {
  var team = Team()
  team.run(ann, ["down 000000 2 0 0", "draw 10 0", "draw 0 0"])
  team.run(bob, ["erase 2 100 0 0"])
  team.run(ann, ["draw 0 20", "up"])
  expect team.board() == ["stroke 1 1 - 000000 2 done 0 0 10 20 10 0 0 0 0 20"]
}

test "a pen whose tip was erased starts again from where it is" {
  var team = Team()
  team.run(ann, ["down 000000 2 0 0 100 0"])
  team.run(bob, ["erase 1 9 100 0"])
  expect team.board() == ["stroke 2 1 - 000000 2 done 0 0 90 0 0 0 90 0"]

  // Bob repeats his gesture before he receives the new ink.
  team.run(ann, ["draw 100 5"])
  team.run(bob, ["erase 1 9 100 0"])
  expect team.board()[0] == "stroke 1 1 - 000000 2 open 100 0 100 5 100 0 100 5"
}

test "a pen whose tip was erased leaves no dot when it's lifted" {
  var team = Team()
  team.run(ann, ["down 000000 2 0 0 10 0", "erase 1 100 0 0", "up"])
  expect team.board().is_empty()
}

test "two users erase the same stroke at once, and both cuts are made" {
  var team = Team()
  team.run(ann, ["down 000000 2 0 0 100 0", "up", "erase 2 4 70 0"])
  team.run(bob, ["erase 2 4 20 0"])
  expect team.board() == [
    "stroke 1 1 - 000000 2 done 75 0 100 0 75 0 100 0",
    "stroke 2 1 - 000000 2 done 25 0 65 0 25 0 65 0",
    "stroke 3 1 - 000000 2 done 0 0 15 0 0 0 15 0",
  ]
}

test "an eraser removes the ink that it covered, wherever that has since been moved" {
  var team = Team()
  team.run(ann, ["down 000000 2 0 0 100 0", "up", "pick 2 0 0", "resize 0 50 100 50"])
  team.run(bob, ["erase 2 4 20 0"])
  expect team.board() == [
    "stroke 1 1 - 000000 2 done 50 50 200 50 50 50 200 50",
    "stroke 2 1 - 000000 2 done 0 50 30 50 0 50 30 50",
  ]
}

test "ink that was moved under an eraser after its user looked is left alone" {
  var team = Team()
  team.run(ann, ["down 000000 2 0 0 100 0", "up", "pick 2 0 0", "move 0 50"])
  team.run(bob, ["erase 2 4 20 50"])
  expect team.room.revision() == 3
  team.run(bob, ["erase 3 4 20 50"])
  expect team.board().size == 2
}

test "rubbing along a line leaves no crumbs, and doesn't bend the rest" {
  var team = Team()
  team.run(ann, ["down 000000 2 0 0 1000 10", "up"])
  for x in 0..300 {
    team.run(bob, ["erase {team.room.revision()} 9 {x} 0 {x + 1} 0"])
  }

  [line] = team.board() else panic("one piece is left")
  words = line.words().list()
  (x, y) = (words[11].to_float() else panic("x"), words[12].to_float() else panic("y"))
  expect 309.0 < x < 310.0 and (y - x / 100.0).abs() < 0.1
}

test "an erase that only touches the ends of pieces doesn't stop them from rejoining" {
  var team = Team.with_line()
  team.run(ann, ["erase 2 4 30 50"])
  team.run(bob, ["erase 3 2 32 50", "erase 3 4 30 50"])
  expect team.room.revision() == 3
  team.run(ann, ["undo"])
  expect team.room.revision() == 4 and team.board() == [red_line]
}

test "an erase that touches the end of a stroke, or grazes it, doesn't empty what I can redo" {
  var team = Team.with_line()
  team.run(ann, ["box 000000 1 0 0 20 20", "undo"])
  team.run(ann, ["erase 4 4 -5 50", "erase 4 4 30 45", "redo"])
  expect team.update_after(4) == "box 2 2 - 000000 1 0 0 20 20\nrevision 5\n"
  team.run(ann, ["erase 5 4 30 46"])
  expect team.update_after(5).lines() == [
    "stroke 1 1 - ff0000 2 done 33 50 100 50 33 50 100 50",
    "stroke 3 1 - ff0000 2 done 0 50 27 50 0 50 27 50",
    "revision 6",
  ]
}

test "repeating an erase changes nothing, though the ends that it left were rounded" {
  var team = Team()
  team.run(ann, ["down ff0000 2 0 0 100 37", "up", "erase 2 4 50 20"])
  team.run(bob, ["erase 3 4 50 20"])
  expect team.room.revision() == 3
  team.run(ann, ["undo"])
  expect team.board() == team.board_at(2)
}

test "an eraser takes a dot at the very edge of its reach, and a line that runs along that edge" {
  var team = Team()
  team.run(ann, ["down 000000 2 {each("0 0", "0 0 0 0", "0 0 0 -50")}", "up"])
  team.run(bob, ["erase 2 4 5 0 5 -50"])
  expect team.board().is_empty()
}

test "a point that's right at the edge of the reach isn't left for a repeat to take" {
  var team = Team()
  team.run(ann, ["down 000000 2 {each("0 0.007 0.008 0.006", "0.008 0.006 0 0.007")}", "up"])
  team.run(bob, ["erase 2 999 0.008 1000.006", "erase 3 999 0.008 1000.006"])
  expect team.room.revision() == 3
}

test "the finest eraser cuts the finest line, and then its pieces" {
  var team = Team()
  team.run(ann, ["down 000000 0.001 0 0 100 0", "up", "erase 2 0.001 30 0"])
  team.run(ann, ["erase 3 0.001 60 -7 80 7"])
  expect team.objects().map(piece => (piece.bounds().left, piece.bounds().right))
    == [(70_002, 100_000), (0, 29_999), (30_001, 69_998)]
}

test "an erase that reaches a thousandth of a unit into a piece takes that" {
  var team = Team.with_line()
  team.run(ann, ["erase 2 4 30 50", "erase 3 4 30.001 50"])
  expect team.update_after(3).lines()
    == ["stroke 1 1 - ff0000 2 done 35.001 50 100 50 35.001 50 100 50", "revision 4"]
}

test "a late eraser leaves a dot that has become the start of a line" {
  var team = Team()
  team.run(ann, ["down 000000 2 5 5", "draw 50 5"])
  team.run(bob, ["{each("erase", "wipe")} 1 4 5 5"])
  expect team.room.revision() == 2 and team.say(bob, "undo") == "error nothing_to_undo"
}

test "neither a late erase nor a redo cuts ink that has since been shrunk to nothing" {
  var team = Team()
  team.run(ann, ["down 000000 2 0 0 100000 0", "up"])
  team.run(bob, ["erase 2 4 20 0", "undo"])
  team.run(ann, ["pick 2 0 0", "resize 0 0 -99999 0"])
  team.run(bob, [each("erase 2 4 70 0", "redo")])
  expect team.room.revision() == 5
}

// Returns a spot on a line or at the very edge of `reach` from it, give or take some thousandths.
fn spot_beside(edit rng: random.Rng, from: Spot, to: Spot, reach: F64) -> Spot {
  along = [0.0, 1.0, rng.float(), rng.float()][rng.below(4)]
  turn = [pi / 2.0, pi / 2.0, pi / 2.0, 0.0, pi, tau * rng.float()][rng.below(6)]
  angle = (to.1 - from.1).atan2(to.0 - from.0) + turn
  away = [0.0, reach, reach, reach + 0.004 * (rng.float() - 0.5)][rng.below(4)]
  (
    from.0 + along * (to.0 - from.0) + away * angle.cos(),
    from.1 + along * (to.1 - from.1) + away * angle.sin(),
  )
}

fn words_for(spots: [Spot]) -> Text {
  spots.map(((x, y)) => "{x.to_fixed(3)} {y.to_fixed(3)}").join(" ")
}

test "an erase is a step only if it takes some length, and repeating it changes nothing" (
  seed: u32,
) {
  var rng = random.new(seed), team = Team()
  grid = [0.001, 0.137, 10.0, 40_000.0][rng.below(4)]
  var stroke = List<Spot>()
  for _ in 0..rng.between(1, 4) {
    stroke.push((grid * F64(rng.below(9)), grid * F64(rng.below(9))))
  }

  team.run(ann, ["down 000000 2 {words_for(stroke)}", "up"])

  for _ in 0..8 {
    radius = [0.001, 4.0, 999.0][rng.below(3)]
    var path = List<Spot>()
    for _ in 0..rng.between(1, 4) {
      i = rng.below(stroke.size)
      path.push(spot_beside(edit rng, stroke[i], stroke[min(i + 1, stroke.size - 1)], radius + 1.0))
    }

    (seen, before) = (team.room.revision(), team.objects())
    line = "erase {seen} {radius} {words_for(path)}"
    team.run(bob, ["pick {seen} 0 0", line])
    (erased, after) = (team.room.revision(), team.objects())
    model.check_eraser(line, before, before, after)
    expect (erased > seen) == (after != before)

    team.run(ann, ["erase {erased} {radius} {words_for(path)}"])
    expect team.room.revision() == erased
  }

  // Bob's steps are just those revisions.
  for _ in 2..team.room.revision() { team.run(bob, ["undo"]) }
  expect team.board() == team.board_at(2) and team.say(bob, "undo") == "error nothing_to_undo"
}

test "a path that's too long is refused" {
  var team = Team()
  expect team.say(ann, "erase 0 1{" 0 0".repeat(max_path_points)}") == "ok"
  expect team.say(ann, "erase 0 1{" 0 0".repeat(max_path_points + 1)}") == "error path_too_long"
}

test "a wipe takes all of a stroke that's within an eraser's reach, and a miss is no step" {
  var team = Team.with_two_lines()
  expect team.say(bob, "wipe 4 4 30 44") == "ok" and team.room.revision() == 4
  expect team.say(bob, "undo") == "error nothing_to_undo"
  expect team.say(bob, "wipe 4 4 30 46") == "ok"
  expect team.update_after(4) == "remove 1\nrevision 5\n"
}

test "a wipe takes a dot, and spares a stroke that only goes around it" {
  var team = Team()
  team.run(ann, ["down 000000 2 0 0 100 0 100 100 0 100", "up", "down 000000 2 50 50", "up"])
  team.run(bob, ["wipe 4 4 10 10 90 90"])
  expect team.update_after(4) == "remove 2\nrevision 5\n"
}

test "a wipe reaches ink under a box, and leaves boxes and arrows alone" {
  var team = Team.with_two_lines()
  team.run(ann, ["box 000000 1 -10 0 110 100", "arrow 5 000000 1 0 60 100 60"])
  team.run(bob, ["wipe 6 4 30 0 30 100"])
  expect team.update_after(6) == "remove 1\nremove 2\nrevision 7\n"
  expect team.board() == team.board_at(6)[2..]
}

test "a wipe takes one piece, and not the others or the rest of its group" {
  var team = Team.with_two_lines()
  team.run(ann, ["erase 4 4 30 50", "select 5 -1 0 101 100", "group"])
  team.run(bob, ["wipe 6 4 10 50"])
  expect team.update_after(6) == "remove 3\nrevision 7\n"
  expect team.board() == [
    "stroke 1 1 4 ff0000 2 done 35 50 100 50 35 50 100 50",
    "stroke 2 2 4 0000ff 2 done 0 80 100 80 0 80 100 80",
  ]
}

test "a wiped stroke goes wherever its pieces are, even if the ink that was touched has gone" {
  var team = Team.with_two_lines()
  team.run(ann, ["erase 4 4 30 50", "pick 5 10 50", "move 0 200"])
  team.run(bob, ["wipe 4 {each("4 90", "1 30")} 50"])
  expect team.board() == [blue_line]
  team.run(bob, ["undo"])
  expect team.board() == team.board_at(6)
}

test "a wipe spares what was drawn or moved under it after its user looked" {
  var team = Team.with_two_lines()
  team.run(ann, ["pick 4 0 80", "move 0 -30", "down 000000 2 30 50"])
  team.run(bob, ["wipe 4 4 30 50"])
  expect team.update_after(6) == "remove 1\nrevision 7\n"
}

test "a wipe doesn't stop a pen, or take what that has drawn since its user looked" {
  var team = Team.with_open_line()
  var late = copy team

  team.run(bob, ["wipe 1 4 30 50"])
  expect team.update_after(1) == "remove 1\nrevision 2\n"
  team.run(ann, ["draw 100 80"])
  rest = "stroke 1 1 - ff0000 2 open 100 50 100 80 100 50 100 80"
  expect team.update_after(2).lines() == [rest, "revision 3"]

  late.run(ann, ["draw 100 80"])
  late.run(bob, ["wipe 1 4 30 50"])
  expect late.objects() == team.objects()
}

test "a late wipe takes only its piece of a rejoined stroke, if there's room for the rest" {
  has_room = each(true, false)
  var team = Team.with_two_lines(Limits { objects: if has_room { 5 } else { 4 } })
  team.run(ann, ["erase 4 4 30 50 30 0 70 0 70 50", "undo"])
  team.run(ann, ["box 000000 1 0 0 9 9", "box 000000 1 0 0 9 9"])
  reply = team.say(bob, "wipe 5 4 50 50")
  if has_room {
    expect team.update_after(8).lines() == [
      "stroke 1 1 - ff0000 2 done 65 50 100 50 65 50 100 50",
      "stroke 7 1 - ff0000 2 done 0 50 35 50 0 50 35 50",
      "revision 9",
    ]
  } else {
    expect reply == "error board_full" and team.room.revision() == 8
  }
}

test "a wipe is refused as an erase is" {
  var team = Team(History(capacity: 1))
  expect team.say(ann, "wipe 9 4 0 0") == "error not_sent"
  expect team.say(ann, "wipe 0 0 0 0") == "error out_of_range"
  expect team.say(ann, "wipe 0 4{" 0 0".repeat(64)}") == "ok"
  expect team.say(ann, "wipe 0 4{" 0 0".repeat(65)}") == "error path_too_long"
  expect team.say(ann, "wipe 0 4") == "error bad_command"

  team.run(ann, ["down 000000 2 0 0", "up"])
  expect team.say(bob, "wipe 0 4 0 0") == "error too_far_behind"
}
