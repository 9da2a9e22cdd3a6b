import ./helpers { Team, ann, bob, diagram }

test "a run of moves goes back as one, and others' moves remain" {
  var team = Team.with_diagram()
  team.run(ann, ["pick 3 350 50", "move 10 0"])
  team.run(bob, ["pick 4 350 50", "move 0 10"])
  team.run(ann, ["move 20 0", "undo"])
  expect team.update_after(6).lines()
    == ["frame 2 300 10 400 110", "arrow 3 3 - 000000 1 100 28 1 300 28 2", "revision 7"]

  team.run(ann, ["undo"])
  expect team.update_after(7) == "remove 3\nrevision 8\n"
}

test "only another kind of command that's accepted ends a run of moves" {
  var team = Team.with_diagram()
  (between, left) = each(
    ("move 0 0", 300),
    ("move 1000000 0", 300),
    ("up", 300),
    ("redo", 300),
    ("resize 0 0 0 0", 310),
    ("pick 3 350 50", 310),
    ("erase 3 1 0 0", 310),
  )
  team.run(ann, ["pick 3 350 50", "move 10 0"])
  _ = team.say(ann, between)
  team.run(ann, ["move 20 0", "undo"])
  expect team.board()[1] == "box 2 2 - 000000 1 {left} 0 {left + 100} 100"
}

test "a move that changes nothing begins no step, and a redone run isn't carried on" {
  var team = Team.with_diagram()
  team.run(ann, ["pick 3 350 50", "move 10 0", "undo", "redo"])
  moved = team.board()
  team.run(ann, ["move 0 0", "move 5 0", "pick 3 200 20", "move 7 7", "undo"])
  expect team.board() == moved
}

test "what was off the board for part of a run goes back only as far as it was moved" {
  var team = Team.with_diagram()
  team.run(ann, ["select 3 -1 -1 401 101", "move 10 0"])
  team.run(bob, ["select 3 99 -1 401 101", "delete"])
  team.run(ann, ["move 20 0"])
  team.run(bob, ["undo"])
  team.run(ann, ["undo"])
  expect team.board() == diagram
}

test "nothing goes back twice, or is forgotten, for missing an undo or a redo of its move" {
  var team = Team.with_diagram()
  team.run(ann, ["select 3 -1 -1 401 101", "move 10 0"])
  missed = each("undo", "redo")
  for line in ["undo", "redo"] {
    if line == missed { team.run(bob, ["select 3 99 -1 401 101", "delete"]) }
    team.run(ann, [line])
    if line == missed { team.run(bob, ["undo"]) }
  }

  team.run(ann, ["undo"])
  expect team.board() == diagram
}

test "the pieces of a stroke that was cut during a run all go back" {
  var team = Team()
  team.run(ann, ["down 000000 2 0 0 100 0", "up", "pick 2 0 0", "move 0 10"])
  team.run(bob, ["erase 2 4 30 0"])
  team.run(ann, ["move 0 20", "undo"])
  expect team.update_after(5) == "frame 2 0 0 25 0\nframe 1 35 0 100 0\nrevision 6\n"
}

test "an end that has since been freed goes back only if I moved it" {
  var team = Team.with_diagram()
  (choice, arrow) = each(
    ("select 3 -1 -1 401 101", "arrow 3 3 - 000000 1 100 20 1 300 20 -"),
    ("pick 3 350 50", "arrow 3 3 - 000000 1 100 20 1 310 20 -"),
  )
  team.run(ann, [choice, "move 10 0"])
  team.run(bob, ["pick 3 350 50", "delete"])
  team.run(ann, ["undo"])
  expect team.board() == [diagram[0], arrow]
}

test "an undo that would leave the board is refused, and keeps its step" {
  var team = Team()
  team.run(ann, [each("box 000000 1 0 0 10 10", "arrow 0 000000 1 0 0 10 10"), "pick 1 5 5"])
  drawn = team.board()
  team.run(bob, ["pick 1 5 5"])

  // Three of these are further than any one move can go.
  count = each(2, 3)
  for _ in 0..count {
    team.run(ann, ["move 900000 0"])
    team.run(bob, ["move -900000 0"])
  }

  expect team.say(ann, "undo") == "error out_of_range"
  expect team.board() == drawn
  team.run(bob, ["move 900000 0"])
  expect team.say(ann, "undo") == if count == 2 { "ok" } else { "error out_of_range" }
}

// The arrow's head is on the right of box 1, though the left is nearer to its free tail.
fn team_with_an_end_left_behind() -> Team {
  var team = Team()
  team.run(ann, ["box 000000 1 0 0 400 400", "box 000000 1 20 100 60 200"])
  team.run(ann, ["arrow 2 000000 1 60 130 400 130", "pick 3 40 150", "delete"])
  expect team.board().last() == "arrow 3 3 - 000000 1 60 130 - 400 130 1"
  team
}

test "an end that a deletion left goes back there, though a drag sent it to its nearest edge" {
  var team = team_with_an_end_left_behind()
  before = team.board()
  team.run(ann, [each("pick 4 300 300", "pick 4 200 130", "select 4 0 0 400 400")])
  team.run(ann, each("move 5 0", "move 5 0;move -5 0", "resize 0 0 5 0").split(';').list())
  after = team.board()
  expect after != before

  for _ in 0..2 {
    team.run(ann, ["undo"])
    expect team.board() == before
    team.run(ann, ["redo"])
    expect team.board() == after
  }
}

test "a resize is undone exactly, but not for a box that has since been moved" {
  var team = Team.with_diagram()
  team.run(ann, ["select 3 -1 -1 401 101", "resize 0 0 -398.999 0", "undo"])
  expect team.board() == diagram

  team.run(ann, ["resize 0 0 400 0"])
  team.run(bob, ["pick 6 700 50", "move 10 0"])
  team.run(ann, ["undo"])
  expect team.board() == [
    "box 1 1 - 000000 1 0 0 100 100",
    "box 2 2 - 000000 1 610 0 810 100",
    "arrow 3 3 - 000000 1 100 20 1 610 20 2",
  ]
}

test "a run of resizes goes back as one, even if it flattened a stroke and an arrow" {
  var team = Team()
  team.run(ann, ["down 000000 1 0 0 2 2", "up", "arrow 2 000000 1 2 0 0 1"])
  team.run(ann, ["box 000000 1 4000 4000 5000 5000", "select 4 0 0 5000 5000", "move 1 1"])
  before = team.board()

  // The first of these only moves things, but it's a resize all the same.
  team.run(ann, ["resize 1 1 1 1", "resize 0 0 -4999 0", "resize 0 0 4999 7", "undo"])
  expect team.board() == before
}

test "a stroke that has been cut since it was resized stays, even if its frame is the same" {
  var team = Team()
  team.run(ann, ["down 000000 2 25 25 0 0 50 0 50 50", "up", "pick 2 0 0", "resize 0 0 50 50"])
  team.run(bob, ["erase 3 4 {each("50 50", "50 0")}"])
  team.run(ann, ["undo"])
  expect team.room.revision() == 4
}

test "the pieces of a stroke that's cut during a run of resizes go back to where it found them" {
  var team = Team.with_line()
  team.run(ann, ["pick 2 5 50", "resize 0 0 100 0"])
  team.run(bob, ["erase 3 4 60 50"])
  team.run(ann, ["resize 0 0 200 0", "undo"])
  expect team.update_after(5) == "frame 1 65 50 200 50\nframe 2 0 50 55 50\nrevision 6\n"
}

test "undoing a resize takes back a selected arrow's end that has since been freed" {
  var team = Team()
  team.run(ann, ["box 000000 1 0 0 20 20", "arrow 1 000000 1 100 10 10 10"])
  team.run(ann, ["select 2 -1 -1 101 21", "resize 0 0 100 0"])
  team.run(bob, ["pick 3 5 5", "delete"])
  expect team.board() == ["arrow 2 2 - 000000 1 200 10 - 40 10 -"]
  team.run(ann, ["undo"])
  expect team.update_after(4) == "arrow 2 2 - 000000 1 100 10 - 20 10 -\nrevision 5\n"
}

test "each free end gets its old point back by itself" {
  var team = Team()
  team.run(ann, ["arrow 0 000000 1 0 0 10 10", "pick 1 5 5", "resize -5 -5 5 5"])
  team.run(bob, ["pick 1 5 5", "resize 0 0 1 1"])
  team.run(ann, ["undo"])
  expect team.board() == ["arrow 1 1 - 000000 1 0 0 - 16 16 -"]
}

test "undoing a run of resizes keeps a move that somebody made partway through it" {
  var team = Team()
  team.run(ann, ["box 000000 1 0 0 20 20", "pick 1 5 5"])
  team.run(bob, ["pick 1 5 5"])
  team.run(ann, ["resize 0 0 10 0"])
  team.run(bob, ["move 100 0"])
  team.run(ann, ["resize 0 0 10 0", "undo"])
  expect team.update_after(4) == "frame 1 100 0 130 20\nrevision 5\n"
  team.run(bob, ["undo"])
  expect team.update_after(5) == "frame 1 0 0 30 20\nrevision 6\n"

  // The run was still one step.
  team.run(ann, ["undo"])
  expect team.board().is_empty()
}

test "only a free end that somebody moved partway through a run of resizes keeps their move" {
  var team = Team()
  team.run(ann, ["arrow 0 000000 1 0 0 10 10", "pick 1 5 5", "resize -5 -5 5 5"])
  team.run(bob, ["pick 1 5 5", "resize 0 0 1 1"])
  team.run(ann, ["resize -5 -5 5 5", "undo"])
  expect team.board() == ["arrow 1 1 - 000000 1 0 0 - 16 16 -"]
}

test "a resize finds a box even if it doesn't change it" {
  var team = Team()
  team.run(ann, ["box 000000 1 0 0 20 20", "pick 1 5 5", "resize 0 0 10 0"])
  team.run(bob, ["pick 1 5 5", "move 100 0"])
  team.run(ann, ["resize 0 0 0 0"])
  team.run(bob, ["undo"])
  team.run(ann, ["undo"])
  expect team.board() == ["box 1 1 - 000000 1 0 0 30 20"]
}

type Thing = box | stroke | arrow
type Nudge = Int where 0 <= it <= 2

// Bob's moves all go one way, so nothing ever comes back to where it was before one of them.
type Turn = resize([Nudge; 4]) | move(Thing) | undo_and_redo

test "undoing my resizes never takes anything back to before somebody else's move" (
  turns: List<Turn>,
) {
  var team = Team()
  team.run(ann, ["box 000000 1 0 0 20 20", "down 000000 1 40 0 60 20", "up"])
  team.run(ann, ["arrow 0 000000 1 80 0 100 20", "select 4 0 0 100 20", "resize -1 -1 1 1"])

  // Where each thing has been since Bob last moved it.
  var places = team.room.view(4).objects_where(_ => true).map(object => Set.of([object.bounds()]))
  for turn in turns {
    for i, object in team.objects() { places[i].add(object.bounds()) }
    match turn {
      :resize(by) => team.run(ann, ["resize {-by[0]} {-by[1]} {by[2]} {by[3]}"])
      :undo_and_redo => team.run(ann, ["undo", "redo"])
      :move(thing) => {
        team.run(bob, ["pick 4 {10 + 40 * Int(thing)} 10", "move 0 100"])
        places[Int(thing)] = Set.of([team.objects()[Int(thing)].bounds()])
      }
    }

    var undone = copy team
    undone.run(ann, ["undo"])
    for i, object in undone.objects() { expect places[i].has(object.bounds()) }
  }
}
