import ./helpers { Team, ann }

test "a trace holds the pieces that lie within it, and only overlaps a longer stroke" {
  var team = Team()
  team.run(ann, ["down 000000 2 0 0 100 0", "up"])
  whole = team.objects()
  team.run(ann, ["erase 2 4 30 0"])
  pieces = team.objects()

  expect Relatives(pieces).held_by(whole[0].trace()) == [pieces[1], pieces[0]]
  for piece in pieces {
    expect Relatives(pieces).held_by(piece.trace()) == [piece]
    expect Relatives(whole).overlapping(piece.trace()) == whole
    expect Relatives(whole).held_by(piece.trace()).is_empty()
  }
}
