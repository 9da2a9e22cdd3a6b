# Notes

## Open questions
These were decided here, and are the owner's to overrule.
- **Does a resize "find" an object that it doesn't change?** It's taken to find all that's selected. So after somebody's move, even `resize 0 0 0 0` gives the run a new "old frame".
- **Does "no cut without a gap" go for a late wipe and a redone erase too?** It's taken to, since the harm is the same. So a dot that I wipe stays if its pen has since made it the start of a line.

## Rules that must always hold
1. My eraser never removes ink that I hadn't yet received.
2. My gesture touches what I saw under it, and nothing that has arrived there since. A rejoined stroke that my selection holds counts as the thing that I saw.
3. An attached arrow always ends on its box, and takes a shortest way between boxes that don't overlap.
4. Deleting a box moves neither end of any arrow.
5. We all see the same board, stacked in the same order, however late we joined and whoever is still drawing.
6. A command that's refused changes nothing.
7. An arrow that I draw from a box to open space in the box around it ends where I drew it.
8. When two boxes are put back where they were, the arrows between them are back exactly where they were.
9. Every box has some width and some height.
10. An arrow that I draw between a box and one side of the box around it ends on that side whenever that box surrounds the other.
11. If nothing else has changed the board since my step began, undo gives exactly the board before it, and redo exactly the board after. So do several in a row.
12. My undo or redo changes only what my step touched, its pieces, and the arrows that follow those boxes or attach to them again.
13. No ink is ever on the board twice.
14. A new object never takes an undone one's id.
15. A wipe never changes a box, an arrow or a stroke that it didn't touch.
16. If nothing else has changed the board since a run of wipes began, one undo gives exactly the board before it.
17. An erase that removes no ink makes no revision and no step.
18. Undoing my resizes never takes back somebody else's move.

## Other rules
- "Received" means covered by the SEEN that the client gives. That goes for a user's own ink and moves too, which count once the server has sent them back.
- `erase` and `wipe` are both erasers. What these notes say of refusing, undoing or redoing an erase goes for a wipe too.
- An eraser removes only ink, and reaches it under boxes. It never removes a box or an arrow.
- An eraser reaches ink whose middle is within its radius plus half the line's width.
- Whether a cut would leave a gap is judged on the stroke as it is now, to the nearest thousandth of a unit.
- An eraser takes the ink that it covered on its user's screen, wherever that has since been moved.
- A wipe covers all of each stroke that it touched on its user's screen, even if the ink that it touched has since been erased. It spares the ink that its user hadn't received.
- The pieces of a cut stroke are separate objects, which keep its style, layer and group. The piece that has its last point keeps its id.
- Erasing the tip of a stroke doesn't stop its pen, which goes on from where it is.
- An erase is refused if all that it would leave is past the board's limits, so what it removes makes room for its cuts. Deleting always works.
- A stroke whose pen disconnects stays on the board, finished.
- A client that reads nothing for 60 seconds, while the server is waiting to send to it, is disconnected. So is one that stops for 60 seconds in the middle of a line, and that part of a line is ignored.
- Once a connection has had a command accepted, a malformed line is like any other refusal, so its steps, run, selection and pen all last. A command that was refused doesn't count as accepted.
- A full server turns newcomers away. Nobody loses their place to one, even if they only watch.
- A stroke that the user saw still being drawn can be erased, but not selected.
- Boxes are solid, so a click anywhere in one picks it. A click or an arrow's end may miss a line or a box by 3 units, plus half the line's width.
- A selection belongs to one connection and locks nothing. Two users' moves of one object add up.
- A selection follows its strokes when they're cut, and doesn't gain what's grouped with it later. It holds what an undo or a redo brings back, if it had all of that, so it doesn't gain erased ink that returns without rejoining.
- A selection follows a rejoined stroke that it holds into all its later pieces, even one whose ink was all off its user's screen. If a stroke is kept out only by being open when it rejoins, the selection holds that ink once it's in a finished piece with no newer ink.
- A drag that changes nothing isn't moving. So `move 0 0`, or a resize that leaves a box's frame and an arrow's ends exactly as they were, doesn't send an end that a deletion has left to its nearest edge.
- Groups don't nest. Grouping members of several groups merges them.
- A resize can't flip a selection, doesn't change line widths, and can't give width to a selection that has none, which goes where its left edge is dragged. The same goes for height and the top edge.
- A selection's bounds include its arrows' attached ends. A move or a resize that would take those bounds off the board is refused, even if such an end wouldn't have moved.
- An arrow attaches to the frontmost box under each end, unless that's the same box for both. If that box has since been deleted, the end stays free where it was drawn, even if the box returns.
- If the box under one end wholly contained the other end's box on the user's screen (shared edges count), that end attaches only if it was drawn on the outer box's outline, which it may miss on either side by the usual margin. Otherwise it's free, where it was drawn. For this, each of two boxes with the same frame is the outer one.
- An arrow that attaches to a box and the box around it belongs to the outer box's side that was nearest to where that end was drawn. Ties go to left, right, top and bottom, in that order, and a point that's diagonally outside a corner is equally near both its sides. If the frames were the same, the head's box is the outer one.
- Such an arrow's fraction is where the midpoint of the drawn line lay along the same side of the inner box, from the top or the left, or the nearer end if it lay beyond. No move or resize changes its side or its fraction.
- An arrow's "nearest edge" is the point of the box's outline that's nearest to the arrow's other end. Between boxes that overlap, that's sure to hold only for the head. It needn't hold for an arrow that keeps to its side, or for an end that a deletion has left where it was.
- Moving an arrow moves only its free ends. An end is detached only by removing its box, with a delete, an undo or a redo.
- An arrow between two boxes goes straight across the part where they face each other, at its own fraction of that part, from the top or the left, to the nearest thousandth of a unit. Boxes that only touch along an edge face each other.
- Unless the arrow belongs to a side, that fraction is where the midpoint of the drawn line lay along the part on its user's screen, or the nearer end if it lay beyond. It's a half if there was no such part, or it had no length. No move or resize changes it, whichever edges come to face each other.
- New objects go in front. A stroke takes its place when the pen goes down.
- A `move`, `resize`, `erase` or `wipe` that changes nothing still carries on a run of its own kind, and ends any other. A refused command ends no run.
- An undo that had nothing left to take back can be redone, which changes nothing either.
- A step that's been redone still covers what its undo couldn't reach. So undoing a stroke for the second time also removes a piece that somebody has brought back meanwhile. A redone delete or erase holds only what the redo removed.
- "Unchanged" and "where I left it" compare how a thing is now with how it was left, whatever happened in between.
- Undoing a run of moves takes each thing back as far as the run moved it, which is less if it was off the board for part of the run.
- My move counts as moving an arrow's end if the arrow was selected, and that end was free or its box was selected too. If that box has since gone, undo takes the freed end back. Undoing a resize also takes back a selected arrow's end that has since been freed.
- If a stroke is cut partway through my run of resizes, undo gives its pieces the frames that the run first found them with, or the ones that it found after somebody moved them.
- Erased or wiped ink returns open only if its pen is still down, even if lifting the pen changed nothing on the board.
- If somebody changes a piece partway through my run of erases, and the run then cuts it again, that piece counts as a stroke of its own for rejoining.
- If a pen goes on after its tip was erased, both parts have had the stroke's id, and undoing the erase normally joins them. If the later part has been changed, the id stays with the part that's on the board, or with the pen while it's down. The other part's ink then returns with new ids, even from a delete.
- Redoing an erase removes the ink that the undo returned, wherever it is now, and whatever it has been joined to. The pieces get their old ids back only if the stroke is as the undo left it.
