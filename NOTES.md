# Notes

## Open questions
There are none.

## Rules that must always hold
1. My eraser never removes ink that I hadn't yet received.
2. My gesture touches what I saw under it, and nothing that has arrived there since. A rejoined stroke that my selection holds counts as the thing that I saw.
3. An attached arrow always ends on its box, and takes a shortest way between boxes that don't overlap.
4. Deleting a box moves neither end of any arrow.
5. We all see the same board, stacked in the same order, however late we joined and whoever is still drawing.
6. A command that's refused changes nothing.
7. An arrow that I draw from a box to open space in the box around it ends where I drew it. One that I draw to a side of that outer box ends on that side, whenever that box surrounds the other.
8. When two boxes are put back where they were, the arrows between them are back exactly where they were.
9. Every box has some width and some height.
10. If nothing else has changed the board since my step began, undo gives exactly the board before it, and redo exactly the board after. That goes for a whole run, such as one of wipes, and for several steps in a row.
11. My undo or redo changes only what my step touched, its pieces, and the arrows that follow those boxes or attach to them again. Undoing my resizes never takes back somebody else's move.
12. No ink is ever on the board twice.
13. A new object never takes an undone one's id.
14. A wipe never changes a box, an arrow or a stroke that it didn't touch.
15. An erase or a wipe that removes no ink makes no revision and no step.

## Other rules
These are the rules that neither SPEC.md nor README.md gives.

### Connections
- "Received" means covered by the SEEN that the client gives. That goes for a user's own ink and moves too, which count once the server has sent them back.
- A client that reads nothing for 60 seconds, while the server is waiting to send to it, is disconnected. So is one that stops for 60 seconds in the middle of a line, and that part of a line is ignored.
- A stroke whose pen disconnects stays on the board, finished.
- Nobody loses their place on a full server to a newcomer, even if they only watch.

### Erasing and wiping
- An eraser reaches ink whose middle is within its radius plus half the line's width. It removes nothing but ink.
- Whether a cut would leave a gap is judged on the stroke as it is now, to the nearest thousandth of a unit. A late wipe and a redone erase make no cut without a gap either, so a dot that I wipe stays if its pen has since made it the start of a line.
- A wipe takes a stroke that it touched on its user's screen even if the ink that it touched has since been erased.
- The pieces of a cut stroke are separate objects, which keep its style, layer and group. The piece that has its last point keeps its id.
- A pen whose tip an erase has taken goes on from where it is, as it does after a wipe.
- An erase or a wipe gets `board_full` only if all that it would leave is past the board's limits, so what it removes makes room for its cuts. Deleting always works.

### Selecting and arranging
- A stroke that the user saw still being drawn can be erased, but not selected.
- Boxes are solid, so a click anywhere in one picks it. A click or an arrow's end may miss a line or a box by 3 units, plus half the line's width.
- A selection belongs to one connection and locks nothing. Two users' moves of one object add up.
- A selection follows its strokes when they're cut, and doesn't gain what's grouped with it later. It follows a rejoined stroke that it holds into all its later pieces too, even one whose ink was all off its user's screen.
- A selection holds what an undo or a redo brings back, if it had all of that, so it doesn't gain erased ink that returns without rejoining. If a stroke is kept out only by being open when it rejoins, the selection holds that ink once it's in a finished piece with no newer ink.
- Groups don't nest. Grouping members of several groups merges them.
- A resize can't flip a selection, doesn't change line widths, and can't give width to a selection that has none, which goes where its left edge is dragged. The same goes for height and the top edge.
- A selection's bounds include its arrows' attached ends. A move or a resize that would take those bounds off the board is refused, even if such an end wouldn't have moved.
- New objects go in front. A stroke takes its place when the pen goes down.

### Arrows
- An end attaches to the frontmost box that its user saw under it. If that box has since been deleted, the end stays free where it was drawn, even if the box returns.
- For a new arrow, one box is around another if it wholly contained it on the user's screen, and shared edges count. An end may miss the outer box's outline on either side, by the same margin as a click. If the two had the same frame, each end has to be on the outline, and the arrow belongs to a side of the head's box.
- A tie for an arrow's side goes to left, right, top and bottom, in that order. A point that's diagonally outside a corner is equally near both its sides.
- An arrow's fraction is measured on its user's screen, from the top or the left, and is kept to the nearest thousandth of a unit, whichever edges come to face each other. A midpoint that lay beyond the inner box's side, or beyond the part where the boxes face each other, counts as the nearer end. If there was no such side or part, or the part had no length, the fraction is a half.
- Boxes that only touch along an edge face each other.
- An arrow's "nearest edge" is the point of the box's outline that's nearest to the arrow's other end. Between boxes that overlap, that's sure to hold only for the head.
- Moving an arrow moves only its free ends. An end is detached only by removing its box, with a delete, an undo or a redo.
- A drag that changes nothing isn't moving. So `move 0 0`, or a resize that leaves a box's frame and an arrow's ends exactly as they were, doesn't send an end that a deletion has left to its nearest edge.

### Undo and redo
- A `move`, `resize`, `erase` or `wipe` that changes nothing still carries on a run of its own kind.
- An undo that had nothing left to take back can be redone, which changes nothing either.
- A step that's been redone still covers what its undo couldn't reach. So undoing a stroke for the second time also removes a piece that somebody has brought back meanwhile. A redone delete, erase or wipe holds only what the redo removed.
- "Unchanged" and "where you left it" compare how a thing is now with how it was left, whatever happened in between.
- Undoing a run of moves takes each thing back as far as the run moved it, which is less if it was off the board for part of the run.
- My move counts as moving an arrow's end if the arrow was selected, and that end was free or its box was selected too. If that box has since gone, undo takes the freed end back. Undoing a resize also takes back a selected arrow's end that has since been freed.
- A resize finds all that's selected, even what it doesn't change. So after somebody's move, even `resize 0 0 0 0` gives the run a new old frame.
- If a stroke is cut partway through my run of resizes, undo gives its pieces the frames that the run first found them with, or the ones that it found after somebody moved them.
- Erased or wiped ink returns open only if its pen is still down, even if lifting the pen changed nothing on the board.
- If somebody changes a piece partway through my run of erases or wipes, and the run then cuts it again, that piece counts as a stroke of its own for rejoining.
- If a pen goes on after its tip was erased or wiped, both parts have had the stroke's id, and undoing that normally joins them. If the later part has been changed, the id stays with the part that's on the board, or with the pen while it's down. The other part's ink then returns with new ids, even from a delete.
- Redoing an erase or a wipe removes the ink that the undo returned, wherever it is now, and whatever it has been joined to. The pieces get their old ids back only if the stroke is as the undo left it.
