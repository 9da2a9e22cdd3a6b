# Reviews

## 2027-01-07, at 1439d4d
One bug, and it's minor. No ink was lost, no copies disagreed, and nothing panicked. Below, A and B are two connections to a fresh server, and each command waits until both have the last one's change.

### Bug: an erase that removes no visible ink counts as a change
A sends `down ff0000 2 0 50 100 50` and `up` before each of these.

1. **It stops somebody's undo from rejoining a stroke.** A sends `erase 2 4 30 50`. B sends `erase 3 2 32 50`, inside the gap. A sends `undo`.
   - Right: stroke 1 is whole again, since README.md says that pieces rejoin if they're all unchanged. B's erase left every id, point and frame as it was. That's what happens if B sends `erase 3 2 31.999 50`.
   - Seen: B's erase makes revision 4, whose one line repeats stroke 1 exactly. A's undo adds `stroke 3 1 - ff0000 2 done 25 50 35 50 25 50 35 50`. The line looks whole but is three strokes, so `wipe 5 4 90 50` leaves the ink from 0 to 35.
2. **It's a step, so it empties what can be redone.** A sends `box 000000 1 0 0 20 20`, `undo`, `erase 4 4 -5 50` and `redo`.
   - Right: the box returns, since a step is "a command that changed the board", and every copy is exactly as it was.
   - Seen: the erase repeats stroke 1's line in revision 5, and `redo` gets `error nothing_to_redo`. The next `undo` changes nothing that a client can see.
3. **Erasing the same empty spot never settles.** A sends `erase SEEN 4 30 50` five times, each with the latest revision.
   - Right: only the first changes anything.
   - Seen: each of the others makes a revision, sends both pieces again with the same points, and gives the left one a new id.

It doesn't need round numbers. On 300 random strokes, B repeated A's erase after receiving it. That made a revision 224 times, 213 of them with no point changed, and all 224 kept A's undo from rejoining the stroke.

### For the owner to decide
Each was seen, and agrees with README.md and NOTES.md.
- **An erase that just grazes a stroke splits it with no gap.** After the stroke above, `erase 2 4 30 45` leaves 0 to 30 and 30 to 100. It looks whole, and a wipe takes only one part.
- **A late wipe leaves crumbs,** which are what `wipe` was meant to avoid. Ink drawn since SEEN stays, even once the pen is up, and so does ink that an undo has since joined on. This is the first open question in NOTES.md.
- **An undo can take back somebody else's move.** A resizes a box, B moves it by 100, A resizes it again and undoes. B's move is gone, and B's `undo` then puts the box at -100, where it has never been.
- **A refused undo blocks all the earlier ones.** A moves a box right, and B moves it to the board's left edge. A's `undo` gets `out_of_range` each time, and can't be skipped.
- **Large steps push out earlier ones without warning.** On a board of about a million points, after an erase that nicks every stroke and a wipe of them all, only the wipe can be undone.
- **Nothing limits all the connections' steps together.** Twelve that had each wiped a full board held the server at 375 MB, about 27 MB more for each. There's no sign-in, and the board is lost if memory runs out.
- **One erase can hold everyone up.** The worst path found here took 3.5 s on a full board.
- **A request and its reply coincide** once their boxes lie diagonally apart.

### What was tried
- About 14,000 random sessions of up to 150 commands on the built server, with one to three lagging users and a separate client, from thousandths of a unit to the board's edges. They checked each eraser's reach, arrows' ends, latecomers' copies, and the exact boards through chains of up to 30 undos and redos. Their only finding was the bug above.
- Eight clients racing 24,000 commands, and one pen with 900 watchers.
- Odd numbers, colors and spacing, the limits on lines and paths, a line cut off by a disconnect, 5,000 commands sent before a half-close, and a client that stalls in the middle of a line on a busy board.
- Full boards, erased, wiped, undone and redone. One run of 20,000 wipes, a stroke each, was undone in 0.24 s. Its wipes slowed from under 1 ms to about 12 ms as it grew.

## 2027-01-07, at cd51e04
No new bug. The code hasn't changed since the review above, so its bug is still open. This one looked at several users' undos together, long drags, slow links and long uptime. A and B are as above.

### For the owner to decide
Each was seen, and agrees with README.md and NOTES.md.
- **Somebody's undo can tear a group apart.** A sends `down ff0000 2 0 50 100 50`, `up`, `box 000000 1 0 0 20 20`, `select 3 -1 -1 101 101` and `group`. B sends `erase 4 4 30 50`. A's `pick 5 5 5` takes the box and both pieces. B sends `undo`, which rejoins them. A's `move 0 200` gets `ok` and moves only the box, though the stroke is still in its group.
- **An arrow can come back loose.** A sends `box 000000 1 0 0 20 20`, `arrow 1 000000 1 100 10 10 10`, `pick 2 60 10` and `delete`. B sends `pick 3 5 5` and `delete`. A undoes, and then B. The board looks as it did, but the head is free, and B's `move 0 100` leaves it behind.
- **One mistyped line makes a delete permanent.** B deletes A's box, and sends `move 0.0001 0`. A fourth decimal place is `bad_command`, as is an empty line, so B's connection is closed and its steps are lost. Nobody can return the box. A client that prints a float such as `0.30000000000000004` gets the same.
- **A box drawn around others hides them from arrows and clicks.** A draws boxes `10 10 30 30` and `60 10 80 30`, and then `0 0 100 100`. `arrow 3 000000 1 30 20 60 20` attaches to neither, and `pick` in a small box takes the large one. Nor does an arrow attach from a small box to the large one's side.
- **Rounding adds up over a live resize,** by up to half a thousandth for each command. A selects boxes `0 0 2000 10` and `2.5 20 3.5 21`. One `resize 0 0 -1500 0` leaves the small box 0.25 wide. Sent as `resize 0 0 -1 0` again and again, the drag squeezes it to 0.001 where 0.5 was due, and the 1,000th gets `too_small`. The worst edge seen was 0.9 units out, after 2,000 commands. Likewise, 9,000 short erases along one long, nearly level segment took its end 0.8 units off its line. Undo was exact.
- **Dragging a large selection uses up the history.** With 19,000 strokes selected, 18 `move`s were enough for another user's SEEN from before the drag to get `too_far_behind`.

### What was tried
- About 10,900 random sessions of two to four lagging users, with pens down, who erased, wiped, deleted, undid and redid in any order. Each unit of ink was followed: none was on the board twice, each undo returned exactly what its step removed, and each redo removed only what the undo returned.
- About 15,500 random sessions in which two or three users' steps of every kind were undone in the reverse of their common order, and then redone. Every board was exact, arrows included.
- Timeouts in real time: a line typed over 88 s, a pen and a watcher idle for 130 s, and a 24 MB change read for 140 s at 3 to 100 KB a second, once with half a command waiting. All kept their connections. A pen that stopped reading was dropped, and its stroke finished.
- 1,500,000 commands and 9,000 reconnections, over which memory stayed at about 69 MB.
- 40 latecomers at once to a board of 950,000 points. They took 6 s in all, and another user's replies at most 22 ms. The slowest erase found took 5 s, which is within what README.md gives.
- Good commands sent together with a bad or an overlong line, whose replies all arrived before the error. A restart on the same port, and a second server on a port in use.
