# Notes

## Open questions
SPEC.md is a short brief, so these were decided here. Each is the owner's to overrule.
- **Should the board survive a restart?** The spec doesn't ask for that, so it's kept in memory only.
- **Who may draw?** The spec has no accounts and no rooms. A server has one board, and anyone who can connect may change all of it.
- **What is an arrow's "nearest edge" nearest to?** It's taken as the point of the box's outline that's nearest to the arrow's other end.
- **What does an eraser do to ink that someone has moved meanwhile?** It removes the ink that it covered on its user's screen, wherever that ink is now.

## Rules that must always hold
1. My eraser never removes ink that I hadn't yet received.
2. My gesture touches what I saw under it, and nothing that has arrived there since.
3. An attached arrow always ends on its box.
4. Deleting a box leaves the ends of its arrows where they were.
5. We all see the same board, stacked in the same order, however late we joined and whoever is still drawing.
6. A command that's refused changes nothing.
