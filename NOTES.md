# Notes

## Open questions about the spec
None.

## Rules that must always hold
1. Every grid that I'm shown, even a preview, is symmetric: turn it halfway around, and blocks land on blocks.
2. When my edit conflicts with someone else's, the one with the later timestamp wins, on every node, in whatever order and however often they arrive.
3. My edit sorts after every edit that I had already seen, whatever my clock says, and even after a restart. So it shows on my grid at once.
4. Once messages get through, everybody has the same grid, and lists the same entries and clues, including those set aside.
5. An edit that a node has shown is never lost, not to a crash and not to the network. Only a later edit replaces it.
6. My edit has a timestamp that no other edit has. Its time is what my clock says, unless I've already seen an edit with a later time.
7. No part of a line in my script is ignored, except white space and a comment whose `#` begins the line or follows white space.
8. A grid with more than 1000 rows or 1000 columns, or more than 100 nodes, is refused before anything is played or printed. One within those limits is never refused for its size.
9. A clue only ever shows beside the word that it was written for, in the place and direction that it was written for, however the grid is changed or renumbered.
10. A clue that a node has listed is never lost to a crash, the network or a change in the grid. It's listed exactly once, shown or set aside, until a later `clue` or `unclue` replaces it.
11. A `clue` or an `unclue` never changes a letter or a block.
12. A preview shows every letter that the node shows, in its place, and no other letter.
13. A preview changes nothing: all else that a run prints is the same with it as without it.
14. Nothing that follows a carriage return on its line is ever played, or skipped as a comment. Unless it's all white space, the script is refused.
15. `settle` says that all copies are identical only when their squares and clues are.
16. A `clue` goes to the entry that `entries` would list with that number and direction, on that node at that moment.

## Other rules
- A node's disk survives a crash, which loses only its memory. Losing a disk isn't simulated.
- No edit is refused or held back because its clock is far ahead, since copies have to agree however much the clocks disagree.
- Retries don't slow down while a node can't be reached. Catching up at once matters more than how quickly a long `wait` is simulated.
- If two stamps have the same time and counter, the node that's listed later wins.
- A node that's up accepts any edit, even one that changes nothing that it shows. So typing on a block clears it and its opposite, and clearing a white square beats an earlier block that hasn't arrived yet.
- Erasing never places or clears a block. On a block, it removes the covered letter.
- A grid may be any rectangle, and starts empty. Lower-case letters are typed as capitals.
- White space in a script is a space, a tab, a form feed or a carriage return. So a no-break space is a mistake directly before a comment's `#`, or after a carriage return.
- A control character in a node's name or in a clue is printed as `�`. The invisible direction marks U+200E, U+200F and U+061C aren't printed.
- A direction is written in lower case. A `type` line that has one in place of its letters is told to use capitals even if that word wouldn't fit, but a wrong node or square is reported first.
- A `clue` line has no comment, so a `#` before its TEXT is a mistake. `unclue`, `entries` and `preview` lines may have one.
- A clue's NUMBER may have a `+` or leading zeros, as a row may. However large it is, it isn't badly written: the run stops at that line, for want of such an entry.
- An `unclue` that matches no clue is accepted silently, since that clue may be on its way.
- An `unclue` whose WORD runs off the grid is a mistake. One whose WORD is a single letter is accepted, though no clue can have that word.
- A preview draws a square as `#` if neither it nor its opposite shows a letter. An erased or covered letter doesn't count. Its last line counts every `#`, real blocks included, and then all squares, with no commas.
- A node that's down shows no grid. It's a mistake in a script to edit on it, to list or preview it, to crash it again, to restart a node that's up, or to `settle` while the loss is 100%. The run stops at that line. Other mistakes in how a line is written are reported before anything is played.
- Messages are still lost, delayed and repeated during `settle`. So `random --loss 100` turns the loss off before it settles.
- A `settle` never waits forever for nodes that won't go quiet. That would be a bug in the program, so the run stops with a panic (exit code 101).
- A message's fate is decided when it's due to arrive, and each copy of a repeated one has its own delay and fate. A new `split` replaces the last one.
- A node offers its unconfirmed edits again within twice the current `delay`, plus 100 ms. That's also when it passes on other nodes' edits. A shorter `delay` brings the next offer forward, but not a message that's already on its way.
- A run stops with exit code 1 if a clock would be more than about 18,000 years from the start.
