# Notes

## Open questions about the spec
None.

## Rules that must always hold
1. Every grid that I'm shown, even a preview, is symmetric: turn it halfway around, and blocks land on blocks.
2. When my edit conflicts with someone else's, the one with the later timestamp wins, on every node, in whatever order and however often they arrive.
3. My edit has a timestamp that no other edit has. It sorts after every edit that I had already seen, whatever my clock says and even after a restart, so it shows on my grid at once. Its time is what my clock says, unless I've already seen an edit with a later time.
4. Once messages get through, everybody has the same grid, and lists the same entries and clues, including those set aside. `settle` says that all copies are identical only when that's so.
5. An edit that a node has shown or listed is never lost, not to a crash and not to the network. Only a later edit replaces it. A clue outlasts any change in the grid too: it's listed exactly once, shown or set aside, until a later `clue` or `unclue` replaces it.
6. A `clue` goes to the entry that `entries` would list with that number and direction, on that node at that moment. It only ever shows beside that word, in that place and direction, however the grid is changed or renumbered.
7. A `clue` or an `unclue` never changes a letter or a block.
8. A preview shows every letter that the node shows, in its place, and no other letter. All else that a run prints is the same with it as without it.
9. No part of a line in my script is ignored, except white space and a comment whose `#` begins the line or follows white space. If anything but white space follows a carriage return on its line, even in a comment, the script is refused.
10. A grid with more than 1000 rows or 1000 columns, or more than 100 nodes, is refused before anything is played or printed. One within those limits is never refused for its size.

## Other rules
### Edits
- A grid may be any rectangle, and starts empty. Lower-case letters are typed as capitals.
- If two stamps have the same time and counter, the node that's listed later wins.
- A node that's up accepts any edit, even one that changes nothing that it shows. So clearing a white square beats an earlier block that hasn't arrived yet, and an `unclue` that matches no clue is accepted silently.
- Erasing never places or clears a block. On a block, it removes the covered letter.

### Mistakes in a script
- It's a mistake to edit on a node that's down, to list or preview it, to crash it again, to restart a node that's up, or to `settle` while the loss is 100%. The run stops at that line. Mistakes in how a line is written are reported before anything is played.
- A run stops with exit code 1 if a clock would be more than about 18,000 years from the start.
- White space in a script is a space, a tab, a form feed or a carriage return. So a no-break space is a mistake directly before a comment's `#`, or after a carriage return.
- A direction is written in lower case. A `type` line that has one in place of its letters is told to use capitals even if that word wouldn't fit, but a wrong node or square is reported first.
- In a `clue` line, a `#` before its TEXT is a mistake.
- A clue's NUMBER may have a `+` or leading zeros, as a row may. However large it is, it isn't badly written: the run stops at that line, for want of such an entry.
- An `unclue` whose WORD runs off the grid is a mistake. One whose WORD is a single letter is accepted, though no clue can have that word.

### What's printed
- A node that's down shows no grid.
- A control character in a node's name or in a clue is printed as `�`. The invisible direction marks U+200E, U+200F and U+061C aren't printed.
- In a preview, an erased or covered letter counts as no letter. The last line counts every `#`, real blocks included, and then all squares, with no commas.

### The network
- Losing a disk isn't simulated.
- Messages are still lost, delayed and repeated during `settle`. So `random --loss 100` turns the loss off before it settles.
- A message's fate is decided when it's due to arrive, and each copy of a repeated one has its own delay and fate. A new `split` replaces the last one.
- A node offers its unconfirmed edits again within twice the current `delay`, plus 100 ms. That's also when it passes on other nodes' edits. A shorter `delay` brings the next offer forward, but not a message that's already on its way.
