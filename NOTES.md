# Notes

## Open questions about the spec
- **Does a node's disk survive a crash?** The spec doesn't say. Here it does: a crash loses the node's memory, and nothing that it had saved. A node that loses its disk isn't simulated.
- **Should an edit from a clock that's far ahead be refused?** Here it never is, since copies have to agree however much the clocks disagree. So a fast clock wins against edits that were made without seeing its own, but never against one that was made after seeing it.

## Rules that must always hold
1. Every grid that I'm shown is symmetric: turn it halfway around, and blocks land on blocks.
2. When my edit conflicts with someone else's, the one with the later timestamp wins, on every node, in whatever order and however often they arrive.
3. My edit sorts after every edit that I had already seen, whatever my clock says, and even after a restart. So it shows on my grid at once.
4. Once messages get through, everybody has the same grid.
5. An edit that a node has shown is never lost, not to a crash and not to the network. Only a later edit replaces it.
6. My edit has a timestamp that no other edit has. Its time is what my clock says, unless I've already seen an edit with a later time.

## Other rules
- If two stamps have the same time and counter, the node that's listed later wins.
- A node that's up accepts any edit, even one that changes nothing that it shows. So typing on a block clears it and its opposite, and clearing a white square beats an earlier block that hasn't arrived yet.
- Erasing never places or clears a block. On a block, it removes the covered letter.
- A grid may be any rectangle, and starts empty. Lower-case letters are typed as capitals.
- A control character in a node's name is printed as `�`, above the grids and in a trace.
- A node that's down shows no grid. It's a mistake in a script to edit on it, to crash it again, to restart a node that's up, or to `settle` while the loss is 100%. The run stops at that line. Other mistakes in how a line is written are reported before anything is played.
- Messages are still lost, delayed and repeated during `settle`. So `random --loss 100` turns the loss off before it settles.
- A `settle` never waits forever for nodes that won't go quiet. That would be a bug in the program, so the run stops with a panic (exit code 101).
- A message's fate is decided when it's due to arrive, and each copy of a repeated one has its own. A new `split` replaces the last one.
- A node offers its unconfirmed edits again within twice the current `delay`, plus 100 ms. That's also when it passes on other nodes' edits. A shorter `delay` brings the next offer forward, but not a message that's already on its way. A long `wait` while a node can't be reached simulates every one of those offers.
- A run stops with exit code 1 if a clock would be more than about 18,000 years from the start. Only memory limits the size of the grid and the number of nodes.
