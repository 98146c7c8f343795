# Notes

## Open questions about the spec
- **Does a node's disk survive a crash?** The spec doesn't say. Here it does: a crash loses the node's memory, and nothing that it had saved. A node that loses its disk isn't simulated.
- **Is "the same winner from the timestamps" meant to hold for a clock that's far ahead?** Here it is, and no timestamp is refused as too far in the future. So a fast clock wins against edits that were made without seeing its own, but never against one that was made after seeing it.

## Rules that must always hold
1. Every grid that I'm shown is symmetric: turn it halfway around, and blocks land on blocks.
2. When my edit conflicts with someone else's, the one with the later timestamp wins, on every node, in whatever order and however often they arrive.
3. My edit sorts after every edit that I had already seen, whatever my clock says, and even after a restart. So it shows on my grid at once.
4. Once messages get through, everybody has the same grid.
5. An edit that a node has shown is never lost, not to a crash and not to the network. Only a later edit replaces it.

## Other rules
