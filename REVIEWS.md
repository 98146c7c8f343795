# Reviews

## 2027-01-06, at a48f94b
**No bug found.** There was no wrong answer, lost edit or panic. The worst findings are three costs,
which are listed for the owner, since each comes from a design that README.md describes.

### Tried, on the built program
- The 22 given cases.
- 3,000 made-up scripts on 1 to 4 nodes, with letters, blocks, 16,000 clues, removals, ties, wrong
  clocks, loss, repeats, splits and crashes. In the end, every node's entries, clues and preview
  matched a separate model that was given the traced stamps. Every preview on the way was symmetric,
  and taking the previews out changed nothing else.
- Odd text: a byte-order mark, CR LF, a lone CR, `#` in clues and words, control characters, direction
  marks, joined emoji, wide names, and a node named `clue`.
- Edges: huge and signed numbers, times from 1 ns to past 18,000 years, a delay that drops from a year
  to nothing, and the ends of `random`'s options.
- A script that's cut short, one behind a link, a folder, the program piped into itself, a closed pipe.
- Size: a full 1000 by 1000 grid settles on three nodes in 14 seconds and 1.4 GB.

### For the owner to decide
1. **Should a burst of typing on many nodes fit in less memory?** Take `grid 50 50` and 100 nodes, have
   one node `type` all 50 rows with no `wait`, and `settle`. That takes 4.5 GB, or 165 MB with `wait 1s`
   after each row. I stopped the same script for `grid 100 100` as it neared 14 GB. It's well within the
   limits, but a 16 GB machine is unlikely to finish it. A 21 by 21 grid takes 635 MB.
2. **Should cluing a giant puzzle be quicker?** README.md gives the cost of one `clue`, but it adds up.
   On one node, fill a grid, block every fourth row and column, and clue every entry. That takes 1 second
   at 99 by 99 (3,750 clues), 16 at 199 by 199, and 90 at 299 by 299 (33,750 clues). At that rate, 999 by
   999 would take about three hours.
3. **Should faults be cheaper to simulate on a large run?** `random --rows 1000 --columns 1000 --edits
   100000` takes 5.5 minutes, or 1.3 seconds with `--crashes 0`. Twice the edits take over four times as
   long. `random --nodes 100 --loss 99` takes 141 seconds for its 100 edits. Both end correctly.
4. **Should a preview blacken a gap that's opposite a letter?** This is the open question in NOTES.md.
   Leave out SEEDS from the ticket's lattice, and its last row previews as `S . E . S`, with `Black: 4
   of 25`. The ticket alone would give `S # E # S` and 6, which SPEC.md's symmetry rules out.
5. **Should `type` refuse a line that may have lost its word?** As NOTES.md says, `type ann 1 1 down`
   types DOWN across. So forgetting the word turns CRANE into DOWNE, with no warning.

A fast clock's lasting effect, and the cost of a long `wait` with a node down (9 seconds for a day),
are as README.md says, and the owner has already decided both.
