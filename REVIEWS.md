# Reviews

## 2027-01-06, at a48f94b
**No bug found.** There was no wrong answer, lost edit or panic. The worst findings are three costs,
which are listed for the owner, since each comes from a design that README.md describes.

### Tried, on the built program
- The 22 given cases.
- 3,000 made-up scripts on 1 to 4 nodes, with letters, blocks, 16,000 clues, removals, ties, wrong
  clocks, loss, repeats, splits and crashes. In the end, every node's entries, clues and preview
  matched a separate model that was given the traced stamps. Every preview on the way was symmetric,
  and taking the previews out changed nothing else.
- Odd text: a byte-order mark, CR LF, a lone CR, `#` in clues and words, control characters, direction
  marks, joined emoji, wide names, and a node named `clue`.
- Edges: huge and signed numbers, times from 1 ns to past 18,000 years, a delay that drops from a year
  to nothing, and the ends of `random`'s options.
- A script that's cut short, one behind a link, a folder, the program piped into itself, a closed pipe.
- Size: a full 1000 by 1000 grid settles on three nodes in 14 seconds and 1.4 GB.

### For the owner to decide
1. **Should a burst of typing on many nodes fit in less memory?** Take `grid 50 50` and 100 nodes, have
   one node `type` all 50 rows with no `wait`, and `settle`. That takes 4.5 GB, or 165 MB with `wait 1s`
   after each row. I stopped the same script for `grid 100 100` as it neared 14 GB. It's well within the
   limits, but a 16 GB machine is unlikely to finish it. A 21 by 21 grid takes 635 MB.
2. **Should cluing a giant puzzle be quicker?** README.md gives the cost of one `clue`, but it adds up.
   On one node, fill a grid, block every fourth row and column, and clue every entry. That takes 1 second
   at 99 by 99 (3,750 clues), 16 at 199 by 199, and 90 at 299 by 299 (33,750 clues). At that rate, 999 by
   999 would take about three hours.
3. **Should faults be cheaper to simulate on a large run?** `random --rows 1000 --columns 1000 --edits
   100000` takes 5.5 minutes, or 1.3 seconds with `--crashes 0`. Twice the edits take over four times as
   long. `random --nodes 100 --loss 99` takes 141 seconds for its 100 edits. Both end correctly.
4. **Should a preview blacken a gap that's opposite a letter?** This is the open question in NOTES.md.
   Leave out SEEDS from the ticket's lattice, and its last row previews as `S . E . S`, with `Black: 4
   of 25`. The ticket alone would give `S # E # S` and 6, which SPEC.md's symmetry rules out.
5. **Should `type` refuse a line that may have lost its word?** As NOTES.md says, `type ann 1 1 down`
   types DOWN across. So forgetting the word turns CRANE into DOWNE, with no warning.

A fast clock's lasting effect, and the cost of a long `wait` with a node down (9 seconds for a day),
are as README.md says, and the owner has already decided both.

## 2027-01-06, a second look, at 2cc3769
**One bug, of speed, on giant grids only.** There was no wrong answer, lost edit or panic.

### Bug: settling often on a large grid takes minutes where seconds would do
This fills the largest grid on three nodes, with no faults, and settles after each row:

    word=$(printf '%01000d' 0 | tr 0 A)
    { echo 'grid 1000 1000'; echo 'nodes ann bob cy'
      for row in $(seq 1000); do echo "type ann $row 1 $word"; echo settle; done
      echo settle; echo show; } | tmp/main play -

- **The right answer** is to finish in seconds. With `wait 1s` in place of the loop's `settle`, it
  takes 4 seconds, for the same 1,000,000 edits, 4,004,000 messages and final grids. The size is within
  the limits, and README.md's costs don't include this one.
- **The program** took 286 seconds.
- It needs no edits: 20 `settle` lines on an empty 1000 by 1000 grid with 100 nodes take 18 seconds.
  There, typing CAT on 100 rows takes 202 seconds with `settle` after each, and 3 with `wait 1s`.
- Ordinary puzzles don't suffer. The script above takes 5 seconds at 300 by 300, and 4 ms at 21 by 21.

### Tried, on the built program
- The last review's model was given the stamps, and checked the end. Mine worked out the whole output
  by itself: stamps, messages, retries, counts, and each `show` and `entries` on the way. All 4,000
  scripts matched, on 1 to 6 nodes with clues, crashes, splits and wrong clocks. To be predictable, they
  had no delay, and loss and repeats of 0 or 100%.
- The tickets' promise that old runs print the same: 600 traced `random` runs matched the builds from
  before each of the last three tickets, and matched their own scripts when replayed.
- Nodes caught up within three times the delay plus 100 ms in all of 1,500 faulty runs. Measured loss
  and repeats were within 0.1 of the percentage asked for.
- Every Unicode character in a clue. Besides what NOTES.md lists, U+2028, U+2029, the direction
  overrides, embeddings and isolates, and the private U+10FE80 to U+10FEFF print as `�`.
- 6,000 garbled copies of the examples: each ran, or gave one message with a line number and exit code 1.
- Closed input and output, a full disk, a pipe as the file, and a file name that isn't UTF-8.
- Each under 5 seconds: 500,000 edits to one square, a 1 MB clue on 100 nodes, 99,999 clues set aside,
  10,000 changes of delay with messages on their way, and 100,000 small edits after a large burst.

### For the owner to decide
The five questions above are still open. These two follow the rules as written, but could hurt a user.

6. **Should a lone carriage return be refused?** NOTES.md makes it white space, though many editors show
   it as a new line. So `clue ann 1 across Pet<CR>block ann 1 1` gives the clue `Pet block ann 1 1`, and
   `# hi<CR>type ann 1 1 CAT` types nothing. Both exit with 0.
7. **Should an `unclue` that matches no clue say so?** With CAT clued, `unclue ann 1 1 COT across` exits
   with 0 and leaves the clue. Its ticket has it accepted, so a misspelled word gets no warning.
