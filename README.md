# Shared crossword grid sync

This program shows how several people can build one crossword together over a network that can't be
trusted. Each person works on a *node*, which is a computer with its own copy of the grid. They type
letters, write clues, and place or clear *blocks*, which are the black squares.

Like a printed crossword, every grid is *symmetric*: turn it halfway around, and blocks land on
blocks. So each square has an *opposite*, the one that it lands on, and blocking either blocks both.
When two edits conflict, every node picks the one with the later timestamp, and once messages get
through, all copies become identical.

The program has the rules that the nodes follow, and a command that runs them on a simulated network.
There, messages are lost, delayed and repeated, nodes crash, and clocks disagree.

## A first run
You describe a run in a script. In this one, examples/opposite.txt, a letter meets the opposite block:

    grid 3 3
    nodes ann bob
    split ann          # Ann and Bob can't reach each other.
    type ann 1 1 CAT   # Ann types along the top row.
    wait 1s
    block bob 3 1      # Bob blocks the square that's opposite her T.
    show
    settle             # The network heals, and the nodes catch up.
    show

Build the program and play the script, from the top of this project:

    stet build -o tmp/crossword
    tmp/crossword play examples/opposite.txt

The run prints this, with `#` for a block and `.` for an empty square:

    At 1s:
    ann      bob
    C A T    . . #
    . . .    . . .
    . . .    # . .

    Settled at 1.2s, and all copies are identical.
    So far: 4 edits, 0 crashes, 11 messages sent, 0 repeated, 7 dropped.

    At 1.2s:
    ann      bob
    C A #    C A #
    . . .    . . .
    # . .    # . .

At first the two copies differ, though each is symmetric. Bob's block is later than Ann's T, so in the
end it covers the T on both nodes. The T would return if someone cleared the block.

Here are some more runs to try:

    tmp/crossword play examples/conflict.txt       # a conflict, with lost messages and a crash
    tmp/crossword play examples/clues.txt          # two people, from an empty grid to a clued puzzle
    tmp/crossword random --nodes 5 --loss 50       # made-up edits and faults; --help has the settings
    tmp/crossword random --edits 5 --trace         # with every edit, message and crash
    tmp/crossword random --seed 7 --script | tmp/crossword play -

The same script or seed always gives the same run. The exit code is 1 for a mistake in a script, 2
for a wrong option or a file that can't be read, and 3 if output was lost (141 if its pipe was closed).
A panic, which means a bug in the program, exits with 101.

A grid has at most 1000 rows and 1000 columns, and there are at most 100 nodes. More is a mistake in
a script, and a wrong option for `random`. A script's length and `--edits` have no limit.

## Scripts
A script has a command on each line. It begins with `grid ROWS COLUMNS` and `nodes NAME...`. Rows
and columns count from 1. Time passes only in `wait` and `settle`.

A `#` at the start of a line or after white space starts a comment, which may have more of them. If
a line's first `#` directly follows anything else, as in `CAT#DOG`, the line is a mistake. But a
`clue` line has no comment: its TEXT is all the rest, with each run of white space made one space.

Only a line feed ends a line, and CR LF is fine. A carriage return that's followed on its line by
anything but white space is a mistake, even in a comment or a clue.

| Command | What it does |
|-|-|
| `type NODE ROW COLUMN LETTERS [across\|down]` | Types letters from A to Z, going across unless it says `down` |
| `erase NODE ROW COLUMN` | Removes a letter |
| `block NODE ROW COLUMN`, `clear NODE ROW COLUMN` | Places or clears a block, and its opposite |
| `clue NODE NUMBER across\|down TEXT` | Clues the entry that has that number on that node now. It has to be filled in |
| `unclue NODE ROW COLUMN WORD across\|down` | Removes that word's clue, whether it's shown, set aside or still on its way |
| `crash NODE`, `restart NODE` | The node loses its memory, and starts again from its disk |
| `clock NODE OFFSET` | Sets its clock that far from the true time, as in `-2h` or `30y` |
| `split NODE...`, `heal` | Cuts these nodes off from the rest, or ends the split |
| `loss PERCENT`, `repeat PERCENT` | How many messages are lost, and how many arrive twice (at first none) |
| `delay TIME` | The longest that a message takes (at first `50ms`) |
| `seed NUMBER` | Seeds the network's random choices |
| `wait TIME` | Lets time pass |
| `settle` | Heals, restarts what's down, and waits until the nodes have nothing more to say |
| `show` | Prints every node's grid, with `#` for a block and `.` for an empty square |
| `entries NODE` | Prints that node's numbered entries and their clues, and then the clues that are set aside |
| `preview NODE` | Prints that node's grid with its unused squares black, and counts the `#`. It changes nothing |

A `type` line whose LETTERS are just `across` or `down`, in lower case, with no direction after them,
is a mistake, since its word may have been forgotten. `DOWN`, `Down` and `down across` all type DOWN.

## Entries and clues
An entry is a run of two or more white squares, across or down, with a block or an edge at each end.
The squares that begin entries are numbered from 1 in reading order.

A clue belongs to its first square, its direction and its word, never to its number. It shows while
the entry there is exactly that word. Otherwise it's *set aside*, and it returns when that entry does.
[examples/clues.txt](examples/clues.txt) takes two people through all of this.

A `clue` command goes by the numbers that its node has at that moment. A partner's block can renumber
the grid between your reading a list and cluing from it, and then the clue goes to whichever entry has
that number now, or is refused. If time has passed since you read the list, run `entries` again.

## Previews
A preview shows how a lattice would look in print, without blocking its gaps. Like every grid, it's
symmetric, so an empty square that's opposite a letter stays a `.`, and isn't counted as black. `CAT`
at the start of a 1 by 5 grid previews as `C A T . .`, and in the middle as `# C A T #`.

## How it works
- **Order** (src/stamps.stet, src/edits.stet). Each edit is stamped by a hybrid logical clock: a
  time, a counter and its author. No edit is refused for a clock that's far ahead, so its time spreads
  to every node and stays after the clock is put right, and until the true time gets there, two edits
  can beat one that's made an hour later without seeing them.
- **Merging** (src/grid.stet). A square and its opposite share one record of whether they're blocks,
  which the latest `block`, `clear` or `type` on either of them decides. So a later letter removes
  both blocks, and a later block covers both letters. **A covered letter returns** when its block goes.
  Each square, direction and word has a record too, which the latest `clue` or `unclue` decides.
- **Listing** (src/entries.stet). A node numbers its grid as far as a `clue` needs, and remembers that
  until a block comes or goes, or it restarts.
- **Sharing** (src/node.stet). A node saves each edit that's news to it, and offers it to every peer
  until that peer sends a receipt or a later edit replaces it. After a restart, it rebuilds its grid
  and its clock from its journal, and offers the whole grid. Nodes that agree send nothing.
  Retries don't slow down while a node can't be reached, so that it catches up as soon as it can.
- **Faults.** src/cluster.stet has everything that can happen to nodes and messages, and
  src/simulation.stet chooses what happens when.
- **The command.** src/script.stet reads a script, or src/generator.stet makes one up. src/player.stet
  plays it, src/wording.stet puts the run into words, and src/display.stet lays out the grids for `show`.

The tests are the .tests files in src/, and the scripts in test/, which run the built program. To check
a change, run `stet prove --thorough` and then `stet test --thorough --scripts`.

## What large runs cost
An ordinary puzzle takes no noticeable time. These are rough figures for much larger runs.
- **Many edits.** On the default 7 by 7 grid, a `random` run of 300,000 edits on five nodes takes under
  10 seconds.
- **A large grid.** Filling a 1000 by 1000 grid on three nodes, with a `settle` after each row, takes a
  few seconds. A `settle` compares no squares or clues, so its check takes no longer on a large grid.
- **Many clues.** Giving a 999 by 999 puzzle its 375,000 clues takes a few seconds too. But after a block
  comes or goes, or a restart, the next `clue` counts from the top again. That takes about 50 ms to
  reach the bottom of a full 1000 by 1000 grid.
- **Crashes on a large grid.** Each restart offers the whole grid, so on a 1000 by 1000 grid, a `random`
  run of 100,000 edits on three nodes takes over 5 minutes.
- **Many nodes.** Traffic grows with the square of the number of nodes, and so can memory. Filling a 50
  by 50 grid on 100 nodes, with no `wait`, takes 4.5 GB.
- **A long wait for a node that can't be reached.** Every retry is simulated. That takes about 10
  seconds for each day, with one of three nodes down and a full 15 by 15 grid to offer it.

## What's proved
These hold for any number of nodes, any size of grid, any clock readings, and any run of lost,
repeated and reordered messages, crashes and restarts. A node *has* an edit once it has merged that
edit, or later ones that replace it. Copies are *identical* if their squares and their clues are.

**Symmetry**
- In every grid that a node shows, blocks land on blocks when it's turned halfway around.
- That's also true of the rows of text that `show` lays out (src/display.stet). They have each square
  of each node that's up, in its place, and otherwise only spaces.

**Who wins**
- A grid depends only on which edits it has merged. A square is black exactly if a block on it or
  its opposite is later than every letter typed and block cleared on either. Any other square shows
  its latest letter, unless that was erased.
- No two edits have the same stamp, so the stamps alone say which of two edits is later.
- A new edit sorts after every edit that its node has, including those from before a restart. It
  shows on that node at once.
- A new edit's stamp has the time on its node's clock, or the latest time among the edits that the
  node has, whichever is later. So a stamp's time is always one that some clock has shown.
- A node never forgets an edit, unless a later one replaces it, and a restart doesn't change its grid.
  It does forget its receipts, and so has its whole grid to offer again.

**Clues** (src/entries.stet, src/proofs/)
- For each square, direction and word, the latest `clue` or `unclue` that a node has decides its clue.
  No other edit changes that clue, and a `clue` or an `unclue` changes no letter or block.
- A node never loses a clue, until it has a later `clue` or `unclue` for the same square, direction
  and word.
- A node's list has each entry of its grid once, and nothing else as an entry. Each has its number in
  reading order, and the clue for just that square, direction and word, if there is one.
- The clues that are set aside are exactly the rest. So each clue is listed once, shown or set aside.
- A `clue` that's accepted goes to the entry that its node's list has with that number and direction
  at that moment (src/simulation.stet). The numbers that a node remembers are never out of date.

**Previews** (src/grid.stet)
- A preview's rows have every letter that the node shows, in its place, and no other letter. Every
  other square is a `#`, or a `.` if a letter is opposite it. There's one space between squares.
- Every real block is a `#`, and each `#` lands on a `#` when the rows are turned halfway around.

**Catching up** (src/proofs/catching_up.stet). An *exchange* is the offer that a node sends a peer
when its timer fires, and the receipt for it.
- If that offer arrives, however late and whatever happens meanwhile, the peer has every edit that
  the node had when it sent it. If the node has nothing to offer, the peer has them already.
- Once every node has every edit, one exchange that gets through ends the node's offers to that
  peer. Only a new edit or a restart can undo that.
- So from any state with all nodes up, a round of one exchange from each node to each other makes
  all copies identical, and after a second round no node has anything left to offer.
- Whenever all nodes are up and none has anything left to offer, each has every edit that was ever
  made and no others, so all copies are identical.
- So `settle` says that all copies are identical only when they are (`confirm_agreement` in
  src/player.stet). Each time, it checks that every node is up and has nothing left to offer, and this
  proof makes sure of the rest.

**Reading a script** (src/script.stet)
- Where a line's comment is removed, it starts only at a `#` that begins the line or follows white
  space. If that line's first `#` follows anything else, the line is refused.
- A script is refused if any of its lines has a carriage return with anything but white space after it.
- Reading a script never gives a run of more than 1000 rows, 1000 columns or 100 nodes.

### Where the proofs stop
- They cover a node's rules, and the rows and lists that are made from its grid. They don't follow a
  line of a script all the way to what's printed.
- In a round, the exchanges come one after another, with no edits or crashes among them. The
  simulation's exchanges overlap, so the rule on rounds doesn't cover them, though the others do.
- The proofs don't say that a timer ever fires, or that a message ever gets through.
- They take it that a crash never cuts a save short, that a disk keeps all that was saved, and that no
  message is altered or forged.
- They say nothing of a step that panics or runs out of memory.

## What's checked at run time
- A `settle` panics if the nodes aren't quiet after 100 times as many retries as its loss should need.
- After a `settle`, the run panics unless every node is up and quiet.

## What's only tested
These are tested, and not proved. Some of the tests compare random runs with a plain model
(src/model.tests) after every event.

**Reading a script**
- The rule on comments is applied to every line but a `clue`, and every word before a comment is used.
- A carriage return with only white space after it changes nothing.
- A script that's beyond the limits is refused and not cut down, and one that's within them is accepted.
  `random` checks its options against the same limits.
- The rest of a script is read as this page says, and each mistake gets the right message.

**Playing a script**
- Each line makes the right edit, or prints the right node's grid.
- A `clue` for a listed entry is accepted exactly if that entry has no empty square.
- A preview changes nothing else that a run prints.
- A list is in the right order. The headings, the counts, the wording of a list, traces, exit codes and
  the printing itself are right too.
- `random` makes up a script with the edits and faults that were asked for.

**The simulation**
- It keeps a timer set for each node that has something to offer, and carries messages until the nodes
  are quiet.
- Simulated time moves on, which the limit on a `settle`'s retries counts on.
- Nodes catch up within three times the delay plus 100 ms, once all are up and nothing is lost or cut off.
- It loses, delays and repeats messages, splits the network and sets clocks as it's told to.

**Speed**
- test/speed.sh sets time limits on filling the largest grid and on cluing a 999 by 999 puzzle. The
  other costs above were measured by hand.
