# Ann and Bob go from an empty grid to a small, fully clued puzzle.
grid 3 3
nodes ann bob
loss 20%

type ann 1 1 CAB
clue ann 1 across Taxi
type bob 2 1 ORE
type bob 3 1 WED
clue bob 4 across Miner's find
clue bob 5 across Tie the knot
settle

# While they're cut off, Ann clues BED, and Bob makes it BET.
split ann
clue ann 1 down Jersey, for one
clue ann 2 down "We ___ #1!"
clue ann 3 down Place to sleep
type bob 1 3 BET down
clue bob 3 down Wager
settle

# The clues for BED and WED are set aside, and WET has none.
entries ann

clue ann 5 across Soaked
unclue ann 1 3 BED down
unclue bob 3 1 WED across
settle
show
entries bob
