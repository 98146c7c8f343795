#!/bin/sh
# Runs the built program on a long history, many nodes, a large grid and a bad network.
set -eu
. "$(dirname "$0")/helpers.sh"

converges() {
  expect_exit 0 "$PROGRAM" random "$@"
  expect_lines out 1 'all copies are identical'
}

converges --rows 21 --columns 21 --nodes 5 --edits 50000
converges --rows 21 --columns 21 --nodes 50 --edits 500
converges --rows 1000 --columns 1000 --edits 2000
converges --rows 1000 --columns 1000 --nodes 100 --edits 20
# The output ends with a row of 100 grids, with four spaces between them, and then a blank line.
[ "$(tail -n 2 out | wc -c)" -eq $((100 * 1999 + 99 * 4 + 2)) ] \
  || fail "the largest run didn't show every grid"
converges --loss 99 --repeat 100 --nodes 8 --edits 500
converges --delay 1h --skew 10000y --crashes 50 --splits 50 --edits 2000

# The last entry of the largest grid is clued, on the most nodes.
expect_exit 0 "$PROGRAM" play - <<END
grid 1000 1000
nodes $(seq -s ' ' 100)
type 1 1000 999 OX
block 1 1000 998
clue 1 2000 across Steer
settle
entries 100
END
expect_lines out 1 '^2000 across at 1000,999 OX: Steer$'

# A clue for the longest word outlasts a renumbering.
word=$(word_of 1000)
expect_exit 0 "$PROGRAM" play - <<END
grid 1000 1000
nodes ann bob
type ann 1000 1 $word
clue ann 1999 across Scream
block bob 100 100
settle
entries bob
END
expect_lines out 1 "^2003 across at 1000,1 $word: Scream\$"

# The largest grid is previewed, on the last of the most nodes.
expect_exit 0 "$PROGRAM" play - <<END
grid 1000 1000
nodes $(seq -s ' ' 100)
type 1 1 1 OX
settle
preview 100
END
expect_lines out 1 '^Black: 999996 of 1000000.$'
expect_lines out 1000 '^[#OX. ]\{1999\}$'
