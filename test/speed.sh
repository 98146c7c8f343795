#!/bin/sh
# Runs the built program on long scripts for the largest grids. Each has many times as long as it
# needs, and far less than it would take if every line looked at every square.
set -eu
. "$(dirname "$0")/helpers.sh"

# play_within SECONDS NAME
# Saves standard input as a script, and plays it. A run that takes too long exits with 124.
play_within() {
  cat > "$2.txt"
  expect_exit 0 timeout "$1" "$PROGRAM" play "$2.txt"
}

word=$(word_of 1000)
{
  echo 'grid 1000 1000'
  echo 'nodes ann bob cy'
  for row in $(seq 1000); do echo "type ann $row 1 $word"; echo settle; done
} | play_within 60 'settling after each row'
expect_lines out 1000 'all copies are identical'
expect_lines out 1 '^So far: 1,000,000 edits, 0 crashes, 4,004,000 messages sent'

{
  echo 'grid 1000 1000'
  echo "nodes $(seq -s ' ' -f 'n%g' 100)"
  for _ in $(seq 20); do echo settle; done
} | play_within 5 'settling an empty grid'
expect_lines out 20 '^Settled at 0s, and all copies are identical.$'
expect_lines out 20 '^So far: 0 edits, 0 crashes, 0 messages sent, 0 repeated, 0 dropped.$'

# No command that names a square or less costs more on a full grid, or as clue records pile up.
{
  echo 'grid 1000 1000'
  echo 'nodes ann bob'
  for row in $(seq 1000); do echo "type ann $row 1 $word"; echo 'wait 1s'; done
  for row in $(seq 1000); do
    for column in $(seq 20); do
      at="$row $column"
      printf '%s\n' "seed $row" 'loss 20' 'repeat 20' "delay ${column}ms" "clock bob ${row}s" \
        'split ann' "block ann $at" "type bob $at B" "erase bob $at" "clear ann $at" \
        "unclue bob $at AA across" heal 'wait 10ms' settle
    done
  done
} | play_within 60 'small commands on a full grid'
expect_lines out 20000 'all copies are identical'

# Every fourth row and column is blocked, which leaves 250 bands of 250 boxes, each 3 by 3. Each
# entry's clue says where it should end up.
awk -v word="$(word_of 999)" 'BEGIN {
  print "grid 999 999\nnodes ann"
  for (row = 1; row <= 999; row++) print "type ann", row, 1, word
  for (row = 1; row <= 999; row++) for (column = 1; column <= 999; column++)
    if (row % 4 == 0 || column % 4 == 0) print "block ann", row, column
  for (row = 1; row <= 999; row++) for (column = 1; column <= 999; column++) {
    across = column % 4 == 1 && row % 4 != 0
    down = row % 4 == 1 && column % 4 != 0
    if (across || down) number++
    if (across) print "clue ann", number, "across", "Meant for across at", row "," column
    if (down) print "clue ann", number, "down", "Meant for down at", row "," column
  }
  print "entries ann"
}' | play_within 60 'cluing every entry'
expect_lines out 1 '^Clued: 375000 of 375000.$'
# The fields are those of "2 down at 1,2 AAA: Meant for down at 1,2".
awk '$2 == $8 && $4 == $10' out > well_placed
expect_lines well_placed 375000 ' AAA: Meant for '

# Two people take turns to clue the last entry, between all that leaves the blocks as they are.
{
  echo 'grid 1000 1000'
  echo 'nodes ann bob'
  echo 'block ann 1000 998'
  for round in $(seq 20000); do
    printf '%s\n' 'type ann 1000 999 OX' "clue ann 2000 across Steer $round" 'block bob 1 3' \
      'clear bob 1 1' 'erase ann 1 3' 'type bob 2 2 A' 'unclue bob 1 1 AX across' settle \
      "clue bob 2000 across Beast $round" 'wait 1s'
  done
  echo 'entries ann'
} | play_within 30 'cluing between other edits'
expect_lines out 1 '^2000 across at 1000,999 OX: Beast 20000$'

# Nor does a clue near the top have to wait for the whole grid after each change in the blocks.
{
  echo 'grid 1000 1000'
  echo 'nodes ann'
  echo 'type ann 1 1 OX'
  for round in $(seq 20000); do
    printf '%s\n' 'clear ann 1 3' 'block ann 1 3' "clue ann 1 across Steer $round"
  done
  echo 'entries ann'
} | play_within 30 'cluing between blocks'
expect_lines out 1 '^1 across at 1,1 OX: Steer 20000$'
