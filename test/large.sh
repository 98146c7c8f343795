#!/bin/sh
# Runs the built program on a long history, many nodes, a large grid and a bad network.
set -eu

converges() {
  "$PROGRAM" random "$@" > out
  grep -q 'all copies are identical' out || { echo "random $*: the nodes didn't settle"; exit 1; }
}

converges --rows 21 --columns 21 --nodes 5 --edits 50000
converges --rows 21 --columns 21 --nodes 50 --edits 500
converges --rows 1000 --columns 1000 --edits 2000
converges --loss 99 --repeat 100 --nodes 8 --edits 500
converges --delay 1h --skew 10000y --crashes 50 --splits 50 --edits 2000
