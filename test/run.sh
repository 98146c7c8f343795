#!/bin/sh
# Tests the output and exit codes of the built program.
set -eu
. "$(dirname "$0")/helpers.sh"

cat > script <<'END'
grid 1 3
nodes ann bob
split ann
block ann 1 1
wait 1s
type bob 1 3 z
settle
show
END
expect_exit 0 "$PROGRAM" play script
expect_lines out 1 'all copies are identical'
expect_lines out 1 '^\. \. Z    \. \. Z$'

printf '\377' > binary
expect_exit 1 "$PROGRAM" play binary
expect_lines err 1 "isn't UTF-8"

expect_exit 2 "$PROGRAM" play missing
expect_lines err 1 'no such file or folder'

if [ -w /dev/full ]; then
  for arguments in 'play script' 'random --script'; do
    expect_exit 3 sh -c "\"\$PROGRAM\" $arguments > /dev/full"
    expect_lines err 1 'the output is incomplete'
  done
fi

expect_exit 0 "$PROGRAM" --help
expect_lines out 1 usage
