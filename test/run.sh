#!/bin/sh
# Tests the output and exit codes of the built program, $PROGRAM. It runs in an empty folder.
set -eu

# Runs a command, saves what it prints in the files out and err, and checks its exit code.
expect_exit() {
  expected_code=$1
  shift
  code=0
  "$@" > out 2> err || code=$?
  if [ "$code" != "$expected_code" ]; then
    echo "$*: expected exit code $expected_code, but got $code: $(cat err)"
    exit 1
  fi
}

expect_text() {
  grep -qF -- "$2" "$1" || { echo "expected '$2' in $1, but got: $(cat "$1")"; exit 1; }
}

cat > script <<'END'
grid 1 3
nodes ann bob
split ann
block ann 1 1
wait 1s
type bob 1 3 z
settle
show
END
expect_exit 0 "$PROGRAM" play script
expect_text out 'all copies are identical'
expect_text out '. . Z    . . Z'

printf '\377' > binary
expect_exit 1 "$PROGRAM" play binary
expect_text err "isn't UTF-8"

expect_exit 2 "$PROGRAM" play missing
expect_text err 'no such file or folder'

if [ -w /dev/full ]; then
  for arguments in 'play script' 'random --script'; do
    expect_exit 3 sh -c "\"\$PROGRAM\" $arguments > /dev/full"
    expect_text err 'the output is incomplete'
  done
fi

expect_exit 0 "$PROGRAM" --help
expect_text out usage
