# What the scripts here share. Each runs in an empty folder, with the built program in $PROGRAM.

fail() {
  echo "$1"
  exit 1
}

# expect_exit CODE COMMAND...
# Runs the command, and saves what it prints in the files out and err.
expect_exit() {
  expected_code=$1
  shift
  code=0
  "$@" > out 2> err || code=$?
  [ "$code" = "$expected_code" ] \
    || fail "$*: expected exit code $expected_code, but got $code: $(cat err)"
}

# expect_lines FILE COUNT PATTERN
# Checks how many of the file's lines match the pattern, which is as for grep.
expect_lines() {
  count=$(grep -c -- "$3" "$1") || true
  [ "$count" = "$2" ] \
    || fail "expected $2 lines with '$3' in $1, but found $count. It ends: $(tail -c 500 "$1")"
}

# word_of LENGTH
word_of() {
  printf "%0${1}d" 0 | tr 0 A
}
