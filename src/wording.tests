import ./helpers { played, traced }
import ./script { Script }

expect traced(script.parse("grid 1 1\nnodes \u{1b}[2J\ncrash \u{1b}[2J"))
  == "       0s  \u{fffd}[2J crashes\n"

// This has every kind of event, and every fate of a message.
const eventful = """
  grid 1 1
  nodes a b
  crash b
  block a 1 1
  wait 1s
  show
  split a
  restart b
  wait 1s
  loss 100
  heal
  wait 1s
  loss 0
  settle
  """

test "whatever the nodes are named, nothing that's printed can disturb a terminal" (
  first: Text,
  second: Text,
) {
  output = traced(Script { ..script.parse(eventful), names: [first, second] })
  expect output.char_list()
    .all(character => character == '\n' or not character.is_unsafe_to_print())
  expect output.count("\n") == traced(script.parse(eventful)).count("\n")
}

test "a clue prints as a name does, shown or set aside" {
  clued = "grid 1 2\nnodes a\ntype a 1 1 OX\nclue a 1 across \u{1b}[2J\u{b}é\u{200e}\u{202e}\n"
  lines = played("{clued}entries a\nerase a 1 1\nentries a")
  expect lines.count("across at 1,1 OX: \u{fffd}[2J\u{fffd}é\u{fffd}\n") == 2
}
