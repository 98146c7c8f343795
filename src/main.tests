// These tests run the real main on a simulated machine.
import server/scenarios { CommandResult, run_command }

const readme: [u8] = embed "../README.md"
const opposite: [u8] = embed "../examples/opposite.txt"
const conflict: [u8] = embed "../examples/conflict.txt"
const clues: [u8] = embed "../examples/clues.txt"

// Each run is on a new machine, which has only these files.
fn run_tool(arguments: Str, input: Str = "", files: [(Str, [u8])] = []) -> CommandResult {
  var result = CommandResult {}
  scenarios.run(main, autostart: false, files: files, () => {
    result = run_command(arguments, input: input)
  })

  result
}

fn run_script(input: Str) -> CommandResult { run_tool("play -", input) }
fn trace_script(input: Str) -> CommandResult { run_tool("--trace play -", input) }

fn run_file(contents: [u8]) -> CommandResult {
  run_tool("play script.txt", files: [("script.txt", contents)])
}

// How a run ends at a mistake in its script. `stdout` is what it has printed by then.
fn mistake_at(line: Int, message: Str, stdout: Str = "") -> CommandResult {
  CommandResult { exit_code: 1, stdout, stderr: "crossword: line {line}: {message}\n" }
}

fn nodes_line(count: Size) -> Text { "nodes {List.filled_by(count, id => "n{id + 1}").join(" ")}" }

// ---- The examples ----

// As README.md sets out a script or its output.
fn indented(text: Str) -> Text {
  lines = text.trim_end().lines().map(line => if line.is_empty() { "\n" } else { "    {line}\n" })
  "\n\n{lines.join("")}\n"
}

test "README.md shows the first example's script, and what it prints" with scenarios {
  result = run_file(opposite)
  expect result.exit_code == 0 and result.stdout.contains("all copies are identical")
  expect readme.contains(indented(opposite.utf8_lossy()))
    and readme.contains(indented(result.stdout))
}

test "the example of a conflict covers a letter, and then brings it back" with scenarios {
  result = run_file(conflict)
  expect result.exit_code == 0 and result.stdout.count("all copies are identical") == 2
  expect result.stdout.lines().filter(line => line.starts_with("C A T")) == [
    "C A T S .    . . . # .    . . . # .",
    "C A T # .    C A T # .    C A T # .",
    "C A T S .    C A T S .    C A T S .",
  ]
}

test "the example of clues ends with a fully clued puzzle, and nothing set aside" with scenarios {
  result = run_file(clues)
  expect result.exit_code == 0 and result.stdout.count("Set aside") == 2
  expect result.stdout.ends_with("3 down at 1,3 BET: Wager\nClued: 6 of 6.\n\n")
}

// ---- Sharing edits ----

test "a later letter or clear removes just its own pair of blocks" with scenarios {
  input = """
    grid 2 3
    nodes ann bob
    split ann
    type ann 1 1 CAT
    wait 1s
    block bob 2 3
    block bob 2 1
    wait 1s
    type ann 1 3 B
    show
    heal
    wait 1s
    clear ann 2 3
    show
    """
  stdout = """
    At 2s:
    ann      bob
    C A B    # . #
    . . .    # . #

    At 3s:
    ann      bob
    C A B    # A B
    . . .    . . #


    """
  expect run_file(input) == CommandResult { stdout }
}

test "a tie goes to the node that's listed later, and erasing leaves a block" with scenarios {
  input = """
    grid 1 3
    nodes zoe abe
    block abe 1 3
    type zoe 1 1 A
    type abe 1 2 Y
    type zoe 1 2 X
    wait 1s
    erase zoe 1 1
    show
    clear zoe 1 1
    wait 1s
    show
    """
  stdout = """
    At 1s:
    zoe      abe
    # Y #    # Y #

    At 2s:
    zoe      abe
    . Y .    . Y .


    """
  expect run_script(input) == CommandResult { stdout }
}

test "a fast clock's block beats a letter that didn't see it, but not one that did" with scenarios {
  input = """
    grid 1 3
    nodes ann bob
    clock ann 1h
    split ann
    block ann 1 1
    wait 5s
    type bob 1 3 Z
    heal
    wait 1s
    show
    type bob 1 1 Q
    wait 1s
    show
    """
  stdout = """
    At 6s:
    ann      bob
    # . #    # . #

    At 7s:
    ann      bob
    Q . Z    Q . Z


    """
  expect run_script(input) == CommandResult { stdout }
}

test "an edit is passed on to a node that was cut off, though its author is down" with scenarios {
  input = """
    grid 1 3
    nodes ann bob cy
    split cy
    type ann 1 1 CAT
    wait 1s
    crash ann
    show
    heal
    wait 1s
    show
    """
  stdout = """
    At 1s:
    ann (down)    bob      cy
                  C A T    . . .

    At 2s:
    ann (down)    bob      cy
                  C A T    C A T


    """
  expect run_script(input) == CommandResult { stdout }
}

test "a trace has every event, and a node that's down shows nothing" with scenarios {
  input = """
    grid 1 3
    nodes ann bob
    delay 0s
    clock ann -2h
    crash bob
    block ann 1 1
    wait 50ms
    show
    settle
    show
    """
  stdout = """
           0s  bob crashes
           0s  ann blocks 1,1, stamped -2h0m0s+0
           0s  ann > bob: offer of 1 edit finds the node down
    At 50ms:
    ann      bob (down)
    # . #

         50ms  bob restarts
        100ms  ann > bob: offer of 1 edit arrives
        100ms  bob > ann: receipt for 1 edit arrives
    Settled at 200ms, and all copies are identical.
    So far: 1 edit, 1 crash, 3 messages sent, 0 repeated, 1 dropped.

    At 200ms:
    ann      bob
    # . #    # . #


    """
  expect trace_script(input) == CommandResult { stdout }
}

test "a lost offer is made again, and each copy of a repeat is answered" with scenarios {
  input = """
    grid 1 1
    nodes ann bob
    delay 0s
    loss 100
    type ann 1 1 A
    wait 50ms
    loss 0
    repeat 100
    settle
    """
  stdout = """
           0s  ann types A at 1,1, stamped 0s+0
           0s  ann > bob: offer of 1 edit is lost
        100ms  ann > bob: offer of 1 edit arrives
        100ms  ann > bob: offer of 1 edit arrives
        100ms  bob > ann: receipt for 1 edit arrives
        100ms  bob > ann: receipt for 1 edit arrives
        100ms  bob > ann: receipt for 1 edit arrives
        100ms  bob > ann: receipt for 1 edit arrives
    Settled at 200ms, and all copies are identical.
    So far: 1 edit, 0 crashes, 4 messages sent, 3 repeated, 1 dropped.


    """
  expect trace_script(input) == CommandResult { stdout }
}

// ---- Clues ----

test "a clue is the rest of its line, with single spaces and any #" with scenarios {
  input = """
    grid 4 4
    nodes ann
    block ann 1 4
    block ann 2 2
    type ann 1 1 cow down
    type ann 1 1 CAT across
    type ann 4 2 TOP
    clue ann 1 down   Jersey,\tfor  one 
    clue ann 1 across Pet that purrs in C#
    clue ann 7 across #1 spot # of all
    entries ann
    """
  stdout = """
    Entries on ann at 0s:
    1 across at 1,1 CAT: Pet that purrs in C#
    3 across at 2,3 ..
    5 across at 3,1 W.
    7 across at 4,2 TOP: #1 spot # of all
    1 down at 1,1 COW: Jersey, for one
    2 down at 1,3 T.
    4 down at 2,4 ..P
    6 down at 3,2 .T
    Clued: 3 of 8.


    """
  expect run_script(input) == CommandResult { stdout }
}

test "a clue stays with its word when another node renumbers the grid" with scenarios {
  input = """
    grid 3 5
    nodes ann bob
    type ann 2 1 CRANE
    wait 1s
    split ann
    clue ann 6 across Wading bird
    block bob 1 1
    type bob 1 2 ARE down
    clue bob 1 down Exist
    heal
    wait 2s
    entries ann
    """
  stdout = """
    Entries on ann at 3s:
    1 across at 1,2 A...
    5 across at 2,1 CRANE: Wading bird
    6 across at 3,1 .E..
    1 down at 1,2 ARE: Exist
    2 down at 1,3 .A.
    3 down at 1,4 .N.
    4 down at 1,5 .E
    5 down at 2,1 C.
    Clued: 2 of 8.


    """
  expect run_script(input) == CommandResult { stdout }
}

test "a clue goes by its node's numbers as they are after each change" with scenarios {
  input = """
    grid 1 8
    nodes ann bob
    type ann 1 1 OXEYEDGO
    clue ann 1 across Whole row
    wait 1s
    split ann
    block bob 1 3
    clue bob 2 across Thou
    clue ann 1 across Still whole
    heal
    wait 1s
    clue ann 3 across Leave
    block bob 1 4
    wait 1s
    clue ann 2 across Board game
    crash ann
    restart ann
    clue ann 1 across Steer
    entries ann
    type ann 1 4 M
    clue ann 2 across Myself
    wait 1s
    entries bob
    """
  stdout = """
    Entries on ann at 3s:
    1 across at 1,1 OX: Steer
    2 across at 1,7 GO: Board game
    Set aside: across at 1,1 OXEYEDGO: Still whole
    Set aside: across at 1,4 YE: Thou
    Clued: 2 of 2.

    Entries on bob at 4s:
    1 across at 1,1 OX: Steer
    2 across at 1,4 ME: Myself
    3 across at 1,7 GO: Board game
    Set aside: across at 1,1 OXEYEDGO: Still whole
    Set aside: across at 1,4 YE: Thou
    Clued: 3 of 3.


    """
  expect run_script(input) == CommandResult { stdout }
}

test "a word can't be clued on a node that it hasn't reached" with scenarios {
  input = """
    grid 2 2
    nodes ann bob
    type ann 1 1 AT
    entries bob
    clue bob 1 across Located in
    entries bob
    """
  stdout = """
    Entries on bob at 0s:
    1 across at 1,1 ..
    3 across at 2,1 ..
    1 down at 1,1 ..
    2 down at 1,2 ..
    Clued: 0 of 4.


    """
  expect run_script(input) == mistake_at(5, "that entry has an empty square", stdout)
}

test "a clue is set aside while its entry is gone, and returns with it" with scenarios {
  input = """
    grid 1 5
    nodes ann
    type ann 1 1 CRANE
    clue ann 1 across Wading bird
    block ann 1 5
    clue ann 1 across Sprinted
    entries ann
    block ann 1 3
    entries ann
    clear ann 1 3
    clear ann 1 1
    entries ann
    """
  stdout = """
    Entries on ann at 0s:
    1 across at 1,2 RAN: Sprinted
    Set aside: across at 1,1 CRANE: Wading bird
    Clued: 1 of 1.

    Entries on ann at 0s:
    Set aside: across at 1,1 CRANE: Wading bird
    Set aside: across at 1,2 RAN: Sprinted
    Clued: 0 of 0.

    Entries on ann at 0s:
    1 across at 1,1 CRANE: Wading bird
    Set aside: across at 1,2 RAN: Sprinted
    Clued: 1 of 1.


    """
  expect run_script(input) == CommandResult { stdout }
}

test "a clue that's removed while it's set aside doesn't return with its word" with scenarios {
  input = """
    grid 1 3
    nodes ann bob
    type ann 1 1 CAT
    wait 1s
    split ann
    type bob 1 2 O
    clue bob 1 across Camp bed
    wait 1s
    clue ann 1 across Mouser
    heal
    wait 2s
    entries ann
    unclue bob 1 1 cat across
    type bob 1 2 A
    wait 1s
    entries ann
    """
  stdout = """
    Entries on ann at 4s:
    1 across at 1,1 COT: Camp bed
    Set aside: across at 1,1 CAT: Mouser
    Clued: 1 of 1.

    Entries on ann at 5s:
    1 across at 1,1 CAT
    Set aside: across at 1,1 COT: Camp bed
    Clued: 0 of 1.


    """
  expect run_script(input) == CommandResult { stdout }
}

test "a later clue wins everywhere, despite crashes and a slow clock" with scenarios {
  input = """
    grid 3 1
    nodes ann bob cy
    loss 30
    repeat 50
    clock ann 1h
    type ann 1 1 OWL down
    clue ann 1 down Night bird
    wait 10s
    split bob
    clock bob -1h
    crash bob
    restart bob
    clue bob 1 down Hooter
    crash bob
    wait 1s
    restart bob
    heal
    wait 10s
    entries ann
    entries cy
    """
  stdout = """
    Entries on ann at 21s:
    1 down at 1,1 OWL: Hooter
    Clued: 1 of 1.

    Entries on cy at 21s:
    1 down at 1,1 OWL: Hooter
    Clued: 1 of 1.


    """
  expect run_script(input) == CommandResult { stdout }
}

test "a clue and its removal are stamped, traced and counted as edits" with scenarios {
  input = """
    grid 2 1
    nodes ann
    type ann 1 1 OX down
    clue ann 1 down Yoked beast
    crash ann
    restart ann
    unclue ann 1 1 OX down
    settle
    entries ann
    """
  stdout = """
           0s  ann types O at 1,1, stamped 0s+0
           0s  ann types X at 2,1, stamped 0s+1
           0s  ann clues OX down at 1,1, stamped 0s+2
           0s  ann crashes
           0s  ann restarts
           0s  ann unclues OX down at 1,1, stamped 0s+3
    Settled at 0s, and all copies are identical.
    So far: 4 edits, 1 crash, 0 messages sent, 0 repeated, 0 dropped.

    Entries on ann at 0s:
    1 down at 1,1 OX
    Clued: 0 of 1.


    """
  expect trace_script(input) == CommandResult { stdout }
}

// ---- Previews ----

test "a preview draws a lattice's gaps as blocks" with scenarios {
  input = """
    grid 5 5
    nodes ann
    type ann 1 1 CRANE
    type ann 3 1 OLIVE
    type ann 5 1 SEEDS
    type ann 1 1 CROPS down
    type ann 1 3 ALIKE down
    type ann 1 5 EVENS down
    preview ann # how it would print
    """
  stdout = """
    Preview on ann at 0s:
    C R A N E
    R # L # V
    O L I V E
    P # K # N
    S E E D S
    Black: 4 of 25.


    """
  expect run_script(input) == CommandResult { stdout }
}

test "a preview hides covered letters, and blackens erased ones" with scenarios {
  input = """
    grid 1 5
    nodes ann
    type ann 1 1 CRANE
    block ann 1 5
    preview ann
    erase ann 1 3
    preview ann
    clear ann 1 1
    preview ann
    """
  stdout = """
    Preview on ann at 0s:
    # R A N #
    Black: 2 of 5.

    Preview on ann at 0s:
    # R # N #
    Black: 3 of 5.

    Preview on ann at 0s:
    C R # N E
    Black: 1 of 5.


    """
  expect run_script(input) == CommandResult { stdout }
}

test "a preview is of that node's own copy, at that moment" with scenarios {
  input = """
    grid 3 3
    nodes ann bob
    split ann
    type ann 2 1 CAT
    preview bob
    type bob 1 2 BAD down
    wait 1s
    preview ann
    preview bob
    heal
    wait 2s
    preview ann
    """
  stdout = """
    Preview on bob at 0s:
    # # #
    # # #
    # # #
    Black: 9 of 9.

    Preview on ann at 1s:
    # # #
    C A T
    # # #
    Black: 6 of 9.

    Preview on bob at 1s:
    # B #
    # A #
    # D #
    Black: 6 of 9.

    Preview on ann at 3s:
    # B #
    C A T
    # D #
    Black: 4 of 9.


    """
  expect run_script(input) == CommandResult { stdout }
}

test "a preview isn't traced or counted, and leaves the entries alone" with scenarios {
  input = """
    grid 3 2
    nodes ann
    type ann 2 1 OX
    clue ann 3 across Yoked beast
    preview ann
    settle
    show
    entries ann
    """
  stdout = """
           0s  ann types O at 2,1, stamped 0s+0
           0s  ann types X at 2,2, stamped 0s+1
           0s  ann clues OX across at 2,1, stamped 0s+2
    Preview on ann at 0s:
    # #
    O X
    # #
    Black: 4 of 6.

    Settled at 0s, and all copies are identical.
    So far: 3 edits, 0 crashes, 0 messages sent, 0 repeated, 0 dropped.

    At 0s:
    ann
    . .
    O X
    . .

    Entries on ann at 0s:
    1 across at 1,1 ..
    3 across at 2,1 OX: Yoked beast
    4 across at 3,1 ..
    1 down at 1,1 .O.
    2 down at 1,2 .X.
    Clued: 1 of 5.


    """
  expect trace_script(input) == CommandResult { stdout }
}

test "a preview on a node that's down stops the run" with scenarios {
  input = """
    grid 1 1
    nodes ann bob
    type bob 1 1 A
    crash bob
    preview ann
    restart bob
    preview bob
    crash bob
    preview bob
    preview ann
    """
  stdout = """
    Preview on ann at 0s:
    #
    Black: 1 of 1.

    Preview on bob at 0s:
    A
    Black: 0 of 1.


    """
  expect run_script(input) == mistake_at(9, "that node is down", stdout)
}

test "a badly written preview is refused before anything is played" with scenarios {
  input = "grid 2 2\nnodes ann bob\npreview ann\npreview ann bob\n"
  expect run_script(input) == mistake_at(4, "expected `preview NODE`")
}

// ---- Comments and carriage returns ----

test "a comment begins a line or follows white space, and may have a # anywhere" with scenarios {
  input = """
    #first
    grid 3 7 # small
    nodes ann bob\t# two#three
      # indented
    type ann 1 1 CAT #DOG
    block ann 1 4 # C# is fine here
    show
    """
  stdout = """
    At 0s:
    ann              bob
    C A T # . . .    . . . . . . .
    . . . . . . .    . . . . . . .
    . . . # . . .    . . . . . . .


    """
  expect run_script(input) == CommandResult { stdout }
}

test "a # inside a word is refused before anything is played" with scenarios {
  message = "a comment needs a space before its `#`"
  input = "grid 3 7\nnodes ann bob\nshow\ntype ann 1 1 CAT#DOG\nshow\n"
  expect run_script(input) == mistake_at(4, message)
  expect run_script("grid 3 7\nnodes ann bob#2 cy # three people\nshow\n") == mistake_at(2, message)
}

test "a command after a lone carriage return is refused before anything is played" with scenarios {
  clued = "grid 1 3\r\nnodes ann\r\ntype ann 1 1 CAT\r\nentries ann\r\nclue ann 1 across Pet"
  (input, line) = each(
    ("grid 1 3\nnodes ann\npreview ann\n# hi\rtype ann 1 1 CAT\npreview ann\n", 4),
    ("{clued}\r  block ann 1 1\r\nentries ann\r\n", 5),
    ("grid 1 3\rnodes ann\rtype ann 1 1 CAT\rshow\r", 1),
    ("grid 1 3\nnodes ann\rsettle\n", 2),
  )
  message = "text follows a carriage return, but only a line feed ends a line"
  expect run_script(input) == mistake_at(line, message)
}

test "DOWN and ACROSS can be typed, and white space may follow a carriage return" with scenarios {
  input = """
    grid 4 6\r
    nodes ann\r\r
    # all of this still runs\r \t
    \r
    type ann 1 1 DOWN\r
    type ann 2 1 Down
    type ann 3 1 down across
    type ann 4 1 across across
    type ann 1 6 down down
    clue ann 6 down Soft feathers \r
    entries ann\r
    """
  stdout = """
    Entries on ann at 0s:
    1 across at 1,1 DOWN.D
    7 across at 2,1 DOWN.O
    8 across at 3,1 DOWN.W
    9 across at 4,1 ACROSN
    1 down at 1,1 DDDA
    2 down at 1,2 OOOC
    3 down at 1,3 WWWR
    4 down at 1,4 NNNO
    5 down at 1,5 ...S
    6 down at 1,6 DOWN: Soft feathers
    Clued: 1 of 10.


    """
  expect run_script(input) == CommandResult { stdout }
}

// ---- Other mistakes ----

test "each failure has its message and exit code" with scenarios {
  // Nothing is played until the whole script has been read.
  expect run_script("grid 1 1\nnodes a\nshow\nblock a 2 1")
    == mistake_at(4, "there's no square at row 2, column 1")

  expect run_script("grid 1 1\nnodes a\ncrash a\nblock a 1 1") == mistake_at(4, "that node is down")
  expect run_tool("play x")
    == CommandResult { exit_code: 2, stderr: "crossword: \"x\": no such file or folder\n" }
  expect run_tool("").exit_code == 2
}

test "settling while every message is lost stops the run" with scenarios {
  input = """
    grid 3 3
    nodes ann bob
    loss 100%
    type ann 1 1 CAT
    type ann 1 1 COW down
    preview ann
    settle
    preview bob
    """
  stdout = """
    Preview on ann at 0s:
    C A T
    O # .
    W . .
    Black: 1 of 9.


    """
  expect run_script(input)
    == mistake_at(7, "the nodes can't settle while every message is lost", stdout)
}

test "typing off the bottom is refused before anything is played" with scenarios {
  expect run_script("grid 3 5\nnodes ann\nentries ann\ntype ann 2 1 CAT down\n")
    == mistake_at(4, "CAT runs off the grid")
}

test "typing a direction with no word is refused before anything is played" with scenarios {
  (input, line, word) = each(
    ("grid 5 5\nnodes ann\ntype ann 1 1 CRANE\npreview ann\ntype ann 1 1 down\n", 5, "down"),
    ("grid 1 6\nnodes ann\npreview ann\ntype ann 1 1 across # no word\n", 4, "across"),
  )
  message = "expected letters before `{word}`; if that's the word to type, write it in capitals"
  expect run_script(input) == mistake_at(line, message)
}

test "a wrong square is reported before a forgotten word" with scenarios {
  expect run_script("grid 3 3\nnodes ann\nshow\ntype ann 4 1 down\n")
    == mistake_at(4, "there's no square at row 4, column 1")
}

// ---- Limits ----

test "a script with too large a grid or too many nodes is refused" with scenarios {
  for grid in ["3 1001", "1001 3", "100000 100000", "3 99999999999999999999"] {
    expect run_script("grid {grid}\nnodes ann bob\nshow\n")
      == mistake_at(1, "a grid can have at most 1000 rows and 1000 columns")
  }

  expect run_script("grid 3 3\n{nodes_line(101)}\nshow\n")
    == mistake_at(2, "there can be at most 100 nodes")
}

test "`random` refuses too large a grid or too many nodes, even with --script" with scenarios {
  (option, limit) = each(("--rows", 1000), ("--columns", 1000), ("--nodes", 100))
  expect run_tool("random {option} {limit + 1}{each("", " --script")}") == CommandResult {
    exit_code: 2,
    stderr: "crossword: {option} must be at most {limit} (see --help)\n",
  }
}

test "random's help gives the limits" with scenarios {
  (option, limit) = each(("--rows", 1000), ("--columns", 1000), ("--nodes", 100))
  help = run_tool("random --help").stdout
  expect help.lines().any(line => line.contains(option) and line.contains("(at most {limit})"))
}

test "the largest grid can be played on the most nodes" with scenarios {
  input = "grid 1000 1000\n{nodes_line(100)}\ntype n100 1000 998 CAT\nwait 1s\n"
  expect run_script(input) == CommandResult {}
}

// ---- Random runs ----

test "a random run is the same as playing its script, and depends on the seed" with scenarios {
  run = run_tool("--trace random --seed 5 --edits 20")
  expect run.exit_code == 0 and run.stdout.contains("all copies are identical")

  input = run_tool("random --seed 5 --edits 20 --script").stdout
  expect trace_script(input) == run
  expect run_tool("--trace random --seed 6 --edits 20") != run
}

test "a random script that loses every message turns the loss off to settle" with scenarios {
  options = "--seed 9 --nodes 2 --rows 2 --columns 3 --edits 0 --skew 0s --loss 100"
  stdout = """
    grid 2 3
    nodes node1 node2
    seed 9
    loss 100%
    repeat 10%
    delay 300ms
    clock node1 0s
    clock node2 0s
    show
    loss 0%
    settle
    show

    """
  expect run_tool("random {options} --script") == CommandResult { stdout }
}

test "a setting that's out of range is refused" with scenarios {
  option = each("--nodes 0", "--rows 0", "--edits -1", "--loss 101", "--delay=-1s")
  expect run_tool("random {option}").exit_code == 2
}
