const header = "grid 2 3\nnodes ann bob\n"

fn step_of(line: Str) -> Step {
  [(3, :step(step))] = parse(header + line).commands else panic("expected one step")
  step
}

test step_of {
  "type bob 2 3 q"                             => :make_edit(1, Square { row: 1, column: 2 }, :write('Q'))
  "erase ann 1 2"                              => :make_edit(0, Square { row: 0, column: 1 }, :erase)
  "block ann 1 2"                              => :make_edit(0, Square { row: 0, column: 1 }, :block)
  "clear ann 1 2"                              => :make_edit(0, Square { row: 0, column: 1 }, :clear)
  "clue bob 2 down Jersey"                     => :clue(1, 2, :down, "Jersey")
  "\tclue ann +01 across  a \t\u{c}b\u{a0}\r " => :clue(0, 1, :across, "a b\u{a0}")
  "clue ann 1 across # C# #1"                  => :clue(0, 1, :across, "# C# #1")
  "crash bob"                                  => :crash(1)
  "restart bob"                                => :restart(1)
  "clock bob -1h30m"                           => :set_clock(1, -90m)
  "clock bob +2h"                              => :set_clock(1, 2h)
  "split bob ann"                              => :split([1, 0])
  "heal"                                       => :heal
  "seed 7"                                     => :set_seed(7)
  "loss 100%"                                  => :set_loss(100)
  "repeat 0"                                   => :set_repeat(0)
  "delay 0s"                                   => :set_delay(0s)
  "wait 1.5s"                                  => :wait(1500ms)
  " settle # done"                             => :settle
}

test "a word goes across, and comments and blank lines keep their numbers" {
  script = parse("# A puzzle\r\ngrid 2 3\r\n\r\nnodes ann bob\r\ntype ann 2 2 Hi\r\nshow")
  expect script.dimensions == Dimensions { rows: 2, columns: 3 } and script.names == ["ann", "bob"]
  expect script.commands == [
    (5, :step(:make_edit(0, Square { row: 1, column: 1 }, :write('H')))),
    (5, :step(:make_edit(0, Square { row: 1, column: 2 }, :write('I')))),
    (6, :show),
  ]
}

test "a word goes down only if another word after it says so" {
  expect parse(header + "type ann 1 3 Hi down # and not across").commands == [
    (3, :step(:make_edit(0, Square { row: 0, column: 2 }, :write('H')))),
    (3, :step(:make_edit(0, Square { row: 1, column: 2 }, :write('I')))),
  ]

  typing = "grid 4 4\nnodes ann\ntype ann 1 1"
  expect parse("{typing} Down") == parse("{typing} DOWN across")
}

fn mistake_in(text: Str) -> Text {
  _ = parse(text) catch e { return "{e.line_number}: {e.message}" }
  "none"
}

test mistake_in {
  ""                              => "1: a script has to begin with `grid` and `nodes`"
  "nodes ann"                     => "1: expected `grid ROWS COLUMNS`"
  "grid 0 3"                      => "1: 0 isn't a number of rows or columns"
  "grid 2 3\u{a0}# small"         => "1: a comment needs a space before its `#`"
  "grid 3 -99999999999999999999"  => "1: -99999999999999999999 isn't a number of rows or columns"
  "grid 3 99999999999999999999x"  => "1: 99999999999999999999x isn't a number of rows or columns"
  "grid 3 +1001"                  => "1: a grid can have at most 1000 rows and 1000 columns"
  "grid 2 3\nnodes"               => "2: expected `nodes NAME...`"
  "grid 2 3\nnodes a a"           => "2: two nodes are named a"
  header + "grid 2 3"             => "3: `grid` can only be given once"
  header + "jump"                 => "3: there's no command named jump"
  header + "block ann 1"          => "3: expected `block NODE ROW COLUMN`"
  header + "block cy 1 1"         => "3: there's no node named cy"
  header + "entries cy"           => "3: there's no node named cy"
  header + "preview cy"           => "3: there's no node named cy"
  header + "preview"              => "3: expected `preview NODE`"
  header + "block ann 3 1"        => "3: there's no square at row 3, column 1"
  header + "block ann 1 0"        => "3: there's no square at row 1, column 0"
  header + "block ann 1 4"        => "3: there's no square at row 1, column 4"
  header + "type ann 1 2 cat"     => "3: cat runs off the grid"
  header + "type ann 1 1 né"      => "3: né isn't made of the letters A to Z"
  header + "type ann 2 1 at down" => "3: at runs off the grid"
  header + "type ann 1 1 at up"   => "3: up isn't `across` or `down`"
  header + "loss 101%"            => "3: 101% isn't a whole percentage from 0 to 100"
  header + "seed -1"              => "3: -1 isn't a number from 0 to 2^64 - 1"
  header + "wait -1s"             => "3: -1s is negative"
  header + "wait soon"            => "3: soon isn't a length of time, such as 250ms or 2h"
}

fn mistake_in_line(line: Str) -> Text { mistake_in(header + line).trim_prefix("3: ") }

test mistake_in_line {
  "type ann 1 1 a down down"  => "expected `type NODE ROW COLUMN LETTERS [across|down]`"
  "clue ann 1 across \t"      => "expected `clue NODE NUMBER across|down TEXT`"
  "clue cy 1 across Pet"      => "there's no node named cy"
  "clue ann 0 across Pet"     => "0 isn't a positive whole number"
  "clue ann -1 across Pet"    => "-1 isn't a positive whole number"
  "clue ann 1.0 across Pet"   => "1.0 isn't a positive whole number"
  "clue ann 1 Across Pet"     => "Across isn't `across` or `down`"
  "clue ann 1 # across Pet"   => "# isn't `across` or `down`"
  "clue ann 1 across#1 Pet"   => "across#1 isn't `across` or `down`"
  "unclue ann 1 1 cat"        => "expected `unclue NODE ROW COLUMN WORD across|down`"
  "unclue ann 1 1 c.t across" => "c.t isn't made of the letters A to Z"
  "unclue ann 1 2 cat across" => "cat runs off the grid"
  "unclue ann 1 1 cat down"   => "cat runs off the grid"
  "unclue ann 3 1 at across"  => "there's no square at row 3, column 1"
  "unclue ann 2 3 a down"     => "none"
  "clue# ann 1 across Pet"    => "a comment needs a space before its `#`"
}

expect parse("grid 1 1\n# clue\nnodes clue # a name").names == ["clue"]

test "a command with the wrong number of words says what it expects" {
  command = each(
    "type",
    "erase",
    "crash",
    "clock",
    "seed",
    "loss",
    "wait",
    "heal",
    "show",
    "entries",
    "preview",
    "unclue",
  )
  message = mistake_in("{header}{command} 1 2 3 4 5 6")
  expect message.starts_with("3: expected") and message.contains("`{command}")
  expect mistake_in("{header}split") == "3: expected `split NODE...`"
}

// This has every command, and every kind of white space that can come between words.
const every_command = """
  grid 2 3
  nodes ann bob

   type ann 1 1 cat
  type bob 1 2 at down
  erase\tann 1 2
  block ann 1 2
  clear ann\u{c}1 2
  crash bob
  restart bob
  clock bob -90s
  split ann bob
  heal
  seed 17
  loss 10%
  repeat 10%
  delay 20ms
  wait 1s
  settle
  show
  entries ann
  preview bob
  unclue bob 1 1 at down
  """

fn with_line(index: Size, line: Str) -> Text {
  var lines = every_command.lines().map(original => "{original}")
  lines[index] = line
  lines.join("\n")
}

test "a # anywhere in any command either starts a comment or is refused" (remark: Text) {
  for index, line in every_command.lines() {
    for at in 0..=line.size {
      rest = "{remark.replace("\n", "")}{line[at..]}"
      marked = with_line(index, "{line[..at]}#{rest}")
      if rest.cut('\r').1 is some(after) and after.words().count() > 0 {
        expect mistake_in(marked) == "{index + 1}: {lone_return}"
      } else if at == 0 or " \t\r\u{c}".bytes.has(line[at - 1]) {
        cut = with_line(index, "{line[..at]} ")
        expect mistake_in(marked) == mistake_in(cut)
        if mistake_in(cut) == "none" { expect parse(marked) == parse(cut) }
      } else {
        expect mistake_in(marked) == "{index + 1}: a comment needs a space before its `#`"
      }
    }
  }
}

test "no character that's added to the end of a command is ignored, but white space" (extra: Char) {
  if " \t\r\n\u{c}".char_list().has(extra) { return }
  for index, line in every_command.lines() {
    if line.is_empty() { continue }
    longer = with_line(index, "{line}{extra}")
    expect mistake_in(longer) != "none" or parse(longer) != parse(every_command)
  }
}

expect mistake_in(every_command) == "none"

const lone_return = "text follows a carriage return, but only a line feed ends a line"

test "a carriage return anywhere in any line is refused, unless only white space follows it" {
  ending = each("", " \t\r\u{c}", " # a remark", "#", "\u{a0}", "\u{b}")
  lines = every_command.lines()
  for index, command in lines + ["clue ann 1 across C# #1", "# hi", "jump"] {
    (line, place) = ("{command}{ending}", min(index, lines.size - 1))
    plain = with_line(place, line)
    for at in 0..=command.size {
      broken = with_line(place, "{line[..at]}\r{line[at..]}")
      if line[at..].bytes.all(byte => " \t\r\u{c}".bytes.has(byte)) {
        expect mistake_in(broken) == mistake_in(plain)
        if mistake_in(plain) == "none" { expect parse(broken) == parse(plain) }
      } else {
        expect mistake_in(broken) == "{place + 1}: {lone_return}"
      }
    }
  }
}

// On this grid, a direction that's misread as a word doesn't run off the edge.
const roomy = "grid 9 9\nnodes ann bob\n"

test "forgetting any word of any command is a mistake, unless that word is optional" {
  for line in every_command.lines()[2..] + ["type ann 1 1 cat across", "clue ann 1 down Pet"] {
    words = line.words().list()
    for at in 0..words.size {
      is_optional = (words[0] == "type" and at == 5) or (words[0] == "split" and at > 0)
      shorter = (words[..at] + words[at + 1..]).join(" ")
      expect (mistake_in(roomy + shorter) == "none") == (is_optional or shorter.is_empty())
    }
  }
}

test "a direction's name is typed just if it has a capital, or a direction follows it" {
  name = each(Direction.all).name
  capitals = each(0..1 << name.size)
  direction = each("", "across", "down")

  var word = ""
  for at in 0..name.size {
    letter = name[at..at + 1]
    word.add(if ((capitals >> at) & 1) == 1 { letter.upper_ascii() } else { letter })
  }

  typing = "{roomy}type ann 1 1"
  line = "{typing} {word} {direction} # down"
  if capitals == 0 and direction.is_empty() {
    expect mistake_in(line).starts_with("3: ") and mistake_in(line).contains("in capitals")
  } else {
    expect parse(line) == parse("{typing} {name.upper_ascii()} {direction}")
  }
}

// Around the limits, or anywhere up to 2^64.
type Length = near(Near) | far(u64)
type Near = Int where 1 <= it <= 1100
type Crowd = Int where 1 <= it <= 200

fn Length.number(self) -> i128 {
  match self {
    :near(number) => number
    :far(number) => i128(number) + 1
  }
}

test "a script is refused for its size exactly if that's beyond the limits" (
  height: Length,
  width: Length,
  nodes: Crowd,
) {
  (rows, columns) = (height.number(), width.number())
  names = List.filled_by(nodes, id => "n{id}")
  text = "grid {rows} {columns}\nnodes {names.join(" ")}"
  if rows > 1000 or columns > 1000 {
    expect mistake_in(text) == "1: a grid can have at most 1000 rows and 1000 columns"
  } else if nodes > 100 {
    expect mistake_in(text) == "2: there can be at most 100 nodes"
  } else {
    script = parse(text)
    expect script.dimensions.rows == rows and script.dimensions.columns == columns
    expect script.names == names
  }
}
