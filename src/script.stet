// Reads a script, which has one command on each line. README.md lists the commands.
import time
import ./edits { Action, ClueChange, Direction, Letter, Square }
import ./entries { EntryNumber }
import ./grid { Dimensions, Side }
import ./simulation { Percent, Span, Step }
import ./stamps { NodeId }

// The largest run that can be played. The nodes' own rules have no limits. The claims below spell
// these numbers out to pin them, so that a slip here fails a proof.
pub const max_side = 1000
pub const max_nodes = 100

pub type Command = show | entries(NodeId) | preview(NodeId) | step(Step)

pub data Script {
  dimensions: Dimensions,
  names: List<Text>,               // by node
  commands: List<(Int, Command)>,  // each with its line number
}

pub data Mistake { line_number: Int, message: Text }

// A mistake whose line isn't known yet.
type Invalid { message: Text }

fn invalid(message: Str) -> Invalid { Invalid { message } }

pub fn parse(text: Str) -> Script {
  // All that's played is read here, so nothing that's played is too large.
  claim if succeeds {
    result.dimensions.rows <= 1000
      and result.dimensions.columns <= 1000
      and result.names.size <= 100
  }

  // Nor is anything after a carriage return played, or skipped as a comment.
  claim if succeeds {
    every line in text.lines() { not has_text_after_return(line) }
  }

  var reader = Reader { lines: text.lines() }
  reader.read_script() catch Invalid(e) {
    fail Mistake { line_number: reader.line_number, message: e.message }
  }
}

// Goes through a script a line at a time, so the mistake that's reported is always the first.
type Reader {
  lines: List<Str>,
  line_number: Size = 0,  // of the line that was read last, which may be past the end
}

// Whether none of the lines that have been read has text after a carriage return.
spec fn Reader.is_clean(self) -> Bool {
  every at, line in @lines { at >= @line_number or not has_text_after_return(line) }
}

fn Reader.read_script(edit self) -> Script {
  proved require @is_clean()
  claim @lines == old @lines
  claim if succeeds { @is_clean() and @line_number > @lines.size }

  dimensions = parse_grid(@header_words())
  names = parse_nodes(@header_words())
  var script = Script { dimensions, names, commands: [] }
  while @next_words() is some(words) {
    for command in script.parse_line(words) { script.commands.push((@line_number, command)) }
  }

  script
}

fn Reader.header_words(edit self) -> List<Str> {
  proved require @is_clean()

  @next_words() else fail invalid("a script has to begin with `grid` and `nodes`")
}

// The words of the next line that has any.
fn Reader.next_words(edit self) -> List<Str>? {
  proved require @is_clean()
  claim @lines == old @lines
  claim if succeeds {
    @is_clean() and (result is none) == (@line_number > @lines.size)
  }

  loop {
    @line_number += 1
    line = try @lines.get(@line_number - 1)
    refuse_lone_return(line)
    words = words_of(line)
    if not words.is_empty() { return words }
  }
}

spec fn has_text_after_return(line: [u8]) -> Bool {
  any later in 0..line.size {
    not line[later].is_space() and any earlier in 0..later { line[earlier] == '\r' }
  }
}

// Many editors show a carriage return as a new line, so what follows one looks like a command.
fn refuse_lone_return(line: Str) {
  claim fails == has_text_after_return(line)

  if line.trim_end().has('\r') {
    fail invalid("text follows a carriage return, but only a line feed ends a line")
  }
}

// A clue may have a # in it, so its line has no comment.
fn words_of(line: Str) -> List<Str> {
  claim if fails { line.words().first() != "clue" }

  command = if line.words().first() == "clue" { line } else { without_comment(line) }
  command.words().list()
}

fn without_comment(line: Str) -> Str {
  // Only a comment is left out: from a # that begins the line or follows white space, to the end.
  claim if succeeds {
    result.bytes.is_prefix_of(line.bytes) and not result.has('#')
  }

  claim if succeeds and result.size < line.size {
    line[result.size] == '#' and (result.is_empty() or line[result.size - 1].is_space())
  }

  // A line is only refused for its first #, and only if that directly follows something else.
  claim if fails {
    line.find('#') is some(at) and at > 0 and not line[at - 1].is_space()
  }

  at = line.find('#') else return line
  if at > 0 and not line[at - 1].is_space() {
    fail invalid("a comment needs a space before its `#`")
  }

  line[..at]
}

fn parse_grid(words: [Str]) -> Dimensions {
  claim if succeeds { result.rows <= 1000 and result.columns <= 1000 }

  ["grid", rows, columns] = words else fail invalid("expected `grid ROWS COLUMNS`")
  Dimensions { rows: parse_side(rows), columns: parse_side(columns) }
}

fn parse_side(word: Str) -> Side {
  claim succeeds == (word.to_int() is some(number) and 1 <= number <= 1000)
  claim if succeeds { result == word.to_int() }

  if word.to_int() is some(number) and 1 <= number <= max_side { return number }
  if is_positive_number(word) {
    fail invalid("a grid can have at most {max_side} rows and {max_side} columns")
  }

  fail invalid("{word} isn't a number of rows or columns")
}

// It may have too many digits for an Int.
fn is_positive_number(word: Str) -> Bool {
  (word.parse_int() > 0) catch e { e is :too_large and not word.starts_with("-") }
}

fn parse_nodes(words: [Str]) -> List<Text> {
  claim if succeeds { result.size <= 100 }

  ["nodes", _, ..] = words else fail invalid("expected `nodes NAME...`")
  if words[1..].size > max_nodes { fail invalid("there can be at most {max_nodes} nodes") }
  var names = Set<Text>()
  for name in words[1..] {
    if not names.add(name) { fail invalid("two nodes are named {name}") }
  }

  names.into_list()
}

// A line gives one command, except that `type` gives an edit for each letter.
fn Script.parse_line(self, words: [Str]) -> List<Command> {
  step: Step = match words {
    ["show"] => return [:show]
    ["entries", name] => return [:entries(@node(name))]
    ["preview", name] => return [:preview(@node(name))]
    ["type", name, row, column, word, ..] if words.size <= 6 =>
      return @parse_typing(@node(name), @square(row, column), word, words.get(5))
    ["erase", name, row, column] => :make_edit(@node(name), @square(row, column), :erase)
    ["block", name, row, column] => :make_edit(@node(name), @square(row, column), :block)
    ["clear", name, row, column] => :make_edit(@node(name), @square(row, column), :clear)
    ["clue", name, number, direction, _, ..] => :clue(
      @node(name),
      parse_entry_number(number),
      parse_direction(direction),
      words[4..].join(" "),
    )
    ["unclue", name, row, column, word, direction] =>
      @parse_unclue(@node(name), @square(row, column), parse_direction(direction), word)
    ["crash", name] => :crash(@node(name))
    ["restart", name] => :restart(@node(name))
    ["clock", name, offset] => :set_clock(@node(name), parse_duration(offset))
    ["split", _, ..] => :split(words[1..].map(name => @node(name)))
    ["heal"] => :heal
    ["seed", seed] =>
      :set_seed(seed.to_u64() else fail invalid("{seed} isn't a number from 0 to 2^64 - 1"))
    ["loss", percent] => :set_loss(parse_percent(percent))
    ["repeat", percent] => :set_repeat(parse_percent(percent))
    ["delay", span] => :set_delay(parse_span(span))
    ["wait", span] => :wait(parse_span(span))
    ["settle"] => :settle
    else => fail invalid(usage(words[0]))
  }

  [:step(step)]
}

// What to say about a line that has none of the forms above.
fn usage(command: Str) -> Text {
  match command {
    "type" => "expected `type NODE ROW COLUMN LETTERS [across|down]`"
    "erase" | "block" | "clear" => "expected `{command} NODE ROW COLUMN`"
    "crash" | "restart" | "entries" | "preview" => "expected `{command} NODE`"
    "clue" => "expected `clue NODE NUMBER across|down TEXT`"
    "unclue" => "expected `unclue NODE ROW COLUMN WORD across|down`"
    "clock" => "expected `clock NODE OFFSET`"
    "split" => "expected `split NODE...`"
    "seed" => "expected `seed NUMBER`"
    "loss" | "repeat" => "expected `{command} PERCENT`"
    "delay" | "wait" => "expected `{command} TIME`"
    "heal" | "settle" | "show" => "expected nothing after `{command}`"
    "grid" | "nodes" => "`{command}` can only be given once"
    else => "there's no command named {command}"
  }
}

fn Script.parse_typing(
  self,
  id: NodeId,
  first: Square,
  word: Str,
  direction_name: Str?,
) -> List<Command> {
  // In `type ann 1 1 down`, the word has probably been forgotten.
  if direction_name is none and Direction.from_name(word) is not none {
    fail invalid(
      "expected letters before `{word}`; if that's the word to type, write it in capitals"
    )
  }

  direction = parse_direction(direction_name else "across")
  var commands = List<Command>()
  for offset, letter in @letters(first, direction, word) {
    commands.push(:step(:make_edit(id, first.along(direction, offset), :write(letter))))
  }

  commands
}

fn Script.parse_unclue(self, id: NodeId, first: Square, direction: Direction, word: Str) -> Step {
  var capitals = ""
  for letter in @letters(first, direction, word) { capitals.push_char(letter) }
  :make_edit(id, first, :set_clue(Frozen.of(ClueChange { direction, word: capitals, text: none })))
}

// The word in capitals. It has to fit on the grid.
fn Script.letters(self, first: Square, direction: Direction, word: Str) -> List<Letter> {
  var letters = List<Letter>()
  for offset, character in word.upper_ascii().char_list() {
    letter = Letter.of(character) else fail invalid("{word} isn't made of the letters A to Z")
    if not @dimensions.has(first.along(direction, offset)) {
      fail invalid("{word} runs off the grid")
    }

    letters.push(letter)
  }

  letters
}

fn parse_direction(word: Str) -> Direction {
  Direction.from_name(word) else fail invalid("{word} isn't `across` or `down`")
}

fn Script.node(self, name: Str) -> NodeId {
  @names.find_where(known => known == name) else fail invalid("there's no node named {name}")
}

// A script counts rows and columns from 1.
fn Script.square(self, row_word: Str, column_word: Str) -> Square {
  if row_word.to_int() is some(row)
      and 1 <= row <= @dimensions.rows
      and column_word.to_int() is some(column)
      and 1 <= column <= @dimensions.columns {
    return Square { row: row - 1, column: column - 1 }
  }

  fail invalid("there's no square at row {row_word}, column {column_word}")
}

// A number that's too long for an Int is still well written. Like the largest Int, it's no entry's.
fn parse_entry_number(word: Str) -> EntryNumber {
  if not is_positive_number(word) { fail invalid("{word} isn't a positive whole number") }
  word.to_int() else Int.max_value()
}

fn parse_percent(word: Str) -> Percent {
  digits = word.strip_suffix("%") else word
  if digits.to_int() is some(number) and Percent.of(number) is some(percent) { return percent }
  fail invalid("{word} isn't a whole percentage from 0 to 100")
}

fn parse_duration(word: Str) -> Duration {
  time.parse_duration(word) else fail invalid("{word} isn't a length of time, such as 250ms or 2h")
}

fn parse_span(word: Str) -> Span {
  Span.of(parse_duration(word)) else fail invalid("{word} is negative")
}
