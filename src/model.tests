// What the rules say a grid should show, worked out slowly from a whole history of edits. It calls
// none of the program's functions.
import unicode
import ./edits { Answer, Edit }

// Expects the stamps to be different. Returns lines in the same form as `Grid.lines`.
pub fn expected_lines(rows: Int, columns: Int, history: [Edit]) -> List<Text> {
  var symbols = List.filled(rows, List.filled(columns, Text(".")))
  var is_black = List.filled(rows, List.filled(columns, false))
  for change in history.sorted_by(each_one => each_one.stamp) {
    if change.action is :set_clue(_) { continue }
    (row, column) = (change.square.row, change.square.column)
    if change.action is :write(letter) { symbols[row][column] = "{letter}" }
    if change.action is :erase {
      symbols[row][column] = "."
      continue
    }

    is_black[row][column] = change.action is :block
    is_black[rows - 1 - row][columns - 1 - column] = change.action is :block
  }

  for row in 0..rows {
    for column in 0..columns {
      if is_black[row][column] { symbols[row][column] = "#" }
    }
  }

  symbols.map(line => line.join(" "))
}

// The rows of a preview: every square without a letter is black, unless a letter is opposite it.
pub fn expected_preview(rows: Int, columns: Int, history: [Edit]) -> List<Text> {
  shown = expected_lines(rows, columns, history).join("\n")
  turned = shown.bytes.reversed()
  var preview = ""
  for at, byte in shown.bytes {
    preview.push_char(if byte == '.' and not turned[at].is_letter() { '#' } else { Char(byte) })
  }

  preview.lines().map(line => "{line}")
}

// Every clue, whether it's shown or set aside. Expects the stamps to be different.
pub fn expected_clues(history: [Edit]) -> Map<Answer, Text> {
  var clues = Map<Answer, Text>()
  for change in history.sorted_by(each_one => each_one.stamp) {
    :set_clue(clue) = change.action else continue
    answer = Answer { first: change.square, direction: clue.direction, word: clue.word }
    if clue.text is some(text) { clues[answer] = text } else { clues.swap_remove(answer) }
  }

  clues
}

// The runs of two or more squares between a line's blocks, each with where it starts.
fn runs(line: Str) -> List<(Int, Text)> {
  var found = List<(Int, Text)>(), start = 0
  for run in line.split('#') {
    if run.size >= 2 { found.push((start, run)) }
    start += run.size + 1
  }

  found
}

// The lines that `entries` prints below its heading.
pub fn expected_list(rows: Int, columns: Int, history: [Edit]) -> List<Text> {
  lines = expected_lines(rows, columns, history).map(line => line.replace(" ", ""))
  var entries = List<(Text, Int, Int, Text)>()
  for row, line in lines {
    for (column, word) in runs(line) { entries.push(("across", row, column, word)) }
  }

  for column in 0..columns {
    downward = lines.map(line => "{Char(line[column])}").join("")
    for (row, word) in runs(downward) { entries.push(("down", row, column, word)) }
  }

  starts = Set.of(entries.map(((_, row, column, _)) => (row, column)))
  var clues = Map<(Int, Int, Text, Text), Text>()
  for answer, text in expected_clues(history) {
    clues[(answer.first.row, answer.first.column, "{answer.direction}", answer.word)] =
      unicode.format_table([[text]], []).trim_suffix("\n")
  }

  var list = List<Text>(), clued = 0
  for (direction, row, column, word) in entries.sorted() {
    number = starts.count(start => start <= (row, column))
    var line = "{number} {direction} at {row + 1},{column + 1} {word}"
    if clues.swap_remove((row, column, direction, word)) is some(text) {
      line.add(": {text}")
      clued += 1
    }

    list.push(line)
  }

  for key in clues.keys().sorted() {
    (row, column, direction, word) = key
    text = clues.get(key) else panic("it's one of the keys")
    list.push("Set aside: {direction} at {row + 1},{column + 1} {word}: {text}")
  }

  list + ["Clued: {clued} of {entries.size}."]
}

// The time and the counter of a new edit, from its author's clock and all the edits that it has
// seen.
pub fn expected_stamp(clock: Moment, seen: [Edit]) -> (Moment, Int) {
  var time = clock, counter = 0
  for change in seen { time = max(time, change.stamp.time) }
  for change in seen {
    if change.stamp.time == time { counter = max(counter, change.stamp.counter + 1) }
  }

  (time, counter)
}

// Reading the lines backward is the same as turning the grid halfway around.
pub fn is_symmetric(lines: [Text]) -> Bool {
  blocks = lines.join("\n").bytes.map(byte => byte == '#')
  blocks == blocks.reversed()
}
