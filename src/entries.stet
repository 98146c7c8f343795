// A grid's entries, their numbers, and which clues they show. All of it is worked out from the
// squares whenever it's needed, so a change in the grid never has to move or remove a clue.
import ./edits { Answer, Direction, Square }
import ./grid { Grid }

pub type EntryNumber = Int where it >= 1

pub data Entry {
  number: EntryNumber,
  answer: Answer,  // its word has a . for each empty square
  clue: Text?,
}

// There are no white squares beyond the edges.
fn is_white(grid: Grid, square: Square) -> Bool {
  grid.dimensions.has(square) and not grid.is_black(square)
}

fn follows_white(grid: Grid, square: Square, direction: Direction) -> Bool {
  match direction {
    :across => square.column > 0 and is_white(grid, Square { ..square, column: square.column - 1 })
    :down => square.row > 0 and is_white(grid, Square { ..square, row: square.row - 1 })
  }
}

fn begins_entry(grid: Grid, square: Square, direction: Direction) -> Bool {
  not follows_white(grid, square, direction)
    and is_white(grid, square)
    and is_white(grid, square.along(direction, 1))
}

// The squares that are numbered 1, 2 and so on, as far as `last` if that's given.
fn numbered_squares(grid: Grid, last: Int? = none) -> List<Square> {
  var squares = List<Square>()
  for row in 0..grid.dimensions.rows {
    for column in 0..grid.dimensions.columns {
      if squares.size == last { return squares }
      square = Square { row, column }
      if begins_entry(grid, square, :across) or begins_entry(grid, square, :down) {
        squares.push(square)
      }
    }
  }

  squares
}

// What the entry that begins here spells, if there is one.
fn answer_at(grid: Grid, first: Square, direction: Direction) -> Answer? {
  if not begins_entry(grid, first, direction) { return none }

  var word = ""
  while is_white(grid, first.along(direction, word.size)) {
    word.push(grid.content(first.along(direction, word.size)).symbol())
  }

  Answer { first, direction, word }
}

// What the entry with this number and direction spells, if there is one.
pub fn find_answer(grid: Grid, number: EntryNumber, direction: Direction) -> Answer? {
  squares = numbered_squares(grid, number)
  answer_at(grid, try squares.get(number - 1), direction)
}

// Across and then down, each by number.
pub fn list_entries(grid: Grid) -> List<Entry> {
  squares = numbered_squares(grid)
  var entries = List<Entry>()
  for direction in Direction.all {
    for index, first in squares {
      if answer_at(grid, first, direction) is some(answer) {
        entries.push(Entry { number: index + 1, clue: grid.clue(answer), answer })
      }
    }
  }

  entries
}

// The clues whose answers aren't on the grid, by square, then direction, then word.
pub fn list_set_aside(grid: Grid) -> List<(Answer, Text)> {
  var clues = List<(Answer, Text)>()
  for answer, text in grid.all_clues() {
    if answer_at(grid, answer.first, answer.direction) != answer { clues.push((answer, text)) }
  }

  clues.sort_by(((answer, _)) => (answer.first, Int(answer.direction), answer.word[..]))
  clues
}
