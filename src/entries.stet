// A grid's entries and their numbers. They're worked out from the squares whenever they're needed,
// so nodes have no numbers to store or to agree on.
import ./edits { Direction, Square }
import ./grid { Grid }

pub data Entry {
  number: Int,
  first: Square,
  direction: Direction,
  word: Text,  // with a . for each empty square
}

// There are no white squares beyond the edges.
fn is_white(grid: Grid, square: Square) -> Bool {
  grid.dimensions.has(square) and not grid.is_black(square)
}

fn follows_white(grid: Grid, square: Square, direction: Direction) -> Bool {
  match direction {
    :across => square.column > 0 and is_white(grid, Square { ..square, column: square.column - 1 })
    :down => square.row > 0 and is_white(grid, Square { ..square, row: square.row - 1 })
  }
}

fn begins_entry(grid: Grid, square: Square, direction: Direction) -> Bool {
  not follows_white(grid, square, direction)
    and is_white(grid, square)
    and is_white(grid, square.along(direction, 1))
}

// The squares that are numbered 1, 2 and so on.
fn numbered_squares(grid: Grid) -> List<Square> {
  var squares = List<Square>()
  for row in 0..grid.dimensions.rows {
    for column in 0..grid.dimensions.columns {
      square = Square { row, column }
      if begins_entry(grid, square, :across) or begins_entry(grid, square, :down) {
        squares.push(square)
      }
    }
  }

  squares
}

// What the squares hold, from this one to the next block or edge.
fn word_from(grid: Grid, first: Square, direction: Direction) -> Text {
  var word = ""
  while is_white(grid, first.along(direction, word.size)) {
    word.push(grid.content(first.along(direction, word.size)).symbol())
  }

  word
}

// Across and then down, each by number.
pub fn list_entries(grid: Grid) -> List<Entry> {
  squares = numbered_squares(grid)
  var entries = List<Entry>()
  for direction in Direction.all {
    for index, first in squares {
      if begins_entry(grid, first, direction) {
        word = word_from(grid, first, direction)
        entries.push(Entry { number: index + 1, first, direction, word })
      }
    }
  }

  entries
}
