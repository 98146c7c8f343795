// What an entry is, in terms of the squares that a node shows, and that a list leaves out no clue.
part of entries

// An edge ends an entry as a block does, so all that's beyond it counts as black.
spec fn content_along(grid: Grid, first: Square, direction: Direction, offset: Int) -> Content {
  row = first.row + if direction is :down { offset } else { 0 }
  column = first.column + if direction is :across { offset } else { 0 }
  if 0 <= row < grid.dimensions.rows and 0 <= column < grid.dimensions.columns {
    grid.content(Square { row, column })
  } else {
    :black
  }
}

spec fn is_spelled(grid: Grid, first: Square, direction: Direction, word: [u8]) -> Bool {
  every at in 0..word.size {
    content_along(grid, first, direction, at) is not :black
      and content_along(grid, first, direction, at).is_printed_at(word, at)
  }
}

// Whether two or more white squares spell just this word there, with a block or an edge at each
// end.
spec fn is_entry(grid: Grid, answer: Answer) -> Bool {
  answer.word.size >= 2
    and is_spelled(grid, answer.first, answer.direction, answer.word)
    and content_along(grid, answer.first, answer.direction, -1) is :black
    and content_along(grid, answer.first, answer.direction, answer.word.size) is :black
}

spec fn is_start(grid: Grid, square: Square, direction: Direction) -> Bool {
  content_along(grid, square, direction, -1) is :black
    and content_along(grid, square, direction, 0) is not :black
    and content_along(grid, square, direction, 1) is not :black
}

spec fn is_numbered(grid: Grid, square: Square) -> Bool {
  is_start(grid, square, :across) or is_start(grid, square, :down)
}

spec fn is_in_reading_order(squares: [Square]) -> Bool {
  every later in 0..squares.size {
    every earlier in 0..later { squares[earlier] < squares[later] }
  }
}

// Whether it has just the grid's numbered squares, as far as it has looked.
pub spec fn Numbering.is_right_for(self, grid: Grid) -> Bool {
  is_in_reading_order(@squares)
    and (every square in @squares { is_numbered(grid, square) and square < @next })
    and every square: Square {
      if is_numbered(grid, square) and square < @next { @squares.has(square) }
    }
}

// Stopping partway gives the first `count` squares the same numbers as going on to the end.
proof fn numbers_agree(numbering: Numbering, grid: Grid, whole: [Square], count: Int) {
  require numbering.is_right_for(grid), 0 <= count <= numbering.squares.size
  require is_in_reading_order(whole), every square in whole { is_numbered(grid, square) }
  require every square: Square {
    if is_numbered(grid, square) { whole.has(square) }
  }

  claim count <= whole.size and every at in 0..count { numbering.squares[at] == whole[at] }

  if count > 0 {
    numbers_agree(numbering, grid, whole, count - 1)

    // Each list has the other's next square, so neither of those can come first.
    prove whole.has(numbering.squares[count - 1]) and numbering.squares.has(whole[count - 1])
  }
}

// Whatever the squares hold, each clue is either shown or set aside, and never both or twice.
pub proof fn each_clue_is_listed_once(grid: Grid, answer: Answer) {
  require grid.clue(answer) is not none

  claim list_entries(grid).count(entry => entry.answer == answer)
      + list_set_aside(grid).count(clue => clue.0 == answer)
    == 1
}
