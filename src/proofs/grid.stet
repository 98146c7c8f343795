// What a grid shows depends only on which edits it has merged, and the later edit always wins.
part of grid

// Neither the order of the edits nor their repeats make any difference.
pub proof fn same_edits_show_the_same(a: Grid, b: Grid, history: [Edit]) {
  require a.dimensions == b.dimensions, a.is_merge_of(history), b.is_merge_of(history)

  claim every square: Square { a.content(square) == b.content(square) }
}

// So a grid that's rebuilt from the same edits has forgotten nothing.
pub proof fn same_edits_cover_the_same(a: Grid, b: Grid, history: [Edit]) {
  require a.dimensions == b.dimensions, a.is_merge_of(history), b.is_merge_of(history)

  claim every change: Edit {
    if a.covers(change) { b.covers(change) }
  }
}

// A node only has to pass on the edits that it holds, since they beat all the others that it has
// seen.
pub proof fn winners_are_enough(a: Grid, b: Grid) {
  require a.dimensions == b.dimensions
  require every change: Edit {
    if a.holds(change) { b.covers(change) }
  }

  claim every change: Edit {
    if a.covers(change) { b.covers(change) }
  }

  prove every _, winner in a.blocks { a.holds(winner) and b.covers(winner) }
  prove every _, winner in a.letters { a.holds(winner) and b.covers(winner) }
}

// Whether the edit was made on this square or on the one across from it.
spec fn is_on_pair(dimensions: Dimensions, change: Edit, square: Square) -> Bool {
  change.square == square
    or (change.square.row + square.row == dimensions.rows - 1
      and change.square.column + square.column == dimensions.columns - 1)
}

// A square is black exactly if someone blocked it or its opposite, later than every letter that was
// typed and every block that was cleared on either of them.
pub proof fn later_block_wins(grid: Grid, history: [Edit], square: Square) {
  require grid.is_merge_of(history), grid.dimensions.has(square)

  claim (grid.content(square) is :black) == any winner in history {
    winner.action is :block
      and is_on_pair(grid.dimensions, winner, square)
      and every rival in history {
        if rival.action is :write(_) | :clear and is_on_pair(grid.dimensions, rival, square) {
          winner.is_after(rival)
        }
      }
  }
}

// A square that isn't black shows a letter exactly if someone typed it there, and nobody typed or
// erased there later.
pub proof fn later_letter_wins(grid: Grid, history: [Edit], square: Square, letter: Letter) {
  require grid.is_merge_of(history), grid.dimensions.has(square)
  require grid.content(square) is not :black

  claim (grid.content(square) == :letter(letter)) == any winner in history {
    winner.action == :write(letter) and winner.square == square and every rival in history {
      if rival.action is :write(_) | :erase and rival.square == square {
        not rival.is_after(winner)
      }
    }
  }
}
