// What a grid shows depends only on which edits it has merged, and the later edit always wins.
part of grid

// Neither the order of the edits nor their repeats make any difference.
pub proof fn same_edits_show_the_same(a: Grid, b: Grid, history: [Edit]) {
  require a.dimensions == b.dimensions, a.is_merge_of(history), b.is_merge_of(history)

  claim every square: Square { a.content(square) == b.content(square) }
  claim every answer: Answer { a.clue(answer) == b.clue(answer) }
}

// So a grid that's rebuilt from the same edits has forgotten nothing.
pub proof fn same_edits_cover_the_same(a: Grid, b: Grid, history: [Edit]) {
  require a.dimensions == b.dimensions, a.is_merge_of(history), b.is_merge_of(history)

  claim every change: Edit {
    if a.covers(change) { b.covers(change) }
  }
}

// A node only has to pass on the edits that it holds, since they beat all the others that it has
// seen.
pub proof fn winners_are_enough(a: Grid, b: Grid) {
  require a.dimensions == b.dimensions
  require every change: Edit {
    if a.holds(change) { b.covers(change) }
  }

  claim every change: Edit {
    if a.covers(change) { b.covers(change) }
  }

  prove every _, winner in a.blocks { a.holds(winner) and b.covers(winner) }
  prove every _, winner in a.letters { a.holds(winner) and b.covers(winner) }
}

// Whether the edit was made on this square or on the one across from it.
spec fn is_on_pair(dimensions: Dimensions, change: Edit, square: Square) -> Bool {
  change.square == square
    or (change.square.row + square.row == dimensions.rows - 1
      and change.square.column + square.column == dimensions.columns - 1)
}

// A square is black exactly if someone blocked it or its opposite, later than every letter that was
// typed and every block that was cleared on either of them.
pub proof fn later_block_wins(grid: Grid, history: [Edit], square: Square) {
  require grid.is_merge_of(history), grid.dimensions.has(square)

  claim (grid.content(square) is :black) == any winner in history {
    winner.action is :block
      and is_on_pair(grid.dimensions, winner, square)
      and every rival in history {
        if rival.action is :write(_) | :clear and is_on_pair(grid.dimensions, rival, square) {
          winner.is_after(rival)
        }
      }
  }
}

// A square that isn't black shows a letter exactly if someone typed it there, and nobody typed or
// erased there later.
pub proof fn later_letter_wins(grid: Grid, history: [Edit], square: Square, letter: Letter) {
  require grid.is_merge_of(history), grid.dimensions.has(square)
  require grid.content(square) is not :black

  claim (grid.content(square) == :letter(letter)) == any winner in history {
    winner.action == :write(letter) and winner.square == square and every rival in history {
      if rival.action is :write(_) | :erase and rival.square == square {
        not rival.is_after(winner)
      }
    }
  }
}

// Whether the edit is a `clue` or an `unclue` with this square, direction and word.
spec fn is_about(change: Edit, answer: Answer) -> Bool {
  change.action is :set_clue(clue)
    and change.square == answer.first
    and clue.direction == answer.direction
    and clue.word == answer.word
}

// An answer has a clue exactly if someone wrote it for that answer, and nobody clued or unclued
// the same one later.
pub proof fn later_clue_wins(grid: Grid, history: [Edit], answer: Answer, text: Text) {
  require grid.is_merge_of(history)

  claim (grid.clue(answer) == text) == any winner in history {
    is_about(winner, answer)
      and winner.action is :set_clue(clue)
      and clue.text == text
      and every rival in history {
        if is_about(rival, answer) { not rival.is_after(winner) }
      }
  }
}

// A copy that has forgotten nothing has the same clue, or else a later edit to that very clue.
pub proof fn only_a_later_edit_replaces_a_clue(before: Grid, after: Grid, answer: Answer) {
  require before.clue(answer) is not none
  require every change: Edit {
    if before.covers(change) { after.covers(change) }
  }

  claim after.clue(answer) == before.clue(answer) or after.has_replaced(before, answer)

  prove before.clues.get(answer) is some(earlier)
    and before.holds(earlier)
    and before.covers(earlier)
  prove after.clues.get(answer) is some(later) and after.holds(later)
}

// Whether this copy holds a later `clue` or `unclue` for the answer than `before` did.
pub spec fn Grid.has_replaced(self, before: Grid, answer: Answer) -> Bool {
  any earlier: Edit {
    before.holds(earlier) and is_about(earlier, answer) and any later: Edit {
      @holds(later) and is_about(later, answer) and later.is_after(earlier)
    }
  }
}
