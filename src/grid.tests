import random
import ./edits { Action, ClueChange, Direction }
import ./helpers { OneToFour }
import ./model
import ./stamps { NodeId, Stamp }

fn at(ms: Int, row: Int, column: Int, action: Action, author: NodeId = 0) -> Edit {
  stamp = Stamp { time: Moment.from_ms(ms), counter: 0, author }
  Edit { stamp, square: Square { row, column }, action }
}

// Merges the edits into a 3 by 3 grid, forward and backward, and returns what both show.
fn merged(changes: [Edit]) -> Text {
  var forward = Grid(Dimensions { rows: 3, columns: 3 }), backward = copy forward
  for change in changes { _ = forward.merge(change) }
  for change in reverse changes { _ = backward.merge(change) }
  expect forward.lines() == backward.lines() and forward.all_clues() == backward.all_clues()
  forward.lines().join("/")
}

test "a block covers its opposite too, and the center is its own opposite" {
  expect merged([at(1, 0, 1, :block)]) == ". # ./. . ./. # ."
  expect merged([at(1, 1, 1, :block)]) == ". . ./. # ./. . ."
}

test "between a letter and a block on the opposite square, the later one wins" {
  expect merged([at(1, 0, 0, :write('A')), at(2, 2, 2, :block)]) == "# . ./. . ./. . #"
  expect merged([at(2, 0, 0, :write('A')), at(1, 2, 2, :block)]) == "A . ./. . ./. . ."
}

test "at the same instant, the node with the higher number wins" {
  expect merged([at(1, 0, 0, :write('A'), 0), at(1, 2, 2, :block, 1)]) == "# . ./. . ./. . #"
  expect merged([at(1, 0, 0, :write('A'), 1), at(1, 2, 2, :block, 0)]) == "A . ./. . ./. . ."
}

test "copies agree even if a stamp is used twice" {
  expect merged([at(1, 0, 0, :write('A')), at(1, 0, 0, :write('B'))]) == "B . ./. . ./. . ."
  expect merged([at(1, 0, 0, :block), at(1, 2, 2, :clear)]) == ". . ./. . ./. . ."
}

test "covered letters return when either block is cleared" {
  covered: List<Edit> = [at(1, 0, 0, :write('A')), at(2, 2, 2, :write('B')), at(3, 0, 0, :block)]
  expect merged(covered + [at(4, 2, 2, :clear)]) == "A . ./. . ./. . B"
}

test "erasing a letter neither clears a block nor brings back one that the letter beat" {
  expect merged([at(1, 0, 0, :block), at(2, 0, 0, :erase)]) == "# . ./. . ./. . #"
  expect merged([at(1, 0, 0, :block), at(2, 2, 2, :write('A')), at(3, 2, 2, :erase)])
    == ". . ./. . ./. . ."
}

fn previewed(changes: [Edit]) -> Text {
  var grid = Grid(Dimensions { rows: 3, columns: 3 })
  for change in changes { _ = grid.merge(change) }
  grid.preview().join("/")
}

test "in a preview, a square is black unless it or its opposite shows a letter" {
  expect previewed([]) == "# # #/# # #/# # #"
  expect previewed([at(1, 1, 1, :write('A'))]) == "# # #/# A #/# # #"
  expect previewed([at(1, 0, 1, :write('A'))]) == "# A #/# # #/# . #"
  expect previewed([at(1, 0, 0, :write('A')), at(2, 2, 2, :write('B'))]) == "A # #/# # #/# # B"
}

test "in a preview, a letter that's erased or covered counts as none" {
  typed: List<Edit> = [at(1, 0, 0, :write('A')), at(2, 2, 2, :write('B'))]
  expect previewed(typed + [at(3, 0, 0, :block)]) == "# # #/# # #/# # #"
  expect previewed(typed + [at(3, 0, 0, :erase)]) == ". # #/# # #/# # B"
  expect previewed(typed + [at(3, 0, 0, :erase), at(4, 2, 2, :erase)]) == "# # #/# # #/# # #"
}

fn set_clue(word: Str, text: Text?, direction: Direction = :across) -> Action {
  :set_clue(Frozen.of(ClueChange { direction, word, text }))
}

test "a clue or its removal changes no letter or block, even if it uses a stamp twice" {
  squares: List<Edit> = [at(1, 0, 0, :block), at(2, 0, 1, :write('A'))]
  column = each(0, 1)
  clues = [set_clue("OX", "Beast"), set_clue("OX", "Steer"), set_clue("OX", none)]
  expect merged(squares + clues.map(clue => at(3, 0, column, clue))) == "# A ./. . ./. . #"
}

test "the latest clue wins for each square, direction and word, even over a removal" {
  var grid = Grid(Dimensions { rows: 3, columns: 3 })
  ox = Answer { first: Square { row: 0, column: 0 }, direction: :across, word: "OX" }
  expect grid.merge(at(5, 0, 0, set_clue("OX", none)))
  expect not grid.merge(at(1, 0, 0, set_clue("OX", "Too late")))
  expect grid.merge(at(2, 0, 1, set_clue("OX", "Another square")))
  expect grid.merge(at(3, 0, 0, set_clue("OX", "Another direction", :down)))
  expect grid.merge(at(4, 0, 0, set_clue("AX", "Another word")))
  expect grid.clue(ox) is none and grid.all_clues().size == 3

  expect grid.merge(at(6, 0, 0, set_clue("OX", "Steer")))
  expect grid.clue(ox) == "Steer" and grid.all_clues().size == 4
}

test "in any order, with repeats, a grid shows what the model does" (
  rows: OneToFour,
  columns: OneToFour,
  moves: List<(u8, u8, Action)>,
  seed: u32,
) {
  var history = List<Edit>()
  for ms, (row, column, action) in moves {
    history.push(at(ms, Int(row) % rows, Int(column) % columns, action))
  }

  var arrivals = history + history, rng = random.new(seed)
  rng.shuffle(edit arrivals)

  var grid = Grid(Dimensions { rows, columns }), seen = List<Edit>()
  for change in arrivals {
    _ = grid.merge(change)
    seen.push_unique(change)
    expect grid.lines() == model.expected_lines(rows, columns, seen)
    expect grid.all_clues() == model.expected_clues(seen)
    expect model.is_symmetric(grid.lines())
    expect grid.preview() == model.expected_preview(rows, columns, seen)
    expect model.is_symmetric(grid.preview())
  }
}
