// A grid's entries, their numbers, and which clues they show. All of it is worked out from the
// squares, so a change in the grid never has to move or remove a clue.
part proofs/entries

import ./edits { Answer, Direction, Edit, Square }
import ./grid { Content, Grid }

pub type EntryNumber = Int where it >= 1

pub data Entry {
  number: EntryNumber,
  answer: Answer,  // its word has a . for each empty square
  clue: Text?,
}

// There are no white squares beyond the edges.
fn is_white(grid: Grid, square: Square) -> Bool {
  grid.dimensions.has(square) and not grid.is_black(square)
}

fn follows_white(grid: Grid, square: Square, direction: Direction) -> Bool {
  match direction {
    :across => square.column > 0 and is_white(grid, Square { ..square, column: square.column - 1 })
    :down => square.row > 0 and is_white(grid, Square { ..square, row: square.row - 1 })
  }
}

fn begins_entry(grid: Grid, square: Square, direction: Direction) -> Bool {
  claim result == is_start(grid, square, direction)

  not follows_white(grid, square, direction)
    and is_white(grid, square)
    and is_white(grid, square.along(direction, 1))
}

// How far a grid has been numbered, in reading order. It stays right until the blocks change.
pub type Numbering {
  squares: List<Square>,  // those that are numbered 1, 2 and so on
  next: Square,           // the first square that hasn't been looked at
}

pub fn Numbering.new() -> Numbering {
  Numbering { squares: [], next: Square { row: 0, column: 0 } }
}

fn Numbering.has_begun(self) -> Bool { @next != Square { row: 0, column: 0 } }

// `Grid.merge`, which also forgets the grid's remembered numbers if a block comes or goes.
pub fn merge_numbered(edit grid: Grid, edit numbering: Numbering, change: Edit) -> Bool {
  proved require numbering.is_right_for(grid)
  claim numbering.is_right_for(grid)

  // With no numbers to forget, skip the lookups.
  if not numbering.has_begun() { return grid.merge(change) }

  was_black = grid.is_black(change.square)
  is_news = grid.merge(change)
  if is_news and grid.is_black(change.square) != was_black { numbering = Numbering() }
  is_news
}

// Carries on as far as the number `last` if that's given, or else to the end of the grid.
fn Numbering.count_to(edit self, grid: Grid, last: Int?) {
  proved require @is_right_for(grid)
  claim @is_right_for(grid)
  claim @next.row >= grid.dimensions.rows or (last is some(number) and @squares.size >= number)

  while @next.row < grid.dimensions.rows {
    if last is some(number) and @squares.size >= number { return }
    if begins_entry(grid, @next, :across) or begins_entry(grid, @next, :down) {
      @squares.push(@next)
    }

    @next.column += 1
    if @next.column == grid.dimensions.columns { @next = Square { row: @next.row + 1, column: 0 } }
  }
}

// The squares that are numbered 1, 2 and so on.
fn numbered_squares(grid: Grid) -> List<Square> {
  claim is_in_reading_order(result) and every square in result { is_numbered(grid, square) }
  claim every square: Square {
    if is_numbered(grid, square) { result.has(square) }
  }

  var numbering = Numbering()
  numbering.count_to(grid, none)
  numbering.squares
}

// What the entry that begins here spells, if there is one.
fn answer_at(grid: Grid, first: Square, direction: Direction) -> Answer? {
  claim if result is some(found) {
    found.first == first and found.direction == direction and is_entry(grid, found)
  }

  claim every answer: Answer {
    if answer.first == first and answer.direction == direction and is_entry(grid, answer) {
      result == answer
    }
  }

  if not begins_entry(grid, first, direction) { return none }

  var word = ""
  while is_white(grid, first.along(direction, word.size)) {
    invariant is_spelled(grid, first, direction, word)

    word.push(grid.content(first.along(direction, word.size)).symbol())
  }

  Answer { first, direction, word }
}

// Counts on as far as this number, and remembers where it got to. Returns what the entry with that
// number and direction spells, if there is one.
pub fn Numbering.count_to_answer(
  edit self,
  grid: Grid,
  number: EntryNumber,
  direction: Direction,
) -> Answer? {
  proved require @is_right_for(grid)
  claim @is_right_for(grid)
  claim if result is some(found) { found.direction == direction and is_entry(grid, found) }

  // It finds just what the list has with this number and direction.
  claim every entry in list_entries(grid) {
    (entry.number == number and entry.answer.direction == direction) == (result == entry.answer)
  }

  @count_to(grid, number)
  proof numbers_agree(self, grid, numbered_squares(grid), @squares.size)
  answer_at(grid, try @squares.get(number - 1), direction)
}

// Across and then down, each by number.
pub fn list_entries(grid: Grid) -> List<Entry> {
  // A clue only shows beside its own word, where the grid spells that.
  claim every entry in result {
    is_entry(grid, entry.answer) and entry.clue == grid.clue(entry.answer)
  }

  claim every entry in result {
    numbered_squares(grid).get(entry.number - 1) == entry.answer.first
  }

  // Every entry is listed, and just once.
  claim every answer: Answer {
    result.count(entry => entry.answer == answer) == if is_entry(grid, answer) { 1 } else { 0 }
  }

  squares = numbered_squares(grid)

  var entries = List<Entry>()
  for done, direction in Direction.all {
    for index, first in squares {
      invariant every answer: Answer {
        is_done = Int(answer.direction) < done
          or (answer.direction == direction and squares[..index].has(answer.first))
        entries.count(entry => entry.answer == answer)
          == if is_entry(grid, answer) and is_done { 1 } else { 0 }
      }

      if answer_at(grid, first, direction) is some(answer) {
        entries.push(Entry { number: index + 1, clue: grid.clue(answer), answer })
      }
    }
  }

  entries
}

// The clues whose answers aren't on the grid, by square, then direction, then word.
pub fn list_set_aside(grid: Grid) -> List<(Answer, Text)> {
  claim every (answer, text) in result { grid.clue(answer) == text }
  claim every answer: Answer {
    result.count(clue => clue.0 == answer)
      == if grid.clue(answer) is not none and not is_entry(grid, answer) { 1 } else { 0 }
  }

  var clues = List<(Answer, Text)>()
  for answer, text in grid.all_clues() {
    if answer_at(grid, answer.first, answer.direction) != answer { clues.push((answer, text)) }
  }

  clues.sort_by(((answer, _)) => (answer.first, Int(answer.direction), answer.word[..]))
  clues
}
