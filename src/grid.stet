// One copy of the crossword, and the rule for merging an edit into it.
//
// A square and its opposite share one record of whether they're blocks, so no merge can tell them
// apart. Letters have a record for each square, which a block hides but doesn't change. Clues have
// a record for each answer, whether or not that's on the grid. Each record keeps the latest edit
// that has a say in it.
part proofs/grid

import ./edits { Answer, Edit, Letter, Square }

pub type Side = Int where 1 <= it <= 1 << 56  // a Size, but not 0
pub data Dimensions { rows: Side, columns: Side }

pub fn Dimensions.has(self, square: Square) -> Bool {
  square.row < @rows and square.column < @columns
}

type Position = (Int, Int)  // a row and a column

fn position(square: Square) -> Position { (square.row, square.column) }

// Names a square, and the one that it lands on when the grid is turned halfway around, by whichever
// comes first.
fn Dimensions.pair(self, square: Square) -> Position {
  min(position(square), (@rows - 1 - square.row, @columns - 1 - square.column))
}

pub type Content = black | empty | letter(Letter)

pub type Grid {
  pub readonly dimensions: Dimensions,
  blocks: Map<Position, Edit>,  // by pair
  letters: Map<Position, Edit>,  // by square
  clues: Map<Answer, Edit>,  // with removals too, since they beat earlier clues that arrive late
}
  // An edit is only kept in its own records, and it has had its say in all of them.
  claim every pair, winner in @blocks {
    winner.action.sets_block()
      and pair == @dimensions.pair(winner.square)
      and (not winner.action.sets_letter() or is_up_to(@letters, position(winner.square), winner))
  }

  claim every square, winner in @letters {
    winner.action.sets_letter()
      and square == position(winner.square)
      and (not winner.action.sets_block()
        or is_up_to(@blocks, @dimensions.pair(winner.square), winner))
  }

  claim every answer, winner in @clues { winner.answer() == answer }

pub fn Grid.new(dimensions: Dimensions) -> Grid {
  claim result.dimensions == dimensions
  claim every change: Edit { not result.holds(change) }

  Grid { dimensions, blocks: Map(), letters: Map(), clues: Map() }
}

// Whether the edit is the current winner of any record.
pub fn Grid.holds(self, change: Edit) -> Bool {
  @blocks.get(@dimensions.pair(change.square)) == change
    or @letters.get(position(change.square)) == change
    or (change.answer() is some(answer) and @clues.get(answer) == change)
}

spec fn is_up_to<K: Key>(winners: Map<K, Edit>, key: K, change: Edit) -> Bool {
  winners.get(key) is some(winner) and not change.is_after(winner)
}

// Whether this copy has no need of the edit: wherever it has a say, it or a later edit has won.
pub spec fn Grid.covers(self, change: Edit) -> Bool {
  (not change.action.sets_block() or is_up_to(@blocks, @dimensions.pair(change.square), change))
    and (not change.action.sets_letter() or is_up_to(@letters, position(change.square), change))
    and (change.answer() is not some(answer) or is_up_to(@clues, answer, change))
}

// Whether this copy has taken in all of these edits, and no others.
pub spec fn Grid.is_merge_of(self, history: [Edit]) -> Bool {
  (every change in history { @covers(change) })
    and every change: Edit { not @holds(change) or history.has(change) }
}

// Returns whether the edit won anything, and so is news to this copy.
pub fn Grid.merge(edit self, change: Edit) -> Bool {
  claim result == not (old self).covers(change)
  claim @dimensions == old @dimensions and @covers(change)
  claim every other: Edit {
    if (old self).covers(other) { @covers(other) }
  }

  claim every other: Edit {
    if @holds(other) { (old self).holds(other) or (result and other == change) }
  }

  // News is kept, and it only replaces earlier edits.
  claim if result { @holds(change) }
  claim every other: Edit {
    if (old self).holds(other) { @holds(other) or (result and change.is_after(other)) }
  }

  // Only an edit to an answer's own clue changes that clue, and it changes no square.
  claim every answer: Answer {
    change.answer() == answer or @clue(answer) == (old self).clue(answer)
  }

  claim if change.action is :set_clue(_) {
    every square: Square { @content(square) == (old self).content(square) }
  }

  if change.answer() is some(answer) { return keep_later(edit @clues, answer, change) }

  pair = @dimensions.pair(change.square)
  won_block = change.action.sets_block() and keep_later(edit @blocks, pair, change)
  won_letter =
    change.action.sets_letter() and keep_later(edit @letters, position(change.square), change)
  won_block or won_letter
}

fn keep_later<K: Key + Copy + Owned>(edit winners: Map<K, Edit>, key: K, change: Edit) -> Bool {
  claim result == not is_up_to(old winners, key, change)
  claim winners.get(key) == if result { change } else { (old winners).get(key) }
  claim every other: K {
    other == key or winners.get(other) == (old winners).get(other)
  }

  claim every place: K {
    every other: Edit {
      if is_up_to(old winners, place, other) { is_up_to(winners, place, other) }
    }
  }

  if edit winners.get(key) is some(winner) {
    if not change.is_after(winner) { return false }
    winner = change
  } else {
    winners[key] = change
  }

  true
}

pub fn Grid.is_black(self, square: Square) -> Bool {
  @blocks.get(@dimensions.pair(square)) is some(winner) and winner.action is :block
}

pub fn Grid.content(self, square: Square) -> Content {
  if @is_black(square) { return :black }
  if @letters.get(position(square)) is some(winner) and winner.action is :write(letter) {
    return :letter(letter)
  }

  :empty
}

// The answer's clue, whether it's shown or set aside.
pub fn Grid.clue(self, answer: Answer) -> Text? {
  winner = try @clues.get(answer)
  winner.clue()
}

pub fn Grid.all_clues(self) -> Map<Answer, Text> {
  claim every answer: Answer { result.get(answer) == @clue(answer) }

  var texts = Map<Answer, Text>()
  for answer, winner in @clues {
    if winner.clue() is some(text) { texts[answer] = text }
  }

  texts
}

// What the node shows, row by row.
pub fn Grid.picture(self) -> List<List<Content>> {
  spec rows = @dimensions.rows
  spec columns = @dimensions.columns
  claim result.size == rows and every line in result { line.size == columns }
  claim every row in 0..rows {
    every column in 0..columns { result[row][column] == @content(Square { row, column }) }
  }

  // Turn it halfway around, and blocks land on blocks.
  claim every row in 0..rows {
    every column in 0..columns {
      (result[row][column] is :black) == (result[rows - 1 - row][columns - 1 - column] is :black)
    }
  }

  List.filled_by(@dimensions.rows, row => {
    List.filled_by(@dimensions.columns, column => @content(Square { row, column }))
  })
}

// Whether the line has this content's symbol at this byte.
pub spec fn Content.is_printed_at(self, line: [u8], at: Int) -> Bool {
  line.get(at) is some(byte) and match self {
    :black => byte == '#'
    :empty => byte == '.'
    :letter(letter) => Int(byte) == Int(letter)
  }
}

// Whether the line is this row's symbols, with a space between each and the next.
pub spec fn Grid.is_printed_as(self, row: Size, line: [u8]) -> Bool {
  line.size == 2 * @dimensions.columns - 1
    and (every column in 0..@dimensions.columns {
      @content(Square { row, column }).is_printed_at(line, 2 * column)
    })
    and every at, byte in line { at % 2 == 0 or byte == ' ' }
}

// The picture as a line of text for each row.
pub fn Grid.lines(self) -> List<Text> {
  claim result.size == @dimensions.rows and every row, line in result { @is_printed_as(row, line) }

  var lines = List<Text>()
  for done, contents in @picture() {
    invariant lines.size == done and every row, line in lines { @is_printed_as(row, line) }

    lines.push(line_of(contents))
  }

  lines
}

// Like `lines`, but with the unused squares black. An empty square that's opposite a letter stays
// empty, since a block there would have to cover that letter or break the symmetry.
pub fn Grid.preview(self) -> List<Text> {
  spec height = @dimensions.rows
  spec width = @dimensions.columns
  claim result.size == height and every line in result {
    line.size == 2 * width - 1 and every at, byte in line.bytes { at % 2 == 0 or byte == ' ' }
  }

  // Every letter that's shown is in its place. Any other square is a #, unless it faces a letter.
  claim every row in 0..height {
    every column in 0..width {
      content = @content(Square { row, column })
      opposite = @content(Square { row: height - 1 - row, column: width - 1 - column })
      if content is :letter(_) {
        content.is_printed_at(result[row], 2 * column)
      } else {
        result[row][2 * column] == if opposite is :letter(_) { '.' } else { '#' }
      }
    }
  }

  // Turn it halfway around, and each # lands on a #.
  claim every row in 0..height {
    every column in 0..width {
      (result[row][2 * column] == '#')
        == (result[height - 1 - row][2 * (width - 1 - column)] == '#')
    }
  }

  // No real block is drawn as open.
  claim every row in 0..height {
    every column in 0..width {
      if @is_black(Square { row, column }) { result[row][2 * column] == '#' }
    }
  }

  (rows, columns) = (@dimensions.rows, @dimensions.columns)
  picture = @picture()
  List.filled_by(rows, row => {
    line_of(List.filled_by(columns, column => {
      (content, opposite) = (picture[row][column], picture[rows - 1 - row][columns - 1 - column])
      if content is :empty and opposite is :empty { :black } else { content }
    }))
  })
}

fn line_of(contents: [Content]) -> Text {
  claim result.size == max(2 * contents.size - 1, 0)
  claim every column, content in contents { content.is_printed_at(result, 2 * column) }
  claim every at, byte in result.bytes { at % 2 == 0 or byte == ' ' }

  var line = ""
  for done, content in contents {
    if done > 0 { line.push(' ') }
    line.push(content.symbol())
  }

  line
}

pub fn Content.symbol(self) -> Ascii {
  match self {
    :black => '#'
    :empty => '.'
    :letter(letter) => Ascii(Int(letter))
  }
}
