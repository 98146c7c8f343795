// One copy of the crossword, and the rule for merging an edit into it.
//
// A square and its opposite share one record of whether they're blocks, so no merge can tell them
// apart. Letters have a record for each square, which a block hides but doesn't change. Each record
// keeps the latest edit that has a say in it.
import ./edits { Edit, Letter, Square }

pub type Side = Size where it >= 1
pub data Dimensions { rows: Side, columns: Side }

pub fn Dimensions.has(self, square: Square) -> Bool {
  0 <= square.row < @rows and 0 <= square.column < @columns
}

// Where the square lands when the grid is turned halfway around.
pub fn Dimensions.opposite(self, square: Square) -> Square {
  Square { row: @rows - 1 - square.row, column: @columns - 1 - square.column }
}

// Names a square and its opposite by whichever comes first.
fn Dimensions.pair(self, square: Square) -> Square { min(square, @opposite(square)) }

pub type Content = black | empty | letter(Letter)

pub type Grid {
  pub readonly dimensions: Dimensions,
  blocks: Map<Square, Edit>,   // by pair
  letters: Map<Square, Edit>,  // by square
}

pub fn Grid.new(dimensions: Dimensions) -> Grid {
  Grid { dimensions, blocks: Map(), letters: Map() }
}

// Returns whether the edit won anything, and so is news to this copy.
pub fn Grid.merge(edit self, change: Edit) -> Bool {
  pair = @dimensions.pair(change.square)
  won_block = change.action.sets_block() and keep_later(edit @blocks, pair, change)
  won_letter = change.action.sets_letter() and keep_later(edit @letters, change.square, change)
  won_block or won_letter
}

fn keep_later(edit winners: Map<Square, Edit>, key: Square, change: Edit) -> Bool {
  if winners.get(key) is some(winner) and not change.is_after(winner) { return false }
  winners[key] = change
  true
}

pub fn Grid.content(self, square: Square) -> Content {
  if @blocks.get(@dimensions.pair(square)) is some(winner) and winner.action is :block {
    return :black
  }

  if @letters.get(square) is some(winner) and winner.action is :write(letter) {
    return :letter(letter)
  }

  :empty
}

// What the node shows, row by row.
pub fn Grid.picture(self) -> List<List<Content>> {
  spec rows = @dimensions.rows
  spec columns = @dimensions.columns
  claim result.size == rows and every line in result { line.size == columns }
  claim every row in 0..rows {
    every column in 0..columns { result[row][column] == @content(Square { row, column }) }
  }

  // Turn it halfway around, and blocks land on blocks.
  claim every row in 0..rows {
    every column in 0..columns {
      (result[row][column] is :black) == (result[rows - 1 - row][columns - 1 - column] is :black)
    }
  }

  List.filled_by(@dimensions.rows, row => {
    List.filled_by(@dimensions.columns, column => @content(Square { row, column }))
  })
}

// The picture as a line of text for each row, with # for a block and a dot for an empty square.
pub fn Grid.lines(self) -> List<Text> {
  @picture().map(row => row.map(content => content.symbol()).join(" "))
}

fn Content.symbol(self) -> Text {
  match self {
    :black => "#"
    :empty => "."
    :letter(letter) => "{letter}"
  }
}
