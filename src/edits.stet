// What a person can do to a square, and the order in which edits take effect.
import ./stamps { Stamp }

// Rows and columns count from 0, at the top left.
pub data Square { row: Size, column: Size }

Square is Ordered

pub type Direction = across | down

// The square that's this far along a word that begins here.
pub fn Square.along(self, direction: Direction, offset: Size) -> Square {
  match direction {
    :across => Square { row: @row, column: @column + offset }
    :down => Square { row: @row + offset, column: @column }
  }
}

pub type Letter = Char where 'A' <= it <= 'Z'

// What a clue belongs to: a word, in one place and direction.
pub data Answer { first: Square, direction: Direction, word: Text }

// Sets the clue for a word that begins at the edit's square, or with no text, removes it.
pub data ClueChange { direction: Direction, word: Text, text: Text? }

// An edit is copied for every peer and message, so a clue's words are shared among the copies.
pub type Action =
  | write(Letter)                 // type a letter, which also says that the square is open
  | erase                         // remove the letter
  | block                         // make the square black
  | clear                         // make it white again
  | set_clue(Frozen<ClueChange>)  // clue or unclue a word

pub data Edit { stamp: Stamp, square: Square, action: Action }

// Whether the action has a say in whether the square and its opposite are blocks.
pub fn Action.sets_block(self) -> Bool { self is :write(_) | :block | :clear }

// Whether the action has a say in which letter the square holds.
pub fn Action.sets_letter(self) -> Bool { self is :write(_) | :erase }

// The answer whose clue this edit has a say in, if any.
pub fn Edit.answer(self) -> Answer? {
  :set_clue(clue) = @action else return none
  Answer { first: @square, direction: clue.direction, word: clue.word }
}

// The clue that this edit gives, if any.
pub fn Edit.clue(self) -> Text? {
  :set_clue(clue) = @action else return none
  clue.text
}

// No two actions have the same rank.
fn Action.rank(self) -> (Int, Int, Str, Str) {
  match self {
    :erase => (0, 0, "", "")
    :clear => (1, 0, "", "")
    :block => (2, 0, "", "")
    :write(letter) => (3, Int(letter), "", "")
    :set_clue(clue) => match clue.text {
      none => (4, Int(clue.direction), clue.word, "")
      some(text) => (5, Int(clue.direction), clue.word, text)
    }
  }
}

// The stamps decide. A node never uses a stamp twice, but breaking even that tie means that merging
// doesn't have to take anyone's word for it.
pub fn Edit.is_after(self, other: Edit) -> Bool {
  claim if @stamp != other.stamp { result == (@stamp > other.stamp) }

  if @stamp != other.stamp { return @stamp > other.stamp }

  // A tie is nearly always a repeat of the same edit, which is quicker to spot than to rank.
  self != other and (@square, @action.rank()) > (other.square, other.action.rank())
}

// Of two different edits exactly one is later, and no three go around in a circle.
pub proof fn order_is_total(a: Edit, b: Edit, c: Edit) {
  claim not (a.is_after(b) and b.is_after(a))
  claim a == b or a.is_after(b) or b.is_after(a)
  claim if a.is_after(b) and b.is_after(c) { a.is_after(c) }
}
