// What a person can do to a square, and the order in which edits take effect.
import ./stamps { Stamp }

// Rows and columns count from 0, at the top left.
pub data Square { row: Size, column: Size }

Square is Ordered

pub type Direction = across | down

// The square that's this far along a word that begins here.
pub fn Square.along(self, direction: Direction, offset: Size) -> Square {
  match direction {
    :across => Square { row: @row, column: @column + offset }
    :down => Square { row: @row + offset, column: @column }
  }
}

pub type Letter = Char where 'A' <= it <= 'Z'

pub type Action =
  | write(Letter)  // type a letter, which also says that the square is open
  | erase          // remove the letter
  | block          // make the square black
  | clear          // make it white again

pub data Edit { stamp: Stamp, square: Square, action: Action }

// Whether the action has a say in whether the square and its opposite are blocks.
pub fn Action.sets_block(self) -> Bool { self is not :erase }

// Whether the action has a say in which letter the square holds.
pub fn Action.sets_letter(self) -> Bool { self is :write(_) | :erase }

fn Action.rank(self) -> Int {
  match self {
    :erase => 0
    :clear => 1
    :block => 2
    :write(letter) => Int(letter)
  }
}

// The stamps decide. A node never uses a stamp twice, but breaking even that tie means that merging
// doesn't have to take anyone's word for it.
pub fn Edit.is_after(self, other: Edit) -> Bool {
  claim if @stamp != other.stamp { result == (@stamp > other.stamp) }

  (@stamp, @square, @action.rank()) > (other.stamp, other.square, other.action.rank())
}

// Of two different edits exactly one is later, and no three go around in a circle.
pub proof fn order_is_total(a: Edit, b: Edit, c: Edit) {
  claim not (a.is_after(b) and b.is_after(a))
  claim a == b or a.is_after(b) or b.is_after(a)
  claim if a.is_after(b) and b.is_after(c) { a.is_after(c) }
}
