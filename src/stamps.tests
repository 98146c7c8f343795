fn at(ms: Int) -> Moment { Moment.from_ms(ms) }

fn stamp(ms: Int, counter: Int, author: NodeId) -> Stamp { Stamp { time: at(ms), counter, author } }

test next_stamp {
  none, at(5), 1             => stamp(5, 0, 1)
  stamp(5, 3, 0), at(6), 1   => stamp(6, 0, 1)  // The clock has moved on.
  stamp(5, 3, 2), at(5), 1   => stamp(5, 4, 1)  // It stands still.
  stamp(5, 3, 2), at(-99), 1 => stamp(5, 4, 1)  // It's behind, or it was set back.
}

test "stamps sort by time, then by counter, and then by author" {
  expect stamp(1, 9, 9) < stamp(2, 0, 0)
  expect stamp(1, 0, 9) < stamp(1, 1, 0)
  expect stamp(1, 1, 0) < stamp(1, 1, 1)
}
