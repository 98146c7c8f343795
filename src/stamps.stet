// Hybrid logical clocks, which order edits without trusting the machines' clocks to agree.

// Nodes are numbered from 0.
pub type NodeId = Size

// Stamps sort by their fields, from first to last.
pub data Stamp {
  time: Moment,  // the latest physical time that the author knew of, on any clock
  counter: Int,  // orders the stamps that were made while `time` stood still
  author: NodeId,
}

Stamp is Ordered

// Time comes first. Only a tie goes to the counter, and then to the node that's listed later.
pub proof fn time_comes_first(a: Stamp, b: Stamp) {
  claim (a > b) == ((a.time, a.counter, a.author) > (b.time, b.counter, b.author))
}

// Returns the stamp for a new edit. `latest` is the greatest stamp that the author has seen,
// including its own, and `now` is what its clock says.
pub fn next_stamp(latest: Stamp?, now: Moment, author: NodeId) -> Stamp {
  claim if latest is some(seen) { result > seen }
  claim result.author == author

  // A stamp runs ahead of the clock only as far as one that was already seen.
  claim result.time == if latest is some(seen) { max(seen.time, now) } else { now }
  claim result.counter
    == if latest is some(seen) and seen.time >= now { seen.counter + 1 } else { 0 }

  if latest is some(seen) and seen.time >= now {
    return Stamp { time: seen.time, counter: seen.counter + 1, author }
  }

  Stamp { time: now, counter: 0, author }
}
