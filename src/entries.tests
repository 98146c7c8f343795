import random
import ./edits { Action, ClueChange }
import ./grid { Dimensions }
import ./helpers { OneToFive, Watcher, output_of, played, run_unwatched }
import ./model
import ./script { Mistake }
import ./simulation { Refusal, Simulation, Step }
import ./wording { entry_list }

test "a square that begins two entries has one number, and a lone square is no entry" {
  expect played("grid 3 3\nnodes ann\nblock ann 1 2\ntype ann 1 1 cat down\nwait 4s\nentries ann")
    == """
      Entries on ann at 4s:
      3 across at 2,1 A..
      1 down at 1,1 CAT
      2 down at 1,3 ...
      Clued: 0 of 3.


      """
  expect played("grid 2 2\nnodes ann\nentries ann").lines()[1..5]
    == ["1 across at 1,1 ..", "3 across at 2,1 ..", "1 down at 1,1 ..", "2 down at 1,2 .."]
  expect played("grid 1 1\nnodes \u{1b}\nentries \u{1b}")
    == "Entries on \u{fffd} at 0s:\nClued: 0 of 0.\n\n"
}

test "a node that's down has no list" {
  expect played("grid 1 2\nnodes ann\ncrash ann\nentries ann") fails Mistake {
    line_number: 4,
    message: "that node is down",
  }
}

test "after any edit, a node lists the model's entries" (
  rows: OneToFive,
  columns: OneToFive,
  moves: List<(u8, u8, Action)>,
) {
  var simulation = Simulation(1, Dimensions { rows, columns })
  for (row, column, action) in moves {
    square = Square { row: Int(row) % rows, column: Int(column) % columns }
    run_unwatched(edit simulation, :make_edit(0, square, action))
    expected = model.expected_list(rows, columns, simulation.cluster.history)
    expect entry_list(simulation.grid(0), "ann", simulation.now)
      == "Entries on ann at 0s:\n{expected.join("\n")}\n\n"
  }
}

// Each word has a different clue for every square and direction, so a misplaced one would show.
test "whatever the top row holds, each clue is beside its own word or else set aside, in order" {
  var simulation = Simulation(1, Dimensions { rows: 2, columns: 3 })
  for at in reverse 0..6 {
    square = Square { row: at / 3, column: at % 3 }
    for direction in reverse Direction.all {
      for word in ["BA", "AB", "BB", "AA", "ABA", "AAA"] {
        clue = ClueChange { direction, word, text: "For {word} {direction} from {at}" }
        run_unwatched(edit simulation, :make_edit(0, square, :set_clue(Frozen.of(clue))))
      }
    }

    action: Action = if at < 3 {
      each(Action.write('A'), :write('B'), :erase, :block)
    } else {
      :write('A')
    }

    run_unwatched(edit simulation, :make_edit(0, square, action))
  }

  expected = model.expected_list(2, 3, simulation.cluster.history)
  listed = entry_list(simulation.grid(0), "ann", simulation.now)
  expect listed == "Entries on ann at 0s:\n{expected.join("\n")}\n\n"
  expect listed.count(": For ") == 6 * 2 * 6
}

fn refusal_of(lines: Str) -> Text {
  parsed = script.parse("grid 2 2\nnodes ann\ntype ann 1 1 AT\n{lines}")
  _ = output_of(parsed, false) catch e { return "{e.line_number}: {e.message}" }
  "none"
}

test refusal_of {
  "clue ann 1 across In"                    => "none"
  "clue ann 1 down In"                      => "4: that entry has an empty square"
  "clue ann 2 across In"                    => "4: that node's grid has no such entry"
  "clue ann 4 across In"                    => "4: that node's grid has no such entry"
  "clue ann 99999999999999999999 across In" => "4: that node's grid has no such entry"
  "block ann 1 2\nclue ann 1 across In"     => "5: that node's grid has no such entry"
  "crash ann\nunclue ann 1 1 AT across"     => "5: that node is down"
  "crash ann\nclue ann 9 across In"         => "5: that node is down"
}

test "a removal beats an earlier clue that hasn't arrived, but not a later one" {
  (clue, unclue) = ("clue ann 1 across Steer", "unclue bob 1 1 ox across")
  (earlier, later, clued) = each((clue, unclue, 0), (unclue, clue, 1))
  output = played("""
    grid 1 2
    nodes ann bob
    split ann
    type ann 1 1 OX
    {earlier}
    wait 1s
    {later}
    crash bob
    restart bob
    crash bob
    settle
    entries ann
    entries bob
    """)
  expect output.count("Clued: {clued} of 1.") == 2 and not output.contains("Set aside")
}

// With so few words and squares, people keep cluing the same ones, and words keep coming back.
fn random_line(edit rng: random.Rng, serial: Int) -> Text {
  name = ["ann", "bob", "cy"][rng.below(3)]
  square = "{rng.between(1, 2)} {rng.between(1, 3)}"
  direction = ["across", "down"][rng.below(2)]
  word = ["AA", "AA", "AB"][rng.below(3)]
  match rng.below(20) {
    0..=5 => "clue {name} {rng.between(1, 4)} {direction} Clue #{serial}"
    6..=7 => "unclue {name} 1 {rng.between(1, 2)} {word} {direction}"
    8..=10 => "type {name} 1 {rng.between(1, 3)} {word} down"
    11 => "{["block", "clear", "erase"][rng.below(3)]} {name} {square}"
    12 => "crash {name}"
    13..=14 => "restart {name}"
    15 => "split {name}"
    16 => "clock {name} {rng.between(-1, 1)}h"
    else => "wait {rng.between(1, 200)}ms"
  }
}

fn Simulation.list(self, id: Size) -> List<Text> {
  text = entry_list(@cluster.machines[id].node.grid, "", @now)
  text.trim_end().lines()[1..].map(line => "{line}")
}

test "as three people clue at once through any faults, each node lists what the model does" (
  seed: u64,
) {
  var rng = random.new(seed)
  var text =
    "grid 2 3\nnodes ann bob cy\nloss 30\nrepeat 30\ntype ann 1 1 AAA\ntype bob 2 1 AAA\nsettle\n"
  for serial in 0..40 { text.add("{random_line(edit rng, serial)}\n") }
  parsed = script.parse(text + "settle")

  var simulation = Simulation(3, parsed.dimensions), watcher = Watcher(3)
  for (_, command) in parsed.commands {
    :step(step) = command else continue
    edits_before = simulation.cluster.history.size
    simulation.run(step, (state, event) => {
      id = watcher.record(event)
      expect state.list(id) == model.expected_list(2, 3, watcher.seen_by(id))
    }) catch Refusal(_) {}  // The lines are made up blindly, so some can't be played.

    // A clue is accepted just if its entry is listed and filled in, and then it shows there.
    if step is :clue(id, number, direction, clue) {
      list = simulation.list(id)
      line = list.first_where(listed => listed.starts_with("{number} {direction} "))
      if simulation.is_up(id) and line is some(entry) and not entry.has('.') {
        expect entry.ends_with(": {clue}") and simulation.cluster.history.size == edits_before + 1
      } else {
        expect simulation.cluster.history.size == edits_before
      }
    }
  }

  expected = model.expected_list(2, 3, simulation.cluster.history)
  for id in 0..3 { expect simulation.list(id) == expected }
}

// The grid stays full, so that every entry can be clued.
test "as two people change the blocks at once, a clue goes to the entry that its node lists" (
  rows: OneToFive,
  columns: OneToFive,
  seed: u64,
) {
  var simulation = Simulation(2, Dimensions { rows, columns }), rng = random.new(seed)
  squares = List.filled_by(rows * columns, at => Square { row: at / columns, column: at % columns })
  for step in squares.map(square => Step.make_edit(0, square, :write('A'))) + [:settle] {
    run_unwatched(edit simulation, step)
  }

  for _ in 0..60 {
    (editor, square) = (rng.below(2), squares[rng.below(squares.size)])
    steps: List<Step> = match rng.below(8) {
      0 => [:make_edit(editor, square, :block)]
      1 => [:make_edit(editor, square, :clear)]
      2 => [:make_edit(editor, square, :write('B'))]
      3 => [:crash(editor), :restart(editor)]
      else => [:wait(10ms)]
    }

    for step in steps { run_unwatched(edit simulation, step) }

    (id, number, direction) = (rng.below(2), rng.between(1, 10), Direction.all[rng.below(2)])
    clue: Step = :clue(id, number, direction, "Hint")
    listed = list_entries(simulation.grid(id))
      .filter(entry => entry.number == number and entry.answer.direction == direction)
    if listed is [entry] {
      run_unwatched(edit simulation, clue)
      expect simulation.cluster.history.last()?.answer() == entry.answer
    } else {
      expect run_unwatched(edit simulation, clue) fails :no_such_entry
    }
  }
}
