import ./edits { Action }
import ./grid { Dimensions }
import ./helpers { OneToFive, played, run_unwatched }
import ./model
import ./simulation { Simulation }
import ./wording { grids, printable }

test "each grid is under its name, however wide that is, and a node that's down leaves a blank" {
  expect played(
    "grid 2 2\nnodes 花子さん a bob x\u{1b}y\ncrash a\nblock bob 1 2\ntype 花子さん 1 1 z\nshow"
  ) == """
    At 0s:
    花子さん    a (down)    bob    x\u{fffd}y
    Z .                     . #    . .
    . .                     # .    . .


    """
  expect played("grid 2 2\nnodes a\ncrash a\nshow") == "At 0s:\na (down)\n\n\n\n"
  expect played("grid 1 1\nnodes \u{feff}a b\nshow") == "At 0s:\n\u{feff}a    b\n.    .\n\n"
}

data Person { name: Text, is_up: Bool, moves: List<(u8, u8, Action)> }

// No time passes, so each node has only its own edits.
test "what's shown is a library's table of the model's grids" (
  rows: OneToFive,
  columns: OneToFive,
  first: Person,
  others: List<Person>,
) {
  people = [first] + others
  var simulation = Simulation(people.size, Dimensions { rows, columns })
  var cells = List.filled(1 + rows, List<Text>())
  for id, person in people {
    for (row, column, action) in person.moves {
      square = Square { row: Int(row) % rows, column: Int(column) % columns }
      run_unwatched(edit simulation, :make_edit(id, square, action))
    }

    if not person.is_up { run_unwatched(edit simulation, :crash(id)) }

    cells[0].push(if person.is_up { "{person.name}  " } else { "{person.name} (down)  " })
    own = simulation.cluster.history.filter(change => change.stamp.author == id)
    for row, line in model.expected_lines(rows, columns, own) {
      cells[1 + row].push(if person.is_up { "{line}  " } else { "" })
    }
  }

  // `lines` would drop a byte-order mark from the first name.
  laid_out = unicode.format_table(cells, [])
  lines = laid_out.trim_suffix("\n").split('\n').map(line => "{line.trim_end()}\n")
  expect grids(simulation, people.map(person => printable(person.name)))
    == "At 0s:\n{lines.join("")}\n"
}
