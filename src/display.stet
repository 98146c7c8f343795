// Lays out every node's grid side by side, for `show`. The rows aren't left to a library's table,
// so that the claims on a grid reach the text that's printed.
import unicode
import ./cluster { Cluster }
import ./edits { Square }

const gap = 4  // the spaces between one node's column and the next

pub type Display {
  pub readonly heading: Text,     // the nodes' names
  pub readonly rows: List<Text>,  // a line for each row of the grid
  starts: List<Size>,             // for each node, the byte at which its grid starts in every row
}

// The names have to be safe to print already.
pub fn Display.new(cluster: Cluster, names: [Text]) -> Display {
  require names.size == cluster.machines.size
  spec rows = cluster.dimensions.rows
  spec columns = cluster.dimensions.columns
  claim result.rows.size == rows and result.starts.size == cluster.machines.size

  // Each node that's up has its own squares printed, in order.
  claim every id, machine in cluster.machines {
    not machine.is_up or every row in 0..rows {
      every column in 0..columns {
        machine.node.grid.content(Square { row, column })
          .is_printed_at(result.rows[row], result.starts[id] + 2 * column)
      }
    }
  }

  // Turn one halfway around, and each # lands on a #.
  claim every id, machine in cluster.machines {
    not machine.is_up or every row in 0..rows {
      every column in 0..columns {
        (result.rows[row][result.starts[id] + 2 * column] == '#')
          == (result.rows[rows - 1 - row][result.starts[id] + 2 * (columns - 1 - column)] == '#')
      }
    }
  }

  // The grids are in the nodes' order, with a gap after each, and all the rest is spaces.
  claim every later, start in result.starts {
    every id in 0..later { result.starts[id] + grid_width(cluster, id) + gap <= start }
  }

  claim every line in result.rows {
    every at, byte in line.bytes {
      byte == ' ' or any id, start in result.starts {
        start <= at < start + grid_width(cluster, id) and (at - start) % 2 == 0
      }
    }
  }

  titles = List.filled_by(names.size, id => title(names[id], cluster.machines[id].is_up))
  widths = List.filled_by(
    names.size,
    id => max(unicode.display_width(titles[id]), grid_width(cluster, id)),
  )
  heading = List.filled_by(names.size, id => unicode.pad_end(titles[id], widths[id] + gap)).join("")

  starts = column_starts(widths)
  grids = cluster.machines.map(machine => machine.node.grid.lines())
  lines = List.filled_by(cluster.dimensions.rows, row => table_row(cluster, grids, row, starts))
  Display { heading: heading.trim_end(), rows: lines, starts }
}

fn title(name: Str, is_up: Bool) -> Text {
  if is_up { "{name}" } else { "{name} (down)" }
}

// A node that's down shows no grid.
fn grid_width(cluster: Cluster, id: Size) -> Int {
  if cluster.machines[id].is_up { 2 * cluster.dimensions.columns - 1 } else { 0 }
}

fn column_starts(widths: [Int]) -> List<Size> {
  proved require every width in widths { width >= 0 }
  claim result.size == widths.size and every later, start in result {
    every earlier in 0..later { result[earlier] + widths[earlier] + gap <= start }
  }

  var starts = List<Size>(), next = 0
  for width in widths {
    starts.push(next)
    next += width + gap
  }

  starts
}

// Puts each node's line for this row at its start.
fn table_row(cluster: Cluster, grids: [List<Text>], row: Size, starts: [Size]) -> Text {
  proved require grids.size == cluster.machines.size
    and starts.size == grids.size
    and row < cluster.dimensions.rows
  proved require every id, lines in grids {
    row < lines.size and cluster.machines[id].node.grid.is_printed_as(row, lines[row])
  }

  proved require every later, start in starts {
    every id in 0..later { starts[id] + grid_width(cluster, id) + gap <= start }
  }

  claim has_grids(result, cluster, row, starts, starts.size)

  var line = ""
  for id, machine in cluster.machines {
    invariant has_grids(line, cluster, row, starts, id)
    invariant every later in id..starts.size { line.size <= starts[later] }

    if machine.is_up {
      line.add(" ".repeat(starts[id] - line.size))
      line.add(grids[id][row])
    }
  }

  line
}

// Whether the line has this row of the first `count` nodes' grids, and nothing else.
spec fn has_grids(line: [u8], cluster: Cluster, row: Size, starts: [Size], count: Int) -> Bool {
  count <= starts.size
    and count <= cluster.machines.size
    and (every id in 0..count {
      not cluster.machines[id].is_up or every column in 0..cluster.dimensions.columns {
        cluster.machines[id].node.grid.content(Square { row, column })
          .is_printed_at(line, starts[id] + 2 * column)
      }
    })
    and every at, byte in line {
      byte == ' ' or any id in 0..count {
        starts[id] <= at < starts[id] + grid_width(cluster, id) and (at - starts[id]) % 2 == 0
      }
    }
}
