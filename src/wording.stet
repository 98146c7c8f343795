// Puts a run into words: its grids, previews, lists, totals and trace. The nodes' names have to be
// `printable` already, so that the work is done once for a run and not for every line.
import time
import unicode
import ./display { Display }
import ./edits { Answer, Edit, Square }
import ./entries { list_entries, list_set_aside }
import ./grid { Grid }
import ./node { Message }
import ./simulation { Event, Simulation }

// A table of one cell has the text with anything that could disturb a terminal taken out.
pub fn printable(text: Str) -> Text { unicode.format_table([["{text}"]], []).trim_suffix("\n") }

fn since_start(moment: Moment) -> Text { time.format_duration(moment - Moment.epoch()) }
fn place(square: Square) -> Text { "{square.row + 1},{square.column + 1}" }

// Every node's grid, side by side.
pub fn grids(simulation: Simulation, names: [Text]) -> Text {
  shown = Display(simulation.cluster, names)
  "At {since_start(simulation.now)}:\n{shown.heading}\n{shown.rows.join("\n")}\n\n"
}

pub fn preview(grid: Grid, name: Str, now: Moment) -> Text {
  drawn = grid.preview().join("\n")
  squares = grid.dimensions.rows * grid.dimensions.columns
  "Preview on {name} at {since_start(now)}:\n{drawn}\nBlack: {drawn.count("#")} of {squares}.\n\n"
}

pub fn entry_list(grid: Grid, name: Str, now: Moment) -> Text {
  entries = list_entries(grid)
  var text = "Entries on {name} at {since_start(now)}:\n"
  for entry in entries {
    text.add("{entry.number} {describe_answer(entry.answer, entry.clue)}\n")
  }

  for (answer, clue) in list_set_aside(grid) {
    text.add("Set aside: {describe_answer(answer, clue)}\n")
  }

  text.add("Clued: {entries.count(entry => entry.clue is not none)} of {entries.size}.\n\n")
  text
}

fn describe_answer(answer: Answer, clue: Str?) -> Text {
  heading = "{answer.direction.name} at {place(answer.first)} {answer.word}"
  if clue is some(text) { "{heading}: {printable(text)}" } else { heading }
}

pub fn settled(simulation: Simulation) -> Text {
  proved require simulation.cluster.has_identical_copies()

  counts = simulation.counts
  totals: List<Text> = [
    simulation.cluster.history.size.with_noun("edit", "edits"),
    counts.crashes.with_noun("crash", "crashes"),
    "{counts.sent.with_noun("message", "messages")} sent",
    "{counts.repeated.with_commas()} repeated",
    "{counts.dropped.with_commas()} dropped",
  ]

  "Settled at {since_start(simulation.now)}, and all copies are identical.\nSo far: {totals.join(", ")}.\n\n"
}

pub fn trace_line(event: Event, names: [Text], now: Moment) -> Text {
  "{since_start(now).pad_start(9)}  {describe_event(event, names)}\n"
}

fn describe_event(event: Event, names: [Text]) -> Text {
  match event {
    :edited(change) => describe_edit(change, names)
    :crashed(id) => "{names[id]} crashes"
    :restarted(id) => "{names[id]} restarts"
    :carried(message, fate) => {
      outcome = match fate {
        :delivered => "arrives"
        :lost => "is lost"
        :cut_off => "is cut off"
        :receiver_down => "finds the node down"
      }

      "{describe_message(message, names)} {outcome}"
    }
  }
}

fn describe_edit(change: Edit, names: [Text]) -> Text {
  deed: Text = match change.action {
    :write(letter) => "types {letter} at"
    :erase => "erases"
    :block => "blocks"
    :clear => "clears"
    :set_clue(clue) => {
      verb = if clue.text is none { "unclues" } else { "clues" }
      "{verb} {clue.word} {clue.direction.name} at"
    }
  }

  (square, stamp) = (change.square, change.stamp)
  "{names[stamp.author]} {deed} {place(square)}, stamped {since_start(stamp.time)}+{stamp.counter}"
}

fn describe_message(message: Message, names: [Text]) -> Text {
  kind = match message.kind {
    :offer => "offer of"
    :receipt => "receipt for"
  }

  "{names[message.from]} > {names[message.to]}: {kind} {message.edits.size.with_noun("edit", "edits")}"
}
