// Previews as a script prints them. Which squares they blacken is tested in grid.tests.
import ./generator { Settings }
import ./helpers { played, traced }
import ./player { play }
import ./script

test "in a preview, an empty square that's opposite a letter is neither black nor counted" {
  expect played("grid 1 5\nnodes ann\ntype ann 1 1 CAT\npreview ann")
    == "Preview on ann at 0s:\nC A T . .\nBlack: 0 of 5.\n\n"
  expect played("grid 2 3\nnodes ann\ntype ann 1 1 OX\npreview ann")
    == "Preview on ann at 0s:\nO X #\n# . .\nBlack: 2 of 6.\n\n"
}

test "a preview has a safe name, the true time, and counts with no commas" {
  lines = played("grid 40 30\nnodes \u{1b}\nclock \u{1b} 1h\nwait 90s\npreview \u{1b}").lines()
  expect lines[0] == "Preview on \u{fffd} at 1m30s:" and lines[41] == "Black: 1200 of 1200."
}

// Follows each line after `nodes` with a preview on every node that's up by then.
fn with_previews(text: Str, names: [Text]) -> Text {
  lines = text.lines()
  var previewed = "{lines[0]}\n{lines[1]}\n", down = Set<Text>()
  for line in lines[2..] {
    match line.words().list() {
      ["crash", name] => { down.add(name) }
      ["restart", name] => { down.swap_remove(name) }
      ["settle"] => down.clear()
      else => {}
    }

    previewed.add("{line}\n")
    for name in names {
      if not down.has(name) { previewed.add("preview {name}\n") }
    }
  }

  previewed
}

test "previews after every line of a faulty run change nothing else that it prints" (seed: u64) {
  text = generator.generate(Settings { seed, rows: 3, columns: 4, edits: 15, crashes: 20 })
  plain = script.parse(text)
  previewed = with_previews(text, plain.names)

  var rest = "", previews = 0
  play(script.parse(previewed), true, lines => {
    if lines.starts_with("Preview on ") { previews += 1 } else { rest.add(lines) }
  })

  expect rest == traced(plain)
  expect previews > 0 and previews == previewed.count("preview ")
}
