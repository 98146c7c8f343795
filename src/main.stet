// The command line. Only this module uses ports.
import cli
import io
import system
import ./generator { Settings }
import ./player
import ./script { Mistake }

// Simulates nodes that share one crossword over an unreliable network.
data Options {
  trace: Bool,  // print every edit, message, crash and restart
  command: Command,
}

type Command =
  | play(script: cli.FileOrDash)  // play a script of edits and faults, or - for standard input
  | random(Settings)              // make up a script, and play it

Options is cli.Cli { command as "COMMAND" }

fn report_error(exit_code: u8, message: Str) -> u8 {
  io.report(exit_code, "crossword: {system.unquoted_line(message)}")
}

fn report_lost_output(reason: io.Error) -> u8 {
  report_error(3, "the output is incomplete: {reason}")
}

fn print(text: Str) -> u8 {
  io.with_stdout(add => add(text)) catch e { return report_lost_output(e) }
  0
}

fn play(text: Str, is_traced: Bool) -> u8 {
  {
    parsed = script.parse(text)
    io.with_stdout(add => player.play(parsed, is_traced, lines => add(lines)))
  } catch e {
    return match e {
      Mistake(mistake) => report_error(1, "line {mistake.line_number}: {mistake.message}")
      io.Error(reason) => report_lost_output(reason)
    }
  }

  0
}

fn main() -> u8 {
  options = cli.read<Options>("crossword") catch e { return cli.report(e) }
  match options.command {
    :play(file) => {
      bytes = io.reader_or_stdin(file.path()).read_all() catch e { return report_error(2, "{e}") }
      text = bytes.utf8() else return report_error(1, "the script isn't UTF-8")
      play(text, options.trace)
    }
    :random(settings) => {
      text = generator.generate(settings)
      if settings.script { print(text) } else { play(text, options.trace) }
    }
  }
}
