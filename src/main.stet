// The command: it reads the arguments and the election's file, and prints the figures.
import cli
import io
import system
import ./chance { Style }
import ./election { Election }
import ./election_file { Mistake }
import ./report

// Works out each side's exact chance of a majority, as races are called.
data Options {
  exact: Bool,  // print chances as exact fractions, and every digit of each count
  command: Command,
}

type Command =
  | report(file: cli.File)  // print what each side needs, and its chances
  | seats(file: cli.File)   // print the chance of each seat total

Options is cli.Cli { command as "COMMAND" }

fn load(file: cli.File) -> Election { election_file.parse(io.read_text(file.path())) }

fn answer(command: Command, style: Style) -> Text {
  match command {
    :report(file) => report.summary(load(file), style)
    :seats(file) => report.distributions(load(file), style)
  }
}

// Prints the message on standard error, with any control characters escaped, and returns the code.
fn complain(exit_code: u8, message: Str) -> u8 {
  io.report(exit_code, "majority: {system.unquoted_line(message)}")
}

fn main() -> u8 {
  options = cli.read<Options>("majority") catch e { return cli.report(e) }
  style: Style = if options.exact { :exact } else { :rounded }
  output = answer(options.command, style) catch e {
    return match e {
      Mistake(mistake) => complain(1, mistake.text())
      io.Error(reason) => complain(2, "{reason}")
    }
  }

  io.with_stdout(add => add(output)) catch e { return complain(3, "the output is incomplete: {e}") }

  0
}
