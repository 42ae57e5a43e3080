// The command: it reads the arguments and the election's files, and prints the figures.
import cli
import file_details
import io
import system
import ./by_name
import ./calls_file { Revision }
import ./chance { Style }
import ./election { Election }
import ./election_file { Files }
import ./mistake { Mistake }
import ./path_report
import ./projection
import ./report

// `revise` is the only way to change a file.
claim never uses files except [files.read, revise]

// The only file that's ever written is the calls file, which editors have no copy of to save.
claim never uses files except [files.read, io.update]

claim before io.update(path, _, _, _) {
  any cli.read<Options>(_, _, _, _, _) returned options {
    any file_details.resolve_link(named) returned editors {
      named == options.command.file().path() and path == calls_beside(editors)
    }
  }
}

// Works out each side's exact chance of a majority, as races are called.
data Options {
  exact: Bool,  // print exact fractions, and every digit of each count
  command: Command,
}

type Command =
  | report(file: cli.File)      // print what each side needs, and its chances
  | seats(file: cli.File)       // print the chance of each seat total
  | projection(file: cli.File)  // print the seats that each side is on course for
  // print the races on a side's or partners' path to a majority
  | path(file: cli.File, sides: Names)
  | call(file: cli.File, district: Text, side: Text)  // save a race's call, and report
  | retract(file: cli.File, district: Text)           // remove a race's call, and report

type Names = List<Text> where it.size > 0

Options is cli.Cli { command as "COMMAND" }

spec fn Command.file(self) -> cli.File {
  match self {
    :report(file) | :seats(file) | :projection(file) | :path(file, _) => file
    :call(file, _, _) | :retract(file, _) => file
  }
}

fn calls_beside(editors: Path) -> Path { "{editors}.calls" }

fn read_files(editors: Path) -> Files {
  editors_text = io.read_text(editors)
  calls = calls_beside(editors)
  calls_text = io.read_text(calls) catch io.Error { reason: :missing, .. } {
    // A link that leads nowhere isn't absent: its calls may be on a disk that isn't mounted.
    if io.stat_no_follow(calls)?.kind == :link { fail io.error(calls, :missing) }
    ""
  }

  Files { editors: editors_text, calls: calls_text, calls_name: calls.display() }
}

fn open_files(file: cli.File) -> Files {
  editors = file_details.resolve_link(file.path()) catch e {
    // A shell may pass a pipe as a link such as /proc/self/fd/11, which leads to no name.
    if io.stat(file.path())?.kind == :pipe { file.path() } else { fail e }
  }

  read_files(editors)
}

fn load(file: cli.File) -> Election { election_file.parse_both(open_files(file)) }

// Runs that change the same calls take turns, and each saves all of its change or none of it.
fn revise(file: cli.File, change: pure fn(Files) -> Revision fails Mistake) -> Revision {
  editors = file_details.resolve_link(file.path())
  _ = file_details.open_regular_file(editors)  // Reading a pipe would hold up the other desks.

  var saved: Revision? = none
  io.update(calls_beside(editors), _ => {
    revision = change(read_files(editors))
    saved = revision
    copy revision.files.calls.bytes
  })

  saved else panic("an update that succeeds has run its closure")
}

// Says first how many calls are the calls file's, since they may be left over from a rehearsal.
fn report_on(files: Files, election: Election, style: Style) -> Text {
  calls = calls_file.count_saved_calls(files).with_noun("call", "calls")
  Log.line("majority: {system.unquoted_line("{calls} in {files.calls_name}")}")
  report.summary(election, style)
}

fn answer(command: Command, style: Style) -> Text {
  match command {
    :report(file) => {
      files = open_files(file)
      report_on(files, election_file.parse_both(files), style)
    }
    :seats(file) => report.distributions(load(file), style)
    :projection(file) => projection.summary(load(file), style)
    :path(file, sides) => {
      election = load(file)
      path_report.summary(election, by_name.team_named(election, sides), style)
    }
    :call(file, district, side) => {
      saved = revise(file, files => calls_file.with_call(files, district, side))
      report_on(saved.files, saved.election, style)
    }
    :retract(file, district) => {
      saved = revise(file, files => calls_file.without_call(files, district))
      report_on(saved.files, saved.election, style)
    }
  }
}

// Prints the message on standard error, with any control characters escaped, and returns the code.
fn complain(exit_code: u8, message: Str) -> u8 {
  io.report(exit_code, "majority: {system.unquoted_line(message)}")
}

fn main() -> u8 {
  options = cli.read<Options>("majority") catch e { return cli.report(e) }
  style: Style = if options.exact { :exact } else { :rounded }
  output = answer(options.command, style) catch e {
    return match e {
      Mistake(mistake) => complain(1, mistake.text())
      io.Error(reason) => complain(2, "{reason}")
    }
  }

  io.with_stdout(add => add(output)) catch e { return complain(3, "the output is incomplete: {e}") }

  0
}
