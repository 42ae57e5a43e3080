// The elections and helpers that the tests in end_to_end/ share. Those run the real main on a
// simulated machine.
import file_details
import tasks
import server/scenarios {
  CommandResult, check_all_or_nothing, check_concurrent, main_host, read_file, run_command,
  write_file,
}
import ./model { Night }
import ./model_report { cells }
import ./nights { Draw }

pub const night = """
  side Red
  side Blue
  mood Red wave | 1
  mood Blue wave | 1
  district North | 2 | 80 20 | 40 60
  district East | 1 | 60 40 | 20 80
  district West | 1 | 50 50 | 50 50

  """

pub const seven_seats = """
  chamber 7
  side Red
  side Blue
  mood Red wave | 1
  mood Blue wave | 3
  district North | 2 | 80 20 | 40 60
  district South | 2 | 70 30 | 30 70
  district East | 3 | 60 40 | 20 80

  """

pub const greens = """
  chamber 7
  side Green
  side Green Left
  mood Calm | 1
  district North | 4 | 50 50
  district South | 3 | 50 50

  """

pub const isles = """
  chamber 30
  side Harbour
  side Orchard
  mood Harbour tide | 3
  mood Dead heat | 4
  mood Orchard surge | 3
  district Port Ansel    | 6     | 95 5  | 85 15 | 65 35
  district Saltmarsh     | 3     | 90 10 | 70 30 | 45 55
  district Gull Point    | 2     | 85 15 | 50 50 | 15 85
  district Midwick       | 5     | 75 25 | 50 50 | 25 75
  district Tern Island   | 1     | 70 30 | 55 45 | 35 65
  district Long Acre     | 4     | 55 45 | 35 65 | 10 90
  district Cider Vale    | 5     | 30 70 | 12 88 | 2 98
  district High Pasture  | 3     | 20 80 | 5 95  | 0.5 99.5
  district The Lightship | 1     | 100 - | 100 - | 100 -
  """

pub fn with_tool(scene: fn()) {
  scenarios.run(
    main,
    autostart: false,
    files: [("night", night), ("late", night), ("late.calls", "call West | Red\n")],
    scene,
  )
}

// `calls` is what standard error says of the calls file.
pub fn reported(figures: Str, calls: Str) -> CommandResult {
  CommandResult { stdout: figures, stderr: "majority: {calls}\n" }
}

pub fn refused(message: Str) -> CommandResult {
  CommandResult { exit_code: 1, stderr: "majority: {message}\n" }
}

pub fn each_command(file: Str) -> Text {
  each(
    "report {file}",
    "seats {file}",
    "projection {file}",
    "path {file} Red",
    "call {file} North Blue",
    "retract {file} North",
  )
}

test "a file that's wrong or missing is reported" with scenarios {
  with_tool(() => {
    write_file("bad", "{night}call South | Red\n")
    expect run_command("report bad")
      == CommandResult { exit_code: 1, stderr: "majority: line 8: no district is named 'South'\n" }
    expect run_command("report x")
      == CommandResult { exit_code: 2, stderr: "majority: \"x\": no such file or folder\n" }
    expect run_command("--help").stdout.contains("usage")
  })
}

// Changes one byte of a valid file, or cuts it off there.
test "a damaged file gives a report or a mistake" (position: u16, new_byte: u8?) {
  var input = copy "{night}call East | Blue\n".bytes
  index = Int(position) % input.size
  if new_byte is some(byte) { input[index] = byte } else { input.truncate(index) }
  _ = tasks.isolated(limits: tasks.Limits { cpu: :total(1s), memory: 1 << 28 }, () => {
    election = election_file.parse(input.utf8_lossy()) catch _ { return 0 }
    report.summary(election, :rounded).size
  })
}

test "every command refuses files that contradict each other" with scenarios {
  with_tool(() => {
    write_file("seven", "{seven_seats}call North | Blue\n")
    write_file("seven.calls", "call North | Red\n")
    expect run_command(each_command("seven"))
      == refused("seven.calls: line 1: North is already called for Blue")
    expect read_file("seven.calls") == "call North | Red\n"
  })
}

test "every command refuses a chamber that has lost a district" with scenarios {
  with_tool(() => {
    write_file("seven", seven_seats)
    expect run_command("report seven").stdout.starts_with("7 seats, 4 for a majority.")
    write_file("seven", seven_seats.replace("district East | 3 | 60 40 | 20 80\n", ""))
    expect run_command(each_command("seven"))
      == refused("line 1: the chamber is 7, but the districts' seats add up to 4")
    expect read_file("seven.calls") is none
  })
}

test "every command refuses a chamber line that a cut would lose with the districts"
    with scenarios {
  file = """
    side Red
    side Blue
    mood Calm | 1
    district North | 2 | 50 50
    district South | 1 | 50 50
    district East | 4 | 50 50
    chamber 7

    """
  with_tool(() => {
    write_file("seven", file)
    expect run_command(each_command("seven"))
      == refused("line 7: the chamber line comes after a district; move it above line 4")
    expect read_file("seven.calls") is none
  })
}

test "every command refuses a call that may have been cut to another side's name" with scenarios {
  advice = "may be 'Green Left' cut short; check the side, and end the line with a newline"
  with_tool(() => {
    command = each_command("greens")
    write_file("greens", "{greens}call North | Green")
    expect run_command(command) == refused("line 7: 'Green' {advice}")

    write_file("greens", greens)
    write_file("greens.calls", "# The late desk\ncall North | green")
    expect run_command(command) == refused("greens.calls: line 2: 'green' {advice}")
    expect run_command("call greens South Green") == run_command(command)
    expect read_file("greens.calls") == "# The late desk\ncall North | green"
  })
}

test "a call needs no newline if its side's name starts no other" with scenarios {
  expected = """
    7 seats, 4 for a majority. 0 of 2 races undeclared. A majority for Green Left is certain.

                Seats  Needs      Chance  Combinations
    Green           3      1  impossible             0
    Green Left      4      0     certain             1
    Deadlock                  impossible             0
    Undeclared      0

    Mood      At first           Now
    Calm  the only one  the only one

    No race can change this result.

    """
  with_tool(() => {
    write_file("greens", "{greens}call South | Green\n")
    write_file("greens.calls", "call North | Green Left")
    expect run_command("report greens") == reported(expected, "1 call in greens.calls")
  })
}

type Unreadable = denied | not_utf8 | folder | broken_link

test "a calls file that can't be read isn't taken for an absent one" with scenarios {
  with_tool(() => {
    match each(Unreadable.all) {
      :denied => {
        write_file("night.calls", "call North | Red\n")
        main_host().edit_disk(disk => disk.denied.push("night.calls"))
      }
      :not_utf8 => write_file("night.calls", [0xff])
      :folder => write_file("night.calls/inside", "")
      :broken_link => file_details.make_symlink("elsewhere", "night.calls")
    }

    result = run_command(each_command("night"))
    expect result.exit_code == 2 and result.stdout == "" and result.stderr.contains("night.calls")
  })
}

type Race = north | east | west
type Winner = red | blue
type Step = call(Race, Winner) | retract(Race)
type Steps = List<Step> where it.size <= 8

test "after any calls and retractions, the figures are those of the calls that stand" (steps: Steps)
    with scenarios {
  with_tool(() => {
    var standing: List<Winner?> = [none, none, none]
    for step in steps {
      match step {
        :call(race, winner) => {
          is_allowed = (standing[Int(race)] else winner) == winner
          expect run_command("call night {race.name} {winner.name}").exit_code
            == if is_allowed { 0 } else { 1 }
          if is_allowed { standing[Int(race)] = winner }
        }
        :retract(race) => {
          is_allowed = standing[Int(race)] is not none
          expect run_command("retract night {race.name}").exit_code
            == if is_allowed { 0 } else { 1 }
          standing[Int(race)] = none
        }
      }
    }

    var fresh: Text = night
    for race in Race.all {
      if standing[Int(race)] is some(winner) { fresh.add("call {race.name} | {winner.name}\n") }
    }

    write_file("fresh", fresh)
    calls = standing.count(winner => winner is not none).with_noun("call", "calls")
    expect run_command("report night --exact")
      == reported(run_command("report fresh --exact").stdout, "{calls} in night.calls")
    expect run_command("seats night --exact") == run_command("seats fresh --exact")
    expect run_command("projection night --exact") == run_command("projection fresh --exact")
  })
}

// A call for the side, or with none a retraction. Both numbers wrap around, to fit any night.
type Move { district: u8, side: u8? }
type Moves = List<Move> where it.size <= 10

fn Move.on(self, drawn: Night) -> (Int, Int?) {
  (Int(@district) % drawn.contests.size, @side.map(side => Int(side) % drawn.side_count))
}

fn command_for(at: Int, call: Int?) -> Text {
  if call is some(side) { "call any D{at} S{side}" } else { "retract any D{at}" }
}

// These nights have calls from the start, unopposed races, and calls that were given 0%.
test "on any night, each command prints the model's figures for the calls that stand" (
  draw: Draw,
  moves: Moves,
) with scenarios {
  with_tool(() => {
    var expected = draw.night()
    (uncalled, call_lines) = expected.split_calls()
    write_file("any", uncalled.file())
    write_file("any.calls", call_lines.join("\n"))
    for move in moves {
      (at, call) = move.on(expected)
      contest = expected.contests[at]
      is_allowed = match call {
        some(side) => contest.winners().has(side)
        none => contest.call is not none
      }

      before = read_file("any.calls")
      result = run_command("{command_for(at, call)} --exact")
      expect result.exit_code == if is_allowed { 0 } else { 1 }
      if is_allowed {
        expected = expected.with_call(at, call)
        expect cells(result.stdout) == model_report.summary(expected, :exact)
      } else {
        expect read_file("any.calls") == before
      }
    }

    write_file("fresh", expected.file())
    calls = expected.contests.count(contest => contest.call is not none).with_noun("call", "calls")
    expect run_command("report any --exact")
      == reported(run_command("report fresh --exact").stdout, "{calls} in any.calls")
    expect run_command("seats any --exact") == run_command("seats fresh --exact")
    expect run_command("projection any --exact") == run_command("projection fresh --exact")
  })
}

// The editors may save their file at any time, from a copy of any age. With a side, they've typed
// that call into it, and with none they've deleted that district's call.
type Event = desk(Move) | editors(Move) | save_older_copy(u8)
type Events = List<Event> where it.size <= 12

// The editors' night with the desks' calls too, or none if the two disagree about a race.
fn merged(typed: Night, accepted: Map<Int, Int>) -> Night? {
  var both = copy typed
  for at, side in accepted {
    if not typed.contests[at].winners().has(side) { return none }
    both = both.with_call(at, side)
  }

  both
}

fn count_line(calls: Int) -> Text {
  "majority: {calls} call{if calls == 1 { "" } else { "s" }} in any.calls\n"
}

test "whatever the editors save, an accepted call stands, is counted, and leaves their file alone" (
  draw: Draw,
  events: Events,
) with scenarios {
  with_tool(() => {
    var copies: List<Night> = [draw.night()], accepted = Map<Int, Int>()
    write_file("any", copies[0].file())
    for event in events {
      typed = copy copies[copies.size - 1]
      match event {
        :desk(move) => {
          (at, call) = move.on(typed)
          is_allowed = merged(typed, accepted) is some(both) and match call {
            some(side) => both.contests[at].winners().has(side)
            none => accepted.has(at) and typed.contests[at].call is none
          }

          answer = run_command(command_for(at, call))
          expect answer.exit_code == if is_allowed { 0 } else { 1 }
          expect read_file("any") == typed.file()
          if not is_allowed {
            expect answer.stderr.lines().size == 1 and not answer.stderr.contains(" in any.calls")
            continue
          }

          if call is some(side) { accepted[at] = side } else { _ = accepted.swap_remove(at) }
          expect answer.stderr == count_line(accepted.size)
        }
        :editors(move) => {
          (at, call) = move.on(typed)
          if call is some(side) and not typed.contests[at].odds.has(side) { continue }
          copies.push(typed.with_call(at, call))
        }
        :save_older_copy(age) => copies.push(copy copies[Int(age) % copies.size])
      }

      saved = copies[copies.size - 1]
      if event is not :desk(_) { write_file("any", saved.file()) }
      result = run_command("report any --exact")
      expect read_file("any") == saved.file()
      if merged(saved, accepted) is some(both) {
        expect cells(result.stdout) == model_report.summary(both, :exact)
        expect result.stderr == count_line(accepted.size)
      } else {
        expect result.exit_code == 1 and result.stdout == "" and result.stderr.lines().size == 1
      }
    }
  })
}

table Concurrent | arguments: Str {
  report         | "report late"
  call           | "call late North Red"
  rival_call     | "call late North Blue"
  other_call     | "call late East Blue"
  retract        | "retract late West"
}

test "two desks at once act as if one went after the other" (first: Concurrent, second: Concurrent)
    with scenarios {
  with_tool(() => check_concurrent(first.arguments, second.arguments))
}

test "two desks may both find that there's no calls file yet" with scenarios {
  second = each("call night East Blue", "call night North Blue", "report night")
  with_tool(() => check_concurrent("call night North Red", second))
}

test "whatever fails, a call is saved whole or not at all" with scenarios {
  file = each("late", "night")
  with_tool(() => check_all_or_nothing("call {file} North Red", reads: ["report {file}"]))
}

test "whatever fails, a retraction is saved whole or not at all" with scenarios {
  with_tool(() => check_all_or_nothing("retract late West", reads: ["report late"]))
}
