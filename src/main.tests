// The elections and helpers that the tests in end_to_end/ share. Those run the real main on a
// simulated machine.
import file_details
import tasks
import server/scenarios {
  CommandResult, check_all_or_nothing, check_concurrent, main_host, read_file, run_command,
  write_file,
}
import ./model { Night }
import ./model_report { cells }
import ./nights { Draw }

pub const night = """
  side Red
  side Blue
  mood Red wave | 1
  mood Blue wave | 1
  district North | 2 | 80 20 | 40 60
  district East | 1 | 60 40 | 20 80
  district West | 1 | 50 50 | 50 50

  """

pub const seven_seats = """
  chamber 7
  side Red
  side Blue
  mood Red wave | 1
  mood Blue wave | 3
  district North | 2 | 80 20 | 40 60
  district South | 2 | 70 30 | 30 70
  district East | 3 | 60 40 | 20 80

  """

pub const greens = """
  chamber 7
  side Green
  side Green Left
  mood Calm | 1
  district North | 4 | 50 50
  district South | 3 | 50 50

  """

pub const isles = """
  chamber 30
  side Harbour
  side Orchard
  mood Harbour tide | 3
  mood Dead heat | 4
  mood Orchard surge | 3
  district Port Ansel    | 6     | 95 5  | 85 15 | 65 35
  district Saltmarsh     | 3     | 90 10 | 70 30 | 45 55
  district Gull Point    | 2     | 85 15 | 50 50 | 15 85
  district Midwick       | 5     | 75 25 | 50 50 | 25 75
  district Tern Island   | 1     | 70 30 | 55 45 | 35 65
  district Long Acre     | 4     | 55 45 | 35 65 | 10 90
  district Cider Vale    | 5     | 30 70 | 12 88 | 2 98
  district High Pasture  | 3     | 20 80 | 5 95  | 0.5 99.5
  district The Lightship | 1     | 100 - | 100 - | 100 -
  """

pub fn with_tool(scene: fn()) {
  scenarios.run(
    main,
    autostart: false,
    files: [("night", night), ("late", night), ("late.calls", "call West | Red\n")],
    scene,
  )
}

// `calls` is what standard error says of the calls file.
pub fn reported(figures: Str, calls: Str) -> CommandResult {
  CommandResult { stdout: figures, stderr: "majority: {calls}\n" }
}

pub fn refused(message: Str) -> CommandResult {
  CommandResult { exit_code: 1, stderr: "majority: {message}\n" }
}

pub fn each_command(file: Str) -> Text {
  each(
    "report {file}",
    "seats {file}",
    "projection {file}",
    "path {file} Red",
    "call {file} North Blue",
    "retract {file} North",
  )
}

test "a file that's wrong or missing is reported" with scenarios {
  with_tool(() => {
    write_file("bad", "{night}call South | Red\n")
    expect run_command("report bad")
      == CommandResult { exit_code: 1, stderr: "majority: line 8: no district is named 'South'\n" }
    expect run_command("report x")
      == CommandResult { exit_code: 2, stderr: "majority: \"x\": no such file or folder\n" }
    expect run_command("--help").stdout.contains("usage")
  })
}

// Changes one byte of a valid file, or cuts it off there.
test "a damaged file gives a report or a mistake" (position: u16, new_byte: u8?) {
  var input = copy "{night}call East | Blue\n".bytes
  index = Int(position) % input.size
  if new_byte is some(byte) { input[index] = byte } else { input.truncate(index) }
  _ = tasks.isolated(limits: tasks.Limits { cpu: :total(1s), memory: 1 << 28 }, () => {
    election = election_file.parse(input.utf8_lossy()) catch _ { return 0 }
    report.summary(election, :rounded).size
  })
}

test "a call is saved, and changes the moods and the odds" with scenarios {
  expected = """
    4 seats, 3 for a majority. 2 of 3 races undeclared. The result is still open.

                Seats  Needs      Chance  Combinations
    Red             2      1      73.33%             3
    Blue            0      3  impossible             0
    Deadlock                      26.67%             1
    Undeclared      2

    Mood       At first     Now
    Red wave     50.00%  66.67%
    Blue wave    50.00%  33.33%

    The race that matters most is West, with 1 seat.
    If it goes to  Chance  Red majority  Blue majority    Deadlock
    Red            50.00%       certain     impossible  impossible
    Blue           50.00%        46.67%     impossible      53.33%

    """
  with_tool(() => {
    expect run_command("call night north red") == reported(expected, "1 call in night.calls")
    expect run_command("report night") == reported(expected, "1 call in night.calls")
    expect read_file("night") == night
    expect read_file("night.calls") == "call North | Red\n"
  })
}

test "a call stands when an older copy of the editors' file is saved over it" with scenarios {
  with_tool(() => {
    edited = night.replace("Blue wave | 1", "Blue wave | 3")
    expect run_command("call night North Red").exit_code == 0
    expect run_command("call night West Red").exit_code == 0
    write_file("night", edited)
    expect run_command("report night").stdout.contains("A majority for Red is certain.")
  })
}

test "a call of North for Green doesn't go to North Shore, or to Green Left" with scenarios {
  file = """
    side Green Left
    side Green
    mood Steady | 1
    district North Shore | 2 | 60 40
    district North | 1 | 30 70
    district South | 2 | 50 50

    """
  expected = """
    5 seats, 3 for a majority. 2 of 3 races undeclared. The result is still open.

                Seats  Needs      Chance  Combinations
    Green Left      0      3      30.00%             1
    Green           1      2      70.00%             3
    Deadlock                  impossible             0
    Undeclared      4

    Mood        At first           Now
    Steady  the only one  the only one

    The race that matters most is South, with 2 seats.
    If it goes to  Chance  Green Left majority  Green majority    Deadlock
    Green Left     50.00%               60.00%          40.00%  impossible
    Green          50.00%           impossible         certain  impossible

    """
  with_tool(() => {
    write_file("alike", file)
    expect run_command("call alike north green") == reported(expected, "1 call in alike.calls")
  })
}

test "a refused call or retraction leaves the files alone" with scenarios {
  with_tool(() => {
    expect run_command("call late West Blue") == refused("West is already called for Red")
    expect run_command("call late South Red") == refused("no district is named 'South'")
    expect run_command("call late East Green") == refused("no side is named 'Green'")
    expect run_command("retract late East") == refused("East hasn't been called")
    expect read_file("late") == night and read_file("late.calls") == "call West | Red\n"
    expect run_command("retract night East") == refused("East hasn't been called")
    expect read_file("night.calls") is none
    expect run_command("call x West Red").exit_code == 2
    expect read_file("x") is none and read_file("x.calls") is none
  })
}

test "a call counts under the editors' new weights, until it's retracted" with scenarios {
  called = """
    7 seats, 4 for a majority. 2 of 3 races undeclared. The result is still open.

                Seats  Needs      Chance  Combinations
    Red             0      4       9.60%             1
    Blue            2      2      90.40%             3
    Deadlock                  impossible             0
    Undeclared      5

    Mood       At first     Now
    Red wave     25.00%  10.00%
    Blue wave    75.00%  90.00%

    The race that matters most is East, with 3 seats.
    If it goes to  Chance  Red majority  Blue majority    Deadlock
    Red            24.00%        40.00%         60.00%  impossible
    Blue           76.00%    impossible        certain  impossible

    """
  reweighed = """
    7 seats, 4 for a majority. 2 of 3 races undeclared. The result is still open.

                Seats  Needs      Chance  Combinations
    Red             0      4      15.00%             1
    Blue            2      2      85.00%             3
    Deadlock                  impossible             0
    Undeclared      5

    Mood       At first     Now
    Red wave     50.00%  25.00%
    Blue wave    50.00%  75.00%

    The race that matters most is East, with 3 seats.
    If it goes to  Chance  Red majority  Blue majority    Deadlock
    Red            30.00%        50.00%         50.00%  impossible
    Blue           70.00%    impossible        certain  impossible

    """
  retracted = """
    7 seats, 4 for a majority. 3 of 3 races undeclared. The result is still open.

                Seats  Needs      Chance  Combinations
    Red             0      4      50.00%             4
    Blue            0      4      50.00%             4
    Deadlock                  impossible             0
    Undeclared      7

    Mood       At first     Now
    Red wave     50.00%  50.00%
    Blue wave    50.00%  50.00%

    The race that matters most is South, with 2 seats.
    If it goes to  Chance  Red majority  Blue majority    Deadlock
    Red            50.00%        80.00%         20.00%  impossible
    Blue           50.00%        20.00%         80.00%  impossible

    """
  with_tool(() => {
    write_file("seven", seven_seats)
    expect run_command("call seven North Blue") == reported(called, "1 call in seven.calls")
    write_file("seven", seven_seats.replace("Blue wave | 3", "Blue wave | 1"))
    expect run_command("report seven") == reported(reweighed, "1 call in seven.calls")
    expect run_command("retract seven North") == reported(retracted, "0 calls in seven.calls")
  })
}

test "both files' calls count, and the editors' can't be retracted" with scenarios {
  expected = """
    7 seats, 4 for a majority. 1 of 3 races undeclared. The result is still open.

                Seats  Needs      Chance  Combinations
    Red             2      2      28.24%             1
    Blue            2      2      71.76%             1
    Deadlock                  impossible             0
    Undeclared      3

    Mood       At first     Now
    Red wave     25.00%  20.59%
    Blue wave    75.00%  79.41%

    The race that matters most is East, with 3 seats.
    If it goes to  Chance  Red majority  Blue majority    Deadlock
    Red            28.24%       certain     impossible  impossible
    Blue           71.76%    impossible        certain  impossible

    """
  calls = "# The late desk\ncall south | red\n\ncall North | Blue\n"
  with_tool(() => {
    write_file("seven", "{seven_seats}call North | Blue\n")
    write_file("seven.calls", calls)
    expect run_command("report seven") == reported(expected, "2 calls in seven.calls")
    expect run_command("retract seven North")
      == refused("line 9: North is called in the editors' file; delete this line by hand")
    expect read_file("seven.calls") == calls
  })
}

test "a call that the editors' file has too is saved, and outlasts that line" with scenarios {
  with_tool(() => {
    write_file("night", "{night}call North | Blue\n")
    called = run_command("call night North Blue")
    expect read_file("night.calls") == "call North | Blue\n"
    write_file("night", night)
    expect run_command("report night") == called
  })
}

test "every command refuses files that contradict each other" with scenarios {
  with_tool(() => {
    write_file("seven", "{seven_seats}call North | Blue\n")
    write_file("seven.calls", "call North | Red\n")
    expect run_command(each_command("seven"))
      == refused("seven.calls: line 1: North is already called for Blue")
    expect read_file("seven.calls") == "call North | Red\n"
  })
}

test "every command refuses a chamber that has lost a district" with scenarios {
  with_tool(() => {
    write_file("seven", seven_seats)
    expect run_command("report seven").stdout.starts_with("7 seats, 4 for a majority.")
    write_file("seven", seven_seats.replace("district East | 3 | 60 40 | 20 80\n", ""))
    expect run_command(each_command("seven"))
      == refused("line 1: the chamber is 7, but the districts' seats add up to 4")
    expect read_file("seven.calls") is none
  })
}

test "every command refuses a chamber line that a cut would lose with the districts"
    with scenarios {
  file = """
    side Red
    side Blue
    mood Calm | 1
    district North | 2 | 50 50
    district South | 1 | 50 50
    district East | 4 | 50 50
    chamber 7

    """
  with_tool(() => {
    write_file("seven", file)
    expect run_command(each_command("seven"))
      == refused("line 7: the chamber line comes after a district; move it above line 4")
    expect read_file("seven.calls") is none
  })
}

test "every command refuses a call that may have been cut to another side's name" with scenarios {
  advice = "may be 'Green Left' cut short; check the side, and end the line with a newline"
  with_tool(() => {
    command = each_command("greens")
    write_file("greens", "{greens}call North | Green")
    expect run_command(command) == refused("line 7: 'Green' {advice}")

    write_file("greens", greens)
    write_file("greens.calls", "# The late desk\ncall North | green")
    expect run_command(command) == refused("greens.calls: line 2: 'green' {advice}")
    expect run_command("call greens South Green") == run_command(command)
    expect read_file("greens.calls") == "# The late desk\ncall North | green"
  })
}

test "a call needs no newline if its side's name starts no other" with scenarios {
  expected = """
    7 seats, 4 for a majority. 0 of 2 races undeclared. A majority for Green Left is certain.

                Seats  Needs      Chance  Combinations
    Green           3      1  impossible             0
    Green Left      4      0     certain             1
    Deadlock                  impossible             0
    Undeclared      0

    Mood      At first           Now
    Calm  the only one  the only one

    No race can change this result.

    """
  with_tool(() => {
    write_file("greens", "{greens}call South | Green\n")
    write_file("greens.calls", "call North | Green Left")
    expect run_command("report greens") == reported(expected, "1 call in greens.calls")
  })
}

type Unreadable = denied | not_utf8 | folder | broken_link

test "a calls file that can't be read isn't taken for an absent one" with scenarios {
  with_tool(() => {
    match each(Unreadable.all) {
      :denied => {
        write_file("night.calls", "call North | Red\n")
        main_host().edit_disk(disk => disk.denied.push("night.calls"))
      }
      :not_utf8 => write_file("night.calls", [0xff])
      :folder => write_file("night.calls/inside", "")
      :broken_link => file_details.make_symlink("elsewhere", "night.calls")
    }

    result = run_command(each_command("night"))
    expect result.exit_code == 2 and result.stdout == "" and result.stderr.contains("night.calls")
  })
}

test "a link shares the calls of the file that it leads to" with scenarios {
  with_tool(() => {
    file_details.make_symlink("late", "link")
    file_details.make_symlink("link", "tonight")
    called = run_command("call tonight North Red")
    expect called.stderr == "majority: 2 calls in late.calls\n"
    expect read_file("late.calls") == "call West | Red\ncall North | Red\n"
    expect run_command("report late") == called and run_command("report link") == called
    expect read_file("tonight.calls") is none and read_file("link.calls") is none
  })
}

test "a calls file that's a link to the editors' file doesn't get it written" with scenarios {
  with_tool(() => {
    file_details.make_symlink("night", "night.calls")
    expect run_command("call night North Red")
      == refused("night.calls: line 1: expected `call DISTRICT | SIDE`")
    expect read_file("night") == night
  })
}

type Race = north | east | west
type Winner = red | blue
type Step = call(Race, Winner) | retract(Race)
type Steps = List<Step> where it.size <= 8

test "after any calls and retractions, the figures are those of the calls that stand" (steps: Steps)
    with scenarios {
  with_tool(() => {
    var standing: List<Winner?> = [none, none, none]
    for step in steps {
      match step {
        :call(race, winner) => {
          is_allowed = (standing[Int(race)] else winner) == winner
          expect run_command("call night {race.name} {winner.name}").exit_code
            == if is_allowed { 0 } else { 1 }
          if is_allowed { standing[Int(race)] = winner }
        }
        :retract(race) => {
          is_allowed = standing[Int(race)] is not none
          expect run_command("retract night {race.name}").exit_code
            == if is_allowed { 0 } else { 1 }
          standing[Int(race)] = none
        }
      }
    }

    var fresh: Text = night
    for race in Race.all {
      if standing[Int(race)] is some(winner) { fresh.add("call {race.name} | {winner.name}\n") }
    }

    write_file("fresh", fresh)
    calls = standing.count(winner => winner is not none).with_noun("call", "calls")
    expect run_command("report night --exact")
      == reported(run_command("report fresh --exact").stdout, "{calls} in night.calls")
    expect run_command("seats night --exact") == run_command("seats fresh --exact")
    expect run_command("projection night --exact") == run_command("projection fresh --exact")
  })
}

// A call for the side, or with none a retraction. Both numbers wrap around, to fit any night.
type Move { district: u8, side: u8? }
type Moves = List<Move> where it.size <= 10

fn Move.on(self, drawn: Night) -> (Int, Int?) {
  (Int(@district) % drawn.contests.size, @side.map(side => Int(side) % drawn.side_count))
}

fn command_for(at: Int, call: Int?) -> Text {
  if call is some(side) { "call any D{at} S{side}" } else { "retract any D{at}" }
}

// These nights have calls from the start, unopposed races, and calls that were given 0%.
test "on any night, each command prints the model's figures for the calls that stand" (
  draw: Draw,
  moves: Moves,
) with scenarios {
  with_tool(() => {
    var expected = draw.night()
    (uncalled, call_lines) = expected.split_calls()
    write_file("any", uncalled.file())
    write_file("any.calls", call_lines.join("\n"))
    for move in moves {
      (at, call) = move.on(expected)
      contest = expected.contests[at]
      is_allowed = match call {
        some(side) => contest.winners().has(side)
        none => contest.call is not none
      }

      before = read_file("any.calls")
      result = run_command("{command_for(at, call)} --exact")
      expect result.exit_code == if is_allowed { 0 } else { 1 }
      if is_allowed {
        expected = expected.with_call(at, call)
        expect cells(result.stdout) == model_report.summary(expected, :exact)
      } else {
        expect read_file("any.calls") == before
      }
    }

    write_file("fresh", expected.file())
    calls = expected.contests.count(contest => contest.call is not none).with_noun("call", "calls")
    expect run_command("report any --exact")
      == reported(run_command("report fresh --exact").stdout, "{calls} in any.calls")
    expect run_command("seats any --exact") == run_command("seats fresh --exact")
    expect run_command("projection any --exact") == run_command("projection fresh --exact")
  })
}

// The editors may save their file at any time, from a copy of any age. With a side, they've typed
// that call into it, and with none they've deleted that district's call.
type Event = desk(Move) | editors(Move) | save_older_copy(u8)
type Events = List<Event> where it.size <= 12

// The editors' night with the desks' calls too, or none if the two disagree about a race.
fn merged(typed: Night, accepted: Map<Int, Int>) -> Night? {
  var both = copy typed
  for at, side in accepted {
    if not typed.contests[at].winners().has(side) { return none }
    both = both.with_call(at, side)
  }

  both
}

fn count_line(calls: Int) -> Text {
  "majority: {calls} call{if calls == 1 { "" } else { "s" }} in any.calls\n"
}

test "whatever the editors save, an accepted call stands, is counted, and leaves their file alone" (
  draw: Draw,
  events: Events,
) with scenarios {
  with_tool(() => {
    var copies: List<Night> = [draw.night()], accepted = Map<Int, Int>()
    write_file("any", copies[0].file())
    for event in events {
      typed = copy copies[copies.size - 1]
      match event {
        :desk(move) => {
          (at, call) = move.on(typed)
          is_allowed = merged(typed, accepted) is some(both) and match call {
            some(side) => both.contests[at].winners().has(side)
            none => accepted.has(at) and typed.contests[at].call is none
          }

          answer = run_command(command_for(at, call))
          expect answer.exit_code == if is_allowed { 0 } else { 1 }
          expect read_file("any") == typed.file()
          if not is_allowed {
            expect answer.stderr.lines().size == 1 and not answer.stderr.contains(" in any.calls")
            continue
          }

          if call is some(side) { accepted[at] = side } else { _ = accepted.swap_remove(at) }
          expect answer.stderr == count_line(accepted.size)
        }
        :editors(move) => {
          (at, call) = move.on(typed)
          if call is some(side) and not typed.contests[at].odds.has(side) { continue }
          copies.push(typed.with_call(at, call))
        }
        :save_older_copy(age) => copies.push(copy copies[Int(age) % copies.size])
      }

      saved = copies[copies.size - 1]
      if event is not :desk(_) { write_file("any", saved.file()) }
      result = run_command("report any --exact")
      expect read_file("any") == saved.file()
      if merged(saved, accepted) is some(both) {
        expect cells(result.stdout) == model_report.summary(both, :exact)
        expect result.stderr == count_line(accepted.size)
      } else {
        expect result.exit_code == 1 and result.stdout == "" and result.stderr.lines().size == 1
      }
    }
  })
}

table Concurrent | arguments: Str {
  report         | "report late"
  call           | "call late North Red"
  rival_call     | "call late North Blue"
  other_call     | "call late East Blue"
  retract        | "retract late West"
}

test "two desks at once act as if one went after the other" (first: Concurrent, second: Concurrent)
    with scenarios {
  with_tool(() => check_concurrent(first.arguments, second.arguments))
}

test "two desks may both find that there's no calls file yet" with scenarios {
  second = each("call night East Blue", "call night North Blue", "report night")
  with_tool(() => check_concurrent("call night North Red", second))
}

test "whatever fails, a call is saved whole or not at all" with scenarios {
  file = each("late", "night")
  with_tool(() => check_all_or_nothing("call {file} North Red", reads: ["report {file}"]))
}

test "whatever fails, a retraction is saved whole or not at all" with scenarios {
  with_tool(() => check_all_or_nothing("retract late West", reads: ["report late"]))
}

test "a rehearsal's calls still count, and the report says where they are" with scenarios {
  expected = """
    30 seats, 16 for a majority. 4 of 9 races undeclared. A majority for Harbour is certain.

                Seats  Needs      Chance  Combinations
    Harbour        17      0     certain            16
    Orchard         0     16  impossible             0
    Deadlock                  impossible             0
    Undeclared     13

    Mood           At first     Now
    Harbour tide     30.00%  72.25%
    Dead heat        40.00%  26.29%
    Orchard surge    30.00%   1.45%

    No race can change this result.

    """
  races = ["Port Ansel", "Saltmarsh", "Midwick", "Gull Point"]
  with_tool(() => {
    write_file("night.txt", isles)
    write_file("night.txt.calls", races.map(race => "call {race} | Harbour\n").join(""))
    expect run_command("report night.txt") == reported(expected, "4 calls in night.txt.calls")
  })
}

test "a race counts once in the calls file, however many lines call it" with scenarios {
  with_tool(() => {
    write_file("night.calls", "call North | Red\n# call East | Red\n\ncall NORTH|red\n")
    expect run_command("report night").stderr == "majority: 1 call in night.calls\n"
  })
}
