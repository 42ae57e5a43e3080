// `call` and `retract`, and the calls file that they keep.
import file_details
import server/scenarios { read_file, run_command, write_file }
import ../main { isles, night, refused, reported, seven_seats, three_sides, with_tool }

// The report on `night` once North is called for Red.
const north_for_red = """
  4 seats, 3 for a majority. 2 of 3 races undeclared. The result is still open.

              Seats  Needs      Chance  Combinations
  Red             2      1      73.33%             3
  Blue            0      3  impossible             0
  Deadlock                      26.67%             1
  Undeclared      2

  Mood       At first     Now
  Red wave     50.00%  66.67%
  Blue wave    50.00%  33.33%

  The race that matters most is West, with 1 seat.
  If it goes to  Chance  Red majority  Blue majority    Deadlock
  Red            50.00%       certain     impossible  impossible
  Blue           50.00%        46.67%     impossible      53.33%

  """

test "a call is saved, and changes the moods and the odds" with scenarios {
  with_tool(() => {
    expect run_command("call night north red") == reported(north_for_red, "night", calls: 1)
    expect run_command("report night") == reported(north_for_red, "night", calls: 1)
    expect read_file("night") == night
    expect read_file("night.calls") == "call North | Red\n"
  })
}

test "a call of North for Green doesn't go to North Shore, or to Green Left" with scenarios {
  file = """
    side Green Left
    side Green
    mood Steady | 1
    district North Shore | 2 | 60 40
    district North | 1 | 30 70
    district South | 2 | 50 50

    """
  expected = """
    5 seats, 3 for a majority. 2 of 3 races undeclared. The result is still open.

                Seats  Needs      Chance  Combinations
    Green Left      0      3      30.00%             1
    Green           1      2      70.00%             3
    Deadlock                  impossible             0
    Undeclared      4

    Mood        At first           Now
    Steady  the only one  the only one

    The race that matters most is South, with 2 seats.
    If it goes to  Chance  Green Left majority  Green majority    Deadlock
    Green Left     50.00%               60.00%          40.00%  impossible
    Green          50.00%           impossible         certain  impossible

    """
  with_tool(() => {
    write_file("alike", file)
    expect run_command("call alike north green") == reported(expected, "alike", calls: 1)
  })
}

test "a refused call or retraction leaves the files alone" with scenarios {
  with_tool(() => {
    expect run_command("call late West Blue") == refused("West is already called for Red")
    expect run_command("call late South Red") == refused("no district is named 'South'")
    expect run_command("call late East Green") == refused("no side is named 'Green'")
    expect run_command("retract late East") == refused("East hasn't been called")
    expect read_file("late") == night and read_file("late.calls") == "call West | Red\n"
    expect run_command("retract night East") == refused("East hasn't been called")
    expect read_file("night.calls") is none
    expect run_command("call x West Red").exit_code == 2
    expect read_file("x") is none and read_file("x.calls") is none
  })
}

test "a call stands when an older copy of the editors' file is saved over it" with scenarios {
  with_tool(() => {
    edited = night.replace("Blue wave | 1", "Blue wave | 3")
    expect run_command("call night North Red").exit_code == 0
    expect run_command("call night West Red").exit_code == 0
    write_file("night", edited)
    expect run_command("report night").stdout.contains("A majority for Red is certain.")
  })
}

test "a call counts under the editors' new weights, until it's retracted" with scenarios {
  called = """
    7 seats, 4 for a majority. 2 of 3 races undeclared. The result is still open.

                Seats  Needs      Chance  Combinations
    Red             0      4       9.60%             1
    Blue            2      2      90.40%             3
    Deadlock                  impossible             0
    Undeclared      5

    Mood       At first     Now
    Red wave     25.00%  10.00%
    Blue wave    75.00%  90.00%

    The race that matters most is East, with 3 seats.
    If it goes to  Chance  Red majority  Blue majority    Deadlock
    Red            24.00%        40.00%         60.00%  impossible
    Blue           76.00%    impossible        certain  impossible

    """
  reweighed = """
    7 seats, 4 for a majority. 2 of 3 races undeclared. The result is still open.

                Seats  Needs      Chance  Combinations
    Red             0      4      15.00%             1
    Blue            2      2      85.00%             3
    Deadlock                  impossible             0
    Undeclared      5

    Mood       At first     Now
    Red wave     50.00%  25.00%
    Blue wave    50.00%  75.00%

    The race that matters most is East, with 3 seats.
    If it goes to  Chance  Red majority  Blue majority    Deadlock
    Red            30.00%        50.00%         50.00%  impossible
    Blue           70.00%    impossible        certain  impossible

    """
  retracted = """
    7 seats, 4 for a majority. 3 of 3 races undeclared. The result is still open.

                Seats  Needs      Chance  Combinations
    Red             0      4      50.00%             4
    Blue            0      4      50.00%             4
    Deadlock                  impossible             0
    Undeclared      7

    Mood       At first     Now
    Red wave     50.00%  50.00%
    Blue wave    50.00%  50.00%

    The race that matters most is South, with 2 seats.
    If it goes to  Chance  Red majority  Blue majority    Deadlock
    Red            50.00%        80.00%         20.00%  impossible
    Blue           50.00%        20.00%         80.00%  impossible

    """
  with_tool(() => {
    write_file("seven", seven_seats)
    expect run_command("call seven North Blue") == reported(called, "seven", calls: 1)
    write_file("seven", seven_seats.replace("Blue wave | 3", "Blue wave | 1"))
    expect run_command("report seven") == reported(reweighed, "seven", calls: 1)
    expect run_command("retract seven North") == reported(retracted, "seven", calls: 0)
  })
}

test "both files' calls count, and the editors' can't be retracted" with scenarios {
  expected = """
    7 seats, 4 for a majority. 1 of 3 races undeclared. The result is still open.

                Seats  Needs      Chance  Combinations
    Red             2      2      28.24%             1
    Blue            2      2      71.76%             1
    Deadlock                  impossible             0
    Undeclared      3

    Mood       At first     Now
    Red wave     25.00%  20.59%
    Blue wave    75.00%  79.41%

    The race that matters most is East, with 3 seats.
    If it goes to  Chance  Red majority  Blue majority    Deadlock
    Red            28.24%       certain     impossible  impossible
    Blue           71.76%    impossible        certain  impossible

    """
  calls = "# The late desk\ncall south | red\n\ncall North | Blue\n"
  with_tool(() => {
    write_file("seven", "{seven_seats}call North | Blue\n")
    write_file("seven.calls", calls)
    expect run_command("report seven") == reported(expected, "seven", calls: 2)
    expect run_command("retract seven North")
      == refused("line 9: North is called in the editors' file; delete this line by hand")
    expect read_file("seven.calls") == calls
  })
}

test "a call that the editors' file has too is saved, and outlasts that line" with scenarios {
  with_tool(() => {
    write_file("night", "{night}call North | Blue\n")
    called = run_command("call night North Blue")
    expect read_file("night.calls") == "call North | Blue\n"
    write_file("night", night)
    expect run_command("report night") == called
  })
}

test "a rehearsal's calls still count, and the report says where they are" with scenarios {
  expected = """
    30 seats, 16 for a majority. 4 of 9 races undeclared. A majority for Harbour is certain.

                Seats  Needs      Chance  Combinations
    Harbour        17      0     certain            16
    Orchard         0     16  impossible             0
    Deadlock                  impossible             0
    Undeclared     13

    Mood           At first     Now
    Harbour tide     30.00%  72.25%
    Dead heat        40.00%  26.29%
    Orchard surge    30.00%   1.45%

    No race can change this result.

    """
  races = ["Port Ansel", "Saltmarsh", "Midwick", "Gull Point"]
  with_tool(() => {
    write_file("night.txt", isles)
    write_file("night.txt.calls", races.map(race => "call {race} | Harbour\n").join(""))
    expect run_command("report night.txt") == reported(expected, "night.txt", calls: 4)
  })
}

test "a race counts once in the calls file, however many lines call it" with scenarios {
  with_tool(() => {
    write_file("night.calls", "call North | Red\n# call East | Red\n\ncall NORTH|red\n")
    expect run_command("report night").stderr == "majority: 1 call in night.calls\n"
  })
}

test "a link shares the calls of the file that it leads to" with scenarios {
  with_tool(() => {
    file_details.make_symlink("late", "link")
    file_details.make_symlink("link", "tonight")
    called = run_command("call tonight North Red")
    expect called.stderr == "majority: 2 calls in late.calls\n"
    expect read_file("late.calls") == "call West | Red\ncall North | Red\n"
    expect run_command("report late") == called and run_command("report link") == called
    expect read_file("tonight.calls") is none and read_file("link.calls") is none
  })
}

test "a calls file that's a link to the editors' file doesn't get it written" with scenarios {
  with_tool(() => {
    file_details.make_symlink("night", "night.calls")
    expect run_command("call night North Red")
      == refused("night.calls: line 1: expected `call DISTRICT | SIDE`")
    expect read_file("night") == night
  })
}

test "a call that every mood gave 0% keeps those that missed the fewest" with scenarios {
  file = """
    chamber 7
    side Red
    side Blue
    mood Calm | 1
    mood Storm | 2
    mood Gale | 1
    district North | 1 | 100 0 | 100 0 | 100 0
    district South | 1 | 50 50 | 80 20 | 100 0
    district East | 3 | 70 30 | 40 60 | 90 10
    district West | 2 | 100 0 | 50 50 | 90 10
    call South | Blue

    """
  expected = """
    7 seats, 4 for a majority. 2 of 4 races undeclared. The result is still open.

                Seats  Needs      Chance  Combinations
    Red             0      4       43/90             1
    Blue            2      2       47/90             3
    Deadlock                  impossible             0
    Undeclared      5

    Mood   At first        Now
    Calm        1/4        5/9
    Storm       1/2        4/9
    Gale        1/4  ruled out
    Every mood gave 0% to a result that has been called. Those that missed the fewest are kept.

    The race that matters most is East, with 3 seats.
    If it goes to  Chance  Red majority  Blue majority    Deadlock
    Red             17/30         43/51           8/51  impossible
    Blue            13/30    impossible        certain  impossible

    """
  with_tool(() => {
    write_file("upset", file)
    expect run_command("call upset North Blue --exact") == reported(expected, "upset", calls: 1)
  })
}

test "a retraction finds its race in untidy files" with scenarios {
  file = "\u{feff}# Tonight\r\ncall  north|RED\r\nchamber 4\r\n\r\n"
    + "  district\tNorth|2|80%  20%|40.0 60\r\nside Red\r\ndistrict East | 1 | 60 40 | 20 80\r\n"
    + "mood Red wave | 0.5\r\ndistrict West | 1 | 50 50 | 50 50\r\n"
    + "side Blue\r\nmood Blue wave | 0.50"
  with_tool(() => {
    write_file("untidy", file)
    write_file("untidy.calls", "# Late desk\r\ncall West | Blue\r\ncall WEST|blue")
    expect run_command("retract untidy ' west '") == reported(north_for_red, "untidy", calls: 0)
  })
}

test "a call for a side that isn't standing is refused" with scenarios {
  with_tool(() => {
    write_file("three", three_sides)
    expect run_command("call three East Green") == refused("Green isn't standing in East")
  })
}
