// What `report` prints.
import server/scenarios { run_command, write_file }
import ../main { night, reported, three_sides, with_tool }

test "the report says what each side needs" with scenarios {
  expected = """
    4 seats, 3 for a majority. 3 of 3 races undeclared. The result is still open.

                Seats  Needs  Chance  Combinations
    Red             0      3  44.00%             3
    Blue            0      3  34.00%             3
    Deadlock                  22.00%             2
    Undeclared      4

    Mood       At first     Now
    Red wave     50.00%  50.00%
    Blue wave    50.00%  50.00%

    The race that matters most is North, with 2 seats.
    If it goes to  Chance  Red majority  Blue majority  Deadlock
    Red            60.00%        73.33%     impossible    26.67%
    Blue           40.00%    impossible         85.00%    15.00%

    """
  with_tool(() => {
    expect run_command("report night") == reported(expected, "night", calls: 0)
  })
}

test "the report says when the result is settled" with scenarios {
  with_tool(() => {
    write_file("won", "{night}call North | Blue\ncall West | Blue\n")
    expect run_command("report won").stdout.contains("A majority for Blue is certain.")
    expect run_command("report won").stdout.ends_with("No race can change this result.\n")
    write_file("tied", "{night}call North | Red\ncall East | Blue\ncall West | Blue\n")
    expect run_command("report tied").stdout.contains("A deadlock is certain.")
  })
}

test "--exact prints fractions" with scenarios {
  with_tool(() => {
    expect run_command("report night --exact").stdout.contains("11/25")
  })
}

test "the report says when no mood allowed for the calls" with scenarios {
  with_tool(() => {
    write_file("upset", "{night}district Safe | 1 | 100 0 | 100 0\ncall Safe | Blue\n")
    expect run_command("report upset").stdout.contains("Every mood gave 0% to a result")
  })
}

test "the report's first line has commas in its numbers, and the tables don't" with scenarios {
  file = """
    chamber 3500
    side Red
    side Blue
    mood Calm | 1
    district North | 2000 | 60 40
    district South | 1500 | 50 50

    """
  expected = """
    3,500 seats, 1,751 for a majority. 1 of 2 races undeclared. The result is still open.

                Seats  Needs      Chance  Combinations
    Red             0   1751      60.00%             1
    Blue         1500    251      40.00%             1
    Deadlock                  impossible             0
    Undeclared   2000

    Mood      At first           Now
    Calm  the only one  the only one

    The race that matters most is North, with 2,000 seats.
    If it goes to  Chance  Red majority  Blue majority    Deadlock
    Red            60.00%       certain     impossible  impossible
    Blue           40.00%    impossible        certain  impossible

    """
  with_tool(() => {
    write_file("large", file)
    expect run_command("call large South Blue") == reported(expected, "large", calls: 1)
  })
}

test "the key race's last column isn't headed by the name of a side called Deadlock"
    with scenarios {
  file = """
    side Green
    side Deadlock
    mood Calm | 1
    district North | 4 | 50 50
    district South | 3 | 50 50

    """
  expected = """
    7 seats, 4 for a majority. 2 of 2 races undeclared. The result is still open.

                        Seats  Needs      Chance  Combinations
    Green                   0      4      50.00%             2
    Deadlock                0      4      50.00%             2
    Deadlocked chamber                impossible             0
    Undeclared              7

    Mood      At first           Now
    Calm  the only one  the only one

    The race that matters most is North, with 4 seats.
    If it goes to  Chance  Green majority  Deadlock majority  Deadlocked chamber
    Green          50.00%         certain         impossible          impossible
    Deadlock       50.00%      impossible            certain          impossible

    """
  with_tool(() => {
    write_file("clash", file)
    expect run_command("report clash") == reported(expected, "clash", calls: 0)
  })
}

test "a deadlock can be certain while races are undeclared" with scenarios {
  expected = """
    8 seats, 5 for a majority. 2 of 4 races undeclared. A deadlock is certain.

                Seats  Needs      Chance  Combinations
    Red             3      2  impossible             0
    Blue            0      5  impossible             0
    Green           3      2  impossible             0
    Deadlock                     certain             4
    Undeclared      2

    Mood      At first           Now
    Calm  the only one  the only one

    No race can change this result.

    """
  with_tool(() => {
    write_file("three", three_sides)
    write_file("three.calls", "call South | Green\n")
    expect run_command("report three") == reported(expected, "three", calls: 1)
  })
}

test "a count of 19 digits is shortened, and the first of equal races matters most" with scenarios {
  districts = List.filled_by(61, at => "district D{at + 1} | 1 | 50 50\n").join("")
  expected = """
    61 seats, 31 for a majority. 61 of 61 races undeclared. The result is still open.

                Seats  Needs      Chance   Combinations
    Red             0     31      50.00%  about 1.15e18
    Blue            0     31      50.00%  about 1.15e18
    Deadlock                  impossible              0
    Undeclared     61

    Mood      At first           Now
    Calm  the only one  the only one

    The race that matters most is D1, with 1 seat.
    If it goes to  Chance  Red majority  Blue majority    Deadlock
    Red            50.00%        55.13%         44.87%  impossible
    Blue           50.00%        44.87%         55.13%  impossible

    """
  with_tool(() => {
    write_file("even", "chamber 61\nside Red\nside Blue\nmood Calm | 1\n{districts}")
    expect run_command("report even") == reported(expected, "even", calls: 0)
  })
}

test "the report prints no control character from a name" with scenarios {
  file = "side R\u{7}d\nside B\nmood M | 1\ndistrict N\u{1b}h | 1 | 50 50\n"
  with_tool(() => {
    write_file("odd", file)
    expect run_command("report odd").stdout.contains("The race that matters most is N\u{fffd}h,")
    expect run_command("call odd N\u{1b}h R\u{7}d").stdout.contains("for R\u{fffd}d is certain.\n")
  })
}
