// What `seats` prints.
import server/scenarios { CommandResult, run_command, write_file }
import ../main { night, with_tool }

test "seats lists every way to split the chamber" with scenarios {
  expected = """
    Red  Blue  Chance  At least  Majority
      4     0  14.00%    14.00%  Red       ##############
      3     1  30.00%    44.00%  Red       ##############################
      2     2  22.00%    66.00%            ######################
      1     3  20.00%    86.00%  Blue      ####################
      0     4  14.00%   certain  Blue      ##############

    """
  with_tool(() => {
    expect run_command("seats night") == CommandResult { stdout: expected }
  })
}

test "with three sides, seats has a table for each" with scenarios {
  expected = """
    A  Others  Chance  At least  Majority
    2       0  75.00%    75.00%  A         ##############################
    0       2  25.00%   certain            ##########

    B  Others  Chance  At least  Majority
    2       0  25.00%    25.00%  B         ##########
    0       2  75.00%   certain            ##############################

    C  Others   Chance  At least  Majority
    2       0   <0.01%    <0.01%  C
    0       2  >99.99%   certain            ##############################

    """
  with_tool(() => {
    write_file("three", "side A\nside B\nside C\nmood M | 1\ndistrict D | 2 | 75 25 0")
    expect run_command("seats three") == CommandResult { stdout: expected }
  })
}

test "the rest of the chamber isn't headed by the name of a side called Others" with scenarios {
  file = """
    side Red
    side Blue
    side Others
    mood Calm | 1
    district North | 2 | 50 50 -
    district South | 1 | 40 40 20
    """
  expected = """
    Red  All other sides  Chance  At least  Majority
      3                0  20.00%    20.00%  Red       ####################
      2                1  30.00%    50.00%  Red       ##############################
      1                2  20.00%    70.00%            ####################
      0                3  30.00%   certain            ##############################

    """
  with_tool(() => {
    write_file("others", file)
    expect run_command("seats others").stdout.starts_with(expected)
  })
}

test "seats has a row for a total that needs a win at 0%" with scenarios {
  file = """
    chamber 6
    side Red
    side Blue
    side Others
    mood Calm | 1
    mood Storm | 3
    district North | 3 | 60 40 - | 20 80 -
    district South | 2 | 50 30 20 | 30 30 40
    district Isle | 1 | - 100 0 | - 100 0

    """
  expected = """
    Red  All other sides  Chance  At least  Majority
      5                1  12.00%    12.00%  Red       ########
      3                3  18.00%    30.00%            ###########
      2                4  23.00%    53.00%            ###############
      0                6  47.00%   certain            ##############################

    Blue  All other sides  Chance  At least  Majority
       6                0  21.00%    21.00%  Blue      #############
       5                1  <0.01%    21.00%  Blue
       4                2  49.00%    70.00%  Blue      ##############################
       3                3   9.00%    79.00%            ######
       2                4  <0.01%    79.00%
       1                5  21.00%   >99.99%            #############
       0                6  <0.01%   certain

    Others  All other sides  Chance  At least  Majority
         3                3  <0.01%    <0.01%
         2                4  35.00%    35.00%            ################
         1                5  <0.01%    35.00%
         0                6  65.00%   certain            ##############################

    """
  with_tool(() => {
    write_file("upsets", file)
    expect run_command("seats upsets") == CommandResult { stdout: expected }
  })
}

test "seats --exact gives fractions, after the saved calls" with scenarios {
  expected = """
    Red  Blue  Chance  At least  Majority
      3     1    4/15      4/15  Red       ##############################
      2     2    4/15      8/15            ##############################
      1     3    7/30     23/30  Blue      ##########################
      0     4    7/30   certain  Blue      ##########################

    """
  with_tool(() => {
    write_file("night", "chamber 4\n{night}")
    write_file("night.calls", "call East | Blue\n")
    expect run_command("seats night --exact") == CommandResult { stdout: expected }
  })
}
