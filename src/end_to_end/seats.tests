// What `seats` prints.
import server/scenarios { CommandResult, run_command, write_file }
import ../main { with_tool }

test "seats lists every way to split the chamber" with scenarios {
  expected = """
    Red  Blue  Chance  At least  Majority
      4     0  14.00%    14.00%  Red       ##############
      3     1  30.00%    44.00%  Red       ##############################
      2     2  22.00%    66.00%            ######################
      1     3  20.00%    86.00%  Blue      ####################
      0     4  14.00%   certain  Blue      ##############

    """
  with_tool(() => {
    expect run_command("seats night") == CommandResult { stdout: expected }
  })
}

test "with three sides, seats has a table for each" with scenarios {
  expected = """
    A  Others  Chance  At least  Majority
    2       0  75.00%    75.00%  A         ##############################
    0       2  25.00%   certain            ##########

    B  Others  Chance  At least  Majority
    2       0  25.00%    25.00%  B         ##########
    0       2  75.00%   certain            ##############################

    C  Others   Chance  At least  Majority
    2       0   <0.01%    <0.01%  C
    0       2  >99.99%   certain            ##############################

    """
  with_tool(() => {
    write_file("three", "side A\nside B\nside C\nmood M | 1\ndistrict D | 2 | 75 25 0")
    expect run_command("seats three") == CommandResult { stdout: expected }
  })
}

test "the rest of the chamber isn't headed by the name of a side called Others" with scenarios {
  file = """
    side Red
    side Blue
    side Others
    mood Calm | 1
    district North | 2 | 50 50 -
    district South | 1 | 40 40 20
    """
  expected = """
    Red  All other sides  Chance  At least  Majority
      3                0  20.00%    20.00%  Red       ####################
      2                1  30.00%    50.00%  Red       ##############################
      1                2  20.00%    70.00%            ####################
      0                3  30.00%   certain            ##############################

    """
  with_tool(() => {
    write_file("others", file)
    expect run_command("seats others").stdout.starts_with(expected)
  })
}
