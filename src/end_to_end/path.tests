// What `path` prints.
import server/scenarios { CommandResult, read_file, run_command, write_file }
import ../main { isles, night, refused, with_tool }

const partners = """
  chamber 13
  side Red
  side Blue
  side Green
  mood Calm | 1
  mood Storm | 1
  district North | 2 | 20 50 30 | 60 30 10
  district Coast | 1 | 50 - 50 | 70 - 30
  district Hills | 3 | - 100 - | - 100 -
  district South | 4 | 30 50 20 | 50 20 30
  district Fens | 2 | - 60 40 | - 20 80
  district Moor | 1 | 40 60 - | 80 20 -
  call North | Green

  """

test "a path says which races a side must win, and which clinch" with scenarios {
  harbour = """
    Harbour holds 1 and needs 15. Its chance of a majority is 10.29%.
    Fewest wins: 4 of 6. Tipping point: Long Acre.

    Race          Seats  Total  Chance  If won     If lost  Note
    Port Ansel        6      7  76.35%  13.47%  impossible  must win
    Saltmarsh         3     10  60.06%  16.80%       0.48%
    Tern Island       1     11  46.93%  14.25%       6.78%
    Gull Point        2     13  36.90%  26.85%       0.59%
    Long Acre         4     17  25.06%  38.06%       1.00%
    High Pasture      3     20   4.54%  54.02%       8.20%

    """
  orchard = """
    Orchard holds 10 and needs 6. Its chance of a majority is 86.22%.
    Fewest wins: 1 of 6. Tipping point: Long Acre.

    Race          Seats  Total  Chance   If won  If lost  Note
    High Pasture      3     13  95.46%   88.63%   35.64%
    Long Acre         4     17  74.94%   98.46%   49.64%
    Gull Point        2     19  63.10%   94.52%   72.04%
    Tern Island       1     20  53.07%   92.46%   79.18%
    Saltmarsh         3     23  39.94%   99.36%   77.49%
    Port Ansel        6     29  23.65%  certain   81.96%  clinches

    """
  with_tool(() => {
    write_file("isles", isles)
    write_file("isles.calls", "call Midwick | Orchard\ncall Cider Vale | Orchard\n")
    expect run_command("path isles Harbour") == CommandResult { stdout: harbour }
    expect run_command("path isles orchard") == CommandResult { stdout: orchard }
  })
}

test "partners hold the races in which only they stand, and a call keeps its winner's odds"
    with scenarios {
  expected = """
    Red + Green holds 3 and needs 4. Its chance of a majority is 57.50%.
    Fewest wins: 1 of 3. Tipping point: South.

    Race   Seats  Total  Chance   If won     If lost  Note
    South      4      7  57.50%  certain  impossible  must win, clinches
    Fens       2      9  50.00%   62.00%      53.00%
    Moor       1     10  50.00%   62.00%      53.00%

    """
  with_tool(() => {
    write_file("partners", partners)
    expect run_command("path partners green RED") == CommandResult { stdout: expected }
  })
}

test "a path that's impossible or certain is just one line" with scenarios {
  with_tool(() => {
    write_file("partners", partners)
    expect run_command("path partners Red") == CommandResult {
      stdout: "Red holds 0 and needs 7. Its chance of a majority is impossible.\n",
    }

    expect run_command("path partners green RED Blue --exact") == CommandResult {
      stdout: "Red + Blue + Green holds 13 and needs 0. Its chance of a majority is certain.\n",
    }
  })
}

test "a path goes by the exact chance, then by seats, and then by the file's order" with scenarios {
  file = """
    side Red
    side Blue
    side Green
    mood Only | 1
    district Ash | 1 | 50 25 25
    district Birch | 1 | 50 50 -
    district Cedar | 2 | 50 - 50
    district Dale | 1 | 50.001 49.999 -
    district Elm | 2 | 100 0 0
    district Fir | 1 | - 50 50
    """
  expected = """
    Red holds 0 and needs 5. Its chance of a majority is 50.00%.
    Fewest wins: 3 of 5. Tipping point: Cedar.

    Race   Seats  Total   Chance  If won  If lost  Note
    Elm        2      2  >99.99%  50.00%    6.25%
    Dale       1      3   50.00%  62.50%   37.50%
    Cedar      2      5   50.00%  87.50%   12.50%
    Ash        1      6   50.00%  62.50%   37.50%
    Birch      1      7   50.00%  62.50%   37.50%

    """
  with_tool(() => {
    write_file("ties", file)
    expect run_command("path ties Red") == CommandResult { stdout: expected }
    expect run_command("path ties Red Blue Green") == CommandResult {
      stdout: "Red + Blue + Green holds 8 and needs 0. Its chance of a majority is certain.\n",
    }

    expect run_command("path ties Red red") == refused("Red is named twice")
  })
}

test "a win that was given 0% can bring back a mood that was ruled out" with scenarios {
  file = """
    side Red
    side Blue
    mood Calm | 1
    mood Storm | 1
    district North | 1 | 50 50 | 100 0
    district South | 2 | 0 100 | 50 50
    district East | 1 | 20 80 | 80 20
    district West | 1 | 100 0 | 50 50
    call North | Blue
    """
  expected = """
    Red holds 0 and needs 3. Its chance of a majority is 0 (not impossible).
    Fewest wins: 2 of 3. Tipping point: South.

    Race   Seats  Total              Chance              If won             If lost  Note
    West       1      1     1 (not certain)  0 (not impossible)                 1/5
    East       1      2                 1/5  0 (not impossible)  0 (not impossible)
    South      2      4  0 (not impossible)               19/20          impossible  must win

    """
  with_tool(() => {
    write_file("upset", file)
    expect run_command("path upset Red --exact") == CommandResult { stdout: expected }
  })
}

test "a path reads both files, and writes neither" with scenarios {
  with_tool(() => {
    expect run_command("path late Red").stdout.starts_with("Red holds 1 and needs 2. ")
    expect read_file("late") == night and read_file("late.calls") == "call West | Red\n"
    expect run_command("path night Red").exit_code == 0 and read_file("night.calls") is none
  })
}

test "a path needs one or more sides, each named once" with scenarios {
  with_tool(() => {
    expect run_command("path night Red Re") == refused("no side is named 'Re'")
    expect run_command("path night Red red") == refused("Red is named twice")
    expect run_command("path night blue Red BLUE") == refused("Blue is named twice")
    expect run_command("path night").exit_code == 2
    expect run_command("path x Red").exit_code == 2
  })
}

test "a path prints no control character from a name" with scenarios {
  with_tool(() => {
    write_file("odd", "side R\u{7}d\nside B\nmood M | 1\ndistrict N\u{1b}h | 1 | 50 50")
    printed = run_command("path odd R\u{7}d").stdout
    expect printed.starts_with("R\u{fffd}d holds 0") and printed.count("N\u{fffd}h") == 2
  })
}
