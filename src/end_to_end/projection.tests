// What `projection` prints.
import server/scenarios { CommandResult, read_file, run_command, write_file }
import ../main { greens, isles, with_tool }

const four_sides = """
  chamber 20
  side Red
  side Blue
  side Green Left
  side Gold
  mood Calm | 1
  mood Storm | 3
  district North | 10 | 60 40 - - | 20 80 - -
  district South | 6 | 50 30 20 0 | 30 30 40 0
  district Isle | 4 | - - 100 - | - - 100 -

  """

fn projected(figures: Str) -> CommandResult {
  CommandResult { stdout: "Projected seats: {figures}.\n" }
}

test "a projection follows the calls, and writes no file" with scenarios {
  with_tool(() => {
    write_file("isles", isles)
    expect run_command("projection isles") == projected("Harbour 14, Orchard 16")
    expect read_file("isles.calls") is none

    write_file("isles.calls", "call Midwick | Orchard\n")
    expect run_command("projection isles") == projected("Harbour 11, Orchard 19")
    expect run_command("projection isles --exact")
      == projected("Harbour 42047/4000, Orchard 77953/4000")
    expect read_file("isles") == isles and read_file("isles.calls") == "call Midwick | Orchard\n"
  })
}

test "a projection lists every side, even one with 0" with scenarios {
  with_tool(() => {
    write_file("four", four_sides)
    expect run_command("projection four") == projected("Red 5, Blue 9, Green Left 6, Gold 0")
    expect run_command("projection four --exact")
      == projected("Red 51/10, Blue 44/5, Green Left 61/10, Gold 0")
  })
}

test "a projection of a finished night is its result" with scenarios {
  file = """
    side Red
    side Blue
    side Green
    mood Calm | 1
    district North | 3 | 70 20 10
    district South | 2 | 70 20 10
    district Isle | 1 | 100 - -
    call North | Blue
    """
  with_tool(() => {
    write_file("over", file)
    write_file("over.calls", "call South | Green\n")
    expect run_command("projection over") == projected("Red 1, Blue 3, Green 2")
  })
}

test "a projection counts a call that every mood gave 0%" with scenarios {
  file = """
    side Red
    side Blue
    mood Calm | 1
    mood Storm | 1
    district North | 3 | 100 0 | 100 0
    district South | 10 | 90 10 | 50 50
    district East | 2 | 80 20 | 40 60
    """
  with_tool(() => {
    write_file("upset", file)
    write_file("upset.calls", "call North | Blue\n")
    expect run_command("projection upset") == projected("Red 8, Blue 7")
  })
}

test "projected seats add up to the chamber where the nearest numbers wouldn't" with scenarios {
  start = "side A\nside B\nside C\nmood M | 1\ndistrict D"
  with_tool(() => {
    write_file("short", "{start} | 10 | 33 34 33")
    expect run_command("projection short") == projected("A 3, B 4, C 3")
    write_file("over", "{start} | 10 | 37 26 37")
    expect run_command("projection over") == projected("A 4, B 2, C 4")
    write_file("tied", "{start} | 435 | 50 50 -")
    expect run_command("projection tied")
      == projected("A 218, B 217, C 0. Only rounding gives A a majority")
  })
}

test "a projection says when only rounding gives a majority" with scenarios {
  file = """
    chamber 10
    side Red
    side Blue
    side Green
    mood Calm | 1
    district North | 5 | 100 - -
    district South | 2 | - 100 -
    district East | 2 | - - 100
    district West | 1 | 40 30 30

    """
  warned = projected("Red 6, Blue 2, Green 2. Only rounding gives Red a majority")
  with_tool(() => {
    write_file("close", file)
    expect run_command("projection close") == warned
    expect run_command("projection close --exact") == projected("Red 27/5, Blue 23/10, Green 23/10")
    write_file("close", file.replace("40 30 30", "50 25 25"))
    expect run_command("projection close") == warned
    write_file("close", file.replace("40 30 30", "50.000000000000001 25 24.999999999999999"))
    expect run_command("projection close") == projected("Red 6, Blue 2, Green 2")

    write_file("greens", greens)
    expect run_command("projection greens")
      == projected("Green 4, Green Left 3. Only rounding gives Green a majority")
  })
}

test "a projection prints no commas in a number, and no control character" with scenarios {
  with_tool(() => {
    write_file("odd", "side R\u{7}d\nside B\nmood M | 1\ndistrict N | 4000000 | 25 75")
    expect run_command("projection odd{each("", " --exact")}")
      == projected("R\u{fffd}d 1000000, B 3000000")
    write_file("odd", "side R\u{7}d\nside B\nmood M | 1\ndistrict N | 1 | 50 50")
    expect run_command("projection odd")
      == projected("R\u{fffd}d 1, B 0. Only rounding gives R\u{fffd}d a majority")
  })
}

test "a projection refuses what the report does" with scenarios {
  with_tool(() => {
    write_file("four", four_sides.replace("60 40", "60 30"))
    result = run_command("projection four")
    expect result.exit_code == 1 and result.stdout == "" and result.stderr.contains("100")
    expect result == run_command("report four")
    expect run_command("projection x") == run_command("report x")
    expect run_command("projection").exit_code == 2
  })
}
