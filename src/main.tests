// The elections and helpers that the tests in end_to_end/ share. Those run the real main on a
// simulated machine.
import server/scenarios { CommandResult }

pub const night = """
  side Red
  side Blue
  mood Red wave | 1
  mood Blue wave | 1
  district North | 2 | 80 20 | 40 60
  district East | 1 | 60 40 | 20 80
  district West | 1 | 50 50 | 50 50

  """

pub const seven_seats = """
  chamber 7
  side Red
  side Blue
  mood Red wave | 1
  mood Blue wave | 3
  district North | 2 | 80 20 | 40 60
  district South | 2 | 70 30 | 30 70
  district East | 3 | 60 40 | 20 80

  """

pub const greens = """
  chamber 7
  side Green
  side Green Left
  mood Calm | 1
  district North | 4 | 50 50
  district South | 3 | 50 50

  """

pub const isles = """
  chamber 30
  side Harbour
  side Orchard
  mood Harbour tide | 3
  mood Dead heat | 4
  mood Orchard surge | 3
  district Port Ansel    | 6     | 95 5  | 85 15 | 65 35
  district Saltmarsh     | 3     | 90 10 | 70 30 | 45 55
  district Gull Point    | 2     | 85 15 | 50 50 | 15 85
  district Midwick       | 5     | 75 25 | 50 50 | 25 75
  district Tern Island   | 1     | 70 30 | 55 45 | 35 65
  district Long Acre     | 4     | 55 45 | 35 65 | 10 90
  district Cider Vale    | 5     | 30 70 | 12 88 | 2 98
  district High Pasture  | 3     | 20 80 | 5 95  | 0.5 99.5
  district The Lightship | 1     | 100 - | 100 - | 100 -
  """

pub const three_sides = """
  chamber 8
  side Red
  side Blue
  side Green
  mood Calm | 1
  district North | 3 | 100 - -
  district South | 3 | 40 40 20
  district East | 1 | 50 50 -
  district West | 1 | - 50 50

  """

// The machine starts with two copies of `night`, and "late" has one call.
pub fn with_tool(scene: fn()) {
  scenarios.run(
    main,
    autostart: false,
    files: [("night", night), ("late", night), ("late.calls", "call West | Red\n")],
    scene,
  )
}

// What `report`, `call` and `retract` give, if the calls file beside `file` has this many calls.
pub fn reported(figures: Str, file: Str, calls: Int) -> CommandResult {
  noun = if calls == 1 { "call" } else { "calls" }
  CommandResult { stdout: figures, stderr: "majority: {calls} {noun} in {file}.calls\n" }
}

pub fn refused(message: Str) -> CommandResult {
  CommandResult { exit_code: 1, stderr: "majority: {message}\n" }
}

// The test runs once for each of the commands.
pub fn each_command(file: Str) -> Text {
  each(
    "report {file}",
    "seats {file}",
    "projection {file}",
    "path {file} Red",
    "call {file} North Blue",
    "retract {file} North",
  )
}
