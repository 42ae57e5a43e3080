import ./calls_file
import ./election_file
import ./model { Night }
import ./model_report { cells }
import ./nights { Draw, fixed_count, fixed_night }
import ./samples { files_of }

test "a count of over 18 digits is shortened, unless it has to be exact" {
  ten = Integer.from_int(10)
  expect count_text(ten.pow(18).sub_int(1), :rounded) == "999,999,999,999,999,999"
  expect count_text(ten.pow(19).sub_int(1), :rounded) == "about 1.00e19"
  expect count_text(Integer.from_int(2).pow(434), :rounded) == "about 4.44e130"
  expect count_text(ten.pow(18), :exact) == "1,000,000,000,000,000,000"
}

test "the first line counts over a thousand races with commas" {
  election = samples.red_and_blue(List.filled_by(1200, at => samples.duel("D{at}", 2, [50, 50])))
  expect headline(election) == "2,400 seats, 1,201 for a majority. 1,200 of 1,200 races undeclared."
}

test "a label gives way to a side of the same name, in any case" {
  election = election_file.parse("""
    side undeclared
    side Deadlock
    side Deadlocked chamber
    mood Calm | 1
    district North | 1 | 50 50 0
    """)
  expect sides_rows(Forecast.of(election), :rounded)[1..].map(row => row[0])
    == ["undeclared", "Deadlock", "Deadlocked chamber", "Deadlocked chamber*", "Undeclared seats"]
}

fn expect_cells_of_model(night: Night, style: Style) {
  election = election_file.parse(night.file())
  expect cells(summary(election, style)) == model_report.summary(night, style)
  expect cells(distributions(election, style)) == model_report.distributions(night, style)
}

test "every cell that's printed is the model's" (draw: Draw, style: Style) {
  expect_cells_of_model(draw.night(), style)
}

test "every cell that's printed on the fixed nights is the model's" {
  expect_cells_of_model(fixed_night(each(0..fixed_count)), each(Style.all))
}

test "a night with thousands of combinations is printed as the model says" {
  night = Draw { sides: 5, moods: 3, districts: 8, grain: :coarse, seed: 4 }.night()
  expect_cells_of_model(night.with_call(3, none).with_call(6, none), each(Style.all))
}

// Every table's cells, as the model has them for sides with plain names.
fn model_cells(night: Night) -> List<Text> {
  rows = model_report.summary(night, :rounded) + model_report.distributions(night, :rounded)
  rows.flat_map(row => copy row)
}

test "whichever labels the sides are named after, each table's label gives way alike" {
  night = fixed_night(each(0..60))
  label = each(Label.all)
  (names, wording): (List<Text>, Text) = each(
    ([label.short.upper_ascii()], "{label.long}"),
    (["{label.long}", "{label.short}"], "{label.long}*"),
  )

  var file = night.file()
  for side, name in names { file = file.replace("S{side}", name) }
  election = election_file.parse(file)
  printed = cells(summary(election, :rounded) + distributions(election, :rounded))
  expected = model_cells(night).map(cell => {
    if cell == label.short { return copy wording }
    var renamed = copy cell
    for side, name in names { renamed = renamed.replace("S{side}", name) }
    renamed
  })

  expect printed.flat_map(row => copy row) == expected
}

fn figures(file: Str, calls: Str = "") -> Text {
  election = election_file.parse_both(files_of(file, calls))
  summary(election, :exact) + distributions(election, :exact)
}

// Even a call that rules out moods leaves no trace, though another race was called after it.
test "retracting any call gives the figures without it" (draw: Draw, later: u8) {
  night = draw.night()
  other = Int(later) % night.contests.size
  other_winner = night.contests[other].winners()[0]
  for at, contest in night.contests {
    if at == other { continue }
    without = night.with_call(at, none)
    expected = figures(without.with_call(other, other_winner).file())
    for side, _ in contest.odds {
      once = calls_file.with_call(files_of(without.file()), "D{at}", "S{side}").files
      twice = calls_file.with_call(once, "D{other}", "S{other_winner}").files
      retracted = calls_file.without_call(twice, "D{at}").files
      expect figures(retracted.editors, retracted.calls) == expected
    }
  }
}

test "calling an unopposed race changes no figure" (draw: Draw) {
  night = draw.night()
  for at, contest in night.contests {
    [side] = contest.odds.keys() else continue
    expect figures(night.with_call(at, side).file()) == figures(night.with_call(at, none).file())
  }
}
