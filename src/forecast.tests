import ./election_file
import ./model { Ending, weight_where }
import ./nights { Draw }
import ./samples { duel, red_and_blue, three_races }

fn Forecast.fractions(self) -> List<Text> {
  [@majority_chance(0), @majority_chance(1), @deadlock_chance()].map(each => each.text(:exact))
}

// Under the Red wave, Red has 0.8 * (1 - 0.4 * 0.5) = 0.64, and under the other 0.4 * 0.6 = 0.24.
test "chances that were worked out by hand" {
  var election = three_races()
  expect Forecast.of(election).fractions() == ["11/25", "17/50", "11/50"]

  election.call(0, 0)
  expect Forecast.of(election).fractions() == ["11/15", "impossible", "4/15"]
}

test "a chance too small for a float still isn't nothing" {
  election = red_and_blue(List.filled(501, duel("Safe", 1, [99, 99])))
  forecast = Forecast.of(election)
  expect forecast.majority_chance(0).text(:rounded) == ">99.99%"
  expect forecast.majority_chance(1).text(:rounded) == "<0.01%"
  expect not forecast.majority_chance(1).weight.is_zero()
}

// Checks a chance against the endings in which `holds` is true.
fn expect_chance(chance: Chance, endings: [Ending], holds: fn(Ending) -> Bool) {
  whole = weight_where(endings, _ => true)
  expect chance.whole.sign() == 1 and whole.sign() == 1
  expect chance.weight.mul(whole) == chance.whole.mul(weight_where(endings, holds))
  expect (chance.prospect is :certain) == endings.all(holds)
  expect (chance.prospect is :impossible) == not endings.any(holds)
}

test "majorities and deadlock match the model" (draw: Draw) {
  night = draw.night()
  election = election_file.parse(night.file())
  forecast = Forecast.of(election)
  endings = night.endings()
  for side in 0..night.side_count {
    expect_chance(forecast.majority_chance(side), endings, ending => ending.result == side)
    expect forecast.counts.winning[side].to_int() == endings.count(ending => ending.result == side)
  }

  expect_chance(forecast.deadlock_chance(), endings, ending => ending.result is none)
  expect forecast.counts.deadlocked.to_int() == endings.count(ending => ending.result is none)
}

test "each side's distribution of seats matches the model" (draw: Draw) {
  night = draw.night()
  election = election_file.parse(night.file())
  forecast = Forecast.of(election)
  endings = night.endings()
  for side in 0..night.side_count {
    rows = forecast.distribution(side)
    expect rows.map(row => row.seats)
      == Set.of(endings.map(ending => ending.seats[side])).keys().sorted().reversed()
    for row in rows {
      expect_chance(row.exactly, endings, ending => ending.seats[side] == row.seats)
      expect_chance(row.at_least, endings, ending => ending.seats[side] >= row.seats)
    }
  }
}

test "a team's chance matches the model" (draw: Draw, members: u8) {
  night = draw.night()
  team = night.team(members)
  chance = team_chance(election_file.parse(night.file()), team)
  expect_chance(chance, night.endings(), ending => ending.is_won_by(team))
}

test "adding a partner never lowers the chance" (draw: Draw, members: u8) {
  night = draw.night()
  election = election_file.parse(night.file())
  team = night.team(members)
  alone = team_chance(election, team)
  for partner in 0..election.sides.size {
    together = team_chance(election, team + [partner])
    expect together.weight.mul(alone.whole).compare(alone.weight.mul(together.whole)) >= 0
    expect Int(together.prospect) <= Int(alone.prospect)
  }
}
