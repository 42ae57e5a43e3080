// Lays the figures out as text.
import big { Integer }
import unicode
import ./beliefs { Beliefs }
import ./chance { Chance, Style }
import ./election { Election }
import ./forecast { Forecast }
import ./standings

fn headline(election: Election) -> Text {
  chamber = standings.chamber_size(election)
  majority = standings.majority_of(chamber)
  open_races = election.districts.count(district => district.holder() is none)
  "{chamber.with_noun("seat", "seats")}, {majority} for a majority. "
    + "{open_races} of {election.districts.size.with_noun("race", "races")} undeclared.\n"
}

fn sides_table(forecast: Forecast, style: Style) -> Text {
  seats = standings.count_seats(forecast.election)
  var rows: List<List<Text>> = [["", "Seats", "Needs", "Chance", "Combinations"]]
  for side, name in forecast.election.sides {
    needs = max(forecast.majority - seats.won[side], 0)
    odds = forecast.majority_chance(side).text(style)
    rows.push([
      name,
      "{seats.won[side]}",
      "{needs}",
      odds,
      count_text(forecast.paths.winning[side]),
    ])
  }

  odds = forecast.deadlock_chance().text(style)
  rows.push(["Deadlock", "", "", odds, count_text(forecast.paths.deadlocked)])
  rows.push(["Undeclared", "{seats.undeclared}"])
  unicode.format_table(rows, [:left, :right, :right, :right, :right])
}

fn count_text(count: Integer) -> Text { count.decimal().with_commas() }

fn belief_text(belief: Beliefs, mood: Size, style: Style) -> Text {
  weight = belief.weights[mood]
  if weight.is_zero() { return "ruled out" }
  if weight == belief.whole { return "the only one" }
  Chance { weight, whole: belief.whole, prospect: :open }.text(style)
}

fn moods_table(election: Election, style: Style) -> Text {
  var uncalled = election
  for edit district in uncalled.districts { district.called_for = none }
  before = beliefs.weigh_moods(uncalled)
  now = beliefs.weigh_moods(election)

  var rows: List<List<Text>> = [["Mood", "At first", "Now"]]
  for at, mood in election.moods {
    rows.push([mood.name, belief_text(before, at, style), belief_text(now, at, style)])
  }

  var text = unicode.format_table(rows, [:left, :right, :right])
  if now.misses > 0 {
    text.add("Every mood gave 0% to a result that has been called. ")
    text.add("Those that missed the fewest are kept.\n")
  }

  text
}

pub fn summary(election: Election, style: Style) -> Text {
  forecast = Forecast.of(election)
  [headline(election), sides_table(forecast, style), moods_table(election, style)].join("\n")
}
