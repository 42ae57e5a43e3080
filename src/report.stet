// Lays the figures out as text. They depend on the election and its standing calls, and on nothing
// else, which is why a retraction restores them.
import big { Integer }
import unicode
import ./beliefs { Beliefs }
import ./chance { Chance, Style }
import ./election { Election, Side }
import ./events { Event, is_certain, is_impossible, is_settled }
import ./forecast { Forecast }
import ./key_race
import ./prose
import ./standings

// Lines up names on the left and figures on the right.
fn table_text(rows: [List<Text>]) -> Text {
  unicode.format_table(rows, List<unicode.Align>.filled_by(rows[0].size, at => if at == 0 {
    :left
  } else {
    :right
  }))
}

// The report's own words that stand where a side's name might.
table Label  | short: Str   | long: Str {
  deadlock   | "Deadlock"   | "Deadlocked chamber"
  undeclared | "Undeclared" | "Undeclared seats"
  others     | "Others"     | "All other sides"
}

// Editors may give a side any name, and then it's the label that gives way.
fn Label.wording(self, election: Election) -> Text {
  claim election.find_side(result) is none

  var text: Text = if election.find_side(@short) is none { @short } else { @long }
  while election.find_side(text) is not none { text.add("*") }
  text
}

fn headline(election: Election) -> Text {
  chamber = standings.chamber_size(election)
  majority = standings.majority_size(election)
  open_races = election.districts.count(district => district.holder() is none)
  races = election.districts.size.with_noun("race", "races")
  "{chamber.with_noun("seat", "seats")}, {majority.with_commas()} for a majority. "
    + "{open_races.with_commas()} of {races} undeclared."
}

// Whether the cell says "certain" just when every remaining combination gives the event, and
// "impossible" just when none does.
spec fn is_truthful(cell: Text, election: Election, event: Event) -> Bool {
  (cell == "certain") == is_certain(election.districts, event)
    and (cell == "impossible") == is_impossible(election.districts, event)
}

// The chance of each side's majority, and then of a deadlock.
fn result_chances(forecast: Forecast, style: Style) -> List<Text> {
  spec side_count = forecast.election.sides.size
  claim result.size == side_count + 1
  claim every side in 0..side_count {
    is_truthful(result[side], forecast.election, :majority([side]))
  }

  claim is_truthful(result[side_count], forecast.election, :deadlock)

  var cells =
    List.filled_by(forecast.election.sides.size, side => forecast.majority_chance(side).text(style))
  cells.push(forecast.deadlock_chance().text(style))
  cells
}

spec fn is_row_for(row: [Text], name: Str, election: Election, event: Event) -> Bool {
  row.size == 5 and row[0] == name and is_truthful(row[3], election, event)
}

fn sides_rows(forecast: Forecast, style: Style) -> List<List<Text>> {
  spec sides = forecast.election.sides
  claim result.size == sides.size + 3
  claim every side, name in sides {
    is_row_for(result[side + 1], name, forecast.election, :majority([side]))
  }

  spec deadlock = Label.deadlock.wording(forecast.election)
  claim is_row_for(result[sides.size + 1], deadlock, forecast.election, :deadlock)

  // Only a side's own row has its name.
  claim every row in result[sides.size + 1..] { forecast.election.find_side(row[0]) is none }

  chances = result_chances(forecast, style)
  seats = standings.count_seats(forecast.election)
  var rows: List<List<Text>> = [["", "Seats", "Needs", "Chance", "Combinations"]]
  for side, name in forecast.election.sides {
    invariant every done in 0..side {
      is_row_for(rows[done + 1], sides[done], forecast.election, :majority([done]))
    }

    needs = standings.seats_needed(forecast.election, [side])
    rows.push([
      name,
      "{seats.won[side]}",
      "{needs}",
      chances[side],
      count_text(forecast.counts.winning[side], style),
    ])
  }

  odds = chances[forecast.election.sides.size]
  ways = count_text(forecast.counts.deadlocked, style)
  rows.push([Label.deadlock.wording(forecast.election), "", "", odds, ways])
  rows.push([Label.undeclared.wording(forecast.election), "{seats.undeclared}"])
  rows
}

// A large chamber's counts have hundreds of digits, so they're only given in full on request.
fn count_text(count: Integer, style: Style) -> Text {
  digits = count.decimal()
  if style is :exact or digits.size <= 18 { return digits.with_commas() }
  rounded = count.add(Integer.from_int(10).pow(digits.size - 4).mul_int(5)).decimal()
  "about {rounded[..1]}.{rounded[1..3]}e{rounded.size - 1}"
}

fn belief_text(belief: Beliefs, mood: Size, style: Style) -> Text {
  weight = belief.weights[mood]
  if weight.is_zero() { return "ruled out" }
  if weight == belief.whole { return "the only one" }
  Chance { weight, whole: belief.whole, prospect: :open }.text(style)
}

fn moods_table(election: Election, style: Style) -> Text {
  before = beliefs.weigh_moods(election.before_any_call())
  now = beliefs.weigh_moods(election)

  var rows: List<List<Text>> = [["Mood", "At first", "Now"]]
  for at, mood in election.moods {
    rows.push([mood.name, belief_text(before, at, style), belief_text(now, at, style)])
  }

  var text = table_text(rows)
  if now.misses > 0 {
    text.add(prose.line([
      "Every mood gave 0% to a result that has been called.",
      "Those that missed the fewest are kept.",
    ]))
  }

  text
}

// Says which race matters most, and what the odds would become after each call in it.
fn key_race_table(forecast: Forecast, style: Style) -> Text {
  election = forecast.election
  at = key_race.find(forecast) else return prose.line(["No race can change this result."])
  district = election.districts[at]

  var heading: List<Text> = ["If it goes to", "Chance"]
  for name in election.sides { heading.push("{name} majority") }
  heading.push(Label.deadlock.wording(election))
  var rows: List<List<Text>> = [heading]
  for winner in district.candidates {
    var called = copy election
    called.call(at, winner.side) catch _ { panic("an undeclared race can go to any candidate") }

    odds = Chance.of_win(forecast.beliefs, district, [winner.side])
    var row: List<Text> = [election.sides[winner.side], odds.text(style)]
    row.append(result_chances(Forecast.of(called), style))
    rows.push(row)
  }

  seats = district.seats.with_noun("seat", "seats")
  prose.line(["The race that matters most is {district.name}, with {seats}."]) + table_text(rows)
}

fn majority_verdict(name: Str) -> Text { "A majority for {name} is certain." }

// Says who has won, if that's certain.
fn verdict(forecast: Forecast) -> Text {
  spec districts = forecast.election.districts
  claim every side, name in forecast.election.sides {
    if is_certain(districts, :majority([side])) { result == majority_verdict(name) }
  }

  claim if is_certain(districts, :deadlock) { result == "A deadlock is certain." }
  claim if not is_settled(forecast.election) { result == "The result is still open." }

  for side, name in forecast.election.sides {
    if forecast.majority_chance(side).prospect is :certain {
      proof events.certain_result_is_alone(districts, side)
      return majority_verdict(name)
    }
  }

  if forecast.counts.deadlock_prospect() is :certain {
    "A deadlock is certain."
  } else {
    "The result is still open."
  }
}

pub fn summary(election: Election, style: Style) -> Text uses nothing {
  claim result.starts_with(prose.line([headline(election), verdict(Forecast.of(election))]))

  forecast = Forecast.of(election)
  sections = [
    prose.line([headline(election), verdict(forecast)]),
    table_text(sides_rows(forecast, style)),
    moods_table(election, style),
    key_race_table(forecast, style),
  ]
  sections.join("\n")
}

const bar_width = 30

// Draws a weight as a bar, which is at its full width for `tallest`.
fn bar(weight: Integer, tallest: Integer) -> Text {
  length = weight.mul_int(bar_width).div_rounded(tallest, :half_up)?.to_int()
  "#".repeat(length else panic("a weight is from 0 to the tallest, which is above 0"))
}

// Whether the row splits the chamber at this many seats, and tells the truth about that total.
spec fn is_row_of_total(row: [Text], election: Election, side: Side, seats: Int) -> Bool {
  row.size == 6
    and row[0] == signed_decimal(seats)
    and row[1] == signed_decimal(election.districts.sum(district => district.seats) - seats)
    and is_truthful(row[2], election, :exactly(side, seats))
    and is_truthful(row[3], election, :at_least([side], seats))
}

// One side's seats beside the rest of the chamber's, which are headed `rest_name`.
fn distribution_rows(
  forecast: Forecast,
  side: Side,
  rest_name: Str,
  style: Style,
) -> List<List<Text>> {
  spec listed = forecast.distribution(side)
  claim result.size == listed.size + 1
  claim result[0].size == 5 and result[0][1] == rest_name
  claim every at, total in listed {
    is_row_of_total(result[at + 1], forecast.election, side, total.seats)
  }

  chamber = standings.chamber_size(forecast.election)
  totals = forecast.distribution(side)
  var tallest = Integer.from_int(0)
  for total in totals {
    if total.exactly.weight.compare(tallest) > 0 { tallest = total.exactly.weight }
  }

  name = forecast.election.sides[side]
  var rows: List<List<Text>> = [[name, rest_name, "Chance", "At least", "Majority"]]
  for at, total in totals {
    invariant rows.size == at + 1
    invariant every done in 0..at {
      is_row_of_total(rows[done + 1], forecast.election, side, totals[done].seats)
    }

    rest = chamber - total.seats
    winner = if total.seats >= forecast.majority {
      name
    } else if forecast.election.sides.size == 2 and rest >= forecast.majority {
      rest_name
    } else {
      ""
    }

    rows.push([
      "{total.seats}",
      "{rest}",
      total.exactly.text(style),
      total.at_least.text(style),
      winner,
      bar(total.exactly.weight, tallest),
    ])
  }

  rows
}

fn distribution_table(forecast: Forecast, side: Side, rest_name: Str, style: Style) -> Text {
  // The rest of the chamber has a side's name only if it's all that side's.
  proved require forecast.election.sides.size == 2 or forecast.election.find_side(rest_name) is none

  rows = distribution_rows(forecast, side, rest_name, style)
  unicode.format_table(rows, [:right, :right, :right, :right])
}

// With two sides, one table says it all.
pub fn distributions(election: Election, style: Style) -> Text uses nothing {
  forecast = Forecast.of(election)
  if election.sides.size == 2 {
    return distribution_table(forecast, 0, election.sides[1], style)
  }

  others = Label.others.wording(election)
  tables =
    List.filled_by(election.sides.size, side => distribution_table(forecast, side, others, style))
  tables.join("\n")
}
