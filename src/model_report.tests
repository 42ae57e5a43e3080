// What the model says that the command should print, as the cells of each line.
import big { Integer }
import ./chance { Style }
import ./model { Ending, Night, total, weight_where }

type Rows = List<List<Text>>

// Splits printed text into its cells, which have two or more spaces between them. Empty cells are
// lost, so main.tests has the layout.
pub fn cells(text: Str) -> Rows {
  text.lines().map(line => {
    line.split_text("  ").map(cell => "{cell.trim()}").filter(cell => not cell.is_empty())
  })
}

fn quotient(dividend: Integer, divisor: Integer) -> Integer {
  (dividend.div_rem_floor(divisor) else panic("a divisor isn't 0")).quotient
}

fn small(number: Integer) -> Int { number.to_int() else panic("it fits an Int") }

fn fraction(weight: Integer, whole: Integer) -> Text {
  common = weight.magnitude.gcd(whole.magnitude).to_integer()
  "{quotient(weight, common)}/{quotient(whole, common)}"
}

fn open_chance(weight: Integer, whole: Integer, style: Style) -> Text {
  if style is :exact {
    if weight.is_zero() { return "0 (not impossible)" }
    if weight == whole { return "1 (not certain)" }
    return fraction(weight, whole)
  }

  var hundredths = small(quotient(weight.mul_int(10_000), whole))
  past_half = weight.mul_int(20_000).compare(whole.mul_int(2 * hundredths + 1))
  if past_half > 0 or (past_half == 0 and hundredths % 2 == 1) { hundredths += 1 }
  match hundredths {
    0 => "<0.01%"
    10_000 => ">99.99%"
    else => "{hundredths / 100}.{(hundredths % 100).zero_pad(2)}%"
  }
}

fn chance_of(endings: [Ending], style: Style, holds: fn(Ending) -> Bool) -> Text {
  if endings.all(holds) { return "certain" }
  if not endings.any(holds) { return "impossible" }
  open_chance(weight_where(endings, holds), weight_where(endings, _ => true), style)
}

// The chance of each side's majority, and then of a deadlock.
fn result_chances(night: Night, style: Style) -> List<Text> {
  endings = night.endings()
  List.filled_by(night.side_count, side => chance_of(endings, style, each => each.result == side))
    + [chance_of(endings, style, each => each.result is none)]
}

fn chamber(night: Night) -> Int { night.contests.sum(contest => contest.seats) }

fn majority(night: Night) -> Int { chamber(night) - (chamber(night) - 1) / 2 }

fn seats_text(seats: Int) -> Text {
  "{seats.with_commas()} seat{if seats == 1 { "" } else { "s" }}"
}

fn headline(night: Night) -> Text {
  endings = night.endings()
  verdict = match endings[0].result {
    _ if endings.any(each => each.result != endings[0].result) => "The result is still open."
    some(side) => "A majority for S{side} is certain."
    none => "A deadlock is certain."
  }

  races = if night.contests.size == 1 { "1 race" } else { "{night.contests.size} races" }
  "{seats_text(chamber(night))}, {majority(night).with_commas()} for a majority. "
    + "{night.contests.count(contest => contest.is_open())} of {races} undeclared. {verdict}"
}

fn sides_rows(night: Night, style: Style) -> Rows {
  endings = night.endings()
  chances = result_chances(night, style)
  var rows: Rows = [["Seats", "Needs", "Chance", "Combinations"]]
  for side in 0..night.side_count {
    held = night.contests.sum(each => if each.winners() == [side] { each.seats } else { 0 })
    wins = endings.count(each => each.result == side).with_commas()
    rows.push(["S{side}", "{held}", "{max(majority(night) - held, 0)}", chances[side], wins])
  }

  rows.push([
    "Deadlock",
    chances[night.side_count],
    endings.count(each => each.result is none).with_commas(),
  ])
  undeclared = night.contests.filter(each => each.is_open()).sum(each => each.seats)
  rows + [["Undeclared", "{undeclared}"]]
}

fn mood_chance(weights: [Integer], mood: Int, style: Style) -> Text {
  if weights[mood].is_zero() { return "ruled out" }
  if weights.count(weight => not weight.is_zero()) == 1 { return "the only one" }
  open_chance(weights[mood], total(weights), style)
}

fn mood_rows(night: Night, style: Style) -> Rows {
  endings = night.endings()
  at_first = night.weights.map(weight => Integer.from_int(weight))
  now = List.filled_by(night.weights.size, mood => {
    total(endings.map(ending => night.weight_of(mood, ending.winners)))
  })

  var rows: Rows = [["Mood", "At first", "Now"]]
  for mood in 0..night.weights.size {
    rows.push(["M{mood}", mood_chance(at_first, mood, style), mood_chance(now, mood, style)])
  }

  if every mood in 0..night.weights.size { night.misses(mood) > 0 } {
    rows.push([
      "Every mood gave 0% to a result that has been called. Those that missed the fewest are kept.",
    ])
  }

  rows
}

fn key_race_rows(night: Night, style: Style) -> Rows {
  at = night.key_race() else return [["No race can change this result."]]
  contest = night.contests[at]
  var heading: List<Text> = ["If it goes to", "Chance"]
  for side in 0..night.side_count { heading.push("S{side} majority") }
  heading.push("Deadlock")

  endings = night.endings()
  var rows: Rows = [["The race that matters most is D{at}, with {seats_text(contest.seats)}."]]
  rows.push(heading)
  for winner in contest.winners() {
    start: List<Text> = ["S{winner}", chance_of(endings, style, each => each.winners[at] == winner)]
    rows.push(start + result_chances(night.with_call(at, winner), style))
  }

  rows
}

// What `report` prints.
pub fn summary(night: Night, style: Style) -> Rows {
  var rows: Rows = [[headline(night)]]
  for section in [sides_rows(night, style), mood_rows(night, style), key_race_rows(night, style)] {
    rows.push([])
    rows.extend(section)
  }

  rows
}

fn distribution_rows(night: Night, side: Int, style: Style) -> Rows {
  endings = night.endings()
  totals = Set.of(endings.map(ending => ending.seats[side])).keys().sorted().reversed()
  weights = totals.map(seats => weight_where(endings, each => each.seats[side] == seats))
  var tallest = weights[0]
  for weight in weights {
    if weight.compare(tallest) > 0 { tallest = weight }
  }

  rest_name = if night.side_count == 2 { "S1" } else { "Others" }
  var rows: Rows = [["S{side}", rest_name, "Chance", "At least", "Majority"]]
  for at, seats in totals {
    ending = endings.first_where(each => each.seats[side] == seats) else panic("it gave this total")
    var row: List<Text> = [
      "{seats}",
      "{ending.seats.sum() - seats}",
      chance_of(endings, style, each => each.seats[side] == seats),
      chance_of(endings, style, each => each.seats[side] >= seats),
    ]

    if ending.result is some(winner) and (winner == side or night.side_count == 2) {
      row.push("S{winner}")
    }

    bar_length = small(quotient(weights[at].mul_int(60).add(tallest), tallest.mul_int(2)))
    if bar_length > 0 { row.push("#".repeat(bar_length)) }
    rows.push(row)
  }

  rows
}

// What `seats` prints.
pub fn distributions(night: Night, style: Style) -> Rows {
  var rows = distribution_rows(night, 0, style)
  if night.side_count == 2 { return rows }
  for side in 1..night.side_count {
    rows.push([])
    rows.extend(distribution_rows(night, side, style))
  }

  rows
}

// The races that a member and an outsider can both win, in the order of the table.
fn listed_races(night: Night, team: [Size]) -> List<Int> {
  endings = night.endings()
  won = List.filled_by(night.contests.size, at => {
    weight_where(endings, each => team.has(each.winners[at]))
  })

  List
    .filled_by(night.contests.size, at => at)
    .filter(at => Set.of(endings.map(each => team.has(each.winners[at]))).size == 2)
    .sorted_by(at => {
      (won.count(other => other.compare(won[at]) > 0), -night.contests[at].seats, at)
    })
}

fn race_row(night: Night, team: [Size], at: Int, total_seats: Int, style: Style) -> List<Text> {
  endings = night.endings()
  contest = night.contests[at]
  var row: List<Text> = ["D{at}", "{contest.seats}", "{total_seats}"]
  row.push(chance_of(endings, style, each => team.has(each.winners[at])))
  for is_won in [true, false] {
    after = night.with_news(at, contest.winners().filter(side => team.has(side) == is_won))
    row.push(chance_of(after.endings(), style, each => each.is_won_by(team)))
  }

  var notes = List<Text>()
  if endings.all(each => team.has(each.winners[at]) or not each.is_won_by(team)) {
    notes.push("must win")
  }

  if endings.all(each => not team.has(each.winners[at]) or each.is_won_by(team)) {
    notes.push("clinches")
  }

  if not notes.is_empty() { row.push(notes.join(", ")) }
  row
}

// What `path` prints.
pub fn path(night: Night, team: [Size], style: Style) -> Rows {
  endings = night.endings()
  name = team.map(side => "S{side}").join(" + ")
  held = endings.map(each => team.sum(side => each.seats[side])).min() else panic("there's one")
  chance = chance_of(endings, style, each => each.is_won_by(team))
  first_line = "{name} holds {held} and needs {max(majority(night) - held, 0)}. "
    + "Its chance of a majority is {chance}."
  if chance == "certain" or chance == "impossible" { return [[first_line]] }

  listed = listed_races(night, team)
  fewest = endings
      .filter(each => each.is_won_by(team))
      .map(each => listed.count(at => team.has(each.winners[at])))
      .min()
    else panic("a majority is possible")
  totals =
    List.filled_by(listed.size, row => held + listed[..row + 1].sum(at => night.contests[at].seats))
  tipping_row = totals.find_where(seats => 2 * seats > chamber(night)) else panic("one gives it")

  var rows: Rows = [
    [first_line],
    ["Fewest wins: {fewest} of {listed.size}. Tipping point: D{listed[tipping_row]}."],
    [],
    ["Race", "Seats", "Total", "Chance", "If won", "If lost", "Note"],
  ]
  for row, at in listed { rows.push(race_row(night, team, at, totals[row], style)) }

  rows
}

// What `projection` prints. A side is rounded up if fewer sides are ahead of it than there are
// seats to spare.
pub fn projection(night: Night, style: Style) -> Text {
  endings = night.endings()
  whole = weight_where(endings, _ => true)
  expected = List.filled_by(night.side_count, side => model.expected_seats(endings, side))
  floors = expected.map(weight => small(quotient(weight, whole)))
  rests = List.filled_by(night.side_count, side => expected[side].sub(whole.mul_int(floors[side])))
  var entries = List<Text>(), warning = ""
  for side in 0..night.side_count {
    if style is :exact {
      entries.push("S{side} {fraction(expected[side], whole).trim_suffix("/1")}")
      continue
    }

    ahead = rests.count(rest => rest.compare(rests[side]) > 0)
      + rests[..side].count(rest => rest == rests[side])
    seats = floors[side] + if ahead < chamber(night) - floors.sum() { 1 } else { 0 }
    entries.push("S{side} {seats}")
    short_by = whole.mul_int(majority(night)).sub(expected[side])
    if seats >= majority(night) and short_by.mul_int(2).compare(whole) >= 0 {
      warning.add(" Only rounding gives S{side} a majority.")
    }
  }

  "Projected seats: {entries.join(", ")}.{warning}\n"
}
