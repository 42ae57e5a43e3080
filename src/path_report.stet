// Lays out a team's path to a majority as text.
import unicode
import ./chance { Chance, Style }
import ./election { Election, Side }
import ./events { clinches, is_decided, must_win }
import ./forecast
import ./prose
import ./standings
import ./team_path { Step, are_steps_for }

fn headline(election: Election, team: [Side], chance: Chance, style: Style) -> Text {
  name = team.map(side => election.sides[side]).join(" + ")
  held = standings.fewest_seats(election, team)
  needs = standings.seats_needed(election, team)
  prose.line([
    "{name} holds {held} and needs {needs}.",
    "Its chance of a majority is {chance.text(style)}.",
  ])
}

fn note(step: Step) -> Str {
  match (step.if_lost.prospect, step.if_won.prospect) {
    (:impossible, :certain) => "must win, clinches"
    (:impossible, _) => "must win"
    (_, :certain) => "clinches"
    else => ""
  }
}

// Whether the row is the race's at `at`, and says what hangs on it just when every remaining
// combination bears that out.
spec fn is_truthful(row: [Text], election: Election, team: [Side], at: Int) -> Bool {
  is_needed = must_win(election.districts, team, at)
  is_enough = clinches(election.districts, team, at)
  row is [name, _, _, win, if_won, if_lost, noted]
    and election.districts.get(at) is some(district)
    and name == district.name
    and win != "certain"
    and win != "impossible"
    and (if_won == "certain") == is_enough
    and (if_lost == "impossible") == is_needed
    and (noted == "must win" or noted == "must win, clinches") == is_needed
    and (noted == "clinches" or noted == "must win, clinches") == is_enough
}

fn step_row(election: Election, step: Step, total: Int, style: Style) -> List<Text> {
  claim every team: [Side] {
    if step.is_right_for(election, team) { is_truthful(result, election, team, step.at) }
  }

  [
    election.districts[step.at].name,
    "{step.seats}",
    "{total}",
    step.win.text(style),
    step.if_won.text(style),
    step.if_lost.text(style),
    note(step),
  ]
}

fn race_rows(election: Election, team: [Side], steps: [Step], style: Style) -> List<List<Text>> {
  proved require are_steps_for(steps, election, team)
  claim result.size == steps.size + 1
  claim every row, step in steps { is_truthful(result[row + 1], election, team, step.at) }

  var rows: List<List<Text>> = [["Race", "Seats", "Total", "Chance", "If won", "If lost", "Note"]]
  var total = standings.fewest_seats(election, team)
  for step in steps {
    total += step.seats
    rows.push(step_row(election, step, total, style))
  }

  rows
}

// Says how few wins would do, and lists the races. The team's majority has to be open.
fn races_text(election: Election, team: [Side], style: Style) -> Text {
  needs = standings.seats_needed(election, team)
  steps = team_path.steps(election, team)
  seats = steps.map(step => step.seats)
  fewest = team_path.fewest_wins(seats, needs)
  tipping_point = election.districts[steps[team_path.wins_in_order(seats, needs) - 1].at]
  rows = race_rows(election, team, steps, style)
  prose.line(["Fewest wins: {fewest} of {steps.size}.", "Tipping point: {tipping_point.name}."])
    + "\n"
    + unicode.format_table(rows, [:left, :right, :right, :right, :right, :right, :left])
}

pub fn summary(election: Election, team: [Side], style: Style) -> Text uses nothing {
  spec opening = headline(election, team, forecast.team_chance(election, team), style)
  claim result.starts_with(opening)
  claim if is_decided(election.districts, :majority(team)) { result == opening }

  chance = forecast.team_chance(election, team)
  first_line = headline(election, team, chance, style)
  if chance.prospect is :open { first_line + races_text(election, team, style) } else { first_line }
}
