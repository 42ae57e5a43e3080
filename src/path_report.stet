// Lays out a team's path to a majority as text.
import printf
import unicode
import ./chance { Chance, Style }
import ./election { Election, Side }
import ./forecast
import ./standings
import ./team_path { Step }

fn headline(election: Election, team: [Side], chance: Chance, style: Style) -> Text {
  name = printf.replace_control_chars(team.map(side => election.sides[side]).join(" + "))
  held = standings.fewest_seats(election, team)
  needs = max(standings.majority_of(standings.chamber_size(election)) - held, 0)
  "{name} holds {held} and needs {needs}. Its chance of a majority is {chance.text(style)}.\n"
}

fn note(step: Step) -> Str {
  match (step.if_lost.prospect, step.if_won.prospect) {
    (:impossible, :certain) => "must win, clinches"
    (:impossible, _) => "must win"
    (_, :certain) => "clinches"
    else => ""
  }
}

fn step_row(election: Election, step: Step, total: Int, style: Style) -> List<Text> {
  [
    election.districts[step.at].name,
    "{step.seats}",
    "{total}",
    step.win.text(style),
    step.if_won.text(style),
    step.if_lost.text(style),
    note(step),
  ]
}

// Says how few wins would do, and lists the races. The team's majority has to be open.
fn races_text(election: Election, team: [Side], style: Style) -> Text {
  majority = standings.majority_of(standings.chamber_size(election))
  held = standings.fewest_seats(election, team)
  steps = team_path.steps(election, team)
  seats = steps.map(step => step.seats)
  fewest = team_path.fewest_wins(seats, majority - held)
  tipping_point = election.districts[steps[team_path.wins_in_order(seats, majority - held) - 1].at]

  var rows: List<List<Text>> = [["Race", "Seats", "Total", "Chance", "If won", "If lost", "Note"]]
  var total = held
  for step in steps {
    total += step.seats
    rows.push(step_row(election, step, total, style))
  }

  "Fewest wins: {fewest} of {steps.size}. "
    + "Tipping point: {printf.replace_control_chars(tipping_point.name)}.\n\n"
    + unicode.format_table(rows, [:left, :right, :right, :right, :right, :right, :left])
}

pub fn summary(election: Election, team: [Side], style: Style) -> Text uses nothing {
  chance = forecast.team_chance(election, team)
  first_line = headline(election, team, chance, style)
  if chance.prospect is :open { first_line + races_text(election, team, style) } else { first_line }
}
