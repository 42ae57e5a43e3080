// Lays out a team's path to a majority as text.
import printf
import ./chance { Chance, Style }
import ./election { Election, Side }
import ./forecast
import ./standings

fn headline(election: Election, team: [Side], chance: Chance, style: Style) -> Text {
  name = printf.replace_control_chars(team.map(side => election.sides[side]).join(" + "))
  held = standings.fewest_seats(election, team)
  needs = max(standings.majority_of(standings.chamber_size(election)) - held, 0)
  "{name} holds {held} and needs {needs}. Its chance of a majority is {chance.text(style)}.\n"
}

pub fn summary(election: Election, team: [Side], style: Style) -> Text uses nothing {
  headline(election, team, forecast.team_chance(election, team), style)
}
