// Lays the figures out as text.
import unicode
import ./election { Election }
import ./paths
import ./standings

fn headline(election: Election) -> Text {
  chamber = standings.chamber_size(election)
  majority = standings.majority_of(chamber)
  open_races = election.districts.count(district => district.holder() is none)
  "{chamber.with_noun("seat", "seats")}, {majority} for a majority. "
    + "{open_races} of {election.districts.size.with_noun("race", "races")} undeclared.\n"
}

fn sides_table(election: Election) -> Text {
  seats = standings.count_seats(election)
  majority = standings.majority_of(seats.chamber)
  combinations = paths.count(election)
  var rows: List<List<Text>> = [["", "Seats", "Needs", "Combinations"]]
  for side, name in election.sides {
    needs = max(majority - seats.won[side], 0)
    rows.push([
      name,
      "{seats.won[side]}",
      "{needs}",
      combinations.winning[side].decimal().with_commas(),
    ])
  }

  rows.push(["Deadlock", "", "", combinations.deadlocked.decimal().with_commas()])
  rows.push(["Undeclared", "{seats.undeclared}"])
  unicode.format_table(rows, [:left, :right, :right, :right])
}

pub fn summary(election: Election) -> Text {
  [headline(election), sides_table(election)].join("\n")
}
