// Counts the remaining combinations: the ways to give each undeclared race to one of its
// candidates.
import big { Integer }
import ./election { District, Election, Side }
import ./standings { Prospect }
import ./tally { Race, Tally }

// `winning` has the number of combinations that give each side a majority.
pub data Paths { winning: List<Integer>, deadlocked: Integer, all: Integer }

fn race_for(side: Side, district: District) -> Race {
  win = if district.can_go_to(side) { 1 } else { 0 }
  outcomes = if district.holder() is none { district.candidates.size } else { 1 }
  Race { seats: district.seats, win, lose: outcomes - win }
}

// The number of combinations that give the side each of the totals that it can still end with.
pub fn by_seats(election: Election, side: Side) -> Tally {
  Tally.of(election.districts.map(district => race_for(side, district)))
}

pub fn count(election: Election) -> Paths {
  majority = standings.majority_of(standings.chamber_size(election))
  tallies = List.filled_by(election.sides.size, side => by_seats(election, side))
  winning = tallies.map(counts => counts.at_least(majority))
  all = tallies[0].at_least(0)

  // No combination gives two sides a majority, so none is taken away twice.
  var deadlocked = all
  for wins in winning { deadlocked = deadlocked.sub(wins) }

  Paths { winning, deadlocked, all }
}

pub fn Paths.deadlock_prospect(self) -> Prospect {
  if @deadlocked.is_zero() { :impossible } else if @deadlocked == @all { :certain } else { :open }
}
