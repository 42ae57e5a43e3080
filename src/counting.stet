// Counts the remaining combinations: the ways to give each undeclared race to one of its
// candidates.
part proofs/counting

import big { Integer }
import parallel
import ./combinations { remaining, seats_with }
import ./election { District, Election, Side }
import ./events { Weighing, is_certain, is_impossible, is_race_of, ways_to }
import ./standings { Prospect }
import ./tally { Count, Race, Tally, Total, are_rising_below, weight_from, weight_reaching }

// `winning` has the number of combinations that give each side a majority.
pub data CombinationCounts { winning: List<Integer>, deadlocked: Integer, all: Integer }

fn race_by_count(side: Side, district: District) -> Race {
  claim is_race_of(result, district, [side], :equal)

  win = if district.can_go_to([side]) { 1 } else { 0 }
  outcomes = if district.holder() is none { district.candidates.size } else { 1 }
  Race { seats: district.seats, win, lose: outcomes - win }
}

// Whether these are just the totals that the side can still end with.
pub spec fn lists_every_total(totals: [Total], districts: [District], side: Side) -> Bool {
  every winners in remaining(districts) {
    totals.any(total => total.seats == seats_with(districts, winners, [side]))
  } and every total in totals { not is_impossible(districts, :exactly(side, total.seats)) }
}

// The number of combinations that give the side each of the totals that it can still end with.
pub fn by_seats(election: Election, side: Side) -> Tally {
  claim events.are_races_of(result.races, election.districts, [side], :equal)
  claim every needed: Count {
    weight_from(result.totals, needed) == ways_to(election.districts, :at_least([side], needed))
  }

  claim lists_every_total(result.totals, election.districts, side) by {
    counts_list_every_total(result, election, side)
  }

  races = election.districts.map(district => race_by_count(side, district))
  prove every needed: Count {
    weight_reaching(races, needed) == ways_to(election.districts, :at_least([side], needed))
  } by {
    events.tally_weighs_combinations(races, election.districts, [side], :equal, needed)
  }

  Tally.of(races)
}

pub spec fn CombinationCounts.are_counts_for(self, election: Election) -> Bool {
  @winning.size == election.sides.size
    and every side, wins in @winning {
      wins.value() == ways_to(election.districts, :majority([side]))
    }
    and @deadlocked.value() == ways_to(election.districts, :deadlock)
    and @all.value() == ways_to(election.districts, :anything)
}

pub fn count(election: Election) -> CombinationCounts {
  claim result.are_counts_for(election)

  majority = standings.majority_size(election)
  tallies = List.filled_by(election.sides.size, side => by_seats(election, side))
  winning = tallies.map(counts => counts.at_least(majority))
  all = tallies[0].at_least(0)

  // No combination gives two sides a majority, so none is taken away twice.
  var deadlocked = all
  prove every side, wins in winning {
    wins.value() == ways_to(election.districts, :majority([side]))
  }

  for side, wins in winning {
    invariant deadlocked.value()
      == all.value() - Weighing.equal.of_majorities(election.districts, side)

    deadlocked = deadlocked.sub(wins)
  }

  proof events.results_cover_everything(election, :equal)
  proof events.equal_weights_count(election.districts, :anything)
  proof events.equal_weights_count(election.districts, :deadlock)

  CombinationCounts { winning, deadlocked, all }
}

// For each of these races, whether some combination of the others leaves the side short of a
// majority by no more than its seats.
fn can_tip(election: Election, side: Side, positions: [Size]) -> List<Bool> {
  proved require are_rising_below(positions, election.districts.size)
  claim result.size == positions.size

  races = election.districts.map(district => race_by_count(side, district))
  found = tally.stakes_at(races, positions, standings.majority_size(election))
  found.map(stakes => stakes.if_won != stakes.if_lost)
}

// Returns those of these undeclared races that can change the result. That takes a combination of
// the other races in which one of its candidates has a majority with it, and none without.
pub fn decisive_races(election: Election, positions: [Size]) -> List<Size> {
  proved require are_rising_below(positions, election.districts.size)
  claim every at in result { positions.has(at) }

  by_side = parallel.filled_by(election.sides.size, side => can_tip(election, side, positions))
  var decisive = List<Size>()
  for row, at in positions {
    if election.districts[at].candidates.any(each => by_side[each.side][row]) { decisive.push(at) }
  }

  decisive
}

pub fn CombinationCounts.deadlock_prospect(self) -> Prospect {
  claim every election: Election {
    if @are_counts_for(election) { result.is_of(election.districts, :deadlock) }
  } by {
    combinations.some_remain(election.districts)
    @deadlocked.equals_by_value(@all)
  }

  if @deadlocked.is_zero() { :impossible } else if @deadlocked == @all { :certain } else { :open }
}
