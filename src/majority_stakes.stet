// What hangs on each race for a team's majority, under each mood. Both `path` and the choice of the
// race that matters most are worked out from this.
import parallel
import ./election { District, Election, Side }
import ./events { Weighing }
import ./forecast { race_by_odds }
import ./standings
import ./tally { Race, Stakes, are_rising_below }

// The seats that the other races have to give a team that has won the race at `at`, or lost it.
pub spec fn needed_after(districts: [District], at: Int, is_won: Bool) -> Int {
  majority = districts.sum(district => district.seats) / 2 + 1
  if is_won and districts.get(at) is some(district) {
    max(majority - district.seats, 0)
  } else {
    majority
  }
}

// Whether these are the stakes of the race at `at` under this mood.
pub spec fn are_stakes_at(
  stakes: Stakes,
  districts: [District],
  team: [Side],
  at: Int,
  mood: Int,
) -> Bool {
  weighing = Weighing.by_odds(mood)
  0 <= at < districts.size
    and stakes.if_won.value() == weighing.of_event(
      districts.without(at),
      :at_least(team, needed_after(districts, at, true)),
    )
    and stakes.if_lost.value() == weighing.of_event(
      districts.without(at),
      :at_least(team, needed_after(districts, at, false)),
    )
}

// Whether `found` has the stakes of the race at each of the positions, under this mood.
pub spec fn are_stakes_of(
  found: [Stakes],
  election: Election,
  team: [Side],
  positions: [Size],
  mood: Int,
) -> Bool {
  found.size == positions.size and every row, stakes in found {
    are_stakes_at(stakes, election.districts, team, positions[row], mood)
  }
}

// Returns a list for each mood, which has the stakes of the race at each of the positions.
pub fn by_mood(election: Election, team: [Side], positions: [Size]) -> List<List<Stakes>> {
  proved require are_rising_below(positions, election.districts.size)
  claim result.size == election.moods.size
    and every mood, found in result { are_stakes_of(found, election, team, positions, mood) }

  parallel.filled_by(election.moods.size, mood => under_mood(election, team, positions, mood))
}

fn under_mood(election: Election, team: [Side], positions: [Size], mood: Size) -> List<Stakes> {
  require mood < election.moods.size
  proved require are_rising_below(positions, election.districts.size)
  claim are_stakes_of(result, election, team, positions, mood)

  races = election.districts.map(district => race_by_odds(team, mood, district))
  found = tally.stakes_at(races, positions, standings.majority_size(election))
  prove every row, stakes in found {
    are_stakes_at(stakes, election.districts, team, positions[row], mood)
  } by {
    stakes_weigh_combinations(stakes, races, election.districts, team, positions[row], mood)
  }

  found
}

proof fn stakes_weigh_combinations(
  stakes: Stakes,
  races: [Race],
  districts: [District],
  team: [Side],
  at: Int,
  mood: Int,
) {
  require events.are_races_of(races, districts, team, :by_odds(mood)), 0 <= at < races.size
  require stakes.are_for(races[at], races.without(at), needed_after(districts, at, false))
  claim are_stakes_at(stakes, districts, team, at, mood)

  others = districts.without(at)
  won = needed_after(districts, at, is_won: true)
  lost = needed_after(districts, at, is_won: false)

  // Once for a win,
  events.tally_weighs_combinations(races.without(at), others, team, :by_odds(mood), won)

  // and once for a loss.
  events.tally_weighs_combinations(races.without(at), others, team, :by_odds(mood), lost)
}
