part of events

// ---- A tally of wins and losses weighs the same as the combinations.

pub spec fn win_weight(sides: [Side], district: District, team: [Side], weighing: Weighing) -> Int {
  sides.sum(each => if team.has(each) { weighing.of_race(district, each) } else { 0 })
}

pub spec fn lose_weight(
  sides: [Side],
  district: District,
  team: [Side],
  weighing: Weighing,
) -> Int {
  sides.sum(each => if team.has(each) { 0 } else { weighing.of_race(district, each) })
}

// Whether this is the district's race as the team sees it.
pub spec fn is_race_of(race: Race, district: District, team: [Side], weighing: Weighing) -> Bool {
  race.seats == district.seats
    and race.win == win_weight(possible_winners(district), district, team, weighing)
    and race.lose == lose_weight(possible_winners(district), district, team, weighing)
}

pub spec fn are_races_of(
  races: [Race],
  districts: [District],
  team: [Side],
  weighing: Weighing,
) -> Bool {
  races.size == districts.size
    and every at, district in districts { is_race_of(races[at], district, team, weighing) }
}

spec fn reaching(
  listed: [List<Side>],
  districts: [District],
  weighing: Weighing,
  team: [Side],
  needed: Int,
) -> Int {
  listed.sum(winners => {
    if seats_with(districts, winners, team) >= needed {
      weighing.of_winners(districts, winners)
    } else {
      0
    }
  })
}

proof fn reaching_with_winner(
  starts: [List<Side>],
  districts: [District],
  winner: Side,
  weighing: Weighing,
  team: [Side],
  needed: Int,
) {
  require districts.size > 0, every start in starts { start.size == districts.size - 1 }

  spec earlier = districts[..districts.size - 1]
  spec last = districts[districts.size - 1]
  spec left = if team.has(winner) { max(needed - last.seats, 0) } else { needed }
  claim reaching(starts.map(start => start + [winner]), districts, weighing, team, needed)
    == weighing.of_race(last, winner) * reaching(starts, earlier, weighing, team, left)

  if starts.last() is some(start) {
    reaching_with_winner(starts[..starts.size - 1], districts, winner, weighing, team, needed)
    prove seats_with(districts, start + [winner], team)
      == seats_with(earlier, start, team) + if team.has(winner) { last.seats } else { 0 }
    prove weighing.of_winners(districts, start + [winner])
      == weighing.of_winners(earlier, start) * weighing.of_race(last, winner)
  }
}

proof fn reaching_extended(
  starts: [List<Side>],
  districts: [District],
  sides: [Side],
  weighing: Weighing,
  team: [Side],
  needed: Int,
) {
  require districts.size > 0, every start in starts { start.size == districts.size - 1 }

  spec earlier = districts[..districts.size - 1]
  spec last = districts[districts.size - 1]
  spec win = win_weight(sides, last, team, weighing)
  spec lose = lose_weight(sides, last, team, weighing)
  claim reaching(extended(starts, sides), districts, weighing, team, needed)
    == win * reaching(starts, earlier, weighing, team, max(needed - last.seats, 0))
      + lose * reaching(starts, earlier, weighing, team, needed)

  if sides.last() is some(winner) {
    reaching_extended(starts, districts, sides[..sides.size - 1], weighing, team, needed)
    reaching_with_winner(starts, districts, winner, weighing, team, needed)
  }
}

pub proof fn tally_weighs_combinations(
  races: [Race],
  districts: [District],
  team: [Side],
  weighing: Weighing,
  needed: Int,
) {
  require are_races_of(races, districts, team, weighing)
  claim weight_reaching(races, needed) == weighing.of_event(districts, :at_least(team, needed))

  if districts.last() is some(last) {
    at = districts.size - 1
    combinations.listed_are_combinations(districts[..at])
    reaching_extended(
      remaining(districts[..at]),
      districts,
      possible_winners(last),
      weighing,
      team,
      needed,
    )
    prove is_race_of(races[at], last, team, weighing)
    prove weighing.of_event(districts, :at_least(team, needed))
      == reaching(remaining(districts), districts, weighing, team, needed)
    prove every n in [needed, max(needed - last.seats, 0)] {
      weighing.of_event(districts[..at], :at_least(team, n))
        == reaching(remaining(districts[..at]), districts[..at], weighing, team, n)
    }

    tally_weighs_combinations(races[..at], districts[..at], team, weighing, needed)
    tally_weighs_combinations(
      races[..at],
      districts[..at],
      team,
      weighing,
      max(needed - last.seats, 0),
    )
  }
}

pub proof fn weight_of_one_total(
  totals: [Total],
  election: Election,
  weighing: Weighing,
  side: Side,
  seats: Count,
) {
  require every needed: Count {
    weight_from(totals, needed) == weighing.of_event(election.districts, :at_least([side], needed))
  }

  claim weight_at(totals, seats) == weighing.of_event(election.districts, :exactly(side, seats))

  tally.weight_at_is_a_step(totals, seats)
  weights_add(
    election.districts,
    weighing,
    :at_least([side], seats),
    :exactly(side, seats),
    :at_least([side], seats + 1),
  )
}

// Whether `either` happens just when `a` or `b` does, and those never happen together.
pub spec fn is_split(districts: [District], either: Event, a: Event, b: Event) -> Bool {
  every winners in remaining(districts) {
    either.happens(districts, winners)
        == (a.happens(districts, winners) or b.happens(districts, winners))
      and not (a.happens(districts, winners) and b.happens(districts, winners))
  }
}

pub proof fn weights_add(
  districts: [District],
  weighing: Weighing,
  either: Event,
  a: Event,
  b: Event,
) {
  require is_split(districts, either, a, b)
  claim weighing.of_event(districts, either)
    == weighing.of_event(districts, a) + weighing.of_event(districts, b)
}

// ---- Each combination has just one result.

proof fn two_sides_fit(districts: [District], winners: [Side], a: Side, b: Side) {
  require a != b
  claim seats_with(districts, winners, [a]) + seats_with(districts, winners, [b])
    <= districts.sum(district => district.seats)
  claim if not winners.has(a) { seats_with(districts, winners, [a]) == 0 }

  if districts.size > 0 {
    two_sides_fit(districts[..districts.size - 1], winners, a, b)
  }
}

spec fn majority_below(districts: [District], winners: [Side], side_count: Int) -> Bool {
  any side in winners {
    side < side_count and has_majority(districts, winners, [side])
  }
}

proof fn one_more_majority(districts: [District], winners: [Side], side: Side) {
  claim majority_below(districts, winners, side + 1)
    == (majority_below(districts, winners, side) or has_majority(districts, winners, [side]))
  claim not (majority_below(districts, winners, side) and has_majority(districts, winners, [side]))

  prove every other in winners {
    other == side
      or not (has_majority(districts, winners, [side])
        and has_majority(districts, winners, [other]))
  } by {
    if other != side { two_sides_fit(districts, winners, side, other) }
  }
}

pub proof fn certain_result_is_alone(districts: [District], side: Side) {
  require is_certain(districts, :majority([side]))
  claim not is_certain(districts, :deadlock)
  claim every other: Side {
    other == side or not is_certain(districts, :majority([other]))
  }

  // Some combination remains, and no two sides have a majority in it.
  combinations.some_remain(districts)
  winners = remaining(districts)[0]
  prove every other: Side {
    other == side or not has_majority(districts, winners, [other])
  } by {
    if other != side { two_sides_fit(districts, winners, side, other) }
  }
}

pub proof fn settled_when_each_is_decided(election: Election) {
  spec districts = election.districts
  claim is_settled(election)
    == every side in 0..election.sides.size { is_decided(districts, :majority([side])) }

  combinations.listed_are_combinations(districts)

  prove if every side in 0..election.sides.size { is_impossible(districts, :majority([side])) } {
    is_certain(districts, :deadlock)
  } by {
    prove every winners in remaining(districts) { Event.deadlock.happens(districts, winners) } by {
      prove every side in winners { side < election.sides.size }
      prove every side in winners { not has_majority(districts, winners, [side]) } by {
        prove is_impossible(districts, :majority([side]))
      }
    }
  }

  prove every side in 0..election.sides.size {
    if is_settled(election) { is_decided(districts, :majority([side])) }
  } by {
    prove every winners in remaining(districts) {
      if has_majority(districts, winners, [side]) {
        not Event.deadlock.happens(districts, winners) and every other in 0..election.sides.size {
          other == side or not has_majority(districts, winners, [other])
        }
      }
    } by {
      prove every other in 0..election.sides.size {
        other == side or not has_majority(districts, winners, [other])
      } by {
        if other != side { two_sides_fit(districts, winners, side, other) }
      }
    }
  }
}

// The weight of a majority for any of the first sides.
pub spec fn Weighing.of_majorities(self, districts: [District], side_count: Size) -> Int {
  if side_count == 0 { return 0 }
  @of_majorities(districts, side_count - 1) + @of_event(districts, :majority([side_count - 1]))
}

proof fn majorities_are_apart(districts: [District], weighing: Weighing, side_count: Size) {
  claim weighing.of_majorities(districts, side_count) == remaining(districts).sum(winners => {
    if majority_below(districts, winners, side_count) {
      weighing.of_winners(districts, winners)
    } else {
      0
    }
  })

  if side_count > 0 {
    side = side_count - 1
    majorities_are_apart(districts, weighing, side)
    prove every winners in remaining(districts) {
      majority_below(districts, winners, side_count)
          == (majority_below(districts, winners, side) or has_majority(districts, winners, [side]))
        and not (majority_below(districts, winners, side)
          and has_majority(districts, winners, [side]))
    } by {
      one_more_majority(districts, winners, side)
    }
  }
}

pub proof fn results_cover_everything(election: Election, weighing: Weighing) {
  spec districts = election.districts
  claim weighing.of_majorities(districts, election.sides.size)
      + weighing.of_event(districts, :deadlock)
    == weighing.of_event(districts, :anything)

  majorities_are_apart(districts, weighing, election.sides.size)
  combinations.listed_are_combinations(districts)
  prove every winners in remaining(districts) {
    majority_below(districts, winners, election.sides.size)
      != Event.deadlock.happens(districts, winners)
  } by {
    prove every side in winners { side < election.sides.size }
  }
}

pub proof fn equal_weights_count(districts: [District], event: Event) {
  claim Weighing.equal.of_event(districts, event) == ways_to(districts, event)
  claim (ways_to(districts, event) == 0) == is_impossible(districts, event)
  claim (ways_to(districts, event) == ways_to(districts, :anything)) == is_certain(districts, event)
}

// ---- Under each mood, the odds of all the combinations add up to 1.

// The product of the undeclared races' wholes.
pub spec fn whole_of(districts: [District]) -> Int {
  claim result >= 1

  last = districts.last() else return 1
  whole_of(districts[..districts.size - 1]) * if is_undeclared(last) { last.whole } else { 1 }
}

proof fn share_is_own(district: District, at: Int, mood: Int) {
  require 0 <= at < district.candidates.size

  spec own = district.candidates[at]
  claim share_of(district, [own.side], mood) == own.share(mood)
}

pub proof fn shares_add_up(district: District, team: [Side], mood: Int) {
  require is_undeclared(district), 0 <= mood < district.candidates[0].odds.size

  spec sides = possible_winners(district)
  spec weighing = Weighing.by_odds(mood)
  claim win_weight(sides, district, team, weighing) == share_of(district, team, mood)
  claim lose_weight(sides, district, team, weighing)
    == district.whole - share_of(district, team, mood)

  first_shares_add_up(district, team, mood, district.candidates.size)
}

proof fn first_shares_add_up(district: District, team: [Side], mood: Int, n: Int) {
  require is_undeclared(district), 0 <= n <= district.candidates.size

  spec sides = possible_winners(district)[..n]
  spec weighing = Weighing.by_odds(mood)
  claim win_weight(sides, district, team, weighing)
    == district.candidates[..n].sum(each => if team.has(each.side) { each.share(mood) } else { 0 })
  claim win_weight(sides, district, team, weighing) + lose_weight(sides, district, team, weighing)
    == district.candidates[..n].sum(each => each.share(mood))

  if n > 0 {
    first_shares_add_up(district, team, mood, n - 1)
    share_is_own(district, n - 1, mood)
  }
}

pub proof fn odds_add_up(districts: [District], mood: Int) {
  require every district in districts { 0 <= mood < district.candidates[0].odds.size }
  claim Weighing.by_odds(mood).of_event(districts, :anything) == whole_of(districts)

  if districts.last() is some(last) {
    earlier = districts[..districts.size - 1]
    weighing = Weighing.by_odds(mood)
    sides = possible_winners(last)
    odds_add_up(earlier, mood)
    if is_undeclared(last) { shares_add_up(last, [], mood) }
    prove win_weight(sides, last, [], weighing) + lose_weight(sides, last, [], weighing)
      == if is_undeclared(last) { last.whole } else { 1 }
    combinations.listed_are_combinations(earlier)
    reaching_extended(remaining(earlier), districts, sides, weighing, [], 0)
    prove weighing.of_event(districts, :anything)
      == reaching(remaining(districts), districts, weighing, [], 0)
    prove weighing.of_event(earlier, :anything)
      == reaching(remaining(earlier), earlier, weighing, [], 0)
  }
}

// ---- Expected seats add up race by race.

spec fn seats_in(
  listed: [List<Side>],
  districts: [District],
  weighing: Weighing,
  side: Side,
) -> Int {
  listed.sum(
    winners => seats_with(districts, winners, [side]) * weighing.of_winners(districts, winners)
  )
}

proof fn seats_with_winner(
  starts: [List<Side>],
  districts: [District],
  winner: Side,
  weighing: Weighing,
  side: Side,
) {
  require districts.size > 0, every start in starts { start.size == districts.size - 1 }

  spec earlier = districts[..districts.size - 1]
  spec last = districts[districts.size - 1]
  spec gained = if winner == side { last.seats } else { 0 }
  claim seats_in(starts.map(start => start + [winner]), districts, weighing, side)
    == weighing.of_race(last, winner) * (
      seats_in(starts, earlier, weighing, side)
        + gained * reaching(starts, earlier, weighing, [], 0)
    )

  if starts.last() is some(start) {
    seats_with_winner(starts[..starts.size - 1], districts, winner, weighing, side)
    prove seats_with(districts, start + [winner], [side])
      == seats_with(earlier, start, [side]) + gained
    prove weighing.of_winners(districts, start + [winner])
      == weighing.of_winners(earlier, start) * weighing.of_race(last, winner)
  }
}

proof fn seats_extended(
  starts: [List<Side>],
  districts: [District],
  sides: [Side],
  weighing: Weighing,
  side: Side,
) {
  require districts.size > 0, every start in starts { start.size == districts.size - 1 }

  spec earlier = districts[..districts.size - 1]
  spec last = districts[districts.size - 1]
  spec win = win_weight(sides, last, [side], weighing)
  spec lose = lose_weight(sides, last, [side], weighing)
  claim seats_in(extended(starts, sides), districts, weighing, side)
    == (win + lose) * seats_in(starts, earlier, weighing, side)
      + win * last.seats * reaching(starts, earlier, weighing, [], 0)

  if sides.last() is some(winner) {
    seats_extended(starts, districts, sides[..sides.size - 1], weighing, side)
    seats_with_winner(starts, districts, winner, weighing, side)
  }
}

pub proof fn seats_after_race(districts: [District], race: Race, weighing: Weighing, side: Side) {
  require districts.last() is some(last) and is_race_of(race, last, [side], weighing)

  spec earlier = districts[..districts.size - 1]
  claim weighing.of_seats(districts, side)
    == (race.win + race.lose) * weighing.of_seats(earlier, side)
      + race.win * race.seats * weighing.of_event(earlier, :anything)
  claim weighing.of_event(districts, :anything)
    == (race.win + race.lose) * weighing.of_event(earlier, :anything)

  sides = possible_winners(districts[districts.size - 1])
  combinations.listed_are_combinations(earlier)
  seats_extended(remaining(earlier), districts, sides, weighing, side)
  reaching_extended(remaining(earlier), districts, sides, weighing, [side], 0)
  prove weighing.of_event(districts, :anything)
    == reaching(remaining(districts), districts, weighing, [side], 0)
  prove weighing.of_event(earlier, :anything)
    == reaching(remaining(earlier), earlier, weighing, [side], 0)
  prove weighing.of_event(earlier, :anything)
    == reaching(remaining(earlier), earlier, weighing, [], 0)
}
