part of standings

proof fn seats_are_bounded(districts: [District], winners: [Side], team: [Side], n: Int) {
  require is_combination(districts, winners), 0 <= n <= districts.size
  claim districts[..n].sum(district => if district.is_held_by(team) { district.seats } else { 0 })
    <= seats_with(districts[..n], winners, team)
  claim districts[..n].sum(district => if district.can_go_to(team) { district.seats } else { 0 })
    >= seats_with(districts[..n], winners, team)

  if n > 0 { seats_are_bounded(districts, winners, team, n - 1) }
}

// The team wins wherever it can.
spec fn best_case(districts: [District], team: [Side]) -> [Side] {
  districts.map(district => {
    sides = possible_winners(district)
    sides[sides.find_where(side => team.has(side)) else 0]
  })
}

// The team loses wherever it can.
spec fn worst_case(districts: [District], team: [Side]) -> [Side] {
  districts.map(district => {
    sides = possible_winners(district)
    sides[sides.find_where(side => not team.has(side)) else 0]
  })
}

proof fn extremes_reach_bounds(districts: [District], team: [Side], n: Int) {
  require 0 <= n <= districts.size
  claim districts[..n].sum(district => if district.is_held_by(team) { district.seats } else { 0 })
    == seats_with(districts[..n], worst_case(districts, team), team)
  claim districts[..n].sum(district => if district.can_go_to(team) { district.seats } else { 0 })
    == seats_with(districts[..n], best_case(districts, team), team)

  if n > 0 { extremes_reach_bounds(districts, team, n - 1) }
}

proof fn seats_range(districts: [District], team: [Side]) {
  spec fewest =
    districts.sum(district => if district.is_held_by(team) { district.seats } else { 0 })
  spec most = districts.sum(district => if district.can_go_to(team) { district.seats } else { 0 })
  claim every winners in remaining(districts) {
    fewest <= seats_with(districts, winners, team) <= most
  }

  claim any winners in remaining(districts) { seats_with(districts, winners, team) == fewest }
  claim any winners in remaining(districts) { seats_with(districts, winners, team) == most }

  combinations.listed_are_combinations(districts)
  prove every winners in remaining(districts) {
    fewest <= seats_with(districts, winners, team) <= most
  } by {
    seats_are_bounded(districts, winners, team, districts.size)
  }

  extremes_reach_bounds(districts, team, districts.size)
  prove is_combination(districts, worst_case(districts, team))
  prove is_combination(districts, best_case(districts, team))
  combinations.each_is_listed_once(districts, worst_case(districts, team))
  combinations.each_is_listed_once(districts, best_case(districts, team))
}

// ---- Once one race is won or lost.

proof fn one_winner_changed(
  districts: [District],
  winners: [Side],
  team: [Side],
  at: Int,
  side: Side,
) {
  require 0 <= at < winners.size
  claim seats_with(districts, winners.with_item_at(at, side), team)
    == seats_with(districts, winners, team)
      + if districts.get(at) is some(district) {
        (if team.has(side) { district.seats } else { 0 })
          - if team.has(winners[at]) { district.seats } else { 0 }
      } else {
        0
      }

  if districts.size > 0 {
    one_winner_changed(districts[..districts.size - 1], winners, team, at, side)
  }
}

// Returns a candidate in a contested race who's a member, or one who isn't.
spec fn one_candidate(district: District, team: [Side], is_member: Bool) -> Side {
  claim if is_contested(district, team) {
    team.has(result) == is_member and any each in district.candidates { each.side == result }
  }

  district.candidates[
    district.candidates.find_where(each => team.has(each.side) == is_member) else 0
  ].side
}

// Any combination has a twin in which the race goes to a member, or to an outsider.
proof fn twin_remains(
  districts: [District],
  winners: List<Side>,
  team: [Side],
  at: Int,
  is_won: Bool,
) {
  require 0 <= at < districts.size,
    is_contested(districts[at], team),
    is_combination(districts, winners)

  spec twin = winners.with_item_at(at, one_candidate(districts[at], team, is_won))
  claim remaining(districts).has(twin)
  claim seats_with(districts, twin, team)
    == seats_with(districts, winners, team)
      + (if is_won { districts[at].seats } else { 0 })
      - if team.has(winners[at]) { districts[at].seats } else { 0 }

  combinations.each_is_listed_once(districts, twin)
  one_winner_changed(districts, winners, team, at, one_candidate(districts[at], team, is_won))
}

proof fn seats_range_after(districts: [District], team: [Side], at: Int, is_won: Bool) {
  require 0 <= at < districts.size, is_contested(districts[at], team)

  spec fewest = districts.sum(district => if district.is_held_by(team) {
    district.seats
  } else {
    0
  }) + if is_won { districts[at].seats } else { 0 }

  spec most = districts.sum(district => if district.can_go_to(team) { district.seats } else { 0 })
    - if is_won { 0 } else { districts[at].seats }
  spec chamber = districts.sum(district => district.seats)
  claim follows(districts, team, at, is_won, is_majority: true) == (2 * fewest > chamber)
  claim follows(districts, team, at, is_won, is_majority: false) == (2 * most <= chamber)
  claim fewest <= most

  seats_range(districts, team)
  combinations.listed_are_combinations(districts)
  prove every winners in remaining(districts) {
    if team.has(winners[at]) == is_won { fewest <= seats_with(districts, winners, team) <= most }
  } by {
    twin_remains(districts, winners, team, at, not is_won)
  }

  extremes_reach_bounds(districts, team, districts.size)
  prove is_combination(districts, worst_case(districts, team))
  prove is_combination(districts, best_case(districts, team))
  prove team.has(best_case(districts, team)[at]) and not team.has(worst_case(districts, team)[at])
  twin_remains(districts, worst_case(districts, team), team, at, is_won)
  twin_remains(districts, best_case(districts, team), team, at, is_won)
}
