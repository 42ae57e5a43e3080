part of standings

proof fn seats_are_bounded(districts: [District], winners: [Side], team: [Side], n: Int) {
  require is_combination(districts, winners), 0 <= n <= districts.size
  claim districts[..n].sum(district => if district.is_held_by(team) { district.seats } else { 0 })
    <= seats_with(districts[..n], winners, team)
  claim districts[..n].sum(district => if district.can_go_to(team) { district.seats } else { 0 })
    >= seats_with(districts[..n], winners, team)

  if n > 0 { seats_are_bounded(districts, winners, team, n - 1) }
}

// The team wins wherever it can.
spec fn best_case(districts: [District], team: [Side]) -> [Side] {
  districts.map(district => {
    sides = possible_winners(district)
    sides[sides.find_where(side => team.has(side)) else 0]
  })
}

// The team loses wherever it can.
spec fn worst_case(districts: [District], team: [Side]) -> [Side] {
  districts.map(district => {
    sides = possible_winners(district)
    sides[sides.find_where(side => not team.has(side)) else 0]
  })
}

proof fn extremes_reach_bounds(districts: [District], team: [Side], n: Int) {
  require 0 <= n <= districts.size
  claim districts[..n].sum(district => if district.is_held_by(team) { district.seats } else { 0 })
    == seats_with(districts[..n], worst_case(districts, team), team)
  claim districts[..n].sum(district => if district.can_go_to(team) { district.seats } else { 0 })
    == seats_with(districts[..n], best_case(districts, team), team)

  if n > 0 { extremes_reach_bounds(districts, team, n - 1) }
}

proof fn seats_range(districts: [District], team: [Side]) {
  spec fewest =
    districts.sum(district => if district.is_held_by(team) { district.seats } else { 0 })
  spec most = districts.sum(district => if district.can_go_to(team) { district.seats } else { 0 })
  claim every winners in remaining(districts) {
    fewest <= seats_with(districts, winners, team) <= most
  }

  claim any winners in remaining(districts) { seats_with(districts, winners, team) == fewest }
  claim any winners in remaining(districts) { seats_with(districts, winners, team) == most }

  combinations.listed_are_combinations(districts)
  prove every winners in remaining(districts) {
    fewest <= seats_with(districts, winners, team) <= most
  } by {
    seats_are_bounded(districts, winners, team, districts.size)
  }

  extremes_reach_bounds(districts, team, districts.size)
  prove is_combination(districts, worst_case(districts, team))
  prove is_combination(districts, best_case(districts, team))
  combinations.each_is_listed_once(districts, worst_case(districts, team))
  combinations.each_is_listed_once(districts, best_case(districts, team))
}
