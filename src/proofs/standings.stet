part of standings

proof fn seats_are_bounded(districts: [District], winners: [Side], side: Side, n: Int) {
  require is_combination(districts, winners), 0 <= n <= districts.size
  claim districts[..n].sum(district => if district.holder() == side { district.seats } else { 0 })
    <= seats_with(districts[..n], winners, side)
  claim districts[..n].sum(district => if district.can_go_to(side) { district.seats } else { 0 })
    >= seats_with(districts[..n], winners, side)

  if n > 0 { seats_are_bounded(districts, winners, side, n - 1) }
}

// The side wins wherever it can.
spec fn best_case(districts: [District], side: Side) -> [Side] {
  districts.map(district => if district.can_go_to(side) {
    side
  } else {
    possible_winners(district)[0]
  })
}

// The side loses wherever it can.
spec fn worst_case(districts: [District], side: Side) -> [Side] {
  districts.map(district => {
    sides = possible_winners(district)
    if sides[0] == side { sides[sides.size - 1] } else { sides[0] }
  })
}

proof fn extremes_reach_bounds(districts: [District], side: Side, n: Int) {
  require 0 <= n <= districts.size
  claim districts[..n].sum(district => if district.holder() == side { district.seats } else { 0 })
    == seats_with(districts[..n], worst_case(districts, side), side)
  claim districts[..n].sum(district => if district.can_go_to(side) { district.seats } else { 0 })
    == seats_with(districts[..n], best_case(districts, side), side)

  if n > 0 { extremes_reach_bounds(districts, side, n - 1) }
}

proof fn seats_range(districts: [District], side: Side) {
  spec fewest =
    districts.sum(district => if district.holder() == side { district.seats } else { 0 })
  spec most = districts.sum(district => if district.can_go_to(side) { district.seats } else { 0 })
  claim every winners in remaining(districts) {
    fewest <= seats_with(districts, winners, side) <= most
  }

  claim any winners in remaining(districts) { seats_with(districts, winners, side) == fewest }
  claim any winners in remaining(districts) { seats_with(districts, winners, side) == most }

  combinations.listed_are_combinations(districts)
  prove every winners in remaining(districts) {
    fewest <= seats_with(districts, winners, side) <= most
  } by {
    seats_are_bounded(districts, winners, side, districts.size)
  }

  extremes_reach_bounds(districts, side, districts.size)
  prove is_combination(districts, worst_case(districts, side))
  prove is_combination(districts, best_case(districts, side))
  combinations.each_is_listed_once(districts, worst_case(districts, side))
  combinations.each_is_listed_once(districts, best_case(districts, side))
}
