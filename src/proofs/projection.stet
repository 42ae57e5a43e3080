part of projection

// ---- The sides' expected seats add up to the chamber.

spec fn side_list(side_count: Size) -> [Side] {
  claim result.size == side_count and every at, side in result { side == at }

  if side_count == 0 { [] } else { side_list(side_count - 1) + [side_count - 1] }
}

proof fn one_side_wins(side_count: Size, winner: Side, seats: Int) {
  claim side_list(side_count).sum(side => if side == winner { seats } else { 0 })
    == if winner < side_count { seats } else { 0 }

  if side_count > 0 { one_side_wins(side_count - 1, winner, seats) }
}

proof fn sides_fill_chamber(districts: [District], winners: [Side], side_count: Size) {
  require districts.size <= winners.size, every winner in winners { winner < side_count }
  claim side_list(side_count).sum(side => seats_with(districts, winners, [side]))
    == districts.sum(district => district.seats)

  if districts.last() is some(last) {
    at = districts.size - 1
    sides_fill_chamber(districts[..at], winners, side_count)
    one_side_wins(side_count, winners[at], last.seats)
    prove every side in side_list(side_count) {
      seats_with(districts, winners, [side])
        == seats_with(districts[..at], winners, [side])
          + if side == winners[at] { last.seats } else { 0 }
    }
  }
}

proof fn seats_add_up_under(election: Election, weighing: Weighing) {
  spec districts = election.districts
  spec sides = side_list(election.sides.size)
  spec chamber = districts.sum(district => district.seats)
  claim sides.sum(side => weighing.of_seats(districts, side))
    == chamber * weighing.of_event(districts, :anything)

  combinations.listed_are_combinations(districts)
  prove every winners in remaining(districts) {
    chamber * weighing.of_winners(districts, winners) == sides.sum(
      side => seats_with(districts, winners, [side]) * weighing.of_winners(districts, winners)
    )
  } by {
    sides_fill_chamber(districts, winners, election.sides.size)
    sum_scaled(
      sides,
      weighing.of_winners(districts, winners),
      side => seats_with(districts, winners, [side]),
      side => seats_with(districts, winners, [side]) * weighing.of_winners(districts, winners),
    )
  }

  sum_by_rows_or_columns(
    sides,
    remaining(districts),
    (side, winners) => seats_with(districts, winners, [side])
      * weighing.of_winners(districts, winners),
    side => weighing.of_seats(districts, side),
    winners => chamber * weighing.of_winners(districts, winners),
  )
  scaled_whole_under(districts, weighing, chamber)
}

proof fn expected_seats_add_up(election: Election) {
  spec districts = election.districts
  spec sides = side_list(election.sides.size)
  spec chamber = districts.sum(district => district.seats)
  claim sides.sum(side => expected_weight(election, side))
    == chamber * weight_of(election, :anything)

  moods = range_list(0, election.moods.size)
  prove every mood in moods {
    chamber * weight_under(election, mood) == sides.sum(
      side => mood_weight(election, mood) * Weighing.by_odds(mood).of_seats(districts, side)
    )
  } by {
    seats_add_up_under(election, :by_odds(mood))
    sum_scaled(
      sides,
      mood_weight(election, mood),
      side => Weighing.by_odds(mood).of_seats(districts, side),
      side => mood_weight(election, mood) * Weighing.by_odds(mood).of_seats(districts, side),
    )
  }

  sum_by_rows_or_columns(
    sides,
    moods,
    (side, mood) => mood_weight(election, mood) * Weighing.by_odds(mood).of_seats(districts, side),
    side => expected_weight(election, side),
    mood => chamber * weight_under(election, mood),
  )
  scaled_whole(election, chamber)
}

proof fn summed_by_side(election: Election, weights: [Integer]) {
  require weights.size <= election.sides.size
  require every side, weight in weights { weight.value() == expected_weight(election, side) }
  claim weights.sum(weight => weight.value())
    == side_list(weights.size).sum(side => expected_weight(election, side))

  if weights.size > 0 { summed_by_side(election, weights[..weights.size - 1]) }
}

// ---- An average is between the extremes.

proof fn seats_are_in_range_under(
  districts: [District],
  weighing: Weighing,
  side: Side,
  fewest: Int,
  most: Int,
) {
  require every winners in remaining(districts) {
    fewest <= seats_with(districts, winners, [side]) <= most
  }

  spec whole = weighing.of_event(districts, :anything)
  claim fewest * whole <= weighing.of_seats(districts, side) <= most * whole

  scaled_whole_under(districts, weighing, fewest)
  scaled_whole_under(districts, weighing, most)
}

proof fn expected_seats_are_in_range(election: Election, side: Side, fewest: Int, most: Int) {
  spec districts = election.districts

  require every winners in remaining(districts) {
    fewest <= seats_with(districts, winners, [side]) <= most
  }

  spec whole = weight_of(election, :anything)
  claim fewest * whole <= expected_weight(election, side) <= most * whole

  scaled_whole(election, fewest)
  scaled_whole(election, most)
  prove every mood in range_list(0, election.moods.size) {
    fewest * weight_under(election, mood)
      <= mood_weight(election, mood) * Weighing.by_odds(mood).of_seats(districts, side)
      <= most * weight_under(election, mood)
  } by {
    seats_are_in_range_under(districts, :by_odds(mood), side, fewest, most)
  }
}

proof fn figure_is_in_range(election: Election, side: Side, seats: Int) {
  spec districts = election.districts
  spec whole = weight_of(election, :anything)

  require whole > 0, (seats - 1) * whole < expected_weight(election, side) < (seats + 1) * whole

  claim any winners in remaining(districts) { seats_with(districts, winners, [side]) <= seats }
  claim any winners in remaining(districts) { seats_with(districts, winners, [side]) >= seats }

  if every winners in remaining(districts) { seats_with(districts, winners, [side]) > seats } {
    expected_seats_are_in_range(
      election,
      side,
      seats + 1,
      districts.sum(district => district.seats),
    )
  }

  if every winners in remaining(districts) { seats_with(districts, winners, [side]) < seats } {
    expected_seats_are_in_range(election, side, 0, seats - 1)
  }
}

proof fn one_combination_remains(districts: [District]) {
  require every district in districts { not is_undeclared(district) }
  claim remaining(districts).size == 1

  if districts.size > 0 { one_combination_remains(districts[..districts.size - 1]) }
}

// ---- A multiple of the whole weight, term by term.

proof fn scaled_whole_under(districts: [District], weighing: Weighing, factor: Int) {
  claim remaining(districts).sum(winners => factor * weighing.of_winners(districts, winners))
    == factor * weighing.of_event(districts, :anything)

  sum_scaled(
    remaining(districts),
    factor,
    winners => weighing.of_winners(districts, winners),
    winners => factor * weighing.of_winners(districts, winners),
  )
}

spec fn weight_under(election: Election, mood: Int) -> Int {
  mood_weight(election, mood) * Weighing.by_odds(mood).of_event(election.districts, :anything)
}

proof fn scaled_whole(election: Election, factor: Int) {
  spec moods = range_list(0, election.moods.size)
  claim moods.sum(mood => factor * weight_under(election, mood))
    == factor * weight_of(election, :anything)

  sum_scaled(
    moods,
    factor,
    mood => weight_under(election, mood),
    mood => factor * weight_under(election, mood),
  )
}
