// The seats that each side is on course for. An expected total is the sum of what each race is
// expected to add, so it takes no tally of the totals.
part proofs/projection

import big { Integer }
import parallel
import ./beliefs { Beliefs, mood_weight }
import ./chance { Style, weight_of }
import ./combinations { remaining, seats_with }
import ./election { District, Election, Side }
import ./events { Weighing, is_undeclared }
import ./forecast { race_by_odds, weight_of_everything }
import ./prose
import ./rounding
import ./standings

// Each side's expected seats are its weight divided by `whole`.
data Projection { weights: List<Integer>, whole: Integer }

// The side's expected seats, times the weight of all the combinations under all the moods.
spec fn expected_weight(election: Election, side: Side) -> Int {
  range_list(0, election.moods.size).sum(mood => {
    mood_weight(election, mood) * Weighing.by_odds(mood).of_seats(election.districts, side)
  })
}

// The side's expected seats under this mood, times the weight of all the combinations.
fn seats_under(election: Election, side: Side, mood: Size) -> Integer {
  require mood < election.moods.size
  spec weighing = Weighing.by_odds(mood)
  claim result.value() == weighing.of_seats(election.districts, side)

  var weight = Integer.from_int(0), whole = Integer.from_int(1)
  for at, district in election.districts {
    // Both are the figures for a chamber of just the districts so far.
    invariant weight.value() == weighing.of_seats(election.districts[..at], side)
    invariant whole.value() == weighing.of_event(election.districts[..at], :anything)

    race = race_by_odds([side], mood, district)
    proof events.seats_after_race(election.districts[..at + 1], race, weighing, side)
    gained = whole.mul_int(race.win).mul_int(race.seats)
    weight = weight.mul_int(race.win + race.lose).add(gained)
    whole = whole.mul_int(race.win + race.lose)
  }

  weight
}

fn mixed_seats(election: Election, belief: Beliefs, side: Side) -> Integer {
  proved require belief.are_right_for(election)
  claim result.value() == expected_weight(election, side)

  belief.mix(parallel.filled_by(election.moods.size, mood => seats_under(election, side, mood)))
}

spec fn Projection.is_of(self, election: Election) -> Bool {
  @weights.size == election.sides.size
    and every side, weight in @weights { weight.value() == expected_weight(election, side) }
    and @whole.value() == weight_of(election, :anything)
    and @whole.value() > 0
    // The expected seats add up to the chamber.
    and @weights.sum(weight => weight.value())
      == election.districts.sum(district => district.seats) * @whole.value()
}

fn Projection.of(election: Election) -> Projection {
  claim result.is_of(election)

  belief = beliefs.weigh_moods(election)
  weights = parallel.filled_by(election.sides.size, side => mixed_seats(election, belief, side))

  proof expected_seats_add_up(election)
  proof summed_by_side(election, weights)
  Projection { weights, whole: weight_of_everything(election, belief) }
}

fn whole_seats(election: Election, projected: Projection) -> List<Int> {
  proved require projected.is_of(election)
  spec districts = election.districts
  spec whole = weight_of(election, :anything)
  claim result.size == election.sides.size
  claim result.sum() == districts.sum(district => district.seats)

  // Each figure is less than a seat from the side's expected total.
  claim every side, seats in result {
    (seats - 1) * whole < expected_weight(election, side) < (seats + 1) * whole
  }

  // Moving a seat from one side to another would never bring the two closer.
  claim every a, own in result {
    every b, other in result {
      expected_weight(election, a) - own * whole
        <= expected_weight(election, b) - other * whole + whole
    }
  }

  // No side is shown with fewer seats than it's sure of, or with more than it can still reach.
  claim every side, seats in result {
    any winners in remaining(districts) { seats_with(districts, winners, [side]) <= seats }
      and any winners in remaining(districts) { seats_with(districts, winners, [side]) >= seats }
  } by {
    figure_is_in_range(election, side, seats)
  }

  // Once no race is undeclared, the figures are the result.
  claim if every district in districts { not is_undeclared(district) } {
    every side, seats in result {
      every winners in remaining(districts) { seats == seats_with(districts, winners, [side]) }
    }
  } by {
    one_combination_remains(districts)
  }

  rounding.to_whole_seats(projected.weights, projected.whole, standings.chamber_size(election))
}

fn exact_text(weight: Integer, whole: Integer) -> Text {
  (numerator, denominator) = chance.reduce_fraction(weight, whole)
  if denominator == Integer.from_int(1) { "{numerator}" } else { "{numerator}/{denominator}" }
}

// Whether this figure is a majority, though the side expects to be half a seat or more short of
// one.
spec fn is_rounded_to_majority(election: Election, side: Side, seats: Int) -> Bool {
  majority = standings.majority_size(election)
  seats >= majority
    and 2 * expected_weight(election, side) <= (2 * majority - 1) * weight_of(election, :anything)
}

fn rounded_to_majority(election: Election, projected: Projection, seats: [Int]) -> Side? {
  proved require projected.is_of(election)
  proved require seats.size == election.sides.size and every figure in seats { figure >= 0 }
  proved require seats.sum() == election.districts.sum(district => district.seats)
  claim every side, figure in seats {
    (result == side) == is_rounded_to_majority(election, side, figure)
  }

  majority = standings.majority_size(election)
  side = try seats.find_where(figure => figure >= majority)
  short_by = projected.whole.mul_int(majority).sub(projected.weights[side])
  if short_by.mul_int(2).compare(projected.whole) >= 0 { side } else { none }
}

fn figures_text(election: Election, figures: [Text]) -> Text {
  entries = List.filled_by(election.sides.size, side => "{election.sides[side]} {figures[side]}")
  "Projected seats: {entries.join(", ")}."
}

fn warning(name: Str) -> Text { "Only rounding gives {name} a majority." }

pub fn summary(election: Election, style: Style) -> Text uses nothing {
  // No majority that's owed to rounding is printed without a word.
  claim every side, seats in whole_seats(election, Projection.of(election)) {
    if style is :rounded and is_rounded_to_majority(election, side, seats) {
      result.ends_with(prose.line([warning(election.sides[side])]))
    }
  }

  projected = Projection.of(election)
  if style is :exact {
    fractions = projected.weights.map(weight => exact_text(weight, projected.whole))
    return prose.line([figures_text(election, fractions)])
  }

  seats = whole_seats(election, projected)
  figures = figures_text(election, seats.map(figure => "{figure}"))
  side = rounded_to_majority(election, projected, seats) else return prose.line([figures])
  prose.line([figures, warning(election.sides[side])])
}
