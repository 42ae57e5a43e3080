// Finds the undeclared race that matters most: the one whose call is expected to move the odds of
// the results furthest. A result is a side's majority, or a deadlock.
import big { Integer }
import parallel
import ./beliefs { mood_weight }
import ./chance { Chance, divide_exactly }
import ./election { District, Side }
import ./events { is_decided, is_settled, is_undeclared, share_of }
import ./forecast { Forecast, race_by_odds }
import ./counting
import ./tally { Stakes, all_but, weight_reaching }

fn stakes(forecast: Forecast, at: Size, side: Side, mood: Size) -> Stakes {
  spec own = forecast.election.districts[at]
  spec other_races = all_but(forecast.tallies[side][mood].races, race_by_odds([side], mood, own))
  claim result.if_won.value() == weight_reaching(other_races, max(forecast.majority - own.seats, 0))
  claim result.if_lost.value() == weight_reaching(other_races, forecast.majority)

  district = forecast.election.districts[at]
  tallied = forecast.tallies[side][mood]
  race = race_by_odds([side], mood, district)
  prove tallied.races[at] == race
  proof events.races_have_the_seats(
    tallied.races,
    forecast.election.districts,
    [side],
    :by_odds(mood),
  )
  others = tallied.without(race)
  Stakes {
    if_won: others.at_least(forecast.majority - district.seats),
    if_lost: others.at_least(forecast.majority),
  }
}

// The chance that an undeclared race goes to this side.
pub fn win_chance(forecast: Forecast, district: District, side: Side) -> Chance {
  spec each_mood = range_list(0, forecast.election.moods.size)
  claim result.weight.value() == each_mood.sum(
    mood => mood_weight(forecast.election, mood) * share_of(district, [side], mood)
  )
  claim result.whole.value()
    == each_mood.sum(mood => mood_weight(forecast.election, mood)) * district.whole
  claim result.prospect is :open

  Chance.of_win(forecast.beliefs, district, [side])
}

// The sum of P(winner) * |P(result, given winner) - P(result)| over each winner of this race and
// each result, out of the square of the forecast's whole. `majorities` has the present weight of
// each side that can still win.
fn movement(forecast: Forecast, majorities: [(Side, Integer)], race_at: Size) -> Integer {
  district = forecast.election.districts[race_at]
  by_side = majorities.map(((side, _)) => {
    List.filled_by(forecast.election.moods.size, mood => stakes(forecast, race_at, side, mood))
  })

  var sum = Integer.from_int(0)
  for winner in district.candidates {
    win = win_chance(forecast, district, winner.side)
    winner_weight = win.weight.mul(divide_exactly(forecast.whole, win.whole))

    // Whatever the majorities gain between them, a deadlock loses.
    var net_gain = Integer.from_int(0)
    for at, (side, present) in majorities {
      together = forecast.beliefs.mix(List.filled_by(winner.odds.size, mood => {
        stake = by_side[at][mood]
        (if side == winner.side { stake.if_won } else { stake.if_lost }).mul_int(winner.odds[mood])
      }))

      gain = together.mul(forecast.whole).sub(present.mul(winner_weight))
      sum = sum.add(gain.abs())
      net_gain = net_gain.add(gain)
    }

    sum = sum.add(net_gain.abs())
  }

  sum
}

// Returns the race's position among the districts, or none if the result is settled. A tie goes to
// a race that can change the result, then to the one with more seats, and then to the earlier one.
pub fn find(forecast: Forecast) -> Size? {
  claim (result is none) == is_settled(forecast.election)
  claim if result is some(at) {
    forecast.election.districts.get(at) is some(district) and is_undeclared(district)
  }

  var majorities = List<(Side, Integer)>()
  for side in 0..forecast.election.sides.size {
    invariant majorities.is_empty()
      == every done in 0..side { is_decided(forecast.election.districts, :majority([done])) }

    majority = forecast.majority_chance(side)
    if majority.prospect is :open { majorities.push((side, majority.weight)) }
  }

  proof events.settled_when_each_is_decided(forecast.election)
  if majorities.is_empty() { return none }

  districts = forecast.election.districts
  var open = List<Size>()
  for at, district in districts {
    if district.holder() is none { open.push(at) }
  }

  open.sort_by(at => -districts[at].seats)
  movements = parallel.map(open, at => movement(forecast, majorities, at))

  var furthest = movements[0], tied = List<Size>()
  for rank, moved in movements {
    invariant every at in tied {
      districts.get(at) is some(district) and is_undeclared(district)
    }

    if moved.compare(furthest) > 0 {
      furthest = moved
      tied.clear()
    }

    if moved == furthest { tied.push(open[rank]) }
  }

  counting.first_decisive(forecast.election, tied) else tied[0]
}
