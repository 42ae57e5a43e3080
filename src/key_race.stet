// Finds the undeclared race that matters most: the one whose call is expected to move the odds of
// the results furthest. A result is a side's majority, or a deadlock.
import big { Integer }
import parallel
import ./chance { Chance, divide_exactly }
import ./counting
import ./election { District, Election, Side }
import ./events { is_decided, is_settled, is_undeclared }
import ./forecast { Forecast }
import ./majority_stakes
import ./tally { Stakes, are_rising_below }

// A side whose majority is open, with that majority's present weight. `stakes` are by mood, and
// then by undeclared race.
type Contender { side: Side, weight: Integer, stakes: List<List<Stakes>> }

// Whether these are the positions of some undeclared races, in the file's order.
spec fn are_undeclared(positions: [Size], election: Election) -> Bool {
  are_rising_below(positions, election.districts.size)
    and every at in positions { is_undeclared(election.districts[at]) }
}

fn undeclared_races(election: Election) -> List<Size> {
  claim are_undeclared(result, election)

  var positions = List<Size>()
  for at, district in election.districts {
    invariant are_undeclared(positions, election) and are_rising_below(positions, at)

    if district.holder() is none { positions.push(at) }
  }

  positions
}

// The sum of P(winner) * |P(result, given winner) - P(result)| over each winner of this race and
// each result, out of the square of the forecast's whole. `row` is its place in the stakes.
fn movement(forecast: Forecast, contenders: [Contender], district: District, row: Size) -> Integer {
  var sum = Integer.from_int(0)
  for winner in district.candidates {
    win = Chance.of_win(forecast.beliefs, district, [winner.side])
    winner_weight = win.weight.mul(divide_exactly(forecast.whole, win.whole))

    // Whatever the majorities gain between them, a deadlock loses.
    var net_gain = Integer.from_int(0)
    for contender in contenders {
      is_winner = contender.side == winner.side
      together = forecast.beliefs.mix(List.filled_by(winner.odds.size, mood => {
        stake = contender.stakes[mood][row]
        (if is_winner { stake.if_won } else { stake.if_lost }).mul_int(winner.odds[mood])
      }))

      gain = together.mul(forecast.whole).sub(contender.weight.mul(winner_weight))
      sum = sum.add(gain.abs())
      net_gain = net_gain.add(gain)
    }

    sum = sum.add(net_gain.abs())
  }

  sum
}

// Returns the race's position among the districts, or none if the result is settled.
pub fn find(forecast: Forecast) -> Size? {
  claim (result is none) == is_settled(forecast.election)
  claim if result is some(at) {
    forecast.election.districts.get(at) is some(district) and is_undeclared(district)
  }

  var majorities = List<(Side, Integer)>()
  for side in 0..forecast.election.sides.size {
    invariant majorities.is_empty()
      == every done in 0..side { is_decided(forecast.election.districts, :majority([done])) }

    majority = forecast.majority_chance(side)
    if majority.prospect is :open { majorities.push((side, majority.weight)) }
  }

  proof events.settled_when_each_is_decided(forecast.election)
  if majorities.is_empty() { return none }

  election = forecast.election
  open = undeclared_races(election)
  contenders = parallel.map(majorities, ((side, weight)) => {
    Contender { side, weight, stakes: majority_stakes.by_mood(election, [side], open) }
  })

  movements = parallel.filled_by(open.size, row => {
    movement(forecast, contenders, election.districts[open[row]], row)
  })

  var furthest = movements[0], tied = List<Size>()
  for row, moved in movements {
    invariant are_undeclared(tied, election)
    invariant every at in tied {
      every later in row..open.size { at < open[later] }
    }

    if moved.compare(furthest) > 0 {
      furthest = moved
      tied.clear()
    }

    if moved == furthest { tied.push(open[row]) }
  }

  break_tie(election, tied)
}

// A tie goes to a race that can change the result, then to the one with more seats, and then to the
// earlier one.
fn break_tie(election: Election, tied: [Size]) -> Size {
  proved require are_rising_below(tied, election.districts.size)
  claim tied.has(result)

  // The largest can nearly always change the result, and it's quicker to try that one alone.
  largest = tied.max_by(at => election.districts[at].seats) else panic("some race moves furthest")
  if not counting.decisive_races(election, [largest]).is_empty() { return largest }
  counting.decisive_races(election, tied).max_by(at => election.districts[at].seats) else largest
}
