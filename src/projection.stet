// The seats that each side is on course for. An expected total is the sum of what each race is
// expected to add, so it takes no tally of the totals.
import big { Integer }
import parallel
import ./election { Election, Side }
import ./forecast { race_for, whole_under_a_mood }
import ./beliefs

// Each side's expected seats are its weight divided by `whole`.
pub data Projection { weights: List<Integer>, whole: Integer }

// The side's expected seats under this mood, times the weight of all the combinations.
fn seats_under(election: Election, side: Side, mood: Size) -> Integer {
  var weight = Integer.from_int(0), whole = Integer.from_int(1)
  for district in election.districts {
    race = race_for([side], mood, district)
    gained = whole.mul_int(race.win).mul_int(race.seats)
    weight = weight.mul_int(race.win + race.lose).add(gained)
    whole = whole.mul_int(race.win + race.lose)
  }

  weight
}

pub fn Projection.of(election: Election) -> Projection {
  belief = beliefs.weigh_moods(election)
  weights = parallel.filled_by(election.sides.size, side => {
    belief.mix(parallel.filled_by(election.moods.size, mood => seats_under(election, side, mood)))
  })

  Projection { weights, whole: belief.whole.mul(whole_under_a_mood(election)) }
}
