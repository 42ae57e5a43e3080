// How believable each mood is after the calls so far, by Bayes' rule: its weight, times the odds
// that it gave to each call.
import big { Integer }
import ./election { Election }

// `weights` has one for each mood, and `whole` is their sum, which is above 0.
//
// A mood *misses* a call that it gave 0%. Only the moods with the fewest `misses` keep any weight.
// While that's 0 this is plain Bayes, and after that it's the limit of Bayes as each 0% is replaced
// by the same, ever smaller, chance.
pub data Beliefs { weights: List<Integer>, whole: Integer, misses: Int }

type Evidence { weight: Integer, misses: Int }

fn evidence_for(election: Election, mood: Size) -> Evidence {
  var weight = Integer.from_int(election.moods[mood].weight), misses = 0
  for district in election.districts {
    winner = district.called_for else continue
    odds = district.odds(winner, mood)
    if odds == 0 { misses += 1 }

    // Even a miss has to be scaled by `whole`, to keep all the moods' weights in the same unit.
    weight = weight.mul_int(if odds == 0 { district.whole } else { odds })
  }

  Evidence { weight, misses }
}

pub fn weigh_moods(election: Election) -> Beliefs {
  evidence = List.filled_by(election.moods.size, mood => evidence_for(election, mood))
  misses = evidence.map(mood => mood.misses).min() else panic("an election has a mood")
  weights =
    evidence.map(mood => if mood.misses == misses { mood.weight } else { Integer.from_int(0) })

  var whole = Integer.from_int(0)
  for weight in weights { whole = whole.add(weight) }

  Beliefs { weights, whole, misses }
}

// Adds up a figure over the moods, each in proportion to its weight.
pub fn Beliefs.mix(self, figure: fn(Size) -> Integer) -> Integer {
  var sum = Integer.from_int(0)
  for mood, weight in @weights {
    if not weight.is_zero() { sum = sum.add(weight.mul(figure(mood))) }
  }

  sum
}
