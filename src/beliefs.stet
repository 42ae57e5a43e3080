// How believable each mood is after the calls so far, by Bayes' rule: its weight, times the odds
// that it gave to each call.
import big { Integer }
import ./election { District, Election, Side }
import ./events { share_of }

// `weights` has one for each mood, and `whole` is their sum, which is above 0.
//
// A mood *misses* a call that it gave 0%. Only the moods with the fewest `misses` keep any weight.
// While that's 0 this is plain Bayes, and after that it's the limit of Bayes as each 0% is replaced
// by the same, ever smaller, chance.
pub data Beliefs { weights: List<Integer>, whole: Integer, misses: Int, evidence: List<Evidence> }

// What the calls say of one mood. It's kept for a mood that's ruled out too, which may come back.
pub data Evidence { weight: Integer, misses: Int }

pub spec fn misses_of(districts: [District], mood: Int) -> Int {
  districts.count(each => each.called_for is some(side) and share_of(each, [side], mood) == 0)
}

// The product of the odds that the mood gave to the calls, in which a miss counts as 100%.
pub spec fn likelihood(districts: [District], mood: Int) -> Int {
  claim result >= 1

  last = districts.last() else return 1
  earlier = likelihood(districts[..districts.size - 1], mood)
  winner = last.called_for else return earlier
  earlier
    * if share_of(last, [winner], mood) == 0 { last.whole } else { share_of(last, [winner], mood) }
}

pub spec fn missed_fewest(election: Election, mood: Int) -> Bool {
  every other in 0..election.moods.size {
    misses_of(election.districts, mood) <= misses_of(election.districts, other)
  }
}

pub spec fn mood_weight(election: Election, mood: Int) -> Int {
  claim result >= 0

  described = election.moods.get(mood) else return 0
  if missed_fewest(election, mood) {
    described.weight * likelihood(election.districts, mood)
  } else {
    0
  }
}

pub spec fn misses_after(election: Election, district: District, sides: [Side], mood: Int) -> Int {
  misses_of(election.districts, mood) + if share_of(district, sides, mood) == 0 { 1 } else { 0 }
}

// A mood's weight after one more call, whose odds are these sides' added together.
pub spec fn mood_weight_after(
  election: Election,
  district: District,
  sides: [Side],
  mood: Int,
) -> Int {
  claim result >= 0

  described = election.moods.get(mood) else return 0
  odds = share_of(district, sides, mood)
  if every other in 0..election.moods.size {
    misses_after(election, district, sides, mood) <= misses_after(election, district, sides, other)
  } {
    described.weight * likelihood(election.districts, mood)
      * if odds == 0 { district.whole } else { odds }
  } else {
    0
  }
}

pub spec fn Evidence.is_right_for(self, election: Election, mood: Int) -> Bool {
  election.moods.get(mood) is some(described)
    and @weight.value() == described.weight * likelihood(election.districts, mood)
    and @misses == misses_of(election.districts, mood)
}

pub spec fn Beliefs.are_right_for(self, election: Election) -> Bool {
  @weights.size == election.moods.size
    and every mood, weight in @weights { weight.value() == mood_weight(election, mood) }
    and @whole.value()
      == range_list(0, election.moods.size).sum(mood => mood_weight(election, mood))
    and @whole.value() > 0
    and @evidence.size == election.moods.size
    and every mood, found in @evidence { found.is_right_for(election, mood) }
}

// Adds the news that one of these sides won the district.
fn Evidence.after_win(self, district: District, sides: [Side], mood: Size) -> Evidence {
  odds = district.odds(sides, mood)

  // Even a miss has to be scaled by `whole`, to keep all the moods' weights in the same unit.
  if odds == 0 {
    Evidence { weight: @weight.mul_int(district.whole), misses: @misses + 1 }
  } else {
    Evidence { weight: @weight.mul_int(odds), misses: @misses }
  }
}

fn evidence_for(election: Election, mood: Size) -> Evidence {
  require mood < election.moods.size
  claim result.is_right_for(election, mood)

  var found = Evidence { weight: Integer.from_int(election.moods[mood].weight), misses: 0 }
  for at, district in election.districts {
    invariant found.weight.value()
      == election.moods[mood].weight * likelihood(election.districts[..at], mood)

    if district.called_for is some(winner) { found = found.after_win(district, [winner], mood) }
  }

  found
}

fn Beliefs.of(take evidence: List<Evidence>) -> Beliefs {
  proved require evidence.size >= 1 and every found in evidence { found.weight.value() > 0 }
  claim result.evidence == old evidence and result.weights.size == result.evidence.size
  claim every found in result.evidence { result.misses <= found.misses }
  claim any found in result.evidence { result.misses == found.misses }
  claim every mood, found in result.evidence {
    result.weights[mood].value()
      == if found.misses == result.misses { found.weight.value() } else { 0 }
  }

  claim result.whole.value()
    == range_list(0, result.weights.size).sum(mood => result.weights[mood].value())
  claim result.whole.value() > 0

  misses = evidence.map(mood => mood.misses).min() else panic("an election has a mood")
  weights =
    evidence.map(mood => if mood.misses == misses { mood.weight } else { Integer.from_int(0) })
  var whole = Integer.from_int(0)
  for at, weight in weights {
    invariant whole.value() >= 0 and every mood in 0..at { whole.value() >= weights[mood].value() }

    whole = whole.add(weight)
  }

  Beliefs { weights, whole, misses, evidence }
}

pub fn weigh_moods(election: Election) -> Beliefs {
  claim result.are_right_for(election)
  claim (result.misses > 0)
    == every mood in 0..election.moods.size { misses_of(election.districts, mood) > 0 }

  // However unlikely it found the calls, a mood that allowed for them all is never ruled out.
  claim every mood, weight in result.weights {
    if misses_of(election.districts, mood) == 0 { weight.value() > 0 }
  }

  Beliefs.of(List.filled_by(election.moods.size, mood => evidence_for(election, mood)))
}

// The beliefs once it's known that one of these sides won the undeclared race at `at`. That weighs
// the moods as one more call would, whose odds are the sides' added together.
pub fn Beliefs.after_win(self, election: Election, at: Size, sides: [Side]) -> Beliefs {
  require at < election.districts.size
  proved require @are_right_for(election)
  claim result.weights.size == election.moods.size
  claim every mood, weight in result.weights {
    weight.value() == mood_weight_after(election, election.districts[at], sides, mood)
  }

  claim result.whole.value() > 0
    and result.whole.value() == range_list(0, election.moods.size)
      .sum(mood => mood_weight_after(election, election.districts[at], sides, mood))

  district = election.districts[at]
  evidence =
    List.filled_by(@evidence.size, mood => @evidence[mood].after_win(district, sides, mood))
  prove every mood in 0..election.moods.size {
    evidence[mood].misses == misses_after(election, district, sides, mood)
  }

  Beliefs.of(evidence)
}

// Adds up a figure for each mood, in proportion to the mood's weight.
pub fn Beliefs.mix(self, figures: [Integer]) -> Integer {
  require figures.size == @weights.size
  claim result.value()
    == range_list(0, @weights.size).sum(mood => @weights[mood].value() * figures[mood].value())

  var sum = Integer.from_int(0)
  for mood, weight in @weights {
    invariant sum.value()
      == range_list(0, mood).sum(each => @weights[each].value() * figures[each].value())

    if not weight.is_zero() { sum = sum.add(weight.mul(figures[mood])) }
  }

  sum
}
