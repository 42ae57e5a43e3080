// Adds up the combinations of wins and losses by the seats that they give one team, without listing
// them. A combination's weight is the product of its races' weights. So with odds for weights this
// gives exact chances, and with 1s it counts the combinations.
part stakes, proofs/tally

import big { Integer }
import ./election { Positive, Share }

pub type Count = Int where it >= 0

// One race as a team sees it, with the weights of winning and of losing it.
pub data Race { seats: Positive, win: Share, lose: Share }

// The weight of all the combinations that give this many seats.
pub data Total { seats: Count, weight: Integer }

// The totals rise, and those with no weight are left out, so huge districts cost nothing extra.
pub type Tally { pub readonly totals: List<Total>, pub readonly races: ProofOnly<List<Race>> }
  claim are_in_order(@totals)
  claim every needed: Count {
    weight_from(@totals, needed) == weight_reaching(@races, needed)
  }

pub spec fn are_in_order(totals: [Total]) -> Bool {
  every later, total in totals {
    total.weight.value() > 0 and every earlier in 0..later { totals[earlier].seats < total.seats }
  }
}

// The weight of the combinations that give at least `needed` seats, found by trying each of them.
pub spec fn weight_reaching(races: [Race], needed: Int) -> Int {
  last = races.last() else return if needed <= 0 { 1 } else { 0 }
  others = races[..races.size - 1]
  last.win * weight_reaching(others, max(needed - last.seats, 0))
    + last.lose * weight_reaching(others, needed)
}

pub spec fn weight_from(totals: [Total], needed: Int) -> Int {
  totals.sum(total => if total.seats >= needed { total.weight.value() } else { 0 })
}

pub spec fn weight_at(totals: [Total], seats: Int) -> Int {
  totals.sum(total => if total.seats == seats { total.weight.value() } else { 0 })
}

pub fn Tally.of(races: [Race]) -> Tally {
  claim result.races == races
  claim every needed: Count {
    weight_from(result.totals, needed) == weight_reaching(races, needed)
  }

  var totals: List<Total> = [Total { seats: 0, weight: Integer.from_int(1) }]
  for race in races { totals = after_race(totals, race) }

  Tally { totals, races: proof_only(races) }
}

// Merges the totals after a loss with those after a win.
fn after_race(totals: [Total], race: Race) -> List<Total> {
  proved require are_in_order(totals)
  claim are_in_order(result)
  claim every needed: Count {
    weight_from(result, needed) == mixed(totals, totals, race, needed)
  }

  var merged = List<Total>(), won = 0
  for lost, total in totals {
    // `merged` has a win after the first `won` totals, and a loss after the first `lost`.
    invariant every needed: Count {
      weight_from(merged, needed) == mixed(totals[..won], totals[..lost], race, needed)
    }

    while won < totals.size and totals[won].seats + race.seats <= total.seats {
      invariant can_go_on(merged, totals, race, won, lost)
      invariant every needed: Count {
        weight_from(merged, needed) == mixed(totals[..won], totals[..lost], race, needed)
      }

      add_weight(edit merged, totals[won].seats + race.seats, totals[won].weight.mul_int(race.win))
      won += 1
    }

    add_weight(edit merged, total.seats, total.weight.mul_int(race.lose))
  }

  while won < totals.size {
    invariant can_go_on(merged, totals, race, won, totals.size)
    invariant every needed: Count {
      weight_from(merged, needed) == mixed(totals[..won], totals, race, needed)
    }

    add_weight(edit merged, totals[won].seats + race.seats, totals[won].weight.mul_int(race.win))
    won += 1
  }

  merged
}

// Whether `merged` will stay in order with either of the totals that may come next.
spec fn can_go_on(merged: [Total], totals: [Total], race: Race, won: Size, lost: Size) -> Bool {
  are_in_order(merged) and every total in merged {
    (won >= totals.size or total.seats <= totals[won].seats + race.seats)
      and (lost >= totals.size or total.seats <= totals[lost].seats)
  }
}

// The weight that reaches `needed` if the race is won after each of `won` and lost after each of
// `lost`.
spec fn mixed(won: [Total], lost: [Total], race: Race, needed: Int) -> Int {
  race.win * weight_from(won, max(needed - race.seats, 0)) + race.lose * weight_from(lost, needed)
}

fn add_weight(edit totals: List<Total>, seats: Count, take weight: Integer) {
  proved require are_in_order(totals) and weight.value() >= 0
  proved require every total in totals { total.seats <= seats }
  claim are_in_order(totals) and totals.size >= old totals.size
  claim every total in totals { total.seats <= seats }
  claim every at, total in old totals { totals[at].seats == total.seats }
  claim every other: Count {
    weight_at(totals, other)
      == weight_at(old totals, other) + if seats == other { (old weight).value() } else { 0 }
  }

  claim every needed: Count {
    weight_from(totals, needed)
      == weight_from(old totals, needed) + if seats >= needed { (old weight).value() } else { 0 }
  }

  if weight.is_zero() { return }
  if edit totals.last() is some(last) and last.seats == seats {
    last.weight = last.weight.add(weight)
  } else {
    totals.push(Total { seats, weight })
  }
}

pub fn Tally.at_least(self, needed: Int) -> Integer {
  claim result.value() == weight_from(@totals, needed)

  sum_from(@totals, needed)
}

fn sum_from(totals: [Total], needed: Int) -> Integer {
  claim result.value() == weight_from(totals, needed)

  var sum = Integer.from_int(0)
  for total in totals {
    if total.seats >= needed { sum = sum.add(total.weight) }
  }

  sum
}

// The weight of each total, by its seats.
pub fn Tally.weights(self) -> Map<Count, Integer> {
  claim every seats: Count {
    weight_at(@totals, seats) == if result.get(seats) is some(weight) { weight.value() } else { 0 }
  }

  Map.of(@totals, total => (total.seats, total.weight))
}
