// Adds up the combinations of wins and losses by the seats that they give one side, without listing
// them. A combination's weight is the product of its races' weights. So with odds for weights this
// gives exact chances, and with 1s it counts the combinations.
import big { Integer }
import ./chance { divide_exactly }
import ./election { Positive, Share }

pub type Count = Int where it >= 0

// One race as a side sees it, with the weights of winning and of losing it.
pub data Race { seats: Positive, win: Share, lose: Share }

// The weight of all the combinations that give this many seats.
pub data Total { seats: Count, weight: Integer }

// The totals rise, and those with no weight are left out, so huge districts cost nothing extra.
pub type Tally { pub readonly totals: List<Total> }

// The weight of the combinations that give at least `needed` seats, found by trying each of them.
pub spec fn weight_reaching(races: [Race], needed: Int) -> Int {
  last = races.last() else return if needed <= 0 { 1 } else { 0 }
  others = races[..races.size - 1]
  last.win * weight_reaching(others, max(needed - last.seats, 0))
    + last.lose * weight_reaching(others, needed)
}

pub spec fn weight_from(totals: [Total], needed: Int) -> Int {
  totals.sum(total => if total.seats >= needed { total.weight.value() } else { 0 })
}

pub fn Tally.of(races: [Race]) -> Tally {
  claim every needed: Count {
    weight_from(result.totals, needed) == weight_reaching(races, needed)
  }

  var totals: List<Total> = [Total { seats: 0, weight: Integer.from_int(1) }]
  for race in races { totals = after_race(totals, race) }

  Tally { totals }
}

// Merges the totals after a loss with those after a win.
fn after_race(totals: [Total], race: Race) -> List<Total> {
  claim every needed: Count {
    weight_from(result, needed) == mixed(totals, totals, race, needed)
  }

  var merged = List<Total>(), won = 0
  for lost, total in totals {
    invariant every needed: Count {
      weight_from(merged, needed) == mixed(totals[..won], totals[..lost], race, needed)
    }

    while won < totals.size and totals[won].seats + race.seats <= total.seats {
      invariant every needed: Count {
        weight_from(merged, needed) == mixed(totals[..won], totals[..lost], race, needed)
      }

      add_weight(edit merged, totals[won].seats + race.seats, totals[won].weight.mul_int(race.win))
      won += 1
    }

    add_weight(edit merged, total.seats, total.weight.mul_int(race.lose))
  }

  while won < totals.size {
    invariant every needed: Count {
      weight_from(merged, needed) == mixed(totals[..won], totals, race, needed)
    }

    add_weight(edit merged, totals[won].seats + race.seats, totals[won].weight.mul_int(race.win))
    won += 1
  }

  merged
}

// The weight that reaches `needed` if the race is won after each of `won` and lost after each of
// `lost`.
spec fn mixed(won: [Total], lost: [Total], race: Race, needed: Int) -> Int {
  race.win * weight_from(won, max(needed - race.seats, 0)) + race.lose * weight_from(lost, needed)
}

fn add_weight(edit totals: List<Total>, seats: Count, take weight: Integer) {
  claim every needed: Count {
    weight_from(totals, needed)
      == weight_from(old totals, needed) + if seats >= needed { (old weight).value() } else { 0 }
  }

  if weight.is_zero() { return }
  if edit totals.last() is some(last) and last.seats == seats {
    last.weight = last.weight.add(weight)
  } else {
    totals.push(Total { seats, weight })
  }
}

pub fn Tally.at_least(self, needed: Int) -> Integer {
  claim result.value() == weight_from(@totals, needed)

  var sum = Integer.from_int(0)
  for total in @totals {
    if total.seats >= needed { sum = sum.add(total.weight) }
  }

  sum
}

// Returns the tally of the other races, in about the time that it took to add this one. It has to
// be one of those that were tallied.
pub fn Tally.without(self, race: Race) -> Tally {
  require race.win > 0 or race.lose > 0

  var others = List<Total>()
  if race.lose == 0 {
    win = Integer.from_int(race.win)
    for total in @totals {
      add_weight(edit others, total.seats - race.seats, divide_exactly(total.weight, win))
    }

    return Tally { totals: others }
  }

  // Each total came from losing the race at the same total, and from winning it at a lower one,
  // which has been recovered already.
  lose = Integer.from_int(race.lose)
  var lower = 0
  for total in @totals {
    before_win = total.seats - race.seats
    while lower < others.size and others[lower].seats < before_win { lower += 1 }
    from_loss = if lower < others.size and others[lower].seats == before_win {
      total.weight.sub(others[lower].weight.mul_int(race.win))
    } else {
      total.weight
    }

    add_weight(edit others, total.seats, divide_exactly(from_loss, lose))
  }

  Tally { totals: others }
}
