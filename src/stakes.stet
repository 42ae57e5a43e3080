// What's at stake in many races at once. Each race needs a tally of all the others, but those share
// most of their work, so together they cost about two tallies.
part of tally

// The weight with which the other races make up the seats that are needed, if this one is won and
// if it's lost.
pub data Stakes { if_won: Integer, if_lost: Integer }

// Whether these are the stakes of the race among the others.
pub spec fn Stakes.are_for(self, race: Race, others: [Race], needed: Int) -> Bool {
  @if_won.value() == weight_reaching(others, max(needed - race.seats, 0))
    and @if_lost.value() == weight_reaching(others, needed)
}

// Whether the positions are in order, with none twice, and each is below `size`.
pub spec fn are_rising_below(positions: [Size], size: Int) -> Bool {
  every later, at in positions {
    at < size and every earlier in 0..later { positions[earlier] < at }
  }
}

// Returns the stakes of the race at each of these positions, among all the other races.
pub fn stakes_at(races: [Race], positions: [Size], needed: Count) -> List<Stakes> {
  proved require are_rising_below(positions, races.size)
  claim result.size == positions.size
  claim every row, stakes in result {
    stakes.are_for(races[positions[row]], races.without(positions[row]), needed)
  }

  others = other_positions(positions, races.size)
  found = stakes_of_each(positions.map(at => races[at]), others.map(at => races[at]), needed)
  proof picked_stakes_hold_in_place(found, races, positions, others, needed)
  found
}

fn other_positions(positions: [Size], size: Size) -> List<Size> {
  proved require are_rising_below(positions, size)
  claim lists_each_once(result + positions, size)

  var others = List<Size>(), passed = 0
  for at in 0..size {
    invariant 0 <= passed <= positions.size and lists_each_once(others + positions[..passed], at)
    invariant every row in passed..positions.size { positions[row] >= at }

    if positions.get(passed) == at { passed += 1 } else { others.push(at) }
  }

  others
}

// The `others` count too, but their own stakes aren't worked out.
fn stakes_of_each(races: [Race], others: [Race], needed: Count) -> List<Stakes> {
  claim result.size == races.size
  claim every at, stakes in result {
    stakes.are_for(races[at], others + races.without(at), needed)
  }

  if races.is_empty() { return [] }
  stakes_among(races, Tally.of(others).totals, proof_only(others), needed)
}

// Whether the totals have the races' weight for reaching each number from `low` to `high`.
spec fn are_right_between(totals: [Total], races: [Race], low: Int, high: Int) -> Bool {
  are_in_order(totals) and every needed: Count {
    if low <= needed <= high {
      weight_from(totals, needed) == weight_reaching(races, needed)
    }
  }
}

// `totals` are those of all the other races. Each half of these races is added to them just once,
// for the whole of the other half.
fn stakes_among(
  races: [Race],
  totals: [Total],
  others: ProofOnly<List<Race>>,
  needed: Count,
) -> List<Stakes> {
  require races.size >= 1
  proved require are_right_between(totals, others, needed - races.sum(race => race.seats), needed)
  claim result.size == races.size
  claim every at, stakes in result {
    stakes.are_for(races[at], others + races.without(at), needed)
  }

  if races is [race] {
    if_won = sum_from(totals, max(needed - race.seats, 0))
    return [Stakes { if_won, if_lost: sum_from(totals, needed) }]
  }

  first = races[..races.size / 2]
  second = races[races.size / 2..]
  beside_first = after_races(totals, others, second, first, needed)
  in_first = stakes_among(first, beside_first, proof_only(others + second), needed)
  beside_second = after_races(totals, others, first, second, needed)
  in_second = stakes_among(second, beside_second, proof_only(others + first), needed)
  proof halves_join(in_first, in_second, first, second, others, needed)
  in_first + in_second
}

// Adds the races to the totals, and keeps only the totals that the `rest` could take to `needed`.
fn after_races(
  start: [Total],
  others: ProofOnly<List<Race>>,
  races: [Race],
  rest: [Race],
  needed: Count,
) -> List<Total> {
  spec low = needed - rest.sum(race => race.seats)
  proved require are_right_between(start, others, low - races.sum(race => race.seats), needed)
  claim are_right_between(result, others + races, low, needed)

  var totals = copy start, to_come = races.sum(race => race.seats) + rest.sum(race => race.seats)
  for at, race in races {
    invariant needed - to_come == low - races[at..].sum(each => each.seats)
    invariant are_right_between(totals, others + races[..at], needed - to_come, needed)

    to_come -= race.seats
    totals = trimmed(after_race(totals, race), needed - to_come, needed)
  }

  totals
}

// Drops the totals below `low`, and counts those above `high` as that.
fn trimmed(take totals: List<Total>, low: Int, high: Count) -> List<Total> {
  proved require are_in_order(totals)
  claim are_in_order(result)
  claim every needed: Count {
    if low <= needed <= high {
      weight_from(result, needed) == weight_from(old totals, needed)
    }
  }

  var kept = List<Total>()
  for total in take totals {
    if total.seats >= low {
      add_weight(edit kept, min(total.seats, high), take total.weight)
    }
  }

  kept
}
