part of tally

// ---- The weights of some races.

pub proof fn reaching_falls(races: [Race], needed: Int) {
  claim weight_reaching(races, needed) >= weight_reaching(races, needed + 1)
  claim if needed <= 0 { weight_reaching(races, needed) == weight_reaching(races, 0) }

  if races.last() is some(last) {
    reaching_falls(races[..races.size - 1], needed)
    reaching_falls(races[..races.size - 1], max(needed - last.seats, 0))
    reaching_falls(races[..races.size - 1], needed + 1)
  }
}

proof fn last_race(races: [Race], needed: Int) {
  require races.size > 0

  spec last = races[races.size - 1]
  spec others = races[..races.size - 1]
  claim weight_reaching(races, needed)
    == last.win * weight_reaching(others, needed - last.seats)
      + last.lose * weight_reaching(others, needed)

  reaching_falls(others, needed - last.seats)
}

// The order of the races makes no difference.
pub proof fn any_race_can_be_last(races: [Race], at: Int, needed: Int) {
  require 0 <= at < races.size

  spec race = races[at]
  spec others = races.without(at)
  claim weight_reaching(races, needed)
    == race.win * weight_reaching(others, needed - race.seats)
      + race.lose * weight_reaching(others, needed)

  last_race(races, needed)
  earlier = races[..races.size - 1]
  if at < earlier.size {
    last = races[earlier.size]
    any_race_can_be_last(earlier, at, needed)
    any_race_can_be_last(earlier, at, needed - last.seats)
    last_race(others, needed)
    last_race(others, needed - race.seats)
  }
}

// ---- Looking up a total.

pub proof fn weight_at_is_a_step(totals: [Total], seats: Int) {
  claim weight_at(totals, seats) == weight_from(totals, seats) - weight_from(totals, seats + 1)
  claim if seats > Int.max_value() { weight_from(totals, seats) == 0 }
}

pub proof fn weight_of_total(totals: [Total], at: Int) {
  require are_in_order(totals), 0 <= at < totals.size
  claim weight_at(totals, totals[at].seats) == totals[at].weight.value()
}

// ---- Every race's stakes.

proof fn order_is_ignored(a: [Race], b: [Race], needed: Int) {
  require is_permutation(a, b)
  claim weight_reaching(a, needed) == weight_reaching(b, needed)

  if a.last() is some(last) and b.find(last) is some(at) {
    last_race(a, needed)
    any_race_can_be_last(b, at, needed)
    order_is_ignored(a[..a.size - 1], b.without(at), needed)
    order_is_ignored(a[..a.size - 1], b.without(at), needed - last.seats)
  }
}

proof fn stakes_ignore_order(stakes: Stakes, race: Race, a: [Race], b: [Race], needed: Int) {
  require is_permutation(a, b), stakes.are_for(race, a, needed)
  claim stakes.are_for(race, b, needed)

  // Once for a win, and once for a loss.
  order_is_ignored(a, b, max(needed - race.seats, 0))
  order_is_ignored(a, b, needed)
}

proof fn halves_join(
  in_first: [Stakes],
  in_second: [Stakes],
  first: [Race],
  second: [Race],
  others: [Race],
  needed: Int,
) {
  require in_first.size == first.size, in_second.size == second.size
  require every at, stakes in in_first {
    stakes.are_for(first[at], others + second + first.without(at), needed)
  }

  require every at, stakes in in_second {
    stakes.are_for(second[at], others + first + second.without(at), needed)
  }

  spec races = first + second
  claim every at, stakes in in_first + in_second {
    stakes.are_for(races[at], others + races.without(at), needed)
  } by {
    if at < first.size {
      stakes_ignore_order(
        stakes,
        first[at],
        others + second + first.without(at),
        others + races.without(at),
        needed,
      )
    }
  }
}

// ---- The stakes of some of the races.

spec fn lists_each_once(positions: [Size], size: Int) -> Bool {
  positions.size == size
    and every at in positions { at < size }
    and every at in 0..size { positions.count(each => each == at) == 1 }
}

proof fn picked_in_any_order(races: [Race], positions: [Size]) {
  require lists_each_once(positions, races.size)
  claim is_permutation(positions.map(at => races[at]), races)

  if races.size > 0 and positions.find(races.size - 1) is some(place) {
    earlier = races[..races.size - 1]
    picked_in_any_order(earlier, positions.without(place))
    prove positions.without(place).map(at => earlier[at])
      == positions.map(at => races[at]).without(place)
  }
}

proof fn left_out_alike(races: [Race], picked: [Size], others: [Size], row: Int) {
  require lists_each_once(others + picked, races.size), 0 <= row < picked.size
  claim is_permutation(
    others.map(at => races[at]) + picked.map(at => races[at]).without(row),
    races.without(picked[row]),
  )

  picked_in_any_order(races, others + picked)
  prove (others + picked).map(at => races[at])
    == others.map(at => races[at]) + picked.map(at => races[at])
}

proof fn picked_stakes_hold_in_place(
  found: [Stakes],
  races: [Race],
  picked: [Size],
  others: [Size],
  needed: Int,
) {
  require lists_each_once(others + picked, races.size), found.size == picked.size
  require every row, stakes in found {
    stakes.are_for(
      races[picked[row]],
      others.map(at => races[at]) + picked.map(at => races[at]).without(row),
      needed,
    )
  }

  claim every row, stakes in found {
    stakes.are_for(races[picked[row]], races.without(picked[row]), needed)
  } by {
    left_out_alike(races, picked, others, row)
    stakes_ignore_order(
      stakes,
      races[picked[row]],
      others.map(at => races[at]) + picked.map(at => races[at]).without(row),
      races.without(picked[row]),
      needed,
    )
  }
}
