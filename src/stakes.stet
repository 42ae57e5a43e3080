// What's at stake in every race at once. Taking each race out of a tally in turn would cost about
// ten tallies, and this costs about two.
part of tally

// The weight with which the other races make up the seats that are needed, if this one is won and
// if it's lost.
pub data Stakes { if_won: Integer, if_lost: Integer }

// The `others` count too, but their own stakes aren't worked out.
pub fn stakes_of_each(races: [Race], others: [Race], needed: Count) -> List<Stakes> {
  if races.is_empty() { return [] }
  stakes_among(races, Tally.of(others).totals, needed)
}

// `outside` has the totals of all the races but these. Each half of these is added to it just once,
// for the whole of the other half.
fn stakes_among(races: [Race], outside: [Total], needed: Count) -> List<Stakes> {
  if races is [race] {
    return [
      Stakes { if_won: sum_from(outside, needed - race.seats), if_lost: sum_from(outside, needed) },
    ]
  }

  first = races[..races.size / 2]
  second = races[races.size / 2..]
  (in_first, in_second) = parallel.both_complete(
    () => stakes_among(first, after_races(outside, second, seats_of(first), needed), needed),
    () => stakes_among(second, after_races(outside, first, seats_of(second), needed), needed),
  )
  in_first + in_second
}

fn seats_of(races: [Race]) -> Int { races.sum(race => race.seats) }

// Adds the races to the totals, which then stay right only from `spare` below what's needed up to
// it.
fn after_races(start: [Total], races: [Race], spare: Int, needed: Count) -> List<Total> {
  var totals = copy start, to_come = spare + seats_of(races)
  for race in races {
    to_come -= race.seats
    totals = trimmed(after_race(totals, race), needed - to_come, needed)
  }

  totals
}

// Drops the totals below `low`, and counts those above `high` as that.
fn trimmed(take totals: List<Total>, low: Int, high: Count) -> List<Total> {
  var kept = List<Total>()
  for total in take totals {
    if total.seats >= low {
      add_weight(edit kept, min(total.seats, high), take total.weight)
    }
  }

  kept
}
