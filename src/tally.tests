type Small = Int where 0 <= it <= 4
type FewRaces = List<(Small, Small, Small)> where it.size <= 7

fn races_from(drawn: FewRaces) -> List<Race> {
  drawn.map(((seats, win, lose)) => Race { seats: seats + 1, win, lose })
}

test "the totals are those of listing every combination" (drawn: FewRaces) {
  races = races_from(drawn)
  var weights = List.filled(races.sum(race => race.seats) + 1, 0)
  for combination in 0..(1 << races.size) {
    var seats = 0, weight = 1
    for at, race in races {
      is_won = ((combination >> at) & 1) == 1
      if is_won { seats += race.seats }
      weight *= if is_won { race.win } else { race.lose }
    }

    weights[seats] += weight
  }

  tally = Tally.of(races)
  var expected = List<Total>()
  for seats, weight in weights {
    if weight > 0 {
      expected.push(Total { seats, weight: Integer.from_int(weight) })
    }

    expect tally.at_least(seats).to_int() == weights[seats..].sum()
  }

  expect tally.totals == expected
}

test "half the combinations of 101 races give a majority" {
  tally = Tally.of(List.filled(101, Race { seats: 1, win: 1, lose: 1 }))
  expect tally.at_least(51) == Integer.from_int(2).pow(100)
}

test "a huge district makes no more totals than a small one" {
  expect Tally.of([Race { seats: 1 << 60, win: 1, lose: 1 }]).totals.size == 2
}

test "each race's stakes are those of a tally of the others" (drawn: FewRaces) {
  races = races_from(drawn)
  for needed in 0..=races.sum(race => race.seats) + 1 {
    expected = List.filled_by(races.size, at => {
      others = Tally.of(races[..at] + races[at + 1..])
      Stakes { if_won: others.at_least(needed - races[at].seats), if_lost: others.at_least(needed) }
    })

    for split in 0..=races.size {
      expect stakes_of_each(races[..split], races[split..], needed) == expected[..split]
    }
  }
}

test "the stakes at some positions are those that the races have among them all" (
  drawn: FewRaces,
  is_picked: [Bool; 7],
  needed: Small,
) {
  races = races_from(drawn)
  positions = List<Size>.filled_by(races.size, at => at).filter(at => is_picked[at])
  all = stakes_of_each(races, [], needed)
  expect stakes_at(races, positions, needed) == positions.map(at => all[at])
}
