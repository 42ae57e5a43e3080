// The exact chances of each result. Once the mood is known the districts are independent, so each
// mood is tallied by itself, and the tallies are mixed by how believable the moods now are.
part proofs/forecast

import big { Integer }
import parallel
import ./beliefs { Beliefs, misses_of, mood_weight }
import ./chance { Chance, weight_of }
import ./combinations { remaining, seats_with }
import ./election { District, Election, Side }
import ./events { Event, Weighing, is_certain, is_impossible, is_race_of, is_split, whole_of }
import ./counting { CombinationCounts, lists_every_total }
import ./standings
import ./tally { Count, Race, Tally, Total, are_in_order, weight_at, weight_from, weight_reaching }

// Every chance is a weight out of `whole`.
pub type Forecast {
  pub readonly election: read Election,
  pub readonly majority: Int,
  pub readonly beliefs: Beliefs,
  pub readonly counts: CombinationCounts,
  pub readonly tallies: List<List<Tally>>,  // by side, and then by mood
  pub readonly whole: Integer,
}
  claim 2 * (@majority - 1) <= @election.districts.sum(district => district.seats) < 2 * @majority
  claim @beliefs.are_right_for(@election) and @counts.are_counts_for(@election)
  claim @tallies.size == @election.sides.size
  claim every side, by_mood in @tallies { are_tallies_for(by_mood, @election, [side]) }
  claim @whole.value() == weight_of(@election, :anything) and @whole.value() > 0

pub spec fn are_tallies_for(by_mood: [Tally], election: Election, team: [Side]) -> Bool {
  by_mood.size == election.moods.size
    and every mood, tallied in by_mood { is_tally_for(tallied, election.districts, team, mood) }
}

pub spec fn is_tally_for(tallied: Tally, districts: [District], team: [Side], mood: Int) -> Bool {
  events.are_races_of(tallied.races, districts, team, :by_odds(mood)) and every needed: Count {
    weight_from(tallied.totals, needed)
      == Weighing.by_odds(mood).of_event(districts, :at_least(team, needed))
  }
}

pub fn race_by_odds(team: [Side], mood: Size, district: District) -> Race {
  claim if mood < district.candidates[0].odds.size {
    is_race_of(result, district, team, :by_odds(mood))
  } by {
    if events.is_undeclared(district) { events.shares_add_up(district, team, mood) }
  }

  seats = district.seats
  match district.holder() {
    some(holder) if team.has(holder) => Race { seats, win: 1, lose: 0 }
    some(_) => Race { seats, win: 0, lose: 1 }
    none => {
      win = district.odds(team, mood)
      Race { seats, win, lose: district.whole - win }
    }
  }
}

fn tally_for(election: Election, team: [Side], mood: Size) -> Tally {
  require mood < election.moods.size
  claim is_tally_for(result, election.districts, team, mood)

  races = election.districts.map(district => race_by_odds(team, mood, district))
  prove events.are_races_of(races, election.districts, team, :by_odds(mood))
  prove every needed: Count {
    weight_reaching(races, needed)
      == Weighing.by_odds(mood).of_event(election.districts, :at_least(team, needed))
  } by {
    events.tally_weighs_combinations(races, election.districts, team, :by_odds(mood), needed)
  }

  Tally.of(races)
}

fn tallies_for(election: Election, team: [Side]) -> List<Tally> {
  claim are_tallies_for(result, election, team)

  parallel.filled_by(election.moods.size, mood => tally_for(election, team, mood))
}

// The weight of all the combinations under one mood, which is the same for each.
pub fn whole_under_a_mood(election: Election) -> Integer {
  claim result.value() == whole_of(election.districts)

  var whole = Integer.from_int(1)
  for district in election.districts {
    if district.holder() is none { whole = whole.mul_int(district.whole) }
  }

  whole
}

// The weight of all the combinations under all the moods, which every chance is out of.
pub fn weight_of_everything(election: Election, belief: Beliefs) -> Integer {
  proved require belief.are_right_for(election)
  claim result.value() == weight_of(election, :anything) and result.value() > 0

  proof whole_weight(election)
  belief.whole.mul(whole_under_a_mood(election))
}

pub fn Forecast.of(election: Election) -> Forecast {
  claim result.election == election

  belief = beliefs.weigh_moods(election)
  whole = weight_of_everything(election, belief)
  Forecast {
    election,
    majority: standings.majority_size(election),
    beliefs: belief,
    counts: counting.count(election),
    tallies: parallel.filled_by(election.sides.size, side => tallies_for(election, [side])),
    whole,
  }
}

fn majority_weight(election: Election, team: [Side], belief: Beliefs, tallies: [Tally]) -> Integer {
  proved require belief.are_right_for(election) and are_tallies_for(tallies, election, team)
  claim result.value() == weight_of(election, :majority(team))
  claim 0 <= result.value() <= weight_of(election, :anything)

  majority = standings.majority_size(election)
  by_mood = tallies.map(each => each.at_least(majority))
  prove every mood, figure in by_mood {
    figure.value() == Weighing.by_odds(mood).of_event(election.districts, :majority(team))
  } by {
    prove figure.value()
      == Weighing.by_odds(mood).of_event(election.districts, :at_least(team, majority))
  }

  proof mixing_weighs_event(belief, by_mood, election, :majority(team))
  proof weight_is_bounded(election, :majority(team))
  belief.mix(by_mood)
}

pub fn Forecast.majority_chance(self, side: Side) -> Chance {
  require side < @election.sides.size
  claim result.prospect == standings.majority_prospect(@election, [side])
  claim result.is_of(@election, :majority([side]))

  weight = majority_weight(@election, [side], @beliefs, @tallies[side])
  Chance { weight, whole: @whole, prospect: standings.majority_prospect(@election, [side]) }
}

// The chance of one team's majority, which doesn't take a whole forecast.
pub fn team_chance(election: Election, team: [Side]) -> Chance {
  claim result.is_of(election, :majority(team))

  belief = beliefs.weigh_moods(election)
  Chance {
    weight: majority_weight(election, team, belief, tallies_for(election, team)),
    whole: weight_of_everything(election, belief),
    prospect: standings.majority_prospect(election, team),
  }
}

// Adding partners never lowers a team's chance, undoes a certain majority or rules out an open one.
pub proof fn partners_never_hurt(election: Election, team: [Side], larger: [Side]) {
  require every side in team { larger.has(side) }
  claim weight_of(election, :majority(team)) <= weight_of(election, :majority(larger))
  claim if is_certain(election.districts, :majority(team)) {
    is_certain(election.districts, :majority(larger))
  }

  claim if is_impossible(election.districts, :majority(larger)) {
    is_impossible(election.districts, :majority(team))
  }

  // In every combination, the larger team has all the smaller one's seats.
  prove every winners in remaining(election.districts) {
    seats_with(election.districts, winners, team) <= seats_with(election.districts, winners, larger)
  }

  likelier_event(election, :majority(team), :majority(larger))
}

pub fn Forecast.deadlock_chance(self) -> Chance {
  claim result.is_of(@election, :deadlock)

  var weight = @whole
  for side in 0..@election.sides.size {
    invariant weight.value() == @whole.value() - weight_of_majorities(@election, side)

    weight = weight.sub(@majority_chance(side).weight)
  }

  proof chances_add_up_to_one(@election)
  proof weight_is_bounded(@election, :deadlock)
  Chance { weight, whole: @whole, prospect: @counts.deadlock_prospect() }
}

// The weight of a majority for each of the first sides, added up.
spec fn weight_of_majorities(election: Election, side_count: Size) -> Int {
  if side_count == 0 { return 0 }
  weight_of_majorities(election, side_count - 1) + weight_of(election, :majority([side_count - 1]))
}

// The chances of each side's majority and of a deadlock add up to exactly 1.
pub proof fn chances_add_up_to_one(election: Election) {
  claim weight_of_majorities(election, election.sides.size) + weight_of(election, :deadlock)
    == weight_of(election, :anything)

  results_add_up(election)
}

// The chances that a side ends with just this many seats, and with this many or more.
pub data SeatTotal { seats: Int, exactly: Chance, at_least: Chance }

pub spec fn SeatTotal.is_right_for(self, election: Election, side: Side) -> Bool {
  @exactly.is_of(election, :exactly(side, @seats))
    and @at_least.is_of(election, :at_least([side], @seats))
    and not is_impossible(election.districts, :exactly(side, @seats))
}

// Lists every total that a remaining combination gives the side, however unlikely, from the most
// seats to the fewest.
pub fn Forecast.distribution(self, side: Side) -> List<SeatTotal> {
  require side < @election.sides.size
  claim every row in result { row.is_right_for(@election, side) }
  claim every at in 1..result.size { result[at - 1].seats > result[at].seats }
  claim every winners in remaining(@election.districts) {
    result.any(row => row.seats == seats_with(@election.districts, winners, [side]))
  }

  // The chances of the totals add up to exactly 1.
  claim result.sum(row => row.exactly.weight.value()) == @whole.value()

  zero = Integer.from_int(0)
  by_mood = @tallies[side].map(each => each.weights())
  possible = counting.by_seats(@election, side).totals

  proof totals_cover_everything(possible, @election, side)
  var rows = List<SeatTotal>(), so_far = zero
  for at, total in reverse possible {
    invariant rows.size == possible.size - at
    invariant every done, row in rows { row.seats == possible[possible.size - 1 - done].seats }
    invariant every row in rows { row.is_right_for(@election, side) }
    invariant so_far.value() == weight_from_total(possible, @election, side, at)
    invariant so_far.value() == rows.sum(row => row.exactly.weight.value())

    figures = by_mood.map(weights => weights.get(total.seats) else zero)
    prove every mood, figure in figures {
      figure.value()
        == Weighing.by_odds(mood).of_event(@election.districts, :exactly(side, total.seats))
    } by {
      prove figure.value() == weight_at(@tallies[side][mood].totals, total.seats)
      events.weight_of_one_total(
        @tallies[side][mood].totals,
        @election,
        :by_odds(mood),
        side,
        total.seats,
      )
    }

    proof mixing_weighs_event(@beliefs, figures, @election, :exactly(side, total.seats))
    proof one_total_lower(possible, @election, side, at)
    proof prospects_of_total(possible, @election.districts, side, at)
    proof weight_is_bounded(@election, :exactly(side, total.seats))
    proof weight_is_bounded(@election, :at_least([side], total.seats))
    weight = @beliefs.mix(figures)
    so_far = so_far.add(weight)
    rows.push(SeatTotal {
      seats: total.seats,
      exactly: Chance {
        weight,
        whole: @whole,
        prospect: if possible.size == 1 { :certain } else { :open },
      },
      at_least: Chance {
        weight: so_far,
        whole: @whole,
        prospect: if at == 0 { :certain } else { :open },
      },
    })
  }

  prove every at, total in possible { rows[possible.size - 1 - at].seats == total.seats }
  rows
}
