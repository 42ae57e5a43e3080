// The exact chances of each result. Once the mood is known the districts are independent, so each
// mood is tallied by itself, and the tallies are mixed by how believable the moods now are.
import big { Integer }
import parallel
import ./beliefs { Beliefs }
import ./chance { Chance }
import ./election { District, Election, Side }
import ./paths { Paths }
import ./standings
import ./tally { Race, Tally }

// Every chance is a weight out of `whole`.
pub type Forecast {
  pub readonly election: read Election,
  pub readonly majority: Int,
  pub readonly beliefs: Beliefs,
  pub readonly paths: Paths,
  pub readonly tallies: List<List<Tally>>,  // by side, and then by mood
  pub readonly whole: Integer,
}

pub fn race_for(side: Side, mood: Size, district: District) -> Race {
  seats = district.seats
  match district.holder() {
    some(holder) if holder == side => Race { seats, win: 1, lose: 0 }
    some(_) => Race { seats, win: 0, lose: 1 }
    none => {
      win = district.odds(side, mood)
      Race { seats, win, lose: district.whole - win }
    }
  }
}

fn tallies_for(election: Election, side: Side) -> List<Tally> {
  parallel.filled_by(election.moods.size, mood => {
    Tally.of(election.districts.map(district => race_for(side, mood, district)))
  })
}

pub fn Forecast.of(election: Election) -> Forecast {
  belief = beliefs.weigh_moods(election)
  var whole = belief.whole
  for district in election.districts {
    if district.holder() is none { whole = whole.mul_int(district.whole) }
  }

  Forecast {
    election,
    majority: standings.majority_of(standings.chamber_size(election)),
    beliefs: belief,
    paths: paths.count(election),
    tallies: parallel.filled_by(election.sides.size, side => tallies_for(election, side)),
    whole,
  }
}

pub fn Forecast.majority_chance(self, side: Side) -> Chance {
  claim result.prospect == standings.majority_prospect(@election, side)

  weight = @beliefs.mix(@tallies[side].map(each => each.at_least(@majority)))
  Chance { weight, whole: @whole, prospect: standings.majority_prospect(@election, side) }
}

pub fn Forecast.deadlock_chance(self) -> Chance {
  var weight = @whole
  for side in 0..@election.sides.size { weight = weight.sub(@majority_chance(side).weight) }

  Chance { weight, whole: @whole, prospect: @paths.deadlock_prospect() }
}

// The chances that a side ends with just this many seats, and with this many or more.
pub data SeatTotal { seats: Int, exactly: Chance, at_least: Chance }

// Lists every total that a remaining combination gives the side, however unlikely, from the most
// seats to the fewest.
pub fn Forecast.distribution(self, side: Side) -> List<SeatTotal> {
  zero = Integer.from_int(0)
  by_mood = @tallies[side].map(each => Map.of(each.totals, total => (total.seats, total.weight)))
  possible = paths.by_seats(@election, side).totals

  var rows = List<SeatTotal>(), so_far = zero
  for at, total in reverse possible {
    weight = @beliefs.mix(by_mood.map(weights => weights.get(total.seats) else zero))
    so_far = so_far.add(weight)
    rows.push(SeatTotal {
      seats: total.seats,
      exactly: Chance {
        weight,
        whole: @whole,
        prospect: if possible.size == 1 { :certain } else { :open },
      },
      at_least: Chance {
        weight: so_far,
        whole: @whole,
        prospect: if at == 0 { :certain } else { :open },
      },
    })
  }

  rows
}
