// A team's path to a majority: the races that it can still win or lose, and what hangs on each.
import big { Integer }
import parallel
import ./beliefs { Beliefs }
import ./chance { Chance, divide_exactly }
import ./election { District, Election, Side }
import ./forecast { race_for }
import ./standings { Prospect }
import ./tally { Stakes }

// The race in the district at `at`. `win` is the chance that a member wins it, and the other two
// are of the team's majority.
pub data Step { at: Size, seats: Int, win: Chance, if_won: Chance, if_lost: Chance }

// Whether the race is undeclared, and both a member and an outsider stand in it.
fn is_contested(district: District, team: [Side]) -> Bool {
  district.can_go_to(team) and not district.is_held_by(team)
}

// What's at stake in each of the contested races, under one mood.
fn stakes_under(election: Election, team: [Side], contested: [Size], mood: Size) -> List<Stakes> {
  others = election.districts.filter(district => not is_contested(district, team))
  tally.stakes_of_each(
    contested.map(at => race_for(team, mood, election.districts[at])),
    others.map(district => race_for(team, mood, district)),
    standings.majority_of(standings.chamber_size(election)),
  )
}

fn steps_in_file_order(election: Election, team: [Side]) -> List<Step> {
  majority = standings.majority_of(standings.chamber_size(election))
  fewest = standings.fewest_seats(election, team)
  most = standings.most_seats(election, team)
  outsiders =
    List<Side>.filled_by(election.sides.size, side => side).filter(side => not team.has(side))
  belief = beliefs.weigh_moods(election)
  whole = forecast.whole_under_a_mood(election)
  contested = List<Size>
    .filled_by(election.districts.size, at => at)
    .filter(at => is_contested(election.districts[at], team))
  stakes =
    parallel.filled_by(election.moods.size, mood => stakes_under(election, team, contested, mood))

  parallel.filled_by(contested.size, row => {
    district = election.districts[contested[row]]
    others_whole = divide_exactly(whole, Integer.from_int(district.whole))
    won = belief.after_win(district, team)
    lost = belief.after_win(district, outsiders)
    Step {
      at: contested[row],
      seats: district.seats,
      win: Chance.of_win(belief, district, team),
      if_won: Chance {
        weight: won.mix(stakes.map(each => each[row].if_won)),
        whole: won.whole.mul(others_whole),
        prospect: Prospect.between(fewest + district.seats, most, majority),
      },
      if_lost: Chance {
        weight: lost.mix(stakes.map(each => each[row].if_lost)),
        whole: lost.whole.mul(others_whole),
        prospect: Prospect.between(fewest, most - district.seats, majority),
      },
    }
  })
}

// Every race's chance is out of the same weight of the moods, times its district's whole.
fn comes_before(election: Election, a: Step, b: Step) -> Bool {
  order = a.win.weight.mul_int(election.districts[b.at].whole)
    .compare(b.win.weight.mul_int(election.districts[a.at].whole))
  order > 0 or (order == 0 and a.seats > b.seats)
}

// Lists the contested races from the team's likeliest win to its least likely. A tie goes to more
// seats, and then to the earlier race.
pub fn steps(election: Election, team: [Side]) -> List<Step> {
  var listed = steps_in_file_order(election, team)
  listed.sort_with((a, b) => comes_before(election, a, b))
  listed
}

// How many of these races it takes to gain the seats that are needed, if they're won in this order.
pub fn wins_in_order(seats: [Int], needs: Int) -> Size {
  var gained = 0
  for wins, own in seats {
    gained += own
    if gained >= needs { return wins + 1 }
  }

  panic("an open majority is reached by winning every race")
}

pub fn fewest_wins(seats: [Int], needs: Int) -> Size {
  wins_in_order(seats.sorted_by(own => -own), needs)
}
