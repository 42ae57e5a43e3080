// What can be said by counting seats alone. Nothing here reads the odds, so no chance, however
// small, can be mistaken for a certainty.
part proofs/standings

import ./combinations { is_combination, possible_winners, remaining, seats_with }
import ./events { Event, follows, is_certain, is_contested, is_impossible }
import ./election { District, Election, Side }

pub type Prospect = certain | open | impossible

pub spec fn Prospect.is_of(self, districts: [District], event: Event) -> Bool {
  (self is :certain) == is_certain(districts, event)
    and (self is :impossible) == is_impossible(districts, event)
}

// The prospect of a majority for a team that can end with as few seats as this, or as many.
fn Prospect.between(fewest: Int, most: Int, majority: Int) -> Prospect {
  if fewest >= majority { :certain } else if most < majority { :impossible } else { :open }
}

// `won` has the seats that each side holds.
pub data Standings { chamber: Int, won: List<Int>, undeclared: Int }

pub fn chamber_size(election: Election) -> Int {
  election.districts.sum(district => district.seats)
}

// The fewest seats that are more than half of the chamber.
pub fn majority_size(election: Election) -> Int {
  claim 2 * (result - 1) <= election.districts.sum(district => district.seats) < 2 * result

  chamber_size(election) / 2 + 1
}

// The seats that the team ends with if it loses every undeclared race.
pub fn fewest_seats(election: Election, team: [Side]) -> Int {
  election.districts.sum(district => if district.is_held_by(team) { district.seats } else { 0 })
}

// The seats that the team ends with if it wins every undeclared race in which it stands.
pub fn most_seats(election: Election, team: [Side]) -> Int {
  election.districts.sum(district => if district.can_go_to(team) { district.seats } else { 0 })
}

// The seats that the team still has to win for a majority, which is 0 once it has one.
pub fn seats_needed(election: Election, team: [Side]) -> Int {
  max(majority_size(election) - fewest_seats(election, team), 0)
}

pub fn count_seats(election: Election) -> Standings {
  claim result.chamber == election.districts.sum(district => district.seats)
  claim result.won.size == election.sides.size
  claim every side, won in result.won { won == fewest_seats(election, [side]) }
  claim result.won.sum() + result.undeclared == result.chamber

  var won = List.filled(election.sides.size, 0), undeclared = 0
  for at, district in election.districts {
    invariant won.sum() + undeclared == election.districts[..at].sum(each => each.seats)
    invariant every side, seats in won {
      seats
        == election.districts[..at].sum(each => if each.holder() == side { each.seats } else { 0 })
    }

    if district.holder() is some(side) {
      won[side] += district.seats
    } else {
      undeclared += district.seats
    }
  }

  Standings { chamber: chamber_size(election), won, undeclared }
}

pub fn majority_prospect(election: Election, team: [Side]) -> Prospect {
  claim (result is :certain) == (2 * fewest_seats(election, team) > chamber_size(election))

  // It's certain just when every remaining combination gives it, and impossible just when none
  // does.
  claim result.is_of(election.districts, :majority(team))

  proof seats_range(election.districts, team)
  majority = majority_size(election)
  Prospect.between(fewest_seats(election, team), most_seats(election, team), majority)
}

// The prospect of the team's majority once it has won the contested race at `at`, or lost it.
pub fn prospect_after(election: Election, team: [Side], at: Size, is_won: Bool) -> Prospect {
  require at < election.districts.size
  proved require is_contested(election.districts[at], team)
  claim (result is :certain) == follows(election.districts, team, at, is_won, is_majority: true)
  claim (result is :impossible) == follows(election.districts, team, at, is_won, is_majority: false)

  proof seats_range_after(election.districts, team, at, is_won)
  seats = election.districts[at].seats
  fewest = fewest_seats(election, team) + if is_won { seats } else { 0 }
  most = most_seats(election, team) - if is_won { 0 } else { seats }
  Prospect.between(fewest, most, majority_size(election))
}
