// What the claims mean by an event, and by its weight: the sum over the remaining combinations in
// which it happens. As in combinations.stet, none of this runs or calls the program's code.
part proofs/events

import ./combinations { extended, has_majority, possible_winners, remaining, seats_with }
import ./election { District, Election, Side }
import ./tally { Count, Race, Total, weight_at, weight_from, weight_reaching }

pub spec type Event =
  | anything
  | at_least(List<Side>, Int)
  | exactly(Side, Int)
  | majority(List<Side>)
  | deadlock

pub spec fn Event.happens(self, districts: [District], winners: [Side]) -> Bool {
  match self {
    :anything => true
    :at_least(team, seats) => seats_with(districts, winners, team) >= seats
    :exactly(side, seats) => seats_with(districts, winners, [side]) == seats
    :majority(team) => has_majority(districts, winners, team)
    :deadlock => every side in winners { not has_majority(districts, winners, [side]) }
  }
}

pub spec fn is_certain(districts: [District], event: Event) -> Bool {
  every winners in remaining(districts) { event.happens(districts, winners) }
}

pub spec fn is_impossible(districts: [District], event: Event) -> Bool {
  every winners in remaining(districts) { not event.happens(districts, winners) }
}

pub spec fn is_decided(districts: [District], event: Event) -> Bool {
  is_certain(districts, event) or is_impossible(districts, event)
}

// Whether every remaining combination in which the team wins the race at `at`, or in which it loses
// it, gives the team a majority, or every one denies it.
pub spec fn follows(
  districts: [District],
  team: [Side],
  at: Int,
  is_won: Bool,
  is_majority: Bool,
) -> Bool {
  every winners in remaining(districts) {
    if winners.get(at) is some(winner) and team.has(winner) == is_won {
      has_majority(districts, winners, team) == is_majority
    }
  }
}

pub spec fn must_win(districts: [District], team: [Side], at: Int) -> Bool {
  follows(districts, team, at, is_won: false, is_majority: false)
}

pub spec fn clinches(districts: [District], team: [Side], at: Int) -> Bool {
  follows(districts, team, at, is_won: true, is_majority: true)
}

// Whether the race is undeclared, and both a member and an outsider stand in it.
pub spec fn is_contested(district: District, team: [Side]) -> Bool {
  district.called_for is none
    and any each in district.candidates { team.has(each.side) }
    and any each in district.candidates { not team.has(each.side) }
}

// Whether every remaining combination has the same result.
pub spec fn is_settled(election: Election) -> Bool {
  is_certain(election.districts, :deadlock)
    or any side in 0..election.sides.size { is_certain(election.districts, :majority([side])) }
}

pub spec fn ways_to(districts: [District], event: Event) -> Int {
  remaining(districts).count(winners => event.happens(districts, winners))
}

// Combinations are weighed equally to count them, or by their odds under one mood.
pub spec type Weighing = equal | by_odds(Int)

// The team's share of the district's whole under this mood, which is 0 if no member is standing.
pub spec fn share_of(district: District, team: [Side], mood: Int) -> Int {
  claim result >= 0

  district.candidates.sum(each => if team.has(each.side) { each.share(mood) } else { 0 })
}

pub spec fn is_undeclared(district: District) -> Bool {
  district.called_for is none and district.candidates.size > 1
}

// A race that has only one way to go weighs the same in every combination, so it's left out.
pub spec fn Weighing.of_race(self, district: District, winner: Side) -> Int {
  claim result >= 0

  if self is :by_odds(mood) and is_undeclared(district) {
    share_of(district, [winner], mood)
  } else {
    1
  }
}

// Under one mood the races are independent, so their odds multiply.
pub spec fn Weighing.of_winners(self, districts: [District], winners: [Side]) -> Int {
  claim result >= 0
  claim if self is :equal { result == 1 }

  last = districts.last() else return 1
  at = districts.size - 1
  @of_winners(districts[..at], winners) * @of_race(last, winners.get(at) else 0)
}

pub spec fn Weighing.of_event(self, districts: [District], event: Event) -> Int {
  remaining(districts).sum(winners => {
    if event.happens(districts, winners) { @of_winners(districts, winners) } else { 0 }
  })
}

// The side's seats in each remaining combination, times that combination's weight, added up.
pub spec fn Weighing.of_seats(self, districts: [District], side: Side) -> Int {
  remaining(districts).sum(winners => {
    seats_with(districts, winners, [side]) * @of_winners(districts, winners)
  })
}
