// A team's path to a majority: the races that it can still win or lose, and what hangs on each.
part proofs/team_path

import big { Integer }
import ./beliefs { Beliefs, likelihood, misses_of, misses_after, mood_weight, mood_weight_after }
import ./chance { Chance, divide_exactly, weight_of }
import ./combinations { has_majority, is_combination, possible_winners, remaining, seats_with }
import ./election { District, Election, Side, only_call_changed }
import ./events { Event, Weighing, follows, is_contested, share_of, whole_of }
import ./forecast
import ./majority_stakes { are_stakes_at, needed_after }
import ./standings
import ./tally { Race, Stakes, are_rising_below }

// The race in the district at `at`. `win` is the chance that a member wins it, and the other two
// are of the team's majority.
pub data Step { at: Size, seats: Int, win: Chance, if_won: Chance, if_lost: Chance }

// The members who stand in the district, or the outsiders who do.
pub spec fn camp(district: District, team: [Side], is_members: Bool) -> [Side] {
  district.candidates.map(each => each.side).filter(side => team.has(side) == is_members)
}

// The weight of an event among the other races, once it's known that one of the sides won this one.
pub spec fn weight_after(election: Election, at: Int, sides: [Side], event: Event) -> Int {
  district = election.districts.get(at) else return 0
  range_list(0, election.moods.size).sum(mood => {
    mood_weight_after(election, district, sides, mood)
      * Weighing.by_odds(mood).of_event(election.districts.without(at), event)
  })
}

// Whether this is exactly the chance of the team's majority once it has won the race at `at`, or
// lost it, and rightly says if that's certain or impossible.
pub spec fn is_chance_after(
  chance: Chance,
  election: Election,
  team: [Side],
  at: Int,
  is_won: Bool,
) -> Bool {
  districts = election.districts
  district = districts.get(at) else return false
  sides = camp(district, team, is_won)
  chance.weight.value()
      == weight_after(election, at, sides, :at_least(team, needed_after(districts, at, is_won)))
    and chance.whole.value() == weight_after(election, at, sides, :anything)
    and (chance.prospect is :certain) == follows(districts, team, at, is_won, is_majority: true)
    and (chance.prospect is :impossible) == follows(districts, team, at, is_won, is_majority: false)
}

pub spec fn Step.is_right_for(self, election: Election, team: [Side]) -> Bool {
  election.districts.get(@at) is some(district)
    and is_contested(district, team)
    and @seats == district.seats
    and @win.is_of_win(election, district, team)
    and is_chance_after(@if_won, election, team, @at, is_won: true)
    and is_chance_after(@if_lost, election, team, @at, is_won: false)
}

// The positions of the races that the team can still win and still lose.
fn contested_races(election: Election, team: [Side]) -> List<Size> {
  claim are_rising_below(result, election.districts.size)
  claim every at, district in election.districts {
    result.count(each => each == at) == if is_contested(district, team) { 1 } else { 0 }
  }

  var contested = List<Size>()
  for at, district in election.districts {
    invariant are_rising_below(contested, at)
    invariant every done in 0..at {
      contested.count(each => each == done)
        == if is_contested(election.districts[done], team) { 1 } else { 0 }
    }

    if district.can_go_to(team) and not district.is_held_by(team) { contested.push(at) }
  }

  contested
}

// Whether `stakes` has the race's under each mood, and `whole` is what all the races weigh under
// one.
spec fn are_inputs_for_step(
  election: Election,
  team: [Side],
  at: Int,
  belief: Beliefs,
  stakes: [Stakes],
  whole: Integer,
) -> Bool {
  election.districts.get(at) is some(district)
    and is_contested(district, team)
    and belief.are_right_for(election)
    and whole.value() == whole_of(election.districts)
    and stakes.size == election.moods.size
    and every mood, each in stakes { are_stakes_at(each, election.districts, team, at, mood) }
}

fn chance_after(
  election: Election,
  team: [Side],
  at: Size,
  is_won: Bool,
  belief: Beliefs,
  stakes: [Stakes],
  whole: Integer,
) -> Chance {
  require at < election.districts.size
  proved require are_inputs_for_step(election, team, at, belief, stakes, whole)
  claim is_chance_after(result, election, team, at, is_won)

  district = election.districts[at]
  sides = district.candidates.map(each => each.side).filter(side => team.has(side) == is_won)
  after = belief.after_win(election, at, sides)
  figures = stakes.map(each => if is_won { each.if_won } else { each.if_lost })
  others_whole = divide_exactly(whole, Integer.from_int(district.whole))
  prove sides == camp(district, team, is_won)
  proof whole_without(election.districts, at)
  prove others_whole.value() == whole_of(election.districts.without(at))
  proof whole_after(election, at, sides)
  proof mixing_after(
    after,
    figures,
    election,
    at,
    sides,
    :at_least(team, needed_after(election.districts, at, is_won)),
  )
  Chance {
    weight: after.mix(figures),
    whole: after.whole.mul(others_whole),
    prospect: standings.prospect_after(election, team, at, is_won),
  }
}

fn step_at(
  election: Election,
  team: [Side],
  at: Size,
  belief: Beliefs,
  stakes: [Stakes],
  whole: Integer,
) -> Step {
  require at < election.districts.size
  proved require are_inputs_for_step(election, team, at, belief, stakes, whole)
  claim result.at == at and result.is_right_for(election, team)

  Step {
    at,
    seats: election.districts[at].seats,
    win: Chance.of_win(belief, election.districts[at], team),
    if_won: chance_after(election, team, at, is_won: true, belief, stakes, whole),
    if_lost: chance_after(election, team, at, is_won: false, belief, stakes, whole),
  }
}

// Whether there's one step for each contested race, and each is right.
pub spec fn are_steps_for(listed: [Step], election: Election, team: [Side]) -> Bool {
  every step in listed { step.is_right_for(election, team) }
    and every at, district in election.districts {
      listed.count(step => step.at == at) == if is_contested(district, team) { 1 } else { 0 }
    }
}

fn steps_in_file_order(election: Election, team: [Side]) -> List<Step> {
  claim are_steps_for(result, election, team)

  belief = beliefs.weigh_moods(election)
  whole = forecast.whole_under_a_mood(election)
  contested = contested_races(election, team)
  by_mood = majority_stakes.by_mood(election, team, contested)

  var listed = List<Step>()
  for row, at in contested {
    invariant every step in listed { step.is_right_for(election, team) }
    invariant every other: Int {
      listed.count(step => step.at == other) == contested[..row].count(each => each == other)
    }

    stakes = by_mood.map(each => each[row])
    listed.push(step_at(election, team, at, belief, stakes, whole))
  }

  listed
}

// Every race's chance is out of the same weight of the moods, times its district's whole.
fn comes_before(election: Election, a: Step, b: Step) -> Bool {
  order = a.win.weight.mul_int(election.districts[b.at].whole)
    .compare(b.win.weight.mul_int(election.districts[a.at].whole))
  order > 0 or (order == 0 and a.seats > b.seats)
}

// Lists the contested races from the team's likeliest win to its least likely. A tie goes to more
// seats, and then to the earlier race.
pub fn steps(election: Election, team: [Side]) -> List<Step> {
  claim are_steps_for(result, election, team)

  var listed = steps_in_file_order(election, team)
  listed.sort_with((a, b) => comes_before(election, a, b))
  listed
}

// If only one member stands in the race, the chance after a win is just what the report gives once
// the race is called for that side. So is the chance after a loss, if only one outsider stands.
pub proof fn agrees_with_the_call(
  chance: Chance,
  election: Election,
  called: Election,
  team: [Side],
  at: Int,
  winner: Side,
) {
  spec is_won = team.has(winner)

  require 0 <= at < election.districts.size, is_contested(election.districts[at], team)
  require every each in election.districts[at].candidates {
    (team.has(each.side) == is_won) == (each.side == winner)
  }

  require only_call_changed(election, called, at, winner)
  require is_chance_after(chance, election, team, at, is_won)

  claim chance.is_of(called, :majority(team))

  call_weighs_as_news(election, called, team, at, winner)
  call_keeps_its_combinations(election.districts, called.districts, team, at, winner)
  forecast.weight_is_bounded(called, :majority(team))
  forecast.whole_is_positive(called)
}

// How many of these races it takes to gain the seats that are needed, if they're won in this order.
pub fn wins_in_order(seats: [Int], needs: Int) -> Size {
  var gained = 0
  for wins, own in seats {
    gained += own
    if gained >= needs { return wins + 1 }
  }

  panic("an open majority is reached by winning every race")
}

pub fn fewest_wins(seats: [Int], needs: Int) -> Size {
  wins_in_order(seats.sorted_by(own => -own), needs)
}
