part of team_path

// ---- The chances after a win or a loss.

proof fn whole_without(districts: [District], at: Int) {
  require 0 <= at < districts.size
  claim whole_of(districts)
    == whole_of(districts.without(at))
      * if events.is_undeclared(districts[at]) { districts[at].whole } else { 1 }

  earlier = districts[..districts.size - 1]
  if at < earlier.size { whole_without(earlier, at) }
}

proof fn whole_after(election: Election, at: Int, sides: [Side]) {
  require 0 <= at < election.districts.size

  spec moods = range_list(0, election.moods.size)
  spec district = election.districts[at]
  spec others = election.districts.without(at)
  claim weight_after(election, at, sides, :anything)
    == whole_of(others) * moods.sum(mood => mood_weight_after(election, district, sides, mood))

  prove every mood in moods {
    Weighing.by_odds(mood).of_event(others, :anything) == whole_of(others)
  } by {
    events.odds_add_up(others, mood)
  }

  sum_scaled(
    moods,
    whole_of(others),
    mood => mood_weight_after(election, district, sides, mood),
    mood => mood_weight_after(election, district, sides, mood)
      * Weighing.by_odds(mood).of_event(others, :anything),
  )
}

proof fn mixing_after(
  after: Beliefs,
  figures: [Integer],
  election: Election,
  at: Int,
  sides: [Side],
  event: Event,
) {
  require 0 <= at < election.districts.size
  require after.weights.size == election.moods.size, figures.size == election.moods.size
  require every mood, weight in after.weights {
    weight.value() == mood_weight_after(election, election.districts[at], sides, mood)
  }

  require every mood, figure in figures {
    figure.value() == Weighing.by_odds(mood).of_event(election.districts.without(at), event)
  }

  claim range_list(0, after.weights.size)
      .sum(mood => after.weights[mood].value() * figures[mood].value())
    == weight_after(election, at, sides, event)
}

// ---- News of one side's win is the same as its call.

// Whether `now` is `was` with the race at `at` called for the winner.
spec fn is_one_more_call(was: [District], now: [District], at: Int, winner: Side) -> Bool {
  0 <= at < was.size
    and now.size == was.size
    and was[at].called_for is none
    and now[at].called_for == winner
    and now[at].seats == was[at].seats
    and now[at].whole == was[at].whole
    and now[at].candidates == was[at].candidates
    and every other in 0..was.size { other == at or identical(now[other], was[other]) }
}

proof fn call_adds_evidence(was: [District], now: [District], at: Int, winner: Side, mood: Int) {
  require is_one_more_call(was, now, at, winner)

  spec odds = share_of(was[at], [winner], mood)
  claim misses_of(now, mood) == misses_of(was, mood) + if odds == 0 { 1 } else { 0 }
  claim likelihood(now, mood)
    == likelihood(was, mood) * if odds == 0 { was[at].whole } else { odds }

  last = was.size - 1
  if at < last {
    call_adds_evidence(was[..last], now[..last], at, winner, mood)
  }
}

// The race as the team sees it under a mood.
spec fn race_under(district: District, team: [Side], mood: Int) -> Race {
  if events.is_undeclared(district) {
    win = min(share_of(district, team, mood), district.whole)
    Race { seats: district.seats, win, lose: district.whole - win }
  } else if team.has(possible_winners(district)[0]) {
    Race { seats: district.seats, win: 1, lose: 0 }
  } else {
    Race { seats: district.seats, win: 0, lose: 1 }
  }
}

proof fn called_race_drops_out(
  districts: [District],
  team: [Side],
  at: Int,
  winner: Side,
  mood: Int,
) {
  require 0 <= at < districts.size, districts[at].called_for == winner
  require every district in districts { 0 <= mood < district.candidates[0].odds.size }

  spec weighing = Weighing.by_odds(mood)
  spec needed = needed_after(districts, at, team.has(winner))
  claim weighing.of_event(districts, :majority(team))
    == weighing.of_event(districts.without(at), :at_least(team, needed))
  claim weighing.of_event(districts, :anything)
    == weighing.of_event(districts.without(at), :anything)

  races = districts.map(district => race_under(district, team, mood))
  majority = needed_after(districts, at, false)
  prove every place, district in districts {
    events.is_race_of(races[place], district, team, weighing)
  } by {
    if events.is_undeclared(district) { events.shares_add_up(district, team, mood) }
  }

  prove events.are_races_of(races.without(at), districts.without(at), team, weighing)
  events.tally_weighs_combinations(races, districts, team, weighing, majority)
  events.tally_weighs_combinations(races.without(at), districts.without(at), team, weighing, needed)
  tally.any_race_can_be_last(races, at, majority)
  tally.reaching_falls(races.without(at), majority - districts[at].seats)
  prove weighing.of_event(districts, :majority(team))
    == weighing.of_event(districts, :at_least(team, majority))
  events.odds_add_up(districts, mood)
  events.odds_add_up(districts.without(at), mood)
  whole_without(districts, at)
}

proof fn call_weighs_moods_as_news(
  election: Election,
  called: Election,
  at: Int,
  sides: [Side],
  winner: Side,
  mood: Int,
) {
  require is_one_more_call(election.districts, called.districts, at, winner),
    called.moods == election.moods
  require every each in election.districts[at].candidates {
    sides.has(each.side) == (each.side == winner)
  }

  claim mood_weight(called, mood)
    == mood_weight_after(election, election.districts[at], sides, mood)

  district = election.districts[at]
  prove every other in 0..election.moods.size {
    misses_of(called.districts, other) == misses_after(election, district, sides, other)
  } by {
    prove share_of(district, sides, other) == share_of(district, [winner], other)
  }

  prove share_of(district, sides, mood) == share_of(district, [winner], mood)
  call_adds_evidence(election.districts, called.districts, at, winner, mood)
}

proof fn call_weighs_as_news(
  election: Election,
  called: Election,
  team: [Side],
  at: Int,
  winner: Side,
) {
  spec is_won = team.has(winner)

  require is_one_more_call(election.districts, called.districts, at, winner),
    called.moods == election.moods
  require every each in election.districts[at].candidates {
    (team.has(each.side) == is_won) == (each.side == winner)
  }

  spec sides = camp(election.districts[at], team, is_won)
  spec needed = needed_after(election.districts, at, is_won)
  claim weight_of(called, :majority(team))
    == weight_after(election, at, sides, :at_least(team, needed))
  claim weight_of(called, :anything) == weight_after(election, at, sides, :anything)

  others = election.districts.without(at)
  prove identical(called.districts.without(at), others)
  prove every mood in range_list(0, election.moods.size) {
    weighing = Weighing.by_odds(mood)
    mood_weight(called, mood) == mood_weight_after(election, election.districts[at], sides, mood)
      and weighing.of_event(called.districts, :majority(team))
        == weighing.of_event(others, :at_least(team, needed))
      and weighing.of_event(called.districts, :anything) == weighing.of_event(others, :anything)
  } by {
    call_weighs_moods_as_news(election, called, at, sides, winner, mood)
    called_race_drops_out(called.districts, team, at, winner, mood)
  }
}

proof fn calls_move_no_seats(was: [District], now: [District], winners: [Side], team: [Side]) {
  require was.size == now.size, every at in 0..was.size { was[at].seats == now[at].seats }
  claim seats_with(was, winners, team) == seats_with(now, winners, team)
  claim was.sum(each => each.seats) == now.sum(each => each.seats)

  if was.size > 0 {
    calls_move_no_seats(was[..was.size - 1], now[..now.size - 1], winners, team)
  }
}

proof fn call_keeps_its_combinations(
  was: [District],
  now: [District],
  team: [Side],
  at: Int,
  winner: Side,
) {
  spec is_won = team.has(winner)

  require is_one_more_call(was, now, at, winner)
  require any each in was[at].candidates { each.side == winner }
  require every each in was[at].candidates {
    (team.has(each.side) == is_won) == (each.side == winner)
  }

  claim events.is_certain(now, :majority(team)) == follows(was, team, at, is_won, is_majority: true)
  claim events.is_impossible(now, :majority(team))
    == follows(was, team, at, is_won, is_majority: false)

  combinations.listed_are_combinations(was)
  combinations.listed_are_combinations(now)
  prove every winners in remaining(now) {
    remaining(was).has(winners)
      and winners[at] == winner
      and has_majority(was, winners, team) == has_majority(now, winners, team)
  } by {
    combinations.each_is_listed_once(was, winners)
    calls_move_no_seats(was, now, winners, team)
  }

  prove every winners in remaining(was) {
    if team.has(winners[at]) == is_won { remaining(now).has(winners) }
  } by {
    combinations.each_is_listed_once(now, winners)
  }
}
