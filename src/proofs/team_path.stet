part of team_path

// ---- The stakes weigh the other races' combinations.

spec fn lists_each_once(positions: [Size], size: Int) -> Bool {
  positions.size == size
    and every at in positions { at < size }
    and every at in 0..size { positions.count(each => each == at) == 1 }
}

proof fn picked_in_any_order(races: [Race], positions: [Size]) {
  require lists_each_once(positions, races.size)
  claim is_permutation(positions.map(at => races[at]), races)

  if races.size > 0 and positions.find(races.size - 1) is some(place) {
    earlier = races[..races.size - 1]
    picked_in_any_order(earlier, positions.without(place))
    prove positions.without(place).map(at => earlier[at])
      == positions.map(at => races[at]).without(place)
  }
}

proof fn left_out_alike(races: [Race], contested: [Size], others: [Size], row: Int) {
  require lists_each_once(others + contested, races.size), 0 <= row < contested.size
  claim is_permutation(
    others.map(at => races[at]) + contested.map(at => races[at]).without(row),
    races.without(contested[row]),
  )

  picked_in_any_order(races, others + contested)
  prove (others + contested).map(at => races[at])
    == others.map(at => races[at]) + contested.map(at => races[at])
}

proof fn stakes_weigh_combinations(
  stakes: Stakes,
  races: [Race],
  districts: [District],
  team: [Side],
  at: Int,
  mood: Int,
) {
  require events.are_races_of(races, districts, team, :by_odds(mood)), 0 <= at < races.size
  require stakes.are_for(races[at], races.without(at), needed_after(districts, at, false))
  claim are_stakes_at(stakes, districts, team, at, mood)

  prove events.are_races_of(races.without(at), districts.without(at), team, :by_odds(mood))

  events.tally_weighs_combinations(
    races.without(at),
    districts.without(at),
    team,
    :by_odds(mood),
    needed_after(districts, at, true),
  )
  events.tally_weighs_combinations(
    races.without(at),
    districts.without(at),
    team,
    :by_odds(mood),
    needed_after(districts, at, false),
  )
}

proof fn all_stakes_weigh_combinations(field: Field, found: [Stakes], races: [Race], mood: Int) {
  spec districts = field.election.districts
  spec majority = needed_after(districts, 0, false)

  require events.are_races_of(races, districts, field.team, :by_odds(mood))
  require found.size == field.contested.size
  require every row, stakes in found {
    stakes.are_for(
      races[field.contested[row]],
      field.others.map(at => races[at]) + field.contested.map(at => races[at]).without(row),
      majority,
    )
  }

  claim field.has_stakes(found, mood)

  prove every row, stakes in found {
    are_stakes_at(stakes, districts, field.team, field.contested[row], mood)
  } by {
    left_out_alike(races, field.contested, field.others, row)
    tally.stakes_ignore_order(
      stakes,
      races[field.contested[row]],
      field.others.map(at => races[at]) + field.contested.map(at => races[at]).without(row),
      races.without(field.contested[row]),
      majority,
    )
    stakes_weigh_combinations(stakes, races, districts, field.team, field.contested[row], mood)
  }
}

proof fn whole_without(districts: [District], at: Int) {
  require 0 <= at < districts.size
  claim whole_of(districts)
    == whole_of(districts.without(at))
      * if events.is_undeclared(districts[at]) { districts[at].whole } else { 1 }

  earlier = districts[..districts.size - 1]
  if at < earlier.size {
    whole_without(earlier, at)
    prove districts.without(at)[..earlier.size - 1] == earlier.without(at)
  } else {
    prove districts.without(at) == earlier
  }
}

proof fn whole_after(election: Election, at: Int, sides: [Side]) {
  require 0 <= at < election.districts.size

  spec moods = range_list(0, election.moods.size)
  spec district = election.districts[at]
  spec others = election.districts.without(at)
  claim weight_after(election, at, sides, :anything)
    == whole_of(others) * moods.sum(mood => mood_weight_after(election, district, sides, mood))

  prove every mood in moods {
    Weighing.by_odds(mood).of_event(others, :anything) == whole_of(others)
  } by {
    events.odds_add_up(others, mood)
  }

  sum_scaled(
    moods,
    whole_of(others),
    mood => mood_weight_after(election, district, sides, mood),
    mood => mood_weight_after(election, district, sides, mood)
      * Weighing.by_odds(mood).of_event(others, :anything),
  )
}

proof fn mixing_after(
  after: Beliefs,
  figures: [Integer],
  election: Election,
  at: Int,
  sides: [Side],
  event: Event,
) {
  require 0 <= at < election.districts.size
  require after.weights.size == election.moods.size, figures.size == election.moods.size
  require every mood, weight in after.weights {
    weight.value() == mood_weight_after(election, election.districts[at], sides, mood)
  }

  require every mood, figure in figures {
    figure.value() == Weighing.by_odds(mood).of_event(election.districts.without(at), event)
  }

  claim range_list(0, after.weights.size)
      .sum(mood => after.weights[mood].value() * figures[mood].value())
    == weight_after(election, at, sides, event)
}
