part of forecast

proof fn whole_weight(election: Election) {
  spec moods = range_list(0, election.moods.size)
  claim weight_of(election, :anything)
    == whole_of(election.districts) * moods.sum(mood => mood_weight(election, mood))

  prove every mood in moods {
    Weighing.by_odds(mood).of_event(election.districts, :anything) == whole_of(election.districts)
  } by {
    events.odds_add_up(election.districts, mood)
  }

  sum_scaled(
    moods,
    whole_of(election.districts),
    mood => mood_weight(election, mood),
    mood => mood_weight(election, mood)
      * Weighing.by_odds(mood).of_event(election.districts, :anything),
  )
}

pub proof fn whole_is_positive(election: Election) {
  claim weight_of(election, :anything) > 0

  whole_weight(election)
  best = mood_with_fewest_misses(election.districts, election.moods.size)
  prove mood_weight(election, best) > 0
  prove range_list(0, election.moods.size)[best] == best
}

spec fn mood_with_fewest_misses(districts: [District], mood_count: Int) -> Int {
  claim 0 <= result < max(mood_count, 1)
  claim every other in 0..mood_count { misses_of(districts, result) <= misses_of(districts, other) }

  if mood_count <= 1 { return 0 }
  best = mood_with_fewest_misses(districts, mood_count - 1)
  if misses_of(districts, mood_count - 1) < misses_of(districts, best) {
    mood_count - 1
  } else {
    best
  }
}

proof fn mixing_weighs_event(
  belief: Beliefs,
  figures: [Integer],
  election: Election,
  event: Event,
) {
  require belief.are_right_for(election), figures.size == election.moods.size
  require every mood, figure in figures {
    figure.value() == Weighing.by_odds(mood).of_event(election.districts, event)
  }

  claim range_list(0, belief.weights.size)
      .sum(mood => belief.weights[mood].value() * figures[mood].value())
    == weight_of(election, event)
}

pub proof fn weight_is_bounded(election: Election, event: Event) {
  claim 0 <= weight_of(election, event) <= weight_of(election, :anything)

  prove every mood in range_list(0, election.moods.size) {
    0
      <= mood_weight(election, mood) * Weighing.by_odds(mood).of_event(election.districts, event)
      <= mood_weight(election, mood)
        * Weighing.by_odds(mood).of_event(election.districts, :anything)
  }
}

proof fn majorities_by_mood(election: Election, side_count: Size) {
  claim weight_of_majorities(election, side_count)
    == range_list(0, election.moods.size).sum(mood => {
      mood_weight(election, mood)
        * Weighing.by_odds(mood).of_majorities(election.districts, side_count)
    })

  if side_count > 0 { majorities_by_mood(election, side_count - 1) }
}

proof fn results_add_up(election: Election) {
  claim weight_of_majorities(election, election.sides.size) + weight_of(election, :deadlock)
    == weight_of(election, :anything)

  majorities_by_mood(election, election.sides.size)
  prove every mood in range_list(0, election.moods.size) {
    weighing = Weighing.by_odds(mood)
    weighing.of_majorities(election.districts, election.sides.size)
        + weighing.of_event(election.districts, :deadlock)
      == weighing.of_event(election.districts, :anything)
  } by {
    events.results_cover_everything(election, :by_odds(mood))
  }
}

// ---- The distribution of seats.

proof fn chances_add(election: Election, either: Event, a: Event, b: Event) {
  require is_split(election.districts, either, a, b)
  claim weight_of(election, either) == weight_of(election, a) + weight_of(election, b)

  prove every mood in range_list(0, election.moods.size) {
    weighing = Weighing.by_odds(mood)
    weighing.of_event(election.districts, either)
      == weighing.of_event(election.districts, a) + weighing.of_event(election.districts, b)
  }
}

// The weight of the total at `at` and all those above it.
spec fn weight_from_total(possible: [Total], election: Election, side: Side, at: Int) -> Int {
  total = possible.get(at) else return 0
  weight_of(election, :at_least([side], total.seats))
}

proof fn one_total_lower(possible: [Total], election: Election, side: Side, at: Int) {
  require are_in_order(possible), lists_every_total(possible, election.districts, side)
  require 0 <= at < possible.size

  spec seats = possible[at].seats
  claim weight_of(election, :at_least([side], seats))
    == weight_of(election, :exactly(side, seats))
      + weight_from_total(possible, election, side, at + 1)

  next = if at + 1 < possible.size { possible[at + 1].seats } else { seats + 1 }
  chances_add(election, :at_least([side], seats), :exactly(side, seats), :at_least([side], next))
  if at + 1 == possible.size {
    chances_add(election, :at_least([side], next), :at_least([side], next), :at_least([side], next))
  }
}

proof fn totals_cover_everything(possible: [Total], election: Election, side: Side) {
  require are_in_order(possible), lists_every_total(possible, election.districts, side)
  claim weight_from_total(possible, election, side, 0) == weight_of(election, :anything)

  combinations.some_remain(election.districts)
  nothing = Event.exactly(side, -1)
  chances_add(election, nothing, nothing, nothing)
  chances_add(election, :anything, :at_least([side], possible[0].seats), nothing)
}

proof fn prospects_of_total(possible: [Total], districts: [District], side: Side, at: Int) {
  require are_in_order(possible), lists_every_total(possible, districts, side)
  require 0 <= at < possible.size

  spec seats = possible[at].seats
  claim is_certain(districts, :exactly(side, seats)) == (possible.size == 1)
  claim is_certain(districts, :at_least([side], seats)) == (at == 0)
  claim not is_impossible(districts, :exactly(side, seats))
  claim not is_impossible(districts, :at_least([side], seats))

  prove not is_impossible(districts, :exactly(side, possible[0].seats))
}

// ---- Partners.

proof fn likelier_event(election: Election, narrow: Event, wide: Event) {
  spec districts = election.districts

  require every winners in remaining(districts) {
    if narrow.happens(districts, winners) { wide.happens(districts, winners) }
  }

  claim weight_of(election, narrow) <= weight_of(election, wide)

  prove every mood in range_list(0, election.moods.size) {
    mood_weight(election, mood) * Weighing.by_odds(mood).of_event(districts, narrow)
      <= mood_weight(election, mood) * Weighing.by_odds(mood).of_event(districts, wide)
  }
}
