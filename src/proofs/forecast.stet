part of forecast

proof fn whole_weight(election: Election) {
  spec moods = range_list(0, election.moods.size)
  claim weight_of(election, :anything)
    == whole_of(election.districts) * moods.sum(mood => mood_weight(election, mood))

  prove every mood in moods {
    Weighing.by_odds(mood).of_event(election.districts, :anything) == whole_of(election.districts)
  } by {
    events.odds_add_up(election.districts, mood)
  }

  sum_scaled(
    moods,
    whole_of(election.districts),
    mood => mood_weight(election, mood),
    mood => mood_weight(election, mood)
      * Weighing.by_odds(mood).of_event(election.districts, :anything),
  )
}

proof fn mixing_weighs_event(
  belief: Beliefs,
  figures: [Integer],
  election: Election,
  event: Event,
) {
  require belief.are_right_for(election), figures.size == election.moods.size
  require every mood, figure in figures {
    figure.value() == Weighing.by_odds(mood).of_event(election.districts, event)
  }

  claim range_list(0, belief.weights.size)
      .sum(mood => belief.weights[mood].value() * figures[mood].value())
    == weight_of(election, event)
}

proof fn mood_is_bounded(districts: [District], weighing: Weighing, event: Event) {
  claim 0 <= weighing.of_event(districts, event) <= weighing.of_event(districts, :anything)
}

proof fn weight_is_bounded(election: Election, event: Event) {
  claim 0 <= weight_of(election, event) <= weight_of(election, :anything)

  prove every mood in range_list(0, election.moods.size) {
    0
      <= mood_weight(election, mood) * Weighing.by_odds(mood).of_event(election.districts, event)
      <= mood_weight(election, mood)
        * Weighing.by_odds(mood).of_event(election.districts, :anything)
  } by {
    mood_is_bounded(election.districts, :by_odds(mood), event)
  }
}

proof fn majorities_by_mood(election: Election, side_count: Size) {
  claim weight_of_majorities(election, side_count)
    == range_list(0, election.moods.size).sum(mood => {
      mood_weight(election, mood)
        * Weighing.by_odds(mood).of_majorities(election.districts, side_count)
    })

  if side_count > 0 { majorities_by_mood(election, side_count - 1) }
}

proof fn results_add_up(election: Election) {
  claim weight_of_majorities(election, election.sides.size) + weight_of(election, :deadlock)
    == weight_of(election, :anything)

  majorities_by_mood(election, election.sides.size)
  prove every mood in range_list(0, election.moods.size) {
    weighing = Weighing.by_odds(mood)
    weighing.of_majorities(election.districts, election.sides.size)
        + weighing.of_event(election.districts, :deadlock)
      == weighing.of_event(election.districts, :anything)
  } by {
    events.results_cover_everything(election, :by_odds(mood))
  }
}
