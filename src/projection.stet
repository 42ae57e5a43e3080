// The seats that each side is on course for. An expected total is the sum of what each race is
// expected to add, so it takes no tally of the totals.
import big { Integer }
import parallel
import printf
import ./beliefs
import ./chance { Style }
import ./election { Election, Side }
import ./forecast { race_for, whole_under_a_mood }
import ./rounding
import ./standings

// Each side's expected seats are its weight divided by `whole`.
data Projection { weights: List<Integer>, whole: Integer }

// The side's expected seats under this mood, times the weight of all the combinations.
fn seats_under(election: Election, side: Side, mood: Size) -> Integer {
  var weight = Integer.from_int(0), whole = Integer.from_int(1)
  for district in election.districts {
    race = race_for([side], mood, district)
    gained = whole.mul_int(race.win).mul_int(race.seats)
    weight = weight.mul_int(race.win + race.lose).add(gained)
    whole = whole.mul_int(race.win + race.lose)
  }

  weight
}

fn Projection.of(election: Election) -> Projection {
  belief = beliefs.weigh_moods(election)
  weights = parallel.filled_by(election.sides.size, side => {
    belief.mix(parallel.filled_by(election.moods.size, mood => seats_under(election, side, mood)))
  })

  Projection { weights, whole: belief.whole.mul(whole_under_a_mood(election)) }
}

fn whole_seats(election: Election) -> List<Int> {
  projected = Projection.of(election)
  rounding.to_whole_seats(projected.weights, projected.whole, standings.chamber_size(election))
}

fn exact_text(weight: Integer, whole: Integer) -> Text {
  (numerator, denominator) = chance.in_lowest_terms(weight, whole)
  if denominator == Integer.from_int(1) { "{numerator}" } else { "{numerator}/{denominator}" }
}

fn figures(election: Election, style: Style) -> List<Text> {
  if style is :rounded { return whole_seats(election).map(seats => "{seats}") }
  projected = Projection.of(election)
  projected.weights.map(weight => exact_text(weight, projected.whole))
}

pub fn summary(election: Election, style: Style) -> Text uses nothing {
  shown = figures(election, style)
  entries = List.filled_by(election.sides.size, side => "{election.sides[side]} {shown[side]}")
  "Projected seats: {printf.replace_control_chars(entries.join(", "))}.\n"
}
