// An exact chance, and how it's printed.
import big { Integer }
import ./beliefs { Beliefs, mood_weight }
import ./election { District, Election, Side }
import ./events { Event, Weighing, share_of }
import ./standings { Prospect }

// The chance is `weight` out of `whole`. The prospect is kept beside it, because a weight of 0
// doesn't make a thing impossible, nor does the whole weight make it certain.
pub data Chance { weight: Integer, whole: Integer, prospect: Prospect }

// An event's weight under each mood, times that mood's own.
pub spec fn weight_of(election: Election, event: Event) -> Int {
  range_list(0, election.moods.size).sum(mood => {
    mood_weight(election, mood) * Weighing.by_odds(mood).of_event(election.districts, event)
  })
}

// Whether this is exactly the event's chance, and rightly says if it's certain or impossible.
pub spec fn Chance.is_of(self, election: Election, event: Event) -> Bool {
  @weight.value() == weight_of(election, event)
    and @whole.value() == weight_of(election, :anything)
    and @whole.value() > 0
    and 0 <= @weight.value() <= @whole.value()
    and @prospect.is_of(election.districts, event)
}

// Whether this is the team's odds in the district, mixed by the moods' present weights.
pub spec fn Chance.is_of_win(self, election: Election, district: District, team: [Side]) -> Bool {
  each_mood = range_list(0, election.moods.size)
  @weight.value()
      == each_mood.sum(mood => mood_weight(election, mood) * share_of(district, team, mood))
    and @whole.value() == each_mood.sum(mood => mood_weight(election, mood)) * district.whole
    and @prospect is :open
}

// The chance that some member of the team wins a race in which an outsider stands too.
pub fn Chance.of_win(belief: Beliefs, district: District, team: [Side]) -> Chance {
  claim every election: Election {
    if belief.are_right_for(election) { result.is_of_win(election, district, team) }
  }

  odds = List.filled_by(belief.weights.size, mood => Integer.from_int(district.odds(team, mood)))
  Chance { weight: belief.mix(odds), whole: belief.whole.mul_int(district.whole), prospect: :open }
}

pub type Style = rounded | exact

type OpenPercent = Decimal(2) where 0 < it < 100
type Rounded = certain | impossible | tiny | nearly_sure | about(OpenPercent)

fn Chance.rounded(self) -> Rounded {
  claim (result is :certain) == (@prospect is :certain)
  claim (result is :impossible) == (@prospect is :impossible)

  // A percentage is within half a hundredth of the chance, and the two bounds are true.
  spec scaled_weight = 10_000 * @weight.value()
  claim if @whole.value() > 0 {
    match result {
      :about(percent) =>
        2 * (scaled_weight - percent.units * @whole.value()).abs() <= @whole.value()
      :tiny => scaled_weight < @whole.value()
      :nearly_sure => scaled_weight > 9_999 * @whole.value()
      :certain | :impossible => true
    }
  }

  if @prospect is :certain { return :certain }
  if @prospect is :impossible { return :impossible }
  scaled = @weight.mul_int(10_000).div_rounded(@whole, :half_even) else panic("a whole is above 0")
  match scaled.to_int() {
    some(0) => :tiny
    some(10_000) => :nearly_sure
    some(hundredths) if 0 < hundredths < 10_000 => :about(OpenPercent.units(hundredths))
    else => panic("a chance is from 0 to 1")
  }
}

fn Chance.fraction(self) -> Text {
  claim result != "certain" and result != "impossible"

  if @weight.is_zero() { return "0 (not impossible)" }
  if @weight == @whole { return "1 (not certain)" }
  (numerator, denominator) = reduce_fraction(@weight, @whole)
  "{numerator}/{denominator}"
}

pub fn reduce_fraction(weight: Integer, whole: Integer) -> (Integer, Integer) {
  common = weight.magnitude.gcd(whole.magnitude).to_integer()
  (divide_exactly(weight, common), divide_exactly(whole, common))
}

pub fn Chance.text(self, style: Style) -> Text {
  claim (result == "certain") == (@prospect is :certain)
  claim (result == "impossible") == (@prospect is :impossible)

  match @rounded() {
    :certain => "certain"
    :impossible => "impossible"
    _ if style is :exact => @fraction()
    :tiny => "<0.01%"
    :nearly_sure => ">99.99%"
    :about(percent) => "{percent}%"
  }
}

pub fn divide_exactly(dividend: Integer, divisor: Integer) -> Integer {
  claim result.value() * divisor.value() == dividend.value()

  division = dividend.div_rem_truncated(divisor) else panic("a divisor isn't 0")
  if not division.remainder.is_zero() { panic("this division leaves nothing over") }
  take division.quotient
}
