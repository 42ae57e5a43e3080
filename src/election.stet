// An election as the editors describe it, and the calls that have been made so far.
//
// A call is kept on its district and nowhere else. Every figure is worked out afresh from an
// Election, so the order of the calls, and any that were retracted, leave no trace.
import unicode
import ./events

pub type Positive = Int where it >= 1
pub type Share = Int where it >= 0

// A side's position in `Election.sides`.
pub type Side = Size

pub data Mood { name: Text, weight: Positive }

// `odds` has a share of the district's `whole` for each mood.
pub data Candidate { side: Side, odds: List<Share> }

// Whether there's a candidate, no side has two, and their odds add up to `whole` under each mood.
pub spec fn is_ballot(candidates: [Candidate], whole: Int) -> Bool {
  candidates.size >= 1
    and every later in 0..candidates.size {
      every earlier in 0..later { candidates[earlier].side < candidates[later].side }
    }
    and every candidate in candidates { candidate.odds.size == candidates[0].odds.size }
    and every mood in 0..candidates[0].odds.size {
      candidates.sum(candidate => candidate.share(mood)) == whole
    }
}

pub spec fn Candidate.share(self, mood: Int) -> Int {
  claim result >= 0

  @odds.get(mood) else 0
}

pub type District {
  pub readonly name: Text,
  pub readonly seats: Positive,
  pub readonly candidates: List<Candidate>,
  pub readonly whole: Positive,
  pub readonly called_for: Side?,
}
  claim is_ballot(@candidates, @whole)
  // A call names a side that's standing.
  claim if @called_for is some(side) {
    any candidate in @candidates { candidate.side == side }
  }

pub fn District.new(
  take name: Text,
  seats: Positive,
  take candidates: List<Candidate>,
  whole: Positive,
) -> District {
  proved require is_ballot(candidates, whole)

  District { name, seats, candidates, whole, called_for: none }
}

// Whether each candidate is one of the sides, and has odds for each of the moods.
pub spec fn District.fits(self, side_count: Int, mood_count: Int) -> Bool {
  every candidate in @candidates {
    candidate.side < side_count and candidate.odds.size == mood_count
  }
}

pub type Election {
  pub readonly sides: List<Text>,
  pub readonly moods: List<Mood>,
  pub readonly districts: List<District>,
}
  claim @sides.size >= 2 and @moods.size >= 1 and @districts.size >= 1
  claim every district in @districts { district.fits(@sides.size, @moods.size) }
  claim @districts.sum(district => district.seats) <= Int.max_value()

pub fn Election.new(
  take sides: List<Text>,
  take moods: List<Mood>,
  take districts: List<District>,
) -> Election {
  proved require sides.size >= 2 and moods.size >= 1 and districts.size >= 1
  proved require every district in districts { district.fits(sides.size, moods.size) }
  proved require districts.sum(district => district.seats) <= Int.max_value()

  Election { sides, moods, districts }
}

pub type Refusal = not_standing(Side) | already_called(Side) | not_called

pub fn District.is_standing(self, side: Side) -> Bool {
  @candidates.any(candidate => candidate.side == side)
}

// The side that has this district's seats, because it was called for them or nobody opposes them.
// It's none while the race is undeclared.
pub fn District.holder(self) -> Side? {
  if @called_for is some(side) { return side }
  if @candidates.size == 1 { @candidates[0].side } else { none }
}

// A team is any number of sides whose seats count together. It holds a district that's called for
// a member, or in which only members stand.
pub fn District.is_held_by(self, team: [Side]) -> Bool {
  if @called_for is some(side) {
    team.has(side)
  } else {
    @candidates.all(each => team.has(each.side))
  }
}

// The odds play no part in this: a candidate who was given 0% can still win.
pub fn District.can_go_to(self, team: [Side]) -> Bool {
  if @called_for is some(side) {
    team.has(side)
  } else {
    @candidates.any(each => team.has(each.side))
  }
}

// Returns the team's share of `whole` under this mood, which is 0 if no member is standing.
pub fn District.odds(self, team: [Side], mood: Size) -> Share {
  claim result == events.share_of(self, team, mood)

  @candidates.sum(each => if team.has(each.side) { each.odds[mood] } else { 0 })
}

// A name has to match whole, but without regard to case.
pub fn Election.find_side(self, name: Str) -> Side? {
  claim if result is some(at) {
    unicode.name_key(@sides[at]) == unicode.name_key(name)
  } else {
    every side in @sides { unicode.name_key(side) != unicode.name_key(name) }
  }

  key = unicode.name_key(name)
  @sides.find_where(side => unicode.name_key(side) == key)
}

pub fn Election.find_district(self, name: Str) -> Size? {
  claim if result is some(at) {
    unicode.name_key(@districts[at].name) == unicode.name_key(name)
  } else {
    every district in @districts { unicode.name_key(district.name) != unicode.name_key(name) }
  }

  key = unicode.name_key(name)
  @districts.find_where(district => unicode.name_key(district.name) == key)
}

// Says why a call or a retraction in the district at `at` was refused.
pub fn Election.explain(self, refusal: Refusal, at: Size) -> Text {
  name = @districts[at].name
  match refusal {
    :not_standing(side) => "{@sides[side]} isn't standing in {name}"
    :already_called(side) => "{name} is already called for {@sides[side]}"
    :not_called => "{name} hasn't been called"
  }
}

// Whether the two differ in nothing but their calls.
pub spec fn has_same_races(a: Election, b: Election) -> Bool {
  a.sides == b.sides
    and a.moods == b.moods
    and a.districts.size == b.districts.size
    and every at, district in a.districts { is_same_race(district, b.districts[at]) }
}

spec fn is_same_race(a: District, b: District) -> Bool {
  District { ..a, called_for: none } == District { ..b, called_for: none }
}

// Whether `now` is `was` with nothing changed but the call in the district at `at`.
pub spec fn only_call_changed(was: Election, now: Election, at: Int, call: Side?) -> Bool {
  has_same_races(was, now) and every other, district in was.districts {
    now.districts[other].called_for == if other == at { call } else { district.called_for }
  }
}

// Repeating a call changes nothing, but one for another side has to be retracted first.
pub fn Election.call(edit self, at: Size, side: Side) {
  require at < @districts.size
  spec was = old @districts[at]
  claim succeeds == (was.is_standing(side) and (was.called_for is none or was.called_for == side))
  claim if succeeds { only_call_changed(old self, self, at, side) } else { self == old self }

  edit district = @districts[at]
  if not district.is_standing(side) { fail Refusal.not_standing(side) }
  if district.called_for is some(other) and other != side { fail Refusal.already_called(other) }
  district.called_for = side
}

pub fn Election.retract(edit self, at: Size) {
  require at < @districts.size
  claim succeeds == (old @districts[at].called_for is not none)
  claim if succeeds { only_call_changed(old self, self, at, none) } else { self == old self }

  edit district = @districts[at]
  if district.called_for is none { fail Refusal.not_called }
  district.called_for = none
}

// Two elections with the same races and the same standing calls can't be told apart, whatever was
// called and retracted on the way.
pub proof fn history_leaves_no_trace(a: Election, b: Election) {
  require has_same_races(a, b)
  require every at, district in a.districts { district.called_for == b.districts[at].called_for }
  claim identical(a, b)
}

pub fn Election.before_any_call(self) -> Election {
  claim has_same_races(self, result)
  claim every district in result.districts { district.called_for is none }

  districts = @districts.map(district => District { ..district, called_for: none })
  Election { sides: @sides, moods: @moods, districts }
}
