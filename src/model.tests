// A slow model for the other tests. It lists every combination under every mood, and uses nothing
// of the program's.
import big { Integer }

// Odds are counted in the smallest step that the file allows, and so are the moods' weights.
const steps_in_percent = 1_000_000_000_000_000
const steps_in_weight = 1_000_000_000
pub const all_odds = 100 * steps_in_percent

// `odds` has an entry for each side that's standing, with its odds under each mood.
pub data Contest { seats: Int, odds: Map<Int, List<Int>>, call: Int? }

pub data Night { side_count: Int, weights: List<Int>, contests: List<Contest> }

// One combination that agrees with the calls. `result` is the side with a majority, if any has one.
pub data Ending { winners: List<Int>, seats: List<Int>, result: Int?, weight: Integer }

// The sides that can still win it.
pub fn Contest.winners(self) -> List<Int> {
  if @call is some(side) { [side] } else { @odds.keys() }
}

pub fn Contest.is_open(self) -> Bool { @winners().size > 1 }

pub fn Night.with_call(self, at: Int, call: Int?) -> Night {
  var night = copy self
  night.contests[at].call = call
  night
}

fn decimal_text(steps: Int, steps_in_one: Int) -> Text {
  fraction = "{steps_in_one + steps % steps_in_one}"[1..]
  "{steps / steps_in_one}.{fraction}".without_trailing_zeros()
}

// The night as the editors would write it.
pub fn Night.file(self) -> Text {
  var text = ""
  for side in 0..@side_count { text.add("side S{side}\n") }
  for mood, weight in @weights {
    text.add("mood M{mood} | {decimal_text(weight, steps_in_weight)}\n")
  }

  for at, contest in @contests {
    text.add("district D{at} | {contest.seats}")
    for mood in 0..@weights.size {
      text.add(" |")
      for side in 0..@side_count {
        word = contest.odds.get(side).map(odds => decimal_text(odds[mood], steps_in_percent))
        text.add(" {word else "-"}")
      }
    }

    text.add("\n")
    if contest.call is some(side) { text.add("call D{at} | S{side}\n") }
  }

  text
}

// The night with its calls taken out, and the lines of a calls file that has them.
pub fn Night.split_calls(self) -> (Night, List<Text>) {
  var uncalled = copy self, lines = List<Text>()
  for at, contest in @contests {
    if contest.call is some(side) { lines.push("call D{at} | S{side}") }
    uncalled.contests[at].call = none
  }

  (uncalled, lines)
}

pub fn Night.misses(self, mood: Int) -> Int {
  @contests.count(contest => contest.call is some(side) and contest.odds[side][mood] == 0)
}

// The weight of this mood and these winners together.
pub fn Night.weight_of(self, mood: Int, winners: [Int]) -> Integer {
  if any other in 0..@weights.size { @misses(other) < @misses(mood) } { return Integer.from_int(0) }
  var weight = Integer.from_int(@weights[mood])
  for at, contest in @contests {
    odds = contest.odds[winners[at]][mood]
    weight = weight.mul_int(if odds == 0 and contest.call is not none { all_odds } else { odds })
  }

  weight
}

pub fn Night.endings(self) -> List<Ending> {
  var combinations: List<List<Int>> = [[]]
  for contest in @contests {
    combinations = combinations.flat_map(start => contest.winners().map(side => start + [side]))
  }

  combinations.map(winners => {
    var seats = List.filled(@side_count, 0)
    for at, winner in winners { seats[winner] += @contests[at].seats }
    result: Int? = seats.find_where(own => own > seats.sum() - own)
    weight = total(List.filled_by(@weights.size, mood => @weight_of(mood, winners)))
    Ending { winners, seats, result, weight }
  })
}

pub fn total(weights: [Integer]) -> Integer {
  var sum = Integer.from_int(0)
  for weight in weights { sum = sum.add(weight) }

  sum
}

pub fn weight_where(endings: [Ending], holds: fn(Ending) -> Bool) -> Integer {
  var sum = Integer.from_int(0)
  for ending in endings {
    if holds(ending) { sum = sum.add(ending.weight) }
  }

  sum
}

// Each total that the side could end with, times that total's weight, added up.
pub fn expected_seats(endings: [Ending], side: Int) -> Integer {
  totals = Set.of(endings.map(ending => ending.seats[side])).keys()
  total(
    totals.map(seats => weight_where(endings, each => each.seats[side] == seats).mul_int(seats))
  )
}

// Whether two combinations that differ only in this race have different results.
pub fn can_change_result(endings: [Ending], at: Int) -> Bool {
  var results = Map<List<Int>, Int?>()
  for ending in endings {
    others = ending.winners[..at] + ending.winners[at + 1..]
    if results.get_or_insert(others, ending.result) != ending.result { return true }
  }

  false
}

// How far this race's call is expected to move the odds, out of the square of the whole weight.
pub fn Night.movement(self, endings: [Ending], at: Int) -> Integer {
  whole = weight_where(endings, _ => true)
  var sum = Integer.from_int(0)
  for result in Set.of(endings.map(ending => ending.result)) {
    present = weight_where(endings, ending => ending.result == result)
    for winner in @contests[at].winners() {
      won = weight_where(endings, ending => ending.winners[at] == winner)
      both = weight_where(endings, each => each.winners[at] == winner and each.result == result)
      sum = sum.add(both.mul(whole).sub(won.mul(present)).abs())
    }
  }

  sum
}

pub fn Night.key_race(self) -> Int? {
  endings = @endings()
  if endings.all(ending => ending.result == endings[0].result) { return none }

  var best = 0, furthest = Integer.from_int(-1), best_in_tie = (false, 0)
  for at, contest in @contests {
    if not contest.is_open() { continue }
    moved = @movement(endings, at)
    in_tie = (can_change_result(endings, at), contest.seats)
    if moved.compare(furthest) > 0 or (moved == furthest and in_tie > best_in_tie) {
      best = at
      best_in_tie = in_tie
      furthest = moved
    }
  }

  best
}

// Picks a team of one or more sides by the bits of a number, which wraps around to fit any night.
pub fn Night.team(self, members: Int) -> List<Size> {
  bits = 1 + members % ((1 << @side_count) - 1)
  List<Size>.filled_by(@side_count, side => side).filter(side => ((bits >> side) & 1) == 1)
}

pub fn Ending.is_won_by(self, team: [Size]) -> Bool {
  own = team.sum(side => @seats[side])
  own > @seats.sum() - own
}

// The night after a call whose odds are these sides' added together. It goes to the first of them.
pub fn Night.with_news(self, at: Int, sides: [Int]) -> Night {
  var night = @with_call(at, sides[0])
  night.contests[at].odds[sides[0]] =
    List.filled_by(@weights.size, mood => sides.sum(side => @contests[at].odds[side][mood]))
  night
}
