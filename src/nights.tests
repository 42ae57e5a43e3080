// Generates nights for the model: two to five sides, any of which may stand in a race, up to four
// moods and up to nine districts, with odds and weights from the coarsest to the finest.
import random { Rng }
import ./model { Contest, Night, all_odds }

type SideCount = Int where 2 <= it <= 5
type MoodCount = Int where 1 <= it <= 4
type DistrictCount = Int where 1 <= it <= 9

// Coarse numbers give ties, deadlocks and odds of 0%, and fine ones give the largest fractions. On
// a night of safe seats, all the odds are 0% or 100%.
pub type Grain = coarse | mixed | fine | safe_seats

// The details come from the seed, since generated numbers would lean toward 0.
pub data Draw {
  sides: SideCount,
  moods: MoodCount,
  districts: DistrictCount,
  grain: Grain,
  seed: u64,
}

// To keep the model quick, a race is always called if it would make more combinations than this.
const most_combinations = 256

fn Grain.pick(self, edit rng: Rng, coarse: Int, others: [Int]) -> Int {
  if self is :coarse | :safe_seats or (self is :mixed and rng.below(2) == 0) { return coarse }
  others[rng.below(others.size)]
}

// Cuts 100% into a share for each candidate, at multiples of 1 / `steps`.
fn draw_shares(edit rng: Rng, candidates: Int, steps: Int) -> List<Int> {
  var cuts: List<Int> = [0, steps]
  for _ in 1..candidates { cuts.push(rng.below(steps + 1)) }
  cuts.sort()
  List.filled_by(candidates, at => (cuts[at + 1] - cuts[at]) * (all_odds / steps))
}

fn Draw.contest(self, edit rng: Rng) -> Contest {
  var sides = List.filled_by(@sides, side => side)
  rng.shuffle(edit sides)
  sides.truncate(if rng.below(6) == 0 { 1 } else { 2 + rng.below(@sides - 1) })
  sides.sort()

  steps = if @grain is :safe_seats { 1 } else { @grain.pick(edit rng, 4, [1, 100, 1000, all_odds]) }
  by_mood = List.filled_by(@moods, _ => draw_shares(edit rng, sides.size, steps))
  var odds = Map<Int, List<Int>>()
  for at, side in sides { odds[side] = by_mood.map(shares => shares[at]) }

  most_seats = @grain.pick(edit rng, 4, [1, 9, 55, 1_000_000_000_000])
  Contest { seats: 1 + rng.below(most_seats), odds, call: none }
}

pub fn Draw.night(self) -> Night {
  var rng = random.new(@seed)
  weights = List.filled_by(@moods, _ => {
    (1 + rng.below(4)) * @grain.pick(edit rng, 1_000_000_000, [1, 123_456_789, 1 << 60])
  })

  var contests = List<Contest>(), combinations = 1
  for _ in 0..@districts {
    var contest = @contest(edit rng)
    if rng.below(4) == 0 or combinations * contest.odds.size > most_combinations {
      contest.call = contest.odds.keys()[rng.below(contest.odds.size)]
    }

    combinations *= contest.winners().size
    contests.push(contest)
  }

  rng.shuffle(edit contests)
  Night { side_count: @sides, weights, contests }
}

pub const fixed_count = 300

// The same nights on every run, which go through each size, from the coarsest grain to the finest.
pub fn fixed_night(n: Int) -> Night {
  sides = 2 + n % 4
  moods = 1 + n / 4 % 4
  Draw { sides, moods, districts: 1 + n % 7, grain: Grain.all[n % 3], seed: u64(n) }.night()
}

// A generator that stopped making one of these would leave the other tests passing.
test "the fixed nights have the cases that are easy to get wrong" {
  nights = List.filled_by(fixed_count, fixed_night)
  contests = nights.flat_map(night => copy night.contests)
  expect contests.any(each => each.is_open() and not each.odds.has(0) and not each.odds.has(1))
  expect contests.any(each => each.is_open() and each.odds.any((_, odds) => odds.has(0)))
  expect contests.any(each => each.odds.any((_, odds) => odds[0] % 10 != 0))
  expect contests.any(each => each.odds.size == 1 and each.call is none)
  expect contests.any(each => each.odds.size == 1 and each.call is not none)
  expect nights.any(night => night.misses(0) > 0 and night.weights.size == 1)
  expect nights.any(night => night.weights.size > 1 and night.misses(0) != night.misses(1))
  expect nights.any(night => {
    endings = night.endings()
    endings.size > 1 and endings.all(ending => ending.result is none)
  })
}
