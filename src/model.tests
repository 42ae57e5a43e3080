// A slow model for the other tests. It lists every combination under every mood, and uses nothing
// of the program's.

type Quarters = Int where 0 <= it <= 4
type UpToTwo = Int where 0 <= it <= 2
type Few = Int where 1 <= it <= 4

// For each mood, `cuts` has two places at which to cut four quarters into the sides' odds.
pub data DrawnDistrict {
  seats: Few,
  cuts: [(Quarters, Quarters); 3],
  has_third_side: Bool,
  is_unopposed: Quarters,  // only if it's 4
  call: UpToTwo?,
}

type DrawnDistricts = List<DrawnDistrict> where 1 <= it.size <= 5
type DrawnWeights = List<Few> where 1 <= it.size <= 3

pub data Night { has_third_side: Bool, weights: DrawnWeights, districts: DrawnDistricts }

// One combination that agrees with the calls. `result` is the side with a majority, if any has one.
pub data Ending { winners: List<Int>, seats: List<Int>, result: Int?, weight: Int }

pub fn Night.side_count(self) -> Int {
  if @has_third_side { 3 } else { 2 }
}

fn Night.standing(self, district: DrawnDistrict) -> List<Int> {
  if district.is_unopposed == 4 { return [district.seats % @side_count()] }
  if @has_third_side and district.has_third_side { [0, 1, 2] } else { [0, 1] }
}

fn Night.called(self, district: DrawnDistrict) -> Int? {
  sides = @standing(district)
  sides[(try district.call) % sides.size]
}

pub fn Night.is_open(self, at: Int) -> Bool {
  @districts[at].call is none and @standing(@districts[at]).size > 1
}

fn Night.quarters(self, district: DrawnDistrict, mood: Int, side: Int) -> Int {
  (a, b) = district.cuts[mood]
  match @standing(district).size {
    1 => 4
    2 => [a, 4 - a][side]
    else => [min(a, b), max(a, b) - min(a, b), 4 - max(a, b)][side]
  }
}

// The night as the editors would write it.
pub fn Night.file(self) -> Text {
  var text = ""
  for side in 0..@side_count() { text.add("side S{side}\n") }
  for mood, weight in @weights { text.add("mood M{mood} | {weight}\n") }
  for at, district in @districts {
    text.add("district D{at} | {district.seats}")
    for mood in 0..@weights.size {
      text.add(" |")
      for side in 0..@side_count() {
        is_standing = @standing(district).has(side)
        text.add(if is_standing { " {25 * @quarters(district, mood, side)}" } else { " -" })
      }
    }

    text.add("\n")
    if @called(district) is some(side) { text.add("call D{at} | S{side}\n") }
  }

  text
}

fn Night.misses(self, mood: Int) -> Int {
  @districts.count(each => @called(each) is some(side) and @quarters(each, mood, side) == 0)
}

fn Night.weight_of(self, winners: [Int]) -> Int {
  var sum = 0
  for mood, prior in @weights {
    if any other in 0..@weights.size { @misses(other) < @misses(mood) } { continue }
    var weight: Int = prior
    for at, district in @districts {
      quarters = @quarters(district, mood, winners[at])
      weight *= if quarters == 0 and district.call is not none { 4 } else { quarters }
    }

    sum += weight
  }

  sum
}

pub fn Night.endings(self) -> List<Ending> {
  var combinations: List<List<Int>> = [[]]
  for district in @districts {
    sides: List<Int> = if @called(district) is some(side) { [side] } else { @standing(district) }
    combinations = combinations.flat_map(start => sides.map(side => start + [side]))
  }

  combinations.map(winners => {
    var seats = List.filled(@side_count(), 0)
    for at, winner in winners { seats[winner] += @districts[at].seats }
    result: Int? = seats.find_where(own => own > seats.sum() - own)
    Ending { winners, seats, result, weight: @weight_of(winners) }
  })
}

pub fn weight_where(endings: [Ending], holds: fn(Ending) -> Bool) -> Int {
  endings.sum(ending => if holds(ending) { ending.weight } else { 0 })
}
