// The ways in which the night can still end. This is what the claims in the other modules mean by
// "certain" and "impossible". None of it runs, and it reads only an election's fields, so that it
// shares no mistake with the code that it judges.
part proofs/combinations

import ./election { District, Side }

// Whether the night could still end with these winners: the side that each district was called
// for, and any candidate at all where there's no call.
pub spec fn is_combination(districts: [District], winners: [Side]) -> Bool {
  winners.size == districts.size and every at, district in districts {
    match district.called_for {
      some(side) => winners[at] == side
      none => any candidate in district.candidates { candidate.side == winners[at] }
    }
  }
}

pub spec fn possible_winners(district: District) -> [Side] {
  if district.called_for is some(side) {
    [side]
  } else {
    district.candidates.map(each => each.side)
  }
}

// Lists the remaining combinations.
pub spec fn remaining(districts: [District]) -> [List<Side>] {
  last = districts.last() else return [[]]
  extended(remaining(districts[..districts.size - 1]), possible_winners(last))
}

// Each of `starts`, followed by each of `sides`.
pub spec fn extended(starts: [List<Side>], sides: [Side]) -> [List<Side>] {
  last = sides.last() else return []
  extended(starts, sides[..sides.size - 1]) + starts.map(start => start + [last])
}

// The list has every combination once and nothing else. It's never empty, so nothing is certain for
// want of a combination.
pub proof fn each_is_listed_once(districts: [District], winners: List<Side>) {
  claim remaining(districts).count(each => each == winners)
    == if is_combination(districts, winners) { 1 } else { 0 }
  claim remaining(districts).size >= 1

  counted_once(districts, winners)
}

// A *team* is any number of sides whose seats count together. A side alone is a team of one.
pub spec fn seats_with(districts: [District], winners: [Side], team: [Side]) -> Int {
  claim 0 <= result <= districts.sum(district => district.seats)

  last = districts.last() else return 0
  at = districts.size - 1
  seats_with(districts[..at], winners, team)
    + if winners.get(at) is some(side) and team.has(side) { last.seats } else { 0 }
}

pub spec fn has_majority(districts: [District], winners: [Side], team: [Side]) -> Bool {
  2 * seats_with(districts, winners, team) > districts.sum(district => district.seats)
}
