part of combinations

pub proof fn some_remain(districts: [District]) {
  claim remaining(districts).size >= 1

  if districts.size > 0 { some_remain(districts[..districts.size - 1]) }
}

proof fn count_extended(starts: [List<Side>], sides: [Side], winners: List<Side>) {
  require every later in 0..sides.size {
    every earlier in 0..later { sides[earlier] < sides[later] }
  }

  claim extended(starts, sides).count(each => each == winners)
    == if winners.last() is some(last) and sides.has(last) {
      starts.count(each => each == winners[..winners.size - 1])
    } else {
      0
    }

  if sides.last() is some(last) { count_extended(starts, sides[..sides.size - 1], winners) }
}

proof fn counted_once(districts: [District], winners: List<Side>) {
  claim remaining(districts).count(each => each == winners)
    == if is_combination(districts, winners) { 1 } else { 0 }

  if districts.last() is some(last) {
    earlier = districts[..districts.size - 1]
    count_extended(remaining(earlier), possible_winners(last), winners)
    if winners.size > 0 { counted_once(earlier, winners[..winners.size - 1]) }
  }
}

pub proof fn listed_are_combinations(districts: [District]) {
  claim every winners in remaining(districts) { is_combination(districts, winners) }

  prove every winners in remaining(districts) { is_combination(districts, winners) } by {
    counted_once(districts, winners)
  }
}
