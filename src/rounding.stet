// Rounds fractions of seats to whole seats without changing their sum, by largest remainders.
import big { Integer }

// How far these seats are below `weight` divided by `whole`, times `whole`.
pub spec fn shortfall(weight: Integer, whole: Integer, seats: Int) -> Int {
  weight.value() - seats * whole.value()
}

// Rounds each of `weights` divided by `whole`, which add up to `chamber`. Each is rounded down, and
// the seats that are left over go to the largest remainders, and among equals to the earliest.
pub fn to_whole_seats(weights: [Integer], whole: Integer, chamber: Int) -> List<Int> {
  proved require whole.value() > 0
  proved require weights.sum(weight => weight.value()) == chamber * whole.value()
  claim result.size == weights.size and result.sum() == chamber

  // Each is less than a seat out.
  claim every at, seats in result {
    -whole.value() < shortfall(weights[at], whole, seats) < whole.value()
  }

  // Moving a seat from one to another would never bring the two closer.
  claim every a, more in result {
    every b, fewer in result {
      shortfall(weights[a], whole, more) - shortfall(weights[b], whole, fewer) <= whole.value()
    }
  }

  divisions = weights.map(weight => weight.div_rem_floor(whole) else panic("a whole is above 0"))
  var seats = divisions.map(each => each.quotient.to_int() else panic("it's within the chamber"))
  var owed = divisions.map(each => each.remainder)
  proof shortfalls_add_up(weights, whole, seats, owed)
  for given in seats.sum()..chamber {
    invariant seats.size == weights.size and owed.size == weights.size and seats.sum() == given
    invariant every at, rest in owed { rest.value() == shortfall(weights[at], whole, seats[at]) }
    invariant every rest in owed { -whole.value() < rest.value() < whole.value() }
    invariant every a in owed {
      every b in owed { a.value() - b.value() <= whole.value() }
    }

    proof shortfalls_add_up(weights, whole, seats, owed)
    at = first_largest(owed)
    seats[at] += 1
    owed[at] = owed[at].sub(whole)
  }

  seats
}

fn first_largest(numbers: [Integer]) -> Size {
  require numbers.size > 0
  claim result < numbers.size
  claim every number in numbers { number.value() <= numbers[result].value() }
  claim every number in numbers[..result] { number.value() < numbers[result].value() }

  var best: Size = 0
  for at, number in numbers {
    if number.compare(numbers[best]) > 0 { best = at }
  }

  best
}

proof fn shortfalls_add_up(weights: [Integer], whole: Integer, seats: [Int], owed: [Integer]) {
  require seats.size == weights.size and owed.size == weights.size
  require every at, rest in owed { rest.value() == shortfall(weights[at], whole, seats[at]) }
  claim owed.sum(rest => rest.value())
    == weights.sum(weight => weight.value()) - seats.sum() * whole.value()

  if weights.size > 0 {
    last = weights.size - 1
    shortfalls_add_up(weights[..last], whole, seats[..last], owed[..last])
  }
}
