// Rounds fractions of seats to whole seats without changing their sum, by largest remainders.
import big { Integer }

// Rounds each of `weights` divided by `whole`, which add up to `chamber`. Each is rounded down, and
// the seats that are left over go to the largest remainders, and among equals to the earliest.
pub fn to_whole_seats(weights: [Integer], whole: Integer, chamber: Int) -> List<Int> {
  divisions = weights.map(weight => weight.div_rem_floor(whole) else panic("a whole is above 0"))
  var seats = divisions.map(each => each.quotient.to_int() else panic("it's within the chamber"))
  var owed = divisions.map(each => each.remainder)
  for _ in seats.sum()..chamber {
    at = first_largest(owed)
    seats[at] += 1
    owed[at] = owed[at].sub(whole)
  }

  seats
}

fn first_largest(numbers: [Integer]) -> Size {
  var best: Size = 0
  for at, number in numbers {
    if number.compare(numbers[best]) > 0 { best = at }
  }

  best
}
