fn rounded(weights: [Int], whole: Int) -> List<Int> {
  big_weights = weights.map(weight => Integer.from_int(weight))
  to_whole_seats(big_weights, Integer.from_int(whole), weights.sum() / whole)
}

test "the nearest whole numbers stand if they add up" {
  expect rounded([51, 88, 61, 0], 10) == [5, 9, 6, 0]
  expect rounded([499, 501], 1000) == [0, 1]
  expect rounded([30, 0, 20], 10) == [3, 0, 2]
}

test "a seat that would be lost goes to the largest fraction" {
  expect rounded([53, 24, 23], 10) == [5, 3, 2]
  expect rounded([0, 39, 41, 40, 38, 42], 100) == [0, 0, 1, 0, 0, 1]
}

test "a seat that would be invented comes off the smallest fraction" {
  expect rounded([17, 56, 27], 10) == [2, 5, 3]
}

test "a tie goes to the earlier side" {
  expect rounded([3, 3], 2) == [2, 1]
  expect rounded([1, 5], 2) == [1, 2]
  expect rounded([0, 10, 10, 10], 3) == [0, 4, 3, 3]
  expect rounded([2, 2, 2], 3) == [1, 1, 0]
}

test "the largest chamber is rounded exactly" {
  most = Int.max_value()
  half = Integer.from_int(most)
  expect to_whole_seats([half, half], Integer.from_int(2), most) == [most / 2 + 1, most / 2]
}
