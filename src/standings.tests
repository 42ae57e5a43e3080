import ./samples { duel, red_and_blue, three_races }

test "a majority is more than half the chamber" {
  chambers = [1, 2, 3, 4, 538].map(seats => red_and_blue([duel("Only", seats, [50, 50])]))
  expect chambers.map(majority_size) == [1, 2, 2, 3, 270]
}

test "seats move from undeclared to the side that they're called for" {
  var election = three_races()
  expect count_seats(election) == Standings { chamber: 4, won: [0, 0], undeclared: 4 }

  election.call(0, 1)
  expect count_seats(election) == Standings { chamber: 4, won: [0, 2], undeclared: 2 }
}

test "half the chamber blocks the other side, but isn't a majority" {
  var election = three_races()
  election.call(0, 0)
  expect majority_prospect(election, [0]) == :open
  expect majority_prospect(election, [1]) == :impossible

  election.call(1, 0)
  expect majority_prospect(election, [0]) == :certain
}

test "odds of 100% don't make a majority certain" {
  election = red_and_blue([duel("Only", 1, [100, 100])])
  expect majority_prospect(election, [each(0, 1)]) == :open
}

test "partners' seats count together" {
  var election = three_races()
  election.call(0, 0)
  election.call(1, 1)
  expect fewest_seats(election, [0]) == 2 and most_seats(election, [0]) == 3
  expect fewest_seats(election, [0, 1]) == 4
  expect seats_needed(election, [0]) == 1 and seats_needed(election, [0, 1]) == 0
  expect majority_prospect(election, [0, 1]) == :certain
}
