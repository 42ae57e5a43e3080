import ./samples { duel, three_races }

test "a call for another side is refused until the first is retracted" {
  var election = three_races()
  election.call(0, 1)
  election.call(0, 1)
  expect election.call(0, 0) fails :already_called(1)
  expect election.districts[0].holder() == 1

  election.retract(0)
  election.call(0, 0)
  expect election.districts[0].holder() == 0
}

test "a side that isn't standing can't be called, and an open race can't be retracted" {
  var election = three_races()
  expect election.call(0, 2) fails :not_standing(2)
  expect election.retract(0) fails :not_called
  expect election == three_races()
}

test "retracting an earlier call leaves just the later one" {
  var election = three_races(), without = three_races()
  election.call(0, 0)
  election.call(2, 1)
  election.retract(0)
  without.call(2, 1)
  expect election == without
}

test "an unopposed side holds its district without a call" {
  candidates = [Candidate { side: 1, odds: [1] }]
  district = District("Keep", 3, candidates, 1)
  expect district.holder() == 1
  expect district.can_go_to([1]) and not district.can_go_to([0])
}

test "partners hold a district in which nobody else stands, and their odds add up" {
  candidates = [
    Candidate { side: 0, odds: [1] },
    Candidate { side: 1, odds: [0] },
    Candidate { side: 3, odds: [4] },
  ]
  district = District("Keep", 3, candidates, 5)
  expect district.is_held_by([0, 1, 3]) and not district.is_held_by([0, 2, 3])
  expect district.can_go_to([1, 2]) and not district.can_go_to([2])
  expect district.odds([0, 2, 3], 0) == 5 and district.odds([1, 2], 0) == 0
}

// Each longer name comes first, where a match of just a part would find it.
const overlapping: List<Text> = ["North Shore", "Far North", "North", "Shore", "Nor"]

test "a side or a district is found only by its whole name, in any case" {
  districts = overlapping.map(name => duel(name, 1, [50]))
  election = Election(overlapping, [Mood { name: "Calm", weight: 1 }], districts)
  for name in overlapping {
    for start in 0..=name.size {
      for end in start..=name.size {
        piece = name[start..end]
        expected = overlapping.find_where(whole => whole.equals_no_case_ascii(piece.trim()))
        expect election.find_side(piece.upper_ascii()) == expected
        expect election.find_district(piece.upper_ascii()) == expected
      }
    }

    expect election.find_side("{name}s") is none and election.find_district("{name}s") is none
  }
}
