import ./election { Candidate, District }
import ./samples { duel, red_and_blue, three_races }

fn Beliefs.text(self) -> Text { "{@weights} of {@whole}, {@misses} missed" }

test "a call favors the moods that expected it" {
  var election = three_races()
  expect weigh_moods(election).text() == "[1, 1] of 2, 0 missed"

  election.call(0, 0)
  expect weigh_moods(election).text() == "[80, 40] of 120, 0 missed"

  election.call(1, 1)
  expect weigh_moods(election).text() == "[3200, 3200] of 6400, 0 missed"
}

test "a call rules out a mood that gave it 0%" {
  var election = red_and_blue([duel("A", 1, [1, 0])])
  election.call(0, 0)
  expect weigh_moods(election).text() == "[1, 0] of 1, 0 missed"
}

test "if every mood has missed a call, they're weighed by their other calls" {
  // Both gave 30% to the call that they didn't miss, though in districts with different units.
  in_tenths = [Candidate { side: 0, odds: [0, 3] }, Candidate { side: 1, odds: [10, 7] }]
  var election = red_and_blue([duel("A", 1, [30, 0]), District("B", 1, in_tenths, 10)])
  election.call(0, 0)
  election.call(1, 0)
  expect weigh_moods(election).text() == "[300, 300] of 600, 1 missed"
}

test "news of one side's win weighs the moods as its call does" {
  var election = three_races()
  election.call(0, 0)
  after = weigh_moods(election).after_win(election, 1, [1])
  election.call(1, 1)
  expect after == weigh_moods(election)
}

test "news of a team's win adds its members' odds, and may bring a mood back" {
  candidates = [
    Candidate { side: 0, odds: [0, 3] },
    Candidate { side: 1, odds: [0, 4] },
    Candidate { side: 2, odds: [10, 3] },
  ]
  var election = red_and_blue([duel("A", 1, [30, 0]), District("B", 1, candidates, 10)])
  election.call(0, 0)
  expect weigh_moods(election).text() == "[30, 0] of 30, 0 missed"
  expect weigh_moods(election).after_win(election, 1, [0, 1]).text()
    == "[300, 700] of 1000, 1 missed"
}
