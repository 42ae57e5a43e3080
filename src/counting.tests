import ./election_file
import ./samples { three_races }

fn CombinationCounts.text(self) -> Text { "{@winning} {@deadlocked} {@all}" }

test "each call halves the combinations" {
  var election = three_races()
  expect count(election).text() == "[3, 3] 2 8"

  election.call(0, 0)
  expect count(election).text() == "[3, 0] 1 4"

  election.call(1, 1)
  expect count(election).text() == "[1, 0] 1 2"
  expect count(election).deadlock_prospect() == :open

  election.call(2, 1)
  expect count(election).text() == "[0, 0] 1 1"
  expect count(election).deadlock_prospect() == :certain
}

test "a side has winning combinations only where it stands, even at 0%" {
  election = election_file.parse("""
    side A
    side B
    side C
    mood Calm | 1
    district Big | 2 | 50 50 0
    district Small | 1 | 50 50 -
    """)
  expect count(election).text() == "[2, 2, 2] 0 6"
  expect count(election).deadlock_prospect() == :impossible
}
