// Small elections and files for the other tests.
import ./election { Candidate, District, Election, Mood, Positive, Share }
import ./election_file { Files }

// A race between sides 0 and 1, with side 0's percentage under each mood.
pub fn duel(name: Str, seats: Positive, odds: [Share]) -> District {
  candidates = [
    Candidate { side: 0, odds: copy odds },
    Candidate { side: 1, odds: odds.map(share => 100 - share) },
  ]
  District(name, seats, candidates, 100)
}

// Red and Blue, under two moods that are equally believable.
pub fn red_and_blue(districts: [District]) -> Election {
  moods = [Mood { name: "Red wave", weight: 1 }, Mood { name: "Blue wave", weight: 1 }]
  Election(["Red", "Blue"], moods, copy districts)
}

// Four seats: two in the North, and one each in the East and the West.
pub fn three_races() -> Election {
  red_and_blue([duel("North", 2, [80, 40]), duel("East", 1, [60, 20]), duel("West", 1, [50, 50])])
}

pub fn files_of(editors: Str, calls: Str = "") -> Files {
  Files { editors, calls, calls_name: "night.calls" }
}

pub fn mistake_in(editors: Str) -> Text {
  _ = election_file.parse(editors) catch mistake { return mistake.text() }
  "no mistake"
}
