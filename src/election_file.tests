const heading = "side Red\nside Blue\nmood Calm | 1\nmood Storm | 0.5\n"
const north = "district North | 2 | 80 20 | 40 60\n"

fn mistake_in(text: Str) -> Text {
  _ = parse(text) catch mistake {
    return if mistake.line is some(line) { "{line}: {mistake.message}" } else { mistake.message }
  }

  "no mistake"
}

test "a file is read, with its odds in lowest terms" {
  candidates = [Candidate { side: 0, odds: [4, 2] }, Candidate { side: 1, odds: [1, 3] }]
  expect parse("{heading}{north}call NORTH | blue") == Election {
    sides: ["Red", "Blue"],
    moods: [
      Mood { name: "Calm", weight: 1_000_000_000 },
      Mood { name: "Storm", weight: 500_000_000 },
    ],
    districts: [District { name: "North", seats: 2, candidates, whole: 5, called_for: 1 }],
  }
}

test "comments, spacing, line endings and the order of the lines don't matter" {
  untidy = "\u{feff}# Tonight\r\n\r\n  district\tNorth|2|80%  20%|40.0 60\r\n{heading}"
  expect parse(untidy) == parse("{heading}{north}")
}

test "a dash leaves a side off the ballot, and 0 doesn't" {
  election = parse("{heading}side Green\ndistrict North | 1 | 100 - 0 | 100 - 0")
  expect election.districts[0].candidates.map(candidate => candidate.side) == [0, 2]
}

test "a file that lacks something is refused" {
  expect mistake_in("") == "it needs two or more sides"
  expect mistake_in("side A\nside B") == "it needs a mood"
  expect mistake_in(heading) == "it needs a district"
}

test "a bad name or weight is refused" {
  expect mistake_in("party A")
    == "1: a line begins with side, mood, district or call, and not 'party'"
  expect mistake_in("side") == "1: the side has no name"
  expect mistake_in("side A | B") == "1: expected `side NAME`"
  expect mistake_in("side Red\nside RED") == "2: there is already a side named 'RED'"
  expect mistake_in("mood Calm") == "1: expected `mood NAME | WEIGHT`"
  weight = each("0", "-1", "many", "1e10", "0.0000000001")
  expect mistake_in("mood Calm | {weight}").starts_with("1: '{weight}' isn't a weight")
}

test "bad seats are refused" {
  seats = each("0", "-2", "1.5", "", "99999999999999999999")
  expect mistake_in("{heading}district A | {seats} | 50 50 | 50 50")
    == "5: '{seats}' isn't a whole number of seats, 1 or more"
  expect mistake_in("{heading}{north}district A | 9223372036854775807 | 50 50 | 50 50")
    == "6: there are too many seats"
}

test "bad odds are refused" {
  start = "{heading}district A | 1 | 50 50"
  expect mistake_in(start).starts_with("5: expected `district NAME | SEATS | ODDS")
  expect mistake_in("{start} | 100") == "5: expected odds for 2 sides under 'Storm', not 1"
  expect mistake_in("{start} | 60 39.5") == "5: the odds under 'Storm' add up to 99.5, and not 100"
  expect mistake_in("{start} | - -") == "5: the odds under 'Storm' add up to 0, and not 100"
  expect mistake_in("{start} | 60 41") == "5: the odds under 'Storm' add up to more than 100"
  expect mistake_in("{start} | 100 -")
    == "5: 'Blue' has to have odds under every mood, or - under every mood"
  word = each("-1", "101", "half", "1e-16")
  expect mistake_in("{start} | {word} 50").starts_with("5: '{word}' isn't a percentage")
}

test "a bad call is refused" {
  start = "{heading}{north}district Keep | 1 | 100 - | 100 -\n"
  expect mistake_in("{start}call North") == "7: expected `call DISTRICT | SIDE`"
  expect mistake_in("{start}call South | Red") == "7: no district is named 'South'"
  expect mistake_in("{start}call North | Green") == "7: no side is named 'Green'"
  expect mistake_in("{start}call Keep | Blue") == "7: Blue isn't standing in Keep"
  expect mistake_in("{start}call North | Red\ncall North | Blue")
    == "8: North is already called for Red"
}
