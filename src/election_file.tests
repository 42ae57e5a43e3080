import ./election { Candidate }
import ./model { Contest, Night }
import ./nights { Draw }
import ./samples { files_of, mistake_in }

const heading = "side Red\nside Blue\nmood Calm | 1\nmood Storm | 0.5\n"
const north = "district North | 2 | 80 20 | 40 60\n"

test "a file is read, with its odds in lowest terms" {
  candidates = [Candidate { side: 0, odds: [4, 2] }, Candidate { side: 1, odds: [1, 3] }]
  moods = [
    Mood { name: "Calm", weight: 1_000_000_000 },
    Mood { name: "Storm", weight: 500_000_000 },
  ]
  var expected = Election(["Red", "Blue"], moods, [District("North", 2, candidates, 5)])
  expected.call(0, 1)
  expect parse("{heading}{north}call NORTH | blue") == expected
}

test "comments, spacing, line endings and the order of the lines don't matter" {
  untidy = "\u{feff}# Tonight\r\n\r\n  district\tNorth|2|80%  20%|40.0 60\r\n{heading}"
  expect parse(untidy) == parse("{heading}{north}")
}

test "a dash leaves a side off the ballot, and 0 doesn't" {
  election = parse("{heading}side Green\ndistrict North | 1 | 100 - 0 | 100 - 0")
  expect election.districts[0].candidates.map(candidate => candidate.side) == [0, 2]
}

test "a file that lacks something is refused" {
  expect mistake_in("") == "an election needs two or more sides"
  expect mistake_in("side A\nside B") == "an election needs a mood"
  expect mistake_in(heading) == "an election needs a district"
}

test "a bad name or weight is refused" {
  expect mistake_in("party A")
    == "line 1: a line begins with chamber, side, mood, district or call, and not 'party'"
  expect mistake_in("side") == "line 1: the side has no name"
  expect mistake_in("side A | B") == "line 1: expected `side NAME`"
  expect mistake_in("side Red\nside RED") == "line 2: there is already a side named 'RED'"
  expect mistake_in("mood Calm") == "line 1: expected `mood NAME | WEIGHT`"
  weight = each("0", "-1", "many", "1e10", "0.0000000001")
  expect mistake_in("mood Calm | {weight}").starts_with("line 1: '{weight}' isn't a weight")
}

test "bad seats are refused" {
  seats = each("0", "-2", "1.5", "", "99999999999999999999")
  expect mistake_in("{heading}district A | {seats} | 50 50 | 50 50")
    == "line 5: '{seats}' isn't a whole number of seats, 1 or more"
  expect mistake_in("{heading}{north}district A | 9223372036854775807 | 50 50 | 50 50")
    == "line 6: there are too many seats"
}

test "a bad or second chamber line is refused" {
  expect mistake_in("{heading}{north}chamber 2 | 2") == "line 6: expected `chamber SEATS`"
  expect mistake_in("chamber 2\n{heading}{north}chamber {each(2, 3)}")
    == "line 7: there is already a chamber line"
  seats = each("0", "-2", "2.0", "", "two", "2 seats", "99999999999999999999")
  expect mistake_in("{heading}{north}chamber {seats}")
    == "line 6: '{seats}' isn't a whole number of seats, 1 or more"
}

test "a lost district is reported as a short chamber, even if it was called" {
  expect mistake_in("call South | Red\nchamber 3\n{heading}{north}")
    == "line 2: the chamber is 3, but the districts' seats add up to 2"
}

// What a bad paste or a slip of the hand may do to a district's line.
type Slip = kept | lost | more_seats(u8) | fewer_seats(u8)

test "a file is read just when its districts follow the chamber that it states, and add up to it" (
  draw: Draw,
  slips: [Slip; 9],
  place: u8,
) {
  night = draw.night()
  var damaged = Night { ..night, contests: [] }
  for at, contest in night.contests {
    seats = match slips[at] {
      :kept => contest.seats
      :lost => 0
      :more_seats(extra) => contest.seats + extra
      :fewer_seats(missing) => contest.seats - missing
    }

    if seats >= 1 { damaged.contests.push(Contest { ..contest, seats }) }
  }

  stated = night.contests.sum(contest => contest.seats)
  found = damaged.contests.sum(contest => contest.seats)
  var lines = damaged.file().lines().map(line => "{line}\n")
  at = Int(place) % (lines.size + 1)
  lines.insert(at, "chamber {stated}\n")
  if found != stated {
    expect mistake_in(lines.join(""))
      == "line {at + 1}: the chamber is {stated}, but the districts' seats add up to {found}"
  } else if lines[..at].find_where(line => line.starts_with("district")) is some(first) {
    expect mistake_in(lines.join(""))
      == "line {at + 1}: the chamber line comes after a district; move it above line {first + 1}"
  } else {
    expect parse(lines.join("")) == parse(damaged.file())
  }
}

test "bad odds are refused" {
  start = "{heading}district A | 1 | 50 50"
  expect mistake_in(start).starts_with("line 5: expected `district NAME | SEATS | ODDS")
  expect mistake_in("{start} | 100") == "line 5: expected odds for 2 sides under 'Storm', not 1"
  expect mistake_in("{start} | 60 39.5")
    == "line 5: the odds under 'Storm' add up to 99.5, and not 100"
  expect mistake_in("{start} | - -") == "line 5: the odds under 'Storm' add up to 0, and not 100"
  expect mistake_in("{start} | 60 41") == "line 5: the odds under 'Storm' add up to more than 100"
  expect mistake_in("{start} | 100 -")
    == "line 5: 'Blue' has to have odds under every mood, or - under every mood"
  word = each("-1", "101", "half", "1e-16")
  expect mistake_in("{start} | {word} 50").starts_with("line 5: '{word}' isn't a percentage")
}

test "a bad call is refused" {
  start = "{heading}{north}district Keep | 1 | 100 - | 100 -\n"
  expect mistake_in("{start}call North") == "line 7: expected `call DISTRICT | SIDE`"
  expect mistake_in("{start}call South | Red") == "line 7: no district is named 'South'"
  expect mistake_in("{start}call North | Green") == "line 7: no side is named 'Green'"
  expect mistake_in("{start}call Keep | Blue") == "line 7: Blue isn't standing in Keep"
  expect mistake_in("{start}call North | Red\ncall North | Blue")
    == "line 8: North is already called for Red"
}

test "a bad line in the calls file is refused, with that file's name" {
  editors = "{heading}{north}district Keep | 1 | 100 - | 100 -\n"
    + "district Hill | 1 | 10 90 | 10 90\ncall Hill | Red"
  (line, message) = each(
    ("call South | Red", "no district is named 'South'"),
    ("call North | Green", "no side is named 'Green'"),
    ("call Keep | Blue", "Blue isn't standing in Keep"),
    ("call North | Blue", "North is already called for Red"),
    ("call Hill | Blue", "Hill is already called for Red"),
    ("call North", "expected `call DISTRICT | SIDE`"),
    ("chamber 4", "expected `call DISTRICT | SIDE`"),
    ("side Green", "expected `call DISTRICT | SIDE`"),
    ("Keep | Red", "expected `call DISTRICT | SIDE`"),
  )
  expect parse_both(files_of(editors, "# Late\n\ncall North | Red\n{line}\n")) fails Mistake {
    file: "night.calls",
    line: 4,
    message,
  }
}

type Home = editors | calls | both

test "the election is the same whichever file each call is in" (draw: Draw, homes: [Home; 9]) {
  night = draw.night()
  (uncalled, lines) = night.split_calls()
  var files = files_of(uncalled.file())
  for at, line in lines {
    if homes[at] is :editors | :both { files.editors.add("{line}\n") }
    if homes[at] is :calls | :both { files.calls.add("{line}\n") }
  }

  expect parse_both(files) == parse(night.file())
}
