import random { Rng }
import ./election_file { Files, parse }
import ./nights { Draw }
import ./samples { files_of, mistake_in }

test is_start_of {
  "green", "GREEN Left" => true
  "Green", "Greens"     => true
  "Stras", "Straß"      => true
  "ΟΔΟΣ", "Οδοσα"       => true
  "Le", "Lệ"            => true
  "Lê", "Lệ"            => true
  "Green", "green"      => false
  "Green Left", "Green" => false
  "Left", "Green Left"  => false
  "Red", "Reed"         => false
  "Lê", "Lea"           => false
}

test "no other last line needs a newline" {
  start = "chamber 2\nside Red\nside Reds\nmood Calm | 1\nmood Storm | 0.5\n"
  north = "district North | 2 | 80 20 | 40 60\n"
  text = start + each(
    north.trim_end(),
    "{north}call North | Reds",
    "{north}call North | Red\n# call North | Red",
    "{north}call North | Red\n ",
  )
  expect parse(text) == parse("{text}\n")
}

const calm = "side Red\nside Blue\nmood Calm | 1\n"

test "odds are refused if a cut could take a side out of the race unnoticed" {
  (rest, line) = each(
    ("district North | 3 | 100 -0\n", 5),
    ("district North | 2 | 50 50\ndistrict South | 1 | 100 -0.0\n", 6),
    ("district North | 3 | 100 - 0\nside Green\n", 5),
  )
  expect mistake_in("chamber 3\n{calm}{rest}")
    == "line {line}: a cut in these odds could take a side out of the race unnoticed; "
      + "write 0 for -0, and put every side above this line"
  expect parse("{calm}{rest}") succeeds
}

test "odds like those are accepted wherever a cut would be noticed, or do no harm" {
  rest = each(
    "district North | 3 | 100 -",
    "district North | 3 | -0 100\n",
    "district North | 2 | 100 -0\ndistrict South | 1 | 50 50\n",
    "mood Storm | 1\ndistrict North | 3 | 100 -0 | 100 -0\n",
    "district North | 3 | 50 50 -\nside Green\n",
    "district North | 3 | 50 30 20\nside Green\n",
    "district North | 2 | 50 50 0\ndistrict South | 1 | 100 - 0\nside Green\n",
  )
  expect parse("chamber 3\n{calm}{rest}") == parse("{calm}{rest}")
}

// ---- The rest cut each file short at every byte, as a broken copy or save might.

// Each family has three sides whose names start one another in some spelling. A side has its name,
// and then how a call spells it.
const families: List<List<(Text, Text)>> = [
  [("Green", "green"), ("Green Left", "GREEN Left"), ("Greens", "Greens")],
  [("Stras", "Stras"), ("Straß", "STRASS"), ("Straße", "strasse")],
  [("Le", "Le"), ("Lê", "Le\u{302}"), ("Lệ", "Lê\u{323}")],
  [("민", "민"), ("민주", "민\u{110c}\u{116e}"), ("민중", "민주\u{11bc}")],
]

// Small files that state their chamber, with the lines in any order and each call in either file.
fn draw_files(seed: u64) -> Files {
  var rng = random.new(seed)
  night = Draw {
    sides: 2 + rng.below(2),
    moods: 1 + rng.below(2),
    districts: 1 + rng.below(3),
    grain: :coarse,
    seed,
  }.night()

  (uncalled, _) = night.split_calls()
  var family = families[rng.below(families.size)], text = uncalled.file()
  if rng.below(2) == 0 { text = text.replace(" 0", " -0") }  // A spreadsheet may write it so.
  rng.shuffle(edit family)
  for side, (name, _) in family { text = text.replace("side S{side}", "side {name}") }

  // Each kind of line keeps its own order, since the odds go by those of the sides and moods.
  var kinds: List<List<Text>> = [["chamber {night.contests.sum(contest => contest.seats)}"], []]
  for keyword in ["side", "mood", "district"] {
    kinds.push(text.lines().filter(line => line.starts_with(keyword)).map(line => "{line}"))
  }

  var calls = List<Text>()
  for at, contest in night.contests {
    if rng.below(2) == 0 { continue }
    line = "call D{at} | {family[contest.odds.keys()[rng.below(contest.odds.size)]].1}"
    if rng.below(2) == 0 { kinds[1].push(line) } else { calls.push(line) }
  }

  files_of(joined(interleaved(kinds, edit rng), edit rng), joined(calls, edit rng))
}

// Half the time, the next line is of the earliest kind that's left.
fn interleaved(take kinds: List<List<Text>>, edit rng: Rng) -> List<Text> {
  var lines = List<Text>()
  loop {
    kinds.retain(kind => not kind.is_empty())
    if kinds.is_empty() { return lines }
    lines.push(kinds[if rng.below(2) == 0 { 0 } else { rng.below(kinds.size) }].remove(0))
  }
}

fn joined(lines: [Text], edit rng: Rng) -> Text {
  ending = if rng.below(4) == 0 { "\r\n" } else { "\n" }
  lines.join(ending) + if rng.below(4) == 0 { "" } else { ending }
}

// A cut inside a character is left out, since a file that isn't UTF-8 can't be read.
fn cuts_of(text: Str) -> List<Text> {
  List.filled_by(text.size, size => "{text.first_bytes(size)}")
}

fn accepted(files: Files) -> Election? {
  election_file.parse_both(files) catch _ { none }
}

fn can_win(race: District, side: Size) -> Bool {
  race.candidates.any(each => each.side == side) and (race.called_for else side) == side
}

// If every winner that was possible still is, no race has gone to another side, and no result that
// was open is certain.
fn expect_cuts_decide_nothing(files: Files) {
  whole = accepted(files) else return
  cuts = cuts_of(files.editors).map(editors => Files { ..files, editors })
    + cuts_of(files.calls).map(calls => Files { ..files, calls })
  for cut_files in cuts {
    cut = accepted(cut_files) else continue
    expect cut.districts.map(race => race.seats) == whole.districts.map(race => race.seats)
    for at, race in whole.districts {
      for side in 0..whole.sides.size {
        expect can_win(cut.districts[at], side) or not can_win(race, side)
      }
    }
  }
}

test "no cut in files that state the chamber rules out a winner" (seed: u64) {
  expect_cuts_decide_nothing(draw_files(seed))
}

const fixed_count = 2000

test "no cut in the fixed files rules out a winner" {
  expect_cuts_decide_nothing(draw_files(u64(each(0..fixed_count))))
}

// A reader that refused every file would pass the tests above.
test "most of the fixed files are accepted" {
  drawn = List.filled_by(fixed_count, seed => draw_files(u64(seed)))
  expect drawn.count(files => accepted(files) is not none) > fixed_count / 2
}
