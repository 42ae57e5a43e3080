// Reads a district's fields of odds, one for each mood, into its ballot: who stands, and with what
// chances.
import ./election { Candidate, Mood, Positive, Share, is_ballot }
import ./file_lines { Line }
import ./lowest_terms { reduce_ballot }
import ./mistake { Mistake }

type Percent = Decimal(15)

const hundred_percent: Percent = 100

// Returns the candidates, and the whole that their odds are shares of. `fields` are the line's
// odds.
pub fn read_ballot(
  line: Line,
  fields: [Text],
  sides: [Text],
  moods: [Mood],
) -> (List<Candidate>, Positive) {
  require moods.size >= 1 and fields.size == moods.size
  claim if succeeds { is_ballot(result.0, result.1) }
  claim if succeeds {
    every each in result.0 { each.side < sides.size and each.odds.size == moods.size }
  }

  var by_mood = List<List<Share?>>()
  for at, mood in moods { by_mood.push(read_odds(line, fields[at], mood, sides.size)) }

  reduce_ballot(read_candidates(line, sides, by_mood), hundred_percent.units)
}

// Reads one mood's odds, which have a word for each side. A side that isn't standing gets none.
pub fn read_odds(line: Line, field: Str, mood: Mood, side_count: Int) -> List<Share?> {
  claim if succeeds { result.size == side_count }
  claim if succeeds { result.sum(share => share else 0) == hundred_percent.units }

  var odds = List<Share?>(), total: Percent = 0
  for word in field.words() {
    invariant odds.sum(share => share else 0) == total.units and total <= hundred_percent

    if word == "-" {
      odds.push(none)
      continue
    }

    percent = Percent.read(word.trim_suffix("%")) else fail bad_percent(line, word)
    if percent < 0 or percent > hundred_percent { fail bad_percent(line, word) }
    total += percent
    if total > hundred_percent {
      fail line.mistake("the odds under '{mood.name}' add up to more than 100")
    }

    odds.push(percent.units)
  }

  if odds.size != side_count {
    fail line.mistake("expected odds for {side_count} sides under '{mood.name}', not {odds.size}")
  }

  if total < hundred_percent {
    sum = total.text().without_trailing_zeros()
    fail line.mistake("the odds under '{mood.name}' add up to {sum}, and not 100")
  }

  odds
}

fn bad_percent(line: Line, word: Str) -> Mistake {
  line.mistake("'{word}' isn't a percentage from 0 to 100, with at most 15 decimals")
}

// Turns each mood's odds into each candidate's.
fn read_candidates(line: Line, sides: [Text], by_mood: [List<Share?>]) -> List<Candidate> {
  proved require by_mood.size >= 1
  proved require every row in by_mood {
    row.size == sides.size and row.sum(share => share else 0) == hundred_percent.units
  }

  claim if succeeds { is_ballot(result, hundred_percent.units) }
  claim if succeeds {
    every each in result { each.side < sides.size and each.odds.size == by_mood.size }
  }

  var candidates = List<Candidate>()
  for side, name in sides {
    invariant every each in candidates { each.side < side and each.odds.size == by_mood.size }
    invariant every mood, row in by_mood {
      candidates.sum(each => each.share(mood)) == row[..side].sum(share => share else 0)
    }

    if by_mood.all(row => row[side] is none) { continue }
    if by_mood.any(row => row[side] is none) {
      fail line.mistake("'{name}' has to have odds under every mood, or - under every mood")
    }

    odds = by_mood.map(row => row[side] else panic("it has odds under every mood"))
    candidates.push(Candidate { side, odds })
  }

  candidates
}
