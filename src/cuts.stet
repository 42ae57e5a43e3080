// The rule about files that a broken copy or save has cut short. If the files are accepted and
// state the chamber, no cut makes an open result certain or gives a race to another side.
//
// A cut loses the end of one line and every line below it. What's left is mostly refused as any
// mistake is, or has only lost something that rules out no winner, such as a call. But three kinds
// of cut could do harm unnoticed, and each has a check here:
//
// - It loses districts, and the chamber line with them: `check_chamber_comes_first`.
// - It leaves another side's name at the end of a call: `check_last_call`.
// - It takes a side out of the last district's race: `check_last_district`.
//
// The second check refuses the file that was cut. After the other two cuts nothing looks wrong, so
// their checks refuse the whole file, before it can be cut.
import unicode
import ./ballot_fields { read_odds }
import ./election { District, Election, Mood }
import ./file_lines { Line }

// A cut that loses a district has to leave the chamber line behind to notice it.
pub fn check_chamber_comes_first(lines: [Line]) {
  chamber = lines.first_where(line => line.keyword is :chamber) else return
  first = lines.first_where(line => line.keyword is :district) else return
  if first.number < chamber.number {
    fail chamber.mistake(
      "the chamber line comes after a district; move it above line {first.number}"
    )
  }
}

// Only its newline shows that a call for Green isn't what's left of one for Green Left.
pub fn check_last_call(text: Str, lines: [Line], sides: [Text]) {
  line = lines.last() else return
  if line.keyword is not :call or text.ends_with("\n") or line.number < text.lines().size { return }
  [_, side] = line.fields else fail line.misshapen()
  if sides.first_where(other => is_start_of(side, other)) is some(longer) {
    fail line.mistake(
      "'{side}' may be '{longer}' cut short; check the side, and end the line with a newline"
    )
  }
}

// Whether typing more after `start` could spell this name. Accents may be typed after their letter,
// and in any order, so "Le" and "Lê" are both starts of "Lệ".
fn is_start_of(start: Str, name: Str) -> Bool {
  key = unicode.name_key(name)
  var missing = unicode.nfd(key).char_list()
  for char in unicode.nfd(unicode.name_key(start)).chars {
    _ = missing.remove(missing.find(char) else return false)
  }

  var completed: Text = start
  for char in missing { completed.push_char(char) }
  not missing.is_empty() and unicode.name_key(completed) == key
}

// A cut in the last district's odds keeps every seat, so the chamber line doesn't notice it. It can
// turn `100 -0` into `100 -`, and `100 - 0` too if the third side's line is lost with it.
pub fn check_last_district(lines: [Line], election: Election) {
  // The rule promises nothing for a file that doesn't state its chamber.
  if not lines.any(line => line.keyword is :chamber) { return }

  at = lines.find_last_where(line => line.keyword is :district) else panic("there's a district")
  sides_kept = lines[..at].count(line => line.keyword is :side)
  moods_kept = lines[..at].count(line => line.keyword is :mood)
  if is_lost_candidate_noticed(election, sides_kept, moods_kept) { return }

  race = election.districts[election.districts.size - 1]
  if can_lose_candidate(lines[at], race, election.sides[..sides_kept], election.moods[0]) {
    fail lines[at].mistake(
      "a cut in these odds could take a side out of the race unnoticed; "
        + "write 0 for -0, and put every side above this line"
    )
  }
}

// Whether a cut that takes a side out of the last district's race always leaves another mistake.
// It keeps only the sides and moods that are above that district's line.
fn is_lost_candidate_noticed(election: Election, sides_kept: Int, moods_kept: Int) -> Bool {
  // An election needs two sides and a mood.
  if sides_kept < 2 or moods_kept == 0 { return true }

  // The line needs a field for each mood that's kept, so the first field has to be whole. That one
  // still has odds for every candidate, and a side has to stand under every mood or under none.
  if moods_kept > 1 { return true }

  // An earlier district has odds for every side and mood, which is too many once one is lost.
  keeps_all = sides_kept == election.sides.size and moods_kept == election.moods.size
  election.districts.size > 1 and not keeps_all
}

// Whether the first field of odds, cut short, would read as a race with fewer candidates.
fn can_lose_candidate(line: Line, race: District, sides: [Text], mood: Mood) -> Bool {
  odds = line.fields[2]
  for size in 0..odds.size {
    cut = read_odds(line, odds.first_bytes(size), mood, sides.size) catch _ { continue }
    if cut.count(share => share is not none) < race.candidates.size { return true }
  }

  false
}
