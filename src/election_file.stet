// Reads the editors' file and the calls file into an election. file_lines.stet has a sample.
//
// The kinds of line may come in any order, except that `chamber` comes before every district. The
// calls file has no kind of line but `call`.
import unicode
import ./ballot_fields { read_ballot }
import ./by_name { is_new_call, make_call }
import ./cuts
import ./election { District, Election, Mood, Positive, has_same_races, history_leaves_no_trace }
import ./file_lines { Keyword, Line, read_lines }
import ./mistake { Mistake }

// The text of both files. A calls file that's absent is empty.
pub data Files { editors: Text, calls: Text, calls_name: Text }

type Weight = Decimal(9)

// Every side, mood and district needs a name of its own.
fn check_names(lines: [Line]) {
  var seen = Set<(Keyword, Text)>()
  for line in lines {
    if line.keyword is :chamber | :call { continue }
    name = line.fields[0]
    if name.is_empty() { fail line.mistake("the {line.keyword.name} has no name") }
    if not seen.add((line.keyword, unicode.name_key(name))) {
      fail line.mistake("there is already a {line.keyword.name} named '{name}'")
    }
  }
}

fn read_side(line: Line) -> Text {
  [name] = line.fields else fail line.misshapen()
  name
}

fn read_mood(line: Line) -> Mood {
  [name, number] = line.fields else fail line.misshapen()
  weight = Weight.read(number) else fail bad_weight(line, number)
  Mood { name, weight: Positive.of(weight.units) else fail bad_weight(line, number) }
}

fn bad_weight(line: Line, number: Str) -> Mistake {
  line.mistake("'{number}' isn't a weight above 0 and up to 9 billion, with at most 9 decimals")
}

fn read_district(line: Line, sides: [Text], moods: [Mood]) -> District {
  require moods.size >= 1
  claim if succeeds {
    result.fits(sides.size, moods.size) and result.called_for is none
  }

  if line.fields.size != 2 + moods.size { fail line.misshapen() }
  seats = read_seats(line, line.fields[1])
  (candidates, whole) = read_ballot(line, line.fields[2..], sides, moods)
  District(line.fields[0], seats, candidates, whole)
}

fn read_seats(line: Line, number: Str) -> Positive {
  if number.to_int() is some(seats) and seats >= 1 { return seats }
  fail line.mistake("'{number}' isn't a whole number of seats, 1 or more")
}

// Whether any chamber that these lines state has this many seats.
spec fn is_stated_chamber(seats: Int, lines: [Line]) -> Bool {
  every line in lines {
    if line.keyword is :chamber { line.fields is [number] and number.to_int() == seats }
  }
}

// `found` is the sum of the districts' seats.
fn check_chamber(lines: [Line], found: Int) {
  claim if succeeds { is_stated_chamber(found, lines) }

  chamber_lines = lines.filter(line => line.keyword is :chamber)
  line = chamber_lines.first() else return
  if chamber_lines.get(1) is some(second) { fail second.mistake("there is already a chamber line") }
  [number] = line.fields else fail line.misshapen()
  stated = read_seats(line, number)
  if stated != found {
    fail line.mistake("the chamber is {stated}, but the districts' seats add up to {found}")
  }
}

fn read_call(line: Line, edit election: Election) {
  claim if succeeds {
    line.fields is [district, side]
      and (old election).find_district(district) is some(at)
      and is_new_call(old election, election, at, district, side)
  }

  [district, side] = line.fields else fail line.misshapen()
  _ = make_call(edit election, district, side) catch mistake { fail line.mistake(mistake.message) }
}

// Whether the line calls the district at `at` for this side.
spec fn is_call(line: Line, election: Election, at: Int, winner: Int) -> Bool {
  line.keyword is :call
    and line.fields is [district, side]
    and unicode.name_key(district) == unicode.name_key(election.districts[at].name)
    and unicode.name_key(side) == unicode.name_key(election.sides[winner])
}

// Whether `now` has the races of `was`, and just its calls and those of the lines.
spec fn has_calls_added(was: Election, now: Election, lines: [Line]) -> Bool {
  has_same_races(was, now)
    and every at, district in was.districts {
      now.districts[at].called_for == district.called_for
        or (district.called_for is none
          and now.districts[at].called_for is some(side)
          and lines.any(line => is_call(line, now, at, side)))
    }
    and every line in lines {
      if line.keyword is :call {
        any at, district in now.districts {
          district.called_for is some(side) and is_call(line, now, at, side)
        }
      }
    }
}

fn read_calls(lines: [Line], edit election: Election) {
  claim if succeeds { has_calls_added(old election, election, lines) }

  for done, line in lines {
    invariant has_calls_added(old election, election, lines[..done])

    if line.keyword is :call { read_call(line, edit election) }
  }
}

// Reads the editors' file by itself.
pub fn parse(text: Str) -> Election {
  claim if succeeds {
    is_stated_chamber(result.districts.sum(each => each.seats), read_lines(text))
  }

  claim if succeeds {
    has_calls_added(result.before_any_call(), result, read_lines(text))
  }

  lines = read_lines(text)
  check_names(lines)

  var sides = List<Text>(), moods = List<Mood>()
  for line in lines {
    if line.keyword is :side { sides.push(read_side(line)) }
    if line.keyword is :mood { moods.push(read_mood(line)) }
  }

  if sides.size < 2 {
    fail Mistake { message: "an election needs two or more sides" }
  }

  if moods.is_empty() { fail Mistake { message: "an election needs a mood" } }

  var districts = List<District>(), chamber = 0
  for line in lines {
    if line.keyword is not :district { continue }
    district = read_district(line, sides, moods)
    chamber = chamber.checked_add(district.seats) else fail line.mistake("there are too many seats")
    districts.push(district)
  }

  // This comes before the calls, since a lost district would also make its call a mistake.
  check_chamber(lines, chamber)
  cuts.check_chamber_comes_first(lines)
  if districts.is_empty() { fail Mistake { message: "an election needs a district" } }

  var election = Election(sides, moods, districts)
  spec uncalled = election
  read_calls(lines, edit election)
  cuts.check_last_call(text, lines, election.sides)
  cuts.check_last_district(lines, election)
  proof history_leaves_no_trace(uncalled, election.before_any_call())
  election
}

fn read_calls_file(text: Str, edit election: Election) {
  lines = read_lines(text) catch mistake { fail not_a_call(mistake.line) }
  if lines.first_where(line => line.keyword is not :call) is some(other) {
    fail not_a_call(other.number)
  }

  read_calls(lines, edit election)
  cuts.check_last_call(text, lines, election.sides)
}

fn not_a_call(line: Int?) -> Mistake {
  Mistake { line, message: "expected `{Keyword.call.usage}`" }
}

// Returns the editors' election, with the calls of both files.
pub fn parse_both(files: Files) -> Election {
  claim if succeeds {
    is_stated_chamber(result.districts.sum(each => each.seats), read_lines(files.editors))
  }

  claim if succeeds {
    has_calls_added(parse(files.editors), result, read_lines(files.calls))
  }

  var election = parse(files.editors)
  read_calls_file(files.calls, edit election) catch mistake {
    fail Mistake { ..mistake, file: files.calls_name }
  }

  election
}
