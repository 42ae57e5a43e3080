// Counts, adds and removes the calls in the calls file's text.
import unicode
import ./by_name { district_named, is_new_call, make_call }
import ./election { Election, only_call_changed }
import ./election_file { Files, parse_both }
import ./file_lines { read_lines }
import ./mistake { Mistake }

// Counts the races that are called in the calls file, which `parse_both` has accepted.
pub fn count_saved_calls(files: Files) -> Int {
  Set.of(read_lines(files.calls).map(line => unicode.name_key(line.fields[0]))).size
}

// The files with the calls file's new text, and the election that they describe.
pub type Revision { pub readonly files: Files, pub readonly election: Election }
  // This holds because `Revision.new` checks it on every call.
  claim parse_both(@files) returns read_back and read_back == @election

// This check keeps a bug from saving a file that says anything but what was meant.
fn Revision.new(was: Files, take calls: Text, take election: Election) -> Revision {
  files = Files { ..was, calls }
  read_back = parse_both(files) catch _ { panic("a revised file can be read") }
  if read_back != election { panic("a revised file describes the revised election") }
  Revision { files, election }
}

// Returns the numbers of the lines in the text that call the district at `at`.
fn lines_calling(text: Str, election: Election, at: Size) -> List<Int> {
  read_lines(text)
    .filter(line => line.keyword is :call and election.find_district(line.fields[0]) == at)
    .map(line => line.number)
}

// Adds a line for the call to the end of the calls file, unless it has that call already. One in
// the editors' file isn't enough, since their next save could erase it.
pub fn with_call(files: Files, district: Str, side: Str) -> Revision {
  // A call only adds to the calls file, and changes no other call.
  claim if succeeds {
    result.files.editors == files.editors and result.files.calls.starts_with(files.calls)
  }

  claim if succeeds {
    parse_both(files).find_district(district) is some(at)
      and is_new_call(parse_both(files), result.election, at, district, side)
  }

  var election = parse_both(files), revised = copy files.calls
  at = make_call(edit election, district, side)
  if lines_calling(files.calls, election, at).is_empty() {
    ending = if revised.contains("\r\n") { "\r\n" } else { "\n" }
    if not revised.is_empty() and not revised.ends_with("\n") { revised.add(ending) }
    winner = election.districts[at].called_for else panic("it has just been called")
    revised.add("call {election.districts[at].name} | {election.sides[winner]}{ending}")
  }

  Revision(files, revised, election)
}

// Removes the calls file's lines that call this district, and leaves every other line as it was.
pub fn without_call(files: Files, district: Str) -> Revision {
  claim if succeeds { result.files.editors == files.editors }
  claim if succeeds {
    parse_both(files).find_district(district) is some(at)
      and only_call_changed(parse_both(files), result.election, at, none)
  }

  var election = parse_both(files)
  at = district_named(election, district)
  if lines_calling(files.editors, election, at).first() is some(line) {
    name = election.districts[at].name
    fail Mistake {
      line,
      message: "{name} is called in the editors' file; delete this line by hand",
    }
  }

  election.retract(at) catch refusal { fail Mistake { message: election.explain(refusal, at) } }

  retracted = lines_calling(files.calls, election, at)
  var revised = ""
  pieces = files.calls.split('\n').list()
  for index, piece in pieces {
    if retracted.has(index + 1) { continue }
    revised.add(piece)
    if index + 1 < pieces.size { revised.push('\n') }
  }

  Revision(files, revised, election)
}
