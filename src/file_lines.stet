// Splits the editors' file or the calls file into lines. Each is a keyword and then fields, with |
// between them:
//
//     chamber 2
//     side Red
//     side Blue
//     mood Red wave | 1
//     mood Blue wave | 3
//     district North | 2 | 80 20 | 40 60
//     call North | Blue
//
// Blank lines, and those that begin with #, are skipped.
import unicode
import ./mistake { Mistake }

pub table Keyword | usage: Str {
  chamber         | "chamber SEATS"
  side            | "side NAME"
  mood            | "mood NAME | WEIGHT"
  district        | "district NAME | SEATS | ODDS, with one field of odds for each mood"
  call            | "call DISTRICT | SIDE"
}

pub data Line { number: Int, keyword: Keyword, fields: List<Text> }

pub fn Line.mistake(self, message: Str) -> Mistake { Mistake { line: @number, message } }

pub fn Line.misshapen(self) -> Mistake { @mistake("expected `{@keyword.usage}`") }

// Returns none for a blank line or a comment.
fn read_line(number: Int, text: Str) -> Line? {
  content = unicode.trim(text.trim_prefix("\u{feff}"))
  word = try content.words().first()
  if word.starts_with("#") { return none }
  keyword = Keyword.from_name(word) else fail Mistake {
    line: number,
    message: "a line begins with chamber, side, mood, district or call, and not '{word}'",
  }

  fields = content[word.size..].split('|').map(field => "{unicode.trim(field)}")
  Line { number, keyword, fields }
}

pub fn read_lines(text: Str) -> List<Line> {
  var lines = List<Line>()
  for index, content in text.lines() {
    if read_line(index + 1, content) is some(line) { lines.push(line) }
  }

  lines
}
