// Something that's wrong in the files, or in what a command asks of them.

// `line` is none unless the mistake is in one line, and `file` unless that's in the calls file.
pub data Mistake { file: Text? = none, line: Int? = none, message: Text }

pub fn Mistake.text(self) -> Text {
  located = if @line is some(line) { "line {line}: {@message}" } else { @message }
  if @file is some(file) { "{file}: {located}" } else { located }
}
