// Everything that's printed is either a table or a line of prose. A name may have control
// characters, which a terminal would act on. `unicode.format_table` replaces those in a table, and
// this does so in prose.
import printf

// Makes the sentences safe to print, and puts them on one line with a space between them.
pub fn line(sentences: [Text]) -> Text {
  // The claims on a report's verdict and a projection's warning rely on this, since those come
  // last.
  claim if sentences.last() is some(last) {
    result.ends_with("{printf.replace_control_chars(last)}\n")
  }

  sentences.map(sentence => printf.replace_control_chars(sentence)).join(" ") + "\n"
}
