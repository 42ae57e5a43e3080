import ./nights { Draw }
import ./samples { files_of }

const editors = "side Red\nside Blue\nmood Calm | 1\ndistrict North | 2 | 80 20\n"

test "a call and its retraction leave the text as it was" {
  files = files_of(editors, each("", "# Tonight\n\n", "# Tonight\r\n\r\n"))
  expect without_call(with_call(files, "north", "RED").files, "North").files == files
}

test "a call goes on a line of its own, with the file's line ending, and only once" {
  called = with_call(files_of(editors, "# Late\r\n# desk"), "north", "red").files
  expect called.calls == "# Late\r\n# desk\r\ncall North | Red\r\n"
  expect with_call(called, "North", "Red").files == called
}

test "a retraction removes every copy of a call that was typed by hand" {
  files = files_of(editors, "call north|red\n# call North | Red\n  call NORTH | Red")
  expect without_call(files, "North").files.calls == "# call North | Red\n"
}

// The check before a save only compares elections, so it wouldn't notice a lost comment.
table Aside   | text: Str {
  blank       | ""
  spaces      | " \t"
  comment     | "# Zoë's figures"
  old_call    | "# call D0 | S0"
  bare_return | "# one\rcall D0 | S1"
  marked      | "\u{feff}#"
}

type Asides = List<(u8, Aside)> where it.size <= 6

test "a call and a retraction leave every other line as it was" (
  draw: Draw,
  asides: Asides,
  has_returns: Bool,
) {
  night = draw.night()
  ending = if has_returns { "\r\n" } else { "\n" }
  (uncalled, call_lines) = night.split_calls()
  var lines = call_lines.map(line => "{line}{ending}")
  lines.insert(0, "# Tonight{ending}")
  for (place, aside) in asides {
    lines.insert(Int(place) % lines.size, "{aside.text}{ending}")
  }

  files = files_of(uncalled.file(), lines.join(""))
  for at, contest in night.contests {
    side = contest.winners()[0]
    call_line = "call D{at} | S{side}{ending}"
    if contest.call is none {
      expect with_call(files, "d{at}", "s{side}").files.calls == "{files.calls}{call_line}"
    } else {
      expect without_call(files, "d{at}").files.calls
        == lines.filter(line => line != call_line).join("")
    }
  }
}
