// Generated sequences of calls, retractions and saves by the editors, compared with the model.
import server/scenarios { read_file, run_command, write_file }
import ../chance { Style }
import ../main { reported, with_tool }
import ../model { Contest, Night, all_odds }
import ../model_report { cells }
import ../nights { Draw }

// A call for the side, or with none a retraction. Both numbers wrap around, to fit any night.
type Move { district: u8, side: u8?, is_lower_case: Bool }
type Moves = List<Move> where it.size <= 10

fn Move.on(self, night: Night) -> (Int, Int?) {
  (Int(@district) % night.contests.size, @side.map(side => Int(side) % night.side_count))
}

fn Move.command(self, night: Night) -> Text {
  (at, call) = @on(night)
  command = if call is some(side) { "call any D{at} S{side}" } else { "retract any D{at}" }
  if @is_lower_case { command.lower_ascii() } else { command }
}

// What the files should hold. `copies` has each copy of the file "any" that the editors have saved,
// and `accepted` has the side of each call that's in its calls file, by district.
type Newsroom { copies: List<Night>, accepted: Map<Int, Int> }

// Starts with the night's calls in the editors' file, and no calls file.
fn Newsroom.with_calls_typed(night: Night) -> Newsroom {
  write_file("any", night.file())
  Newsroom { copies: [night], accepted: Map() }
}

// Starts with the night's calls in the calls file.
fn Newsroom.with_calls_saved(night: Night) -> Newsroom {
  (uncalled, call_lines) = night.split_calls()
  var room = Newsroom.with_calls_typed(uncalled)
  write_file("any.calls", call_lines.join("\n"))
  for at, contest in night.contests {
    if contest.call is some(side) { room.accepted[at] = side }
  }

  room
}

// The editors' latest copy.
fn Newsroom.typed(self) -> Night { @copies[@copies.size - 1] }

// The editors' night with the desks' calls too, or none if the two disagree about a race.
fn Newsroom.merged(self) -> Night? {
  var both = @typed()
  for at, side in @accepted {
    if not both.contests[at].winners().has(side) { return none }
    both = both.with_call(at, side)
  }

  both
}

fn Newsroom.allows(self, at: Int, call: Int?) -> Bool {
  @merged() is some(both) and match call {
    some(side) => both.contests[at].winners().has(side)
    none => @accepted.has(at) and @typed().contests[at].call is none
  }
}

// Expects the model's report and the count of calls, and that the editors' file is left alone.
fn Newsroom.expect_report(self, command: Str, style: Style) {
  both = @merged() else panic("the files agree")
  result = run_command(if style is :exact { "{command} --exact" } else { command })
  expect cells(result.stdout) == model_report.summary(both, style)
  expect result == reported(result.stdout, "any", calls: @accepted.size)
  expect read_file("any") == @typed().file()
}

// Expects one line that isn't the count of calls, no figures, and that both files are left alone.
fn Newsroom.expect_refusal(self, command: Str) {
  calls_before = read_file("any.calls")
  result = run_command(command)
  expect result.exit_code == 1 and result.stdout == ""
  expect result.stderr.lines().size == 1 and not result.stderr.contains(" in any.calls")
  expect read_file("any") == @typed().file() and read_file("any.calls") == calls_before
}

fn Newsroom.move_at_desk(edit self, move: Move, style: Style) {
  (at, call) = move.on(@typed())
  command = move.command(@typed())
  if not @allows(at, call) { return @expect_refusal(command) }
  if call is some(side) { @accepted[at] = side } else { _ = @accepted.swap_remove(at) }
  @expect_report(command, style)
}

// The editors type the call into their file, or for a retraction delete that district's call.
fn Newsroom.move_by_editors(edit self, move: Move) {
  (at, call) = move.on(@typed())
  if call is some(side) and not @typed().contests[at].odds.has(side) { return }
  @save_copy(@typed().with_call(at, call))
}

fn Newsroom.save_copy(edit self, take night: Night) {
  write_file("any", night.file())
  @copies.push(night)
}

// Makes the moves, and then expects the figures of a new file that has just the calls that stand.
fn expect_no_trace(take room: Newsroom, moves: Moves) {
  for move in moves { room.move_at_desk(move, :exact) }

  write_file("fresh", (room.merged() else panic("the editors have changed nothing")).file())
  expect run_command("report any --exact")
    == reported(run_command("report fresh --exact").stdout, "any", calls: room.accepted.size)
  expect run_command("seats any --exact") == run_command("seats fresh --exact")
  expect run_command("projection any --exact") == run_command("projection fresh --exact")
}

// A race between two sides, with the first one's percentage under each mood.
fn two_way(seats: Int, percents: [Int]) -> Contest {
  first = percents.map(percent => all_odds / 100 * percent)
  odds = Map.of_pairs([(0, first), (1, first.map(share => all_odds - share))])
  Contest { seats, odds, call: none }
}

// With only three races and two sides, the moves often repeat, contradict or undo one another.
test "after any calls and retractions, the figures are those of the calls that stand" (moves: Moves)
    with scenarios {
  contests = [two_way(2, [80, 40]), two_way(1, [60, 20]), two_way(1, [50, 50])]
  night = Night { side_count: 2, weights: [1, 1], contests }
  with_tool(() => expect_no_trace(Newsroom.with_calls_typed(night), moves))
}

// These nights have calls from the start, unopposed races, and calls that were given 0%.
test "on any night, each command prints the model's figures for the calls that stand" (
  draw: Draw,
  moves: Moves,
) with scenarios {
  with_tool(() => expect_no_trace(Newsroom.with_calls_saved(draw.night()), moves))
}

// The editors may save their file at any time, from a copy of any age.
type Turn = desk(Move) | editors(Move) | save_older_copy(u8)
type Turns = List<Turn> where it.size <= 12

test "whatever the editors save, an accepted call stands, is counted, and leaves their file alone" (
  draw: Draw,
  turns: Turns,
) with scenarios {
  with_tool(() => {
    var room = Newsroom.with_calls_typed(draw.night())
    for turn in turns {
      match turn {
        :desk(move) => room.move_at_desk(move, :rounded)
        :editors(move) => room.move_by_editors(move)
        :save_older_copy(age) => room.save_copy(room.copies[Int(age) % room.copies.size])
      }

      if room.merged() is none {
        room.expect_refusal("report any --exact")
      } else {
        room.expect_report("report any", :exact)
      }
    }
  })
}
