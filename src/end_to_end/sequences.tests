// Generated sequences of calls, retractions and saves by the editors.
import server/scenarios { read_file, run_command, write_file }
import ../main { night, reported, with_tool }
import ../model { Night }
import ../model_report { cells }
import ../nights { Draw }

type Race = north | east | west
type Winner = red | blue
type Step = call(Race, Winner) | retract(Race)
type Steps = List<Step> where it.size <= 8

test "after any calls and retractions, the figures are those of the calls that stand" (steps: Steps)
    with scenarios {
  with_tool(() => {
    var standing: List<Winner?> = [none, none, none]
    for step in steps {
      match step {
        :call(race, winner) => {
          is_allowed = (standing[Int(race)] else winner) == winner
          expect run_command("call night {race.name} {winner.name}").exit_code
            == if is_allowed { 0 } else { 1 }
          if is_allowed { standing[Int(race)] = winner }
        }
        :retract(race) => {
          is_allowed = standing[Int(race)] is not none
          expect run_command("retract night {race.name}").exit_code
            == if is_allowed { 0 } else { 1 }
          standing[Int(race)] = none
        }
      }
    }

    var fresh: Text = night
    for race in Race.all {
      if standing[Int(race)] is some(winner) { fresh.add("call {race.name} | {winner.name}\n") }
    }

    write_file("fresh", fresh)
    calls = standing.count(winner => winner is not none).with_noun("call", "calls")
    expect run_command("report night --exact")
      == reported(run_command("report fresh --exact").stdout, "{calls} in night.calls")
    expect run_command("seats night --exact") == run_command("seats fresh --exact")
    expect run_command("projection night --exact") == run_command("projection fresh --exact")
  })
}

// A call for the side, or with none a retraction. Both numbers wrap around, to fit any night.
type Move { district: u8, side: u8? }
type Moves = List<Move> where it.size <= 10

fn Move.on(self, drawn: Night) -> (Int, Int?) {
  (Int(@district) % drawn.contests.size, @side.map(side => Int(side) % drawn.side_count))
}

fn command_for(at: Int, call: Int?) -> Text {
  if call is some(side) { "call any D{at} S{side}" } else { "retract any D{at}" }
}

// These nights have calls from the start, unopposed races, and calls that were given 0%.
test "on any night, each command prints the model's figures for the calls that stand" (
  draw: Draw,
  moves: Moves,
) with scenarios {
  with_tool(() => {
    var expected = draw.night()
    (uncalled, call_lines) = expected.split_calls()
    write_file("any", uncalled.file())
    write_file("any.calls", call_lines.join("\n"))
    for move in moves {
      (at, call) = move.on(expected)
      contest = expected.contests[at]
      is_allowed = match call {
        some(side) => contest.winners().has(side)
        none => contest.call is not none
      }

      before = read_file("any.calls")
      result = run_command("{command_for(at, call)} --exact")
      expect result.exit_code == if is_allowed { 0 } else { 1 }
      if is_allowed {
        expected = expected.with_call(at, call)
        expect cells(result.stdout) == model_report.summary(expected, :exact)
      } else {
        expect read_file("any.calls") == before
      }
    }

    write_file("fresh", expected.file())
    calls = expected.contests.count(contest => contest.call is not none).with_noun("call", "calls")
    expect run_command("report any --exact")
      == reported(run_command("report fresh --exact").stdout, "{calls} in any.calls")
    expect run_command("seats any --exact") == run_command("seats fresh --exact")
    expect run_command("projection any --exact") == run_command("projection fresh --exact")
  })
}

// The editors may save their file at any time, from a copy of any age. With a side, they've typed
// that call into it, and with none they've deleted that district's call.
type Event = desk(Move) | editors(Move) | save_older_copy(u8)
type Events = List<Event> where it.size <= 12

// The editors' night with the desks' calls too, or none if the two disagree about a race.
fn merged(typed: Night, accepted: Map<Int, Int>) -> Night? {
  var both = copy typed
  for at, side in accepted {
    if not typed.contests[at].winners().has(side) { return none }
    both = both.with_call(at, side)
  }

  both
}

fn count_line(calls: Int) -> Text {
  "majority: {calls} call{if calls == 1 { "" } else { "s" }} in any.calls\n"
}

test "whatever the editors save, an accepted call stands, is counted, and leaves their file alone" (
  draw: Draw,
  events: Events,
) with scenarios {
  with_tool(() => {
    var copies: List<Night> = [draw.night()], accepted = Map<Int, Int>()
    write_file("any", copies[0].file())
    for event in events {
      typed = copy copies[copies.size - 1]
      match event {
        :desk(move) => {
          (at, call) = move.on(typed)
          is_allowed = merged(typed, accepted) is some(both) and match call {
            some(side) => both.contests[at].winners().has(side)
            none => accepted.has(at) and typed.contests[at].call is none
          }

          answer = run_command(command_for(at, call))
          expect answer.exit_code == if is_allowed { 0 } else { 1 }
          expect read_file("any") == typed.file()
          if not is_allowed {
            expect answer.stderr.lines().size == 1 and not answer.stderr.contains(" in any.calls")
            continue
          }

          if call is some(side) { accepted[at] = side } else { _ = accepted.swap_remove(at) }
          expect answer.stderr == count_line(accepted.size)
        }
        :editors(move) => {
          (at, call) = move.on(typed)
          if call is some(side) and not typed.contests[at].odds.has(side) { continue }
          copies.push(typed.with_call(at, call))
        }
        :save_older_copy(age) => copies.push(copy copies[Int(age) % copies.size])
      }

      saved = copies[copies.size - 1]
      if event is not :desk(_) { write_file("any", saved.file()) }
      result = run_command("report any --exact")
      expect read_file("any") == saved.file()
      if merged(saved, accepted) is some(both) {
        expect cells(result.stdout) == model_report.summary(both, :exact)
        expect result.stderr == count_line(accepted.size)
      } else {
        expect result.exit_code == 1 and result.stdout == "" and result.stderr.lines().size == 1
      }
    }
  })
}
