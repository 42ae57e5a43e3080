// Finds the districts and sides that a `call` line or the command line names, and makes a call by
// those names. A name that matches nothing is a mistake.
import ./election { Election, Side, only_call_changed }
import ./mistake { Mistake }

pub fn district_named(election: Election, name: Str) -> Size {
  election.find_district(name) else fail Mistake { message: "no district is named '{name}'" }
}

fn side_named(election: Election, name: Str) -> Side {
  election.find_side(name) else fail Mistake { message: "no side is named '{name}'" }
}

// Returns the named sides, in the file's order.
pub fn team_named(election: Election, names: [Text]) -> List<Side> {
  claim if succeeds {
    every side: Side {
      result.has(side) == names.any(name => election.find_side(name) == side)
    }
  }

  var team = List<Side>()
  for name in names {
    side = side_named(election, name)
    if team.has(side) {
      fail Mistake { message: "{election.sides[side]} is named twice" }
    }

    team.push(side)
  }

  team.sorted()
}

// Whether the named district is at `at` and is now called for the named side, with no call replaced
// and nothing else changed.
pub spec fn is_new_call(was: Election, now: Election, at: Int, district: Str, side: Str) -> Bool {
  was.districts.get(at) is some(race)
    and was.find_district(district) == at
    and was.find_side(side) is some(winner)
    and (race.called_for is none or race.called_for == winner)
    and only_call_changed(was, now, at, winner)
}

// Makes a call by name, whether it's in the file or new, and returns the district's position.
pub fn make_call(edit election: Election, district: Str, side: Str) -> Size {
  claim if succeeds { is_new_call(old election, election, result, district, side) }

  at = district_named(election, district)
  winner = side_named(election, side)
  election.call(at, winner) catch refusal {
    fail Mistake { message: election.explain(refusal, at) }
  }

  at
}
