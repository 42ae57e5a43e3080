import ./election_file
import ./nights { Draw }
import ./samples { three_races }

fn Step.text(self) -> Text {
  "{@at}: {@win.text(:exact)}, {@if_won.text(:exact)}, {@if_lost.text(:exact)}"
}

// With the West, Red needs the North, at 0.6. Without it, it needs both: (0.48 + 0.08) / 2 = 0.28.
test "chances that were worked out by hand" {
  expect steps(three_races(), [0]).map(step => step.text())
    == ["0: 3/5, 11/15, impossible", "2: 1/2, 3/5, 7/25", "1: 2/5, 7/10, 4/15"]
}

test "for one side, a win or a loss to its one rival gives the forecast after that call" (
  draw: Draw,
) {
  election = election_file.parse(draw.night().file())
  for side in 0..election.sides.size {
    for step in steps(election, [side]) {
      candidates = election.districts[step.at].candidates
      for winner in candidates {
        if winner.side != side and candidates.size > 2 { continue }
        var called = copy election
        called.call(step.at, winner.side)
        expect forecast.Forecast.of(called).majority_chance(side)
          == if winner.side == side { step.if_won } else { step.if_lost }
      }
    }
  }
}
