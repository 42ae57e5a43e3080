// Reduces a district's odds without changing any candidate's chances.
import ./election { Candidate, Positive, is_ballot }

// The forecast multiplies every district's odds together, so smaller numbers make it much faster.
pub fn reduce_ballot(candidates: [Candidate], whole: Positive) -> (List<Candidate>, Positive) {
  proved require is_ballot(candidates, whole)
  claim is_ballot(result.0, result.1) and result.0.size == candidates.size

  // Each candidate has the same chances as before.
  claim every at, was in candidates {
    now = result.0[at]
    now.side == was.side
      and now.odds.size == was.odds.size
      and every mood in 0..was.odds.size { now.share(mood) * whole == was.share(mood) * result.1 }
  }

  divisor = common_divisor(candidates, whole)
  reduced = candidates.map(candidate => {
    Candidate { side: candidate.side, odds: candidate.odds.map(share => share / divisor) }
  })

  prove every mood in 0..candidates[0].odds.size {
    candidates.sum(each => each.share(mood)) == divisor * reduced.sum(each => each.share(mood))
  } by {
    shares_are_scaled(candidates, reduced, mood, divisor)
  }

  (reduced, whole / divisor)
}

proof fn shares_are_scaled(large: [Candidate], small: [Candidate], mood: Int, factor: Int) {
  require large.size == small.size
  require every at in 0..large.size { large[at].share(mood) == factor * small[at].share(mood) }
  claim large.sum(each => each.share(mood)) == factor * small.sum(each => each.share(mood))
}

fn common_divisor(candidates: [Candidate], whole: Positive) -> Positive {
  claim whole % result == 0
  claim every candidate in candidates {
    every share in candidate.odds { share % result == 0 }
  }

  var divisor: Positive = whole
  for candidate in candidates {
    for share in candidate.odds { divisor = divisor.gcd(share) }
  }

  divisor
}
