// Puts the policies in order: by failed requests, then by space, then by search work.
import ./policy { Policy }

pub data Score { policy: Policy, failed_requests: Size, peak_size: Size, holes_examined: Int }

// Policies that tie on all three counts share a place.
pub data Standing { place: Int, score: Score }

// Failures come first because a policy saves space by failing.
fn Score.key(self) -> (Int, Int, Int) { (@failed_requests, @peak_size, @holes_examined) }

// A policy that failed a request is listed after, and placed below, any that served them all.
pub spec fn puts_failures_last(standings: [Standing]) -> Bool {
  every i, served in standings {
    every j, failed in standings {
      if served.score.failed_requests == 0 and failed.score.failed_requests > 0 {
        i < j and served.place < failed.place
      }
    }
  }
}

spec fn is_thriftier(a: Score, b: Score) -> Bool {
  a.failed_requests == 0
    and b.failed_requests == 0
    and (a.peak_size < b.peak_size
      or (a.peak_size == b.peak_size and a.holes_examined < b.holes_examined))
}

pub fn rank(scores: [Score]) -> List<Standing> {
  // Nobody is left out, and no score is changed.
  claim is_permutation(result.map(standing => standing.score), scores)

  claim puts_failures_last(result)

  // Among those that served them all, less space comes first, and then less search work.
  claim every i in 0..result.size {
    every j in 0..result.size {
      if is_thriftier(result[i].score, result[j].score) {
        i < j and result[i].place < result[j].place
      }
    }
  }

  scores
    .sorted_by(score => score.key())
    .map(score => Standing { place: 1 + scores.count(other => other.key() < score.key()), score })
}
