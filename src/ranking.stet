// Puts the policies in order: by failed requests, then by space, then by search work. Peaks that
// are close to the smallest count as a tie on space.
import ./policy { Policy }

pub data Score { policy: Policy, failed_requests: Size, peak_size: Size, holes_examined: Int }

// Policies that tie on all three counts share a place.
pub data Standing { place: Int, score: Score }

// The extra space that the user would give for less search work, as a percentage.
pub type Spare = Decimal(1) where 0 <= it <= 1000

// Of the policies that failed least, returns one with the smallest peak. Failures come first
// because a policy saves space by failing.
pub fn smallest(scores: [Score]) -> Score? {
  scores.min_by(score => (score.failed_requests, score.peak_size))
}

fn Score.key(self, least: Score, spare: Spare) -> (Int, Int, Int, Int) {
  // A Spare's units are tenths of a percent.
  is_close = @failed_requests == least.failed_requests
    and i128(@peak_size - least.peak_size) * 1000 <= i128(least.peak_size) * spare.units
  space = if is_close { least.peak_size } else { @peak_size }
  (@failed_requests, space, @holes_examined, @peak_size)
}

// A policy that failed a request is listed after, and placed below, any that served them all.
pub spec fn puts_failures_last(standings: [Standing]) -> Bool {
  every i, served in standings {
    every j, failed in standings {
      if served.score.failed_requests == 0 and failed.score.failed_requests > 0 {
        i < j and served.place < failed.place
      }
    }
  }
}

spec fn is_thriftier(a: Score, b: Score) -> Bool {
  a.failed_requests == 0
    and b.failed_requests == 0
    and (a.peak_size < b.peak_size
      or (a.peak_size == b.peak_size and a.holes_examined < b.holes_examined))
}

pub fn rank(scores: [Score], spare: Spare = 0) -> List<Standing> {
  // Nobody is left out, and no score is changed.
  claim is_permutation(result.map(standing => standing.score), scores)

  claim puts_failures_last(result)

  // With nothing to spare, among those that served them all, less space comes first, and then less
  // search work.
  claim every i in 0..result.size {
    every j in 0..result.size {
      if spare == 0 and is_thriftier(result[i].score, result[j].score) {
        i < j and result[i].place < result[j].place
      }
    }
  }

  least = smallest(scores) else return []
  scores.sorted_by(score => score.key(least, spare)).map(score => Standing {
    place: 1 + scores.count(other => other.key(least, spare) < score.key(least, spare)),
    score,
  })
}
