// Puts the policies in order: by failed requests, then by space, then by search work. Peaks that
// are close to the smallest count as a tie on space.
import ./policy { Policy }

pub data Score { policy: Policy, failed_requests: Size, peak_size: Size, holes_examined: Int }

// Policies that tie on all three counts share a place.
pub data Standing { place: Int, score: Score }

// The extra space that the user would give for less search work, as a percentage.
pub type Spare = Decimal(1) where 0 <= it <= 1000

// Of the policies that failed least, returns one with the smallest peak. Failures come first
// because a policy saves space by failing.
pub fn smallest(scores: [Score]) -> Score? {
  scores.min_by(score => (score.failed_requests, score.peak_size))
}

fn Score.key(self, least: Score, spare: Spare) -> (Int, Int, Int, Int) {
  // A Spare's units are tenths of a percent.
  is_close = @failed_requests == least.failed_requests
    and i128(@peak_size - least.peak_size) * 1000 <= i128(least.peak_size) * spare.units
  space = if is_close { least.peak_size } else { @peak_size }
  (@failed_requests, space, @holes_examined, @peak_size)
}

// A policy that failed a request is listed after, and placed below, any that served them all.
pub spec fn puts_failures_last(standings: [Standing]) -> Bool {
  every i, served in standings {
    every j, failed in standings {
      if served.score.failed_requests == 0 and failed.score.failed_requests > 0 {
        i < j and served.place < failed.place
      }
    }
  }
}

spec fn is_thriftier(a: Score, b: Score) -> Bool {
  (a.failed_requests, a.peak_size, a.holes_examined)
    < (b.failed_requests, b.peak_size, b.holes_examined)
}

// No policy failed less, and none that failed as little has a peak that's too far below this one.
spec fn is_close(score: Score, scores: [Score], spare: Spare) -> Bool {
  every other in scores {
    score.failed_requests < other.failed_requests
      or (score.failed_requests == other.failed_requests
        and 1000 * score.peak_size <= (1000 + spare.units) * other.peak_size)
  }
}

spec fn outranks(a: Score, b: Score, scores: [Score], spare: Spare) -> Bool {
  if is_close(a, scores, spare) {
    not is_close(b, scores, spare)
      or (a.holes_examined, a.peak_size) < (b.holes_examined, b.peak_size)
  } else {
    not is_close(b, scores, spare) and is_thriftier(a, b)
  }
}

pub fn rank(scores: [Score], spare: Spare = 0) -> List<Standing> {
  // Nobody is left out, and no score is changed.
  claim is_permutation(result.map(standing => standing.score), scores)

  claim puts_failures_last(result)

  // Close policies come first, by search work and then by space. The others keep the usual order.
  claim every i, a in result {
    every j, b in result {
      if outranks(a.score, b.score, scores, spare) { i < j and a.place < b.place }
    }
  }

  // With nothing to spare, it's fewer failures first, then less space, and then less search work.
  claim every i, a in result {
    every j, b in result {
      if spare == 0 and is_thriftier(a.score, b.score) { i < j and a.place < b.place }
    }
  }

  // Whatever is spared, policies share a place just when they tie on all three counts.
  claim every a in result {
    every b in result {
      (a.place == b.place) == not (is_thriftier(a.score, b.score) or is_thriftier(b.score, a.score))
    }
  }

  // The winner never costs more space than the user would spare.
  claim if result.size > 0 { is_close(result[0].score, scores, spare) }

  least = smallest(scores) else return []
  scores.sorted_by(score => score.key(least, spare)).map(score => Standing {
    place: 1 + scores.count(other => other.key(least, spare) < score.key(least, spare)),
    score,
  })
}

// Sparing more space never gives first place to a policy that examined more holes.
pub proof fn sparing_more_never_costs_work(scores: [Score], less: Spare, more: Spare) {
  require scores.size > 0, less <= more

  claim rank(scores, more)[0].score.holes_examined <= rank(scores, less)[0].score.holes_examined
}
