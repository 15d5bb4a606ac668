// Runs one trace under every policy.
import parallel
import ./policy { Policy }
import ./ranking { Score, Standing }
import ./replay { Outcome, Setup }
import ./trace { Trace }

pub data Comparison { outcomes: List<Outcome>, standings: List<Standing> }

// Each policy gets a core and a region of its own. They all read the one trace.
pub fn compare(trace: Trace, setup: Setup) -> Comparison {
  // Every policy is replayed on the same events, with the same layout and limit.
  claim every index, policy in Policy.all {
    result.outcomes.get(index) == replay.run(trace, setup, policy)
  }

  // Each policy is ranked on what its own replay did.
  claim result.outcomes.map(outcome => outcome.policy) == Policy.all
  claim is_permutation(
    result.standings.map(standing => standing.score),
    result.outcomes.map(outcome => score(outcome)),
  )
  claim ranking.puts_failures_last(result.standings)

  outcomes = parallel.map(Policy.all, policy => replay.run(trace, setup, policy))
  Comparison { standings: ranking.rank(outcomes.map(outcome => score(outcome))), outcomes }
}

fn score(outcome: Outcome) -> Score {
  claim result.policy == outcome.policy and result.failed_requests == outcome.failed_requests

  Score {
    policy: outcome.policy,
    failed_requests: outcome.failed_requests,
    peak_size: outcome.peak.region_size,
    holes_examined: outcome.holes_examined,
  }
}
