// Runs one trace under every policy.
import parallel
import ./policy { Policy }
import ./ranking { Score, Standing }
import ./replay { Outcome, Setup }
import ./trace { Trace }

pub data Comparison { outcomes: List<Outcome>, standings: List<Standing> }

// Each policy gets a core and a region of its own. They all read the one trace.
pub fn compare(trace: Trace, setup: Setup) -> Comparison {
  outcomes = parallel.map(Policy.all, policy => replay.run(trace, setup, policy))
  Comparison { standings: ranking.rank(outcomes.map(outcome => score(outcome))), outcomes }
}

fn score(outcome: Outcome) -> Score {
  Score {
    policy: outcome.policy,
    failed_requests: outcome.failed_requests,
    peak_size: outcome.peak.region_size,
    holes_examined: outcome.holes_examined,
  }
}
