// Runs one trace under every policy.
import parallel
import ./explanation { Explanation, When }
import ./outcome { Outcome }
import ./policy { Policy }
import ./ranking { Score, Spare, Standing }
import ./replay
import ./setup { Setup }
import ./trace { Trace }

pub data Comparison { outcomes: List<Outcome>, standings: List<Standing>, spare: Spare? }

// The most policies that are replayed at once.
pub type Jobs = Int where it >= 1

// Replays the policies a group at a time.
pub fn compare(trace: Trace, setup: Setup, jobs: Jobs, spare: Spare? = none) -> Comparison {
  // However many jobs there are, every policy is replayed on the same events, with the same layout
  // and limit.
  claim every index, policy in Policy.all {
    result.outcomes.get(index) == replay.run(trace, setup, policy)
  }

  // Each policy is ranked on what its own replay did.
  claim result.outcomes.map(outcome => outcome.policy) == Policy.all
  claim is_permutation(
    result.standings.map(standing => standing.score),
    result.outcomes.map(outcome => score(outcome)),
  )
  claim ranking.puts_failures_last(result.standings)
  claim result.standings
    == ranking.rank(result.outcomes.map(outcome => score(outcome)), spare else 0)
  claim result.spare == spare

  // No more than `jobs` replays are started together.
  claim before replay_together(_, _, group) { group.size <= jobs }

  var outcomes = List<Outcome>()
  while outcomes.size < Policy.all.size {
    invariant outcomes.size <= Policy.all.size
    invariant every index, outcome in outcomes {
      outcome == replay.run(trace, setup, Policy.all[index])
    }

    group = Policy.all[outcomes.size..].first_items(jobs)
    outcomes.append(replay_together(trace, setup, group))
  }

  standings = ranking.rank(outcomes.map(outcome => score(outcome)), spare else 0)
  Comparison { outcomes, standings, spare }
}

// Each policy gets a core and a region of its own, which is dropped when its replay ends. They all
// read the one trace.
fn replay_together(trace: Trace, setup: Setup, group: [Policy]) -> List<Outcome> {
  parallel.map(group, policy => replay.run(trace, setup, policy))
}

// A policy's explanation, which is none if it has no such moment.
pub data Explained { policy: Policy, explanation: Explanation? }

// Explains each outcome. That takes a region for each once more, so these go a group at a time too.
pub fn explain(
  trace: Trace,
  setup: Setup,
  outcomes: [Outcome],
  when: When,
  jobs: Jobs,
) -> List<Explained> {
  // However many jobs there are, each outcome gets the explanation that it would get alone.
  claim result.size == outcomes.size
  claim every index, outcome in outcomes {
    result.get(index) == Explained {
      policy: outcome.policy,
      explanation: explanation.of(trace, setup, outcome, when),
    }
  }

  // No more than `jobs` replays are started together.
  claim before explain_together(_, _, group, _) { group.size <= jobs }

  var explanations = List<Explained>()
  while explanations.size < outcomes.size {
    group = outcomes[explanations.size..].first_items(jobs)
    explanations.append(explain_together(trace, setup, group, when))
  }

  explanations
}

fn explain_together(trace: Trace, setup: Setup, group: [Outcome], when: When) -> List<Explained> {
  parallel.map(group, outcome => Explained {
    policy: outcome.policy,
    explanation: explanation.of(trace, setup, outcome, when),
  })
}

fn score(outcome: Outcome) -> Score {
  claim result.policy == outcome.policy and result.failed_requests == outcome.failed_requests

  Score {
    policy: outcome.policy,
    failed_requests: outcome.failed_requests,
    peak_size: outcome.peak.region_size,
    holes_examined: outcome.holes_examined,
  }
}
