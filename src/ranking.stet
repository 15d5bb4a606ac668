// Puts the policies in order: by failed requests, then by space, then by search work.
import ./policy { Policy }

pub data Score { policy: Policy, failed_requests: Size, peak_size: Size, holes_examined: Int }

// Policies that tie on all three counts share a place.
pub data Standing { place: Int, score: Score }

// Failures come first because a policy saves space by failing.
fn Score.key(self) -> (Int, Int, Int) { (@failed_requests, @peak_size, @holes_examined) }

pub fn rank(scores: [Score]) -> List<Standing> {
  scores
    .sorted_by(score => score.key())
    .map(score => Standing { place: 1 + scores.count(other => other.key() < score.key()), score })
}
