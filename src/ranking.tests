fn places(counts: [(Size, Size, Int)]) -> List<(Int, Policy)> {
  scores = List.filled_by(counts.size, index => {
    (failed_requests, peak_size, holes_examined) = counts[index]
    Score { policy: Policy.all[index], failed_requests, peak_size, holes_examined }
  })

  rank(scores).map(standing => (standing.place, standing.score.policy))
}

test "a failure outweighs any saving, and space outweighs search work" {
  expect places([(1, 32, 0), (0, 9000, 5), (0, 8000, 700), (0, 9000, 4)])
    == [(1, :best), (2, :worst), (3, :next), (4, :first)]
}

test "among policies that failed, the one that failed least comes first" {
  expect places([(9, 32, 0), (2, 64, 5)]) == [(1, :next), (2, :first)]
}

test "a tie shares a place" {
  expect places([(0, 64, 3), (0, 32, 1), (0, 64, 4), (0, 32, 1)])
    == [(1, :next), (1, :worst), (3, :first), (4, :best)]
}
