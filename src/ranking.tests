fn scores_of(counts: [(Size, Size, Int)]) -> List<Score> {
  List.filled_by(counts.size, index => {
    (failed_requests, peak_size, holes_examined) = counts[index]
    Score { policy: Policy.all[index], failed_requests, peak_size, holes_examined }
  })
}

fn places(counts: [(Size, Size, Int)], spare: Spare = 0) -> List<(Int, Policy)> {
  rank(scores_of(counts), spare).map(standing => (standing.place, standing.score.policy))
}

test "a failure outweighs any saving, and space outweighs search work" {
  expect places([(1, 32, 0), (0, 9000, 5), (0, 8000, 700), (0, 9000, 4)])
    == [(1, :best), (2, :worst), (3, :next), (4, :first)]
}

test "among policies that failed, the one that failed least comes first" {
  expect places([(9, 32, 0), (2, 64, 5)]) == [(1, :next), (2, :first)]
}

test "a tie shares a place" {
  expect places([(0, 64, 3), (0, 32, 1), (0, 64, 4), (0, 32, 1)])
    == [(1, :next), (1, :worst), (3, :first), (4, :best)]
}

test "close policies go by search work and then by peak, and the others by peak" {
  counts: List<(Size, Size, Int)> = [(0, 1376, 13), (0, 1408, 11), (0, 1280, 19), (0, 1376, 19)]
  expect places(counts, 10) == [(1, :next), (2, :first), (3, :best), (4, :worst)]
  expect places(counts, 7.5) == [(1, :first), (2, :best), (3, :worst), (4, :next)]
  expect places(counts, 7.4) == [(1, :best), (2, :first), (3, :worst), (4, :next)]
}

test "a peak that's exactly the percentage above is close, and one byte more isn't" {
  (least, spare, edge): (Size, Spare, Size) = each(
    (1000, 0.1, 1001),
    (1808, 4.4, 1887),
    (32, 1000, 352),
    (0, 1000, 0),
    (1 << 55, 50, 3 << 54),
  )
  expect places([(0, least, 9), (0, edge, 5), (0, edge + 1, 1)], spare)
    == [(1, :next), (2, :first), (3, :best)]
}

test "a policy that failed is neither close nor the smallest, if any served them all" {
  expect places([(1, 32, 0), (0, 1000, 9), (0, 1020, 5), (1, 1000, 0)], 2)
    == [(1, :best), (2, :next), (3, :first), (4, :worst)]
}

test "if every policy failed, only those that failed least can be close" {
  expect places([(2, 1000, 9), (2, 1020, 5), (3, 32, 7), (3, 33, 1)], 5)
    == [(1, :next), (2, :first), (3, :best), (4, :worst)]
}

// The ranking as README.md words it.
fn plain_rank(scores: [Score], spare: Spare) -> List<Standing> {
  counts = scores.map(score => (score.failed_requests, score.peak_size, score.holes_examined))
  usual = List.filled_by(scores.size, index => index).sorted_by(index => counts[index])
  (fewest_failed, least, _) = counts[usual[0]]
  close = usual.filter(
    index => counts[index].0 == fewest_failed
      and counts[index].1 <= least + least * spare.units / 1000
  )
  order = close.sorted_by(index => (counts[index].2, counts[index].1))
    + usual.filter(index => not close.has(index))
  order.map(index => {
    first_tied = order.find_where(other => counts[other] == counts[index]) else panic("it's listed")
    Standing { place: first_tied + 1, score: scores[index] }
  })
}

// There are few values, so that ties and peaks at the very edge are common.
type Few = Int where 0 <= it <= 3

test "the ranking is the plain one, and sparing more never costs search work" (
  drawn: [(Few, Few, Few); 4],
) {
  scores = scores_of(drawn.map(((failed, size, holes)) => (failed % 3, 40 + size, holes)))
  var fewest_holes = Int.max_value()
  for tenths in 0..=80 {
    spare = Spare.units(tenths)
    standings = rank(scores, spare)
    expect standings == plain_rank(scores, spare)
    expect standings[0].score.holes_examined <= fewest_holes
    fewest_holes = standings[0].score.holes_examined
  }
}
