// Takes the hole before each block, which may be 0, and the block's size.
fn lay_out(pairs: [(Int, Int)]) -> List<Span> {
  var blocks = List<Span>()
  for (hole, size) in pairs {
    blocks.push(Span { start: end_of(blocks, blocks.size) + hole, size })
  }

  blocks
}

test "a hole is counted under the greatest power of two that it reaches" {
  counted =
    census(lay_out([(0, 32), (64, 48), (0, 16), (127, 16), (128, 16), (max_size - 1000, 16)]))
  expect counted.live == Tally { count: 6, bytes: 144, largest: 48 }
  expect counted.holes[6] == Tally { count: 2, bytes: 191, largest: 127 }
  expect counted.holes[7] == Tally { count: 1, bytes: 128, largest: 128 }
  expect counted.holes[46].count == 1 and counted.holes.sum(tally => tally.count) == 4
}

expect is_region([], 0) and is_region(lay_out([(16, 32), (0, 32)]), 80)
expect not is_region([], 16) and not is_region(lay_out([(0, 32)]), 48)
expect not is_region(lay_out([(0, 32), (-16, 32)]), 48)

test "the blocks below the first hole are no cluster, and the last cluster weighs what's before it" {
  expect heaviest_clusters([]).is_empty()
    and heaviest_clusters(lay_out([(0, 32), (0, 32)])).is_empty()

  clusters = heaviest_clusters(lay_out([(0, 32), (64, 32), (0, 48), (160, 32)]))
  expect clusters.map(
    cluster => (
      cluster.address,
      cluster.block_count,
      cluster.bytes,
      cluster.weight(),
      cluster.if_freed(),
    )
  ) == [(336, 1, 32, 160, 192), (96, 2, 80, 64, 304)]
}

test "five clusters are listed at most, and the lowest of equals" {
  holes = [32, 32, 32, 32, 32, 32, 32, 64]
  clusters = heaviest_clusters(lay_out(holes.map(hole => (hole, 32))))
  expect clusters.map(cluster => cluster.address) == [512, 32, 96, 160, 224]
}
