// Takes the hole before each block, which may be 0, and the block's size.
fn lay_out(pairs: [(Int, Int)]) -> List<Span> {
  var blocks = List<Span>()
  for (hole, size) in pairs {
    blocks.push(Span { start: end_of(blocks, blocks.size) + hole, size })
  }

  blocks
}

test "a hole is counted under the greatest power of two that it reaches" {
  counted =
    census(lay_out([(0, 32), (64, 48), (0, 16), (127, 16), (128, 16), (max_size - 1000, 16)]))
  expect counted.live == Tally { count: 6, bytes: 144, largest: 48 }
  expect counted.holes[6] == Tally { count: 2, bytes: 191, largest: 127 }
  expect counted.holes[7] == Tally { count: 1, bytes: 128, largest: 128 }
  expect counted.holes[46].count == 1 and counted.holes.sum(tally => tally.count) == 4
}

expect is_region([], 0) and is_region(lay_out([(16, 32), (0, 32)]), 80)
expect not is_region([], 16) and not is_region(lay_out([(0, 32)]), 48)
expect not is_region(lay_out([(0, 32), (-16, 32)]), 48)
