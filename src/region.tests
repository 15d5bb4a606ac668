fn Region.blocks(self) -> List<Block> {
  var blocks = List<Block>()
  @each_block(block => blocks.push(block))
  blocks
}

test "a hole can be found from both of its neighbors" {
  var region = Region.new()
  region.set_size(128)
  region.write_used(0, 32, 20, false)
  region.write_used(96, 32, 0, false)
  region.write_hole(32, 64)
  expect region.blocks() == [
    Block { start: 0, size: 32, payload: 20 },
    Block { start: 32, size: 64, payload: none },
    Block { start: 96, size: 32, payload: 0 },
  ]
  expect region.hole_from(32) == 64 and region.hole_before(96) == 64
  expect region.hole_before(0) == 0 and region.hole_from(96) == 0 and region.hole_from(128) == 0

  region.write_used(32, 64, 50, false)
  expect region.hole_from(32) == 0 and region.hole_before(96) == 0
}

test "a tag holds the largest overhead" {
  var region = Region.new()
  region.set_size(1 << 16)
  region.write_used(0, 1 << 16, (1 << 16) - max_overhead, false)
  expect region.block_at(0).payload == (1 << 16) - max_overhead
}

test "growing keeps every byte, with blank pages among them" {
  at = each(0, page_size - 1, page_size, 3 * page_size + 9)
  var region = Region.new()
  region.set_size(3 * page_size + 10)
  region.span(at, 1).fill(7)
  before = copy region.span(0, region.size)
  region.set_size(100 * page_size)
  expect before[at] == 7 and region.span(0, before.size) == before
}
