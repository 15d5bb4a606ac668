test "a tag holds the largest overhead" {
  var region = Region.new()
  region.set_size(1 << 17)
  region.write_tag(Block.new(0, 1 << 17, (1 << 17) - max_overhead))
  expect region.block_at(0).payload() == (1 << 17) - max_overhead
}

test "growing keeps every byte, with blank pages among them" {
  at = each(0, page_size - 1, page_size, 3 * page_size + 9)
  var region = Region.new()
  region.set_size(3 * page_size + 10)
  region.span(at, 1).fill(7)
  before = copy region.span(0, region.size)
  region.set_size(100 * page_size)
  expect before[at] == 7 and region.span(0, before.size) == before
}
