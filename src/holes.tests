import random

data Hole { start: Size, size: Size }

// The region grows as the test goes on, so that levels are added to a tree that has holes in it. At
// the widest stride, it ends with four.
test "the index agrees with a plain list" (seed: u32) {
  stride = each(64, 512, 32768)
  var rng = random.new(seed), region = Region.new(), index = HoleIndex.new(8), plain = List<Hole>()
  for places in 1..=80 {
    region.set_size(places * stride)
    index.cover(region.size)

    start = rng.below(places) * stride
    if plain.find_where(hole => hole.start == start) is some(at) {
      index.remove(region, start, plain.remove(at).size)
    } else {
      size = 8 * rng.between(2, 6)
      region.write_hole(start, size)
      index.add(start, size)
      plain.push(Hole { start, size })
    }

    from = rng.below(places + 1) * stride
    need = rng.between(1, 56)
    fitting = plain.filter(hole => hole.start >= from and hole.size >= need)
    expect index.first_fitting(region, from, need) == fitting.map(hole => hole.start).min()
    expect index.count_below(from) == plain.count(hole => hole.start < from)
    expect index.largest() == (plain.map(hole => hole.size).max() else 0)
    expect index.count == plain.size
  }

  if stride == 32768 { expect index.levels.size == 4 }
}

test "one step of growth can add several levels" {
  var region = Region.new(), index = HoleIndex.new(8)
  region.set_size(1 << 22)
  region.write_hole(64, 32)
  index.add(64, 32)
  index.cover(region.size)
  expect index.largest() == 32 and index.count_below(region.size) == 1
  expect index.first_fitting(region, 0, 32) == 64 and index.first_fitting(region, 72, 32) is none
}
