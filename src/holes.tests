import random

data KeepAll { exact_sizes: Bool }

KeepAll is Rule {
  fn policy(self) -> Policy { :first }
  fn keeps_exact_sizes(self) -> Bool { @exact_sizes }
  fn keeps_largest(self) -> Bool { @exact_sizes }
  fn keeps_links(self) -> Bool { true }
}

// Every hole lies between its leaf's fences, and each leaf begins where the last one ended.
fn HoleIndex.check_fences(self) {
  var fence = W.from_int(-1)
  while fence != W.greatest() {
    leaf = @leaf_for(fence + W.from_int(1))
    head = @heads[leaf]
    expect head.is_leaf and head.low == fence and (head.length > 0 or head.high == W.greatest())
    for lane in 0..Int(head.length) {
      hole = @hole_at(Place { leaf, lane })
      expect @covers(leaf, hole.start(), hole.end)
    }

    fence = head.high
  }
}

// Holes pile up until the tree has three levels, and then are used up or merged until it has one.
fn check_against_list<W: Word>(seed: Int, exact_sizes: Bool, base: Int) {
  var rng = random.new(seed), plain = List<Hole<W>>(), cells = List.filled_by(4000, cell => cell)
  var index = HoleIndex<W, KeepAll>.new(KeepAll { exact_sizes })
  var tallest = 0
  rng.shuffle(edit cells)
  for cell in cells {
    (start, end) = (W.from_int(base + 4 * cell), W.from_int(base + 4 * cell + 4))
    at = plain.partition_point(hole => hole.end < start)
    var merged = Hole { end, size: end - start, link: u32(cell) }, swallowed = List<Hole<W>>()
    while at < plain.size and plain[at].start() <= end {
      merged = Hole { ..merged, end: max(end, plain[at].end), size: merged.size + plain[at].size }
      swallowed.push(plain.remove(at))
    }

    plain.insert(at, merged)
    var told = List<Hole<W>>()
    index.merge_in(u32(rng.below(index.nodes.size)), start, end, (before, after, _) => {
      told = [before, after].filter(hole => hole.size > 0)
      merged.link
    })

    expect told == swallowed and index.count == plain.size
    tallest = max(tallest, index.height)
    if rng.chance(0.1) { search_and_take(edit index, edit plain, edit rng) }
    if rng.chance(0.005) {
      expect index.holes() == plain
      index.check_fences()
    }
  }

  while not plain.is_empty() { search_and_take(edit index, edit plain, edit rng) }
  expect tallest == 2 and index.height == 0 and index.holes().is_empty()
}

fn search_and_take<W: Word>(
  edit index: HoleIndex<W, KeepAll>,
  edit plain: List<Hole<W>>,
  edit rng: random.Rng,
) {
  if index.rule.exact_sizes {
    largest = index.largest(W.from_int(1)).map(place => index.rank(place))
    expect largest == plain.find_min_by(hole => -hole.size.as_int())
  }

  skipped = rng.below(2) * rng.below(plain.size)
  from = if skipped == 0 { none } else { index.locate(plain[skipped].end, 0) }
  need = W.from_int(rng.between(1, 24))
  found = index.first_fitting(from, need)
  expected = plain[skipped..].find_where(hole => hole.size >= need).map(at => skipped + at)
  expect found.map(place => index.rank(place)) == expected

  (some(place), some(at)) = (found, expected) else return
  expect index.hole_at(place) == plain[at]
  plain[at].size = if rng.chance(0.5) { plain[at].size - need } else { 0 }
  if plain[at].size > 0 { return index.shrink(place, plain[at].size) }
  index.remove(place)
  plain.remove(at)
}

test "the index agrees with a plain list" (seed: u32, exact_sizes: Bool, is_wide: Bool) {
  set_time_limit(120s)
  if is_wide {
    check_against_list<Int>(seed, exact_sizes, 1 << 40)
  } else {
    check_against_list<i32>(seed, exact_sizes, 0)
  }
}

test "whole nodes can empty while their neighbors stay full" {
  var index = HoleIndex<i32, KeepAll>.new(KeepAll { exact_sizes: true })

  // The second pass nearly fills the leaves that the first left half full.
  for (offset, gap) in [(0, 3000), (2, 8)] {
    for cell in 1..1500 {
      start = i32(4 * cell + offset)
      if cell % gap != 0 { index.merge_in(0, start, start + 1, (_, _, _) => 0) }
    }
  }

  var plain = index.holes()
  quarters = each(0, 2, 4)
  while not plain.is_empty() {
    at = (plain.size - 1) * quarters / 4
    place = index.locate(plain[at].end, 0)
    expect index.rank(place) == at and index.largest(2) is none
    expect index.largest(1).map(found => index.rank(found)) == 0
    expect index.hole_at(place) == plain.remove(at)
    index.remove(place)
    if plain.size % 100 == 0 { index.check_fences() }
  }

  expect index.largest(1) is none and index.count == 0 and index.height == 0
}
