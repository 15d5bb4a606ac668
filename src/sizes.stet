// An index of holes by size, and then by address, for best fit.
//
// Each small size has a bin, which is a pairing heap with its lowest hole on top. Most holes are
// gone again soon after they're made, and such a heap does almost no work for those. A bitmap says
// which bins have any holes. Larger holes are few, and go in a sorted set.
import sorted { SortedSet }
import ./holes { NodeId }
import ./rows { Word }

const bin_count = 64 * 64

// Names a small hole's entry. Entry 0 stands for none, and may be written to, which saves a test.
pub type Link = u32

// A hole, with a guess at its leaf in the index by address.
pub data Fit<W: Word> { size: W, end: W, leaf: NodeId }

data Entry<W: Word> {
  end: W = 0,
  leaf: NodeId = 0,
  child: Link = 0,
  next: Link = 0,
  // The sibling before it, or the parent of a first child.
  previous: Link = 0,
}

pub type SizeIndex<W: Word> {
  entries: List<Entry<W>> = [Entry {}],
  // The first of the unused entries, which are chained by `next`.
  spare: Link = 0,
  tops: List<Link> = List.filled(bin_count, Link(0)),
  // A bit for each bin, and a bit for each word of those.
  used_bins: [u64; 64] = [0; 64],
  used_words: u64 = 0,
  // Each has a size and an end. The newest is kept apart, as it's likely to be the next to change.
  large: SortedSet<(W, W)> = SortedSet.new(),
  newest_large: (W, W)? = none,
  least_large: (W, W)? = none,
  // The newest one's leaf, which is the guess for them all.
  large_leaf: NodeId = 0,
}

pub fn SizeIndex.new() -> SizeIndex<W> { SizeIndex {} }

// Returns the link that's needed to remove the hole.
pub inline fn SizeIndex.add(edit self, hole: Fit<W>) -> Link {
  size = hole.size.as_int()
  if size >= bin_count {
    @large_leaf = hole.leaf
    if replace(edit @newest_large, (hole.size, hole.end)) is some(older) { @add_large(older) }
    return 0
  }

  if @spare == 0 {
    @spare = Link(@entries.size)
    @entries.push(Entry {})
  }

  link = @spare
  @spare = @entries[link].next
  @entries[link] = Entry { end: hole.end, leaf: hole.leaf }
  @tops[size] = if @tops[size] == 0 { link } else { meld(edit @entries, @tops[size], link) }
  @used_bins[size >> 6] |= u64(1) << (size & 63)
  @used_words |= u64(1) << (size >> 6)
  link
}

pub inline fn SizeIndex.remove(edit self, hole_size: W, end: W, link: Link) {
  size = hole_size.as_int()
  if size >= bin_count {
    if @newest_large == (hole_size, end) {
      @newest_large = none
    } else {
      @remove_large((hole_size, end))
    }

    return
  }

  edit entries = @entries[..]
  Entry { child, next, previous, .. } = entries[link]
  entries[link].next = replace(edit @spare, link)

  // Its children, made into one heap, take its place.
  heir = if child == 0 or entries[child].next == 0 { child } else { meld_all(edit entries, child) }
  if @tops[size] == link {
    @tops[size] = heir
    @used_bins[size >> 6] ^= u64(heir == 0) << (size & 63)
    @used_words ^= u64(@used_bins[size >> 6] == 0) << (size >> 6)
    return
  }

  entries[heir].next = next
  entries[next].previous = heir
  follower = if heir == 0 { next } else { heir }
  entries[follower].previous = previous
  edit before = entries[previous]
  if before.child == link { before.child = follower } else { before.next = follower }
}

// Returns the smallest hole that has this size or more, and the lowest of equals.
pub inline fn SizeIndex.smallest_fitting(self, least_size: W) -> Fit<W>? {
  need = least_size.as_int()
  if need < bin_count {
    var word = need >> 6, bins = @used_bins[word] & (u64.max_value() <<% (need & 63))
    if bins == 0 {
      word = (@used_words & ((u64.max_value() - 1) <<% word)).trailing_zeros()
      if word < 64 { bins = @used_bins[word] }
    }

    if bins != 0 {
      size = 64 * word + bins.trailing_zeros()
      top = @entries[@tops[size]]
      return Fit { size: W.from_int(size), end: top.end, leaf: top.leaf }
    }
  }

  (size, end) = try @smallest_large(least_size)
  Fit { size, end, leaf: @large_leaf }
}

inline fn SizeIndex.smallest_large(self, need: W) -> (W, W)? {
  older = if @least_large is some(least) and least.0 < need {
    @search_large(need)
  } else {
    @least_large
  }

  newest = @newest_large else return older
  if newest.0 < need or (older is some(other) and other < newest) { older } else { newest }
}

fn SizeIndex.search_large(self, need: W) -> (W, W)? {
  var fitting = @large.iter().at_least((need, 0))
  fitting.next()
}

fn SizeIndex.add_large(edit self, hole: (W, W)) {
  _ = @large.add(hole)
  if not (@least_large is some(least) and least < hole) { @least_large = hole }
}

fn SizeIndex.remove_large(edit self, hole: (W, W)) {
  _ = @large.remove(hole)
  if @least_large == hole { @least_large = @search_large(0) }
}

// Joins two heaps, and returns the top. A top's `next` and `previous` mean nothing.
inline fn meld<W: Word>(edit entries: [Entry<W>], a: Link, b: Link) -> Link {
  low = if entries[a].end < entries[b].end { a } else { b }
  high = a ^ b ^ low
  first_child = replace(edit entries[low].child, high)
  entries[high].next = first_child
  entries[high].previous = low
  entries[first_child].previous = high
  low
}

// Joins siblings in pairs, and then joins the pairs from last to first.
fn meld_all<W: Word>(edit entries: [Entry<W>], first: Link) -> Link {
  var rest = first, pairs = Link(0)
  while rest != 0 {
    var pair = rest
    second = entries[rest].next
    rest = second
    if second != 0 {
      rest = entries[second].next
      pair = meld(edit entries, pair, second)
    }

    entries[pair].next = replace(edit pairs, pair)
  }

  var top = pairs
  rest = entries[top].next
  while rest != 0 {
    pair = rest
    rest = entries[pair].next
    top = meld(edit entries, top, pair)
  }

  top
}
