// What can be told about a region from its live blocks alone. The gaps between them are its holes.
import ./region { Offset, max_size }

// A live block's bytes, with its header, rounding and any sliver.
pub data Span { start: Offset, size: Offset }

fn Span.end(self) -> Int { @start + @size }

// Where the first `count` blocks end.
fn end_of(blocks: [Span], count: Size) -> Int {
  if count == 0 { 0 } else { blocks[count - 1].end() }
}

// This is 0 if there's no hole.
fn hole_before(blocks: [Span], index: Size) -> Int { blocks[index].start - end_of(blocks, index) }

// Whether the blocks are in address order, share no byte and end where the region does.
pub spec fn make_up(blocks: [Span], region_size: Int) -> Bool {
  (every i, block in blocks {
    block.size > 0 and every j in 0..i { blocks[j].start + blocks[j].size <= block.start }
  }) and region_size == if blocks.last() is some(last) { last.start + last.size } else { 0 }
}

pub fn is_region(blocks: [Span], region_size: Size) -> Bool {
  claim result == make_up(blocks, region_size)

  for index, block in blocks {
    if block.size == 0 or hole_before(blocks, index) < 0 { return false }
  }

  end_of(blocks, blocks.size) == region_size
}

pub data Tally { count: Int = 0, bytes: Int = 0, largest: Int = 0 }

fn Tally.add(edit self, size: Int) {
  @count += 1
  @bytes += size
  @largest = max(@largest, size)
}

// `holes[k]` has the holes of at least 2^k bytes, and less than twice that.
pub data Census { live: Tally, holes: List<Tally> }

pub spec fn Census.total(self) -> Int { @live.bytes + @holes.sum(tally => tally.bytes) }

pub fn census(blocks: [Span]) -> Census {
  // The live blocks and the holes add up exactly to the region's size.
  claim every region_size: Int {
    if make_up(blocks, region_size) { result.total() == region_size }
  }

  claim result.live.count == blocks.size and result.live.bytes == blocks.sum(block => block.size)

  var live = Tally {}, holes = List.filled(max_size.bit_width(), Tally {})
  for index, block in blocks {
    invariant if make_up(blocks, end_of(blocks, blocks.size)) {
      live.bytes + holes.sum(tally => tally.bytes) == end_of(blocks, index)
    }

    live.add(block.size)
    hole = hole_before(blocks, index)
    if hole > 0 { holes[hole.bit_width() - 1].add(hole) }
  }

  Census { live, holes }
}

const most_clusters = 5

// All the live blocks from the end of one hole to the next hole, or to the region's end. This is
// as much of a pin as the blocks alone can tell.
pub data Cluster {
  address: Int,
  block_count: Int,
  bytes: Int,
  hole_before: Int,
  hole_after: Int?,  // This is none if the cluster ends the region.
}

fn Cluster.weight(self) -> Int { min(@hole_before, @hole_after else @hole_before) }

// The hole that freeing its blocks would leave, or the bytes that the region would give back.
pub fn Cluster.if_freed(self) -> Int { @hole_before + @bytes + (@hole_after else 0) }

pub fn Cluster.covers(self, address: Int) -> Bool { @address <= address < @address + @bytes }

// This is kept apart from `covers`, so that the claims share nothing with the code.
spec fn Cluster.holds(self, block: Span) -> Bool { @address <= block.start < @address + @bytes }

// Whether freeing the cluster's blocks would leave a free span of just the size that it shows. No
// other block is in that span, and one lies at each end of it, unless the region begins or ends
// there.
pub spec fn Cluster.frees_as_shown(self, blocks: [Span], region_size: Int) -> Bool {
  from = @address - @hole_before
  to = from + @if_freed()
  (every block in blocks {
    @holds(block) == (from < block.start + block.size and block.start < to)
  })
    and (from == 0 or any block in blocks { block.start + block.size == from })
    and if @hole_after is none {
      to == region_size
    } else {
      any block in blocks { block.start == to }
    }
}

// Returns the heaviest clusters, in order. Of equals, the lowest comes first.
pub fn heaviest_clusters(blocks: [Span]) -> List<Cluster> {
  claim every region_size: Int {
    if make_up(blocks, region_size) {
      every cluster in result { cluster.frees_as_shown(blocks, region_size) }
    }
  }

  var clusters = List<Cluster>(), from: Size = 0
  while from < blocks.size {
    to = cluster_end(blocks, from)
    if hole_before(blocks, from) > 0 { offer(edit clusters, cluster_of(blocks, from, to)) }
    from = to
  }

  clusters
}

// Returns the index of the next block that has a hole before it, or else the number of blocks.
fn cluster_end(blocks: [Span], from: Size) -> Size {
  var to = from + 1
  while to < blocks.size and hole_before(blocks, to) == 0 { to += 1 }
  to
}

fn cluster_of(blocks: [Span], from: Size, to: Size) -> Cluster {
  Cluster {
    address: blocks[from].start,
    block_count: to - from,
    bytes: end_of(blocks, to) - blocks[from].start,
    hole_before: hole_before(blocks, from),
    hole_after: if to < blocks.size { hole_before(blocks, to) } else { none },
  }
}

// There may be millions of clusters, so only the heaviest so far are kept. They come in address
// order.
fn offer(edit clusters: List<Cluster>, cluster: Cluster) {
  place = clusters.find_where(other => other.weight() < cluster.weight()) else clusters.size
  clusters.insert(place, cluster)
  clusters.truncate(most_clusters)
}
