// What can be told about a region from its live blocks alone. The gaps between them are its holes.
import ./region { Offset, max_size }

// A live block's bytes, with its header, rounding and any sliver.
pub data Span { start: Offset, size: Offset }

fn Span.end(self) -> Int { @start + @size }

// Where the first `count` blocks end.
fn end_of(blocks: [Span], count: Size) -> Int {
  if count == 0 { 0 } else { blocks[count - 1].end() }
}

// This is 0 if there's no hole.
fn hole_before(blocks: [Span], index: Size) -> Int { blocks[index].start - end_of(blocks, index) }

// Whether the blocks are in address order, share no byte and end where the region does.
pub fn is_region(blocks: [Span], region_size: Size) -> Bool {
  for index, block in blocks {
    if block.size == 0 or hole_before(blocks, index) < 0 { return false }
  }

  end_of(blocks, blocks.size) == region_size
}

pub data Tally { count: Int = 0, bytes: Int = 0, largest: Int = 0 }

fn Tally.add(edit self, size: Int) {
  @count += 1
  @bytes += size
  @largest = max(@largest, size)
}

// `holes[k]` has the holes of at least 2^k bytes, and less than twice that.
pub data Census { live: Tally, holes: List<Tally> }

pub fn census(blocks: [Span]) -> Census {
  var live = Tally {}, holes = List.filled(max_size.bit_width(), Tally {})
  for index, block in blocks {
    live.add(block.size)
    hole = hole_before(blocks, index)
    if hole > 0 { holes[hole.bit_width() - 1].add(hole) }
  }

  Census { live, holes }
}
