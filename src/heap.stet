// An allocator over one region. The policy only chooses among holes: splitting, merging and growing
// are the same under all four.
//
// The region grows only when no hole fits. So a limit never changes where a block goes, only
// whether it's served, and the region's peak size is the least limit under which nothing fails.
import ./free_list { Found, FreeList }
import ./policy { Policy, Rule }
import ./region { Block, Offset, Region }
import ./rows { Word }
import ./usage { Meter, Usage, exact_total }

pub type Limit = Offset

// W has to be wide enough for every address under the limit, in units of the alignment.
pub type Heap<W: Word, R: Rule = Policy> {
  pub readonly meter: Meter,
  limit: Limit,
  pub readonly region: Region = Region.new(),
  free_list: FreeList<W, R>,
  // A running total, which changes as each block or hole is made or unmade.
  pub readonly usage: Usage = Usage {},
}

// The bytes of the region that are in no category. There are only any in the middle of an
// operation.
pub spec fn Heap.unaccounted(self) -> Int { @region.size - exact_total(@usage) }

pub fn Heap.new(rule: R, meter: Meter, limit: Limit) -> Heap<W, R> {
  claim result.unaccounted() == 0

  Heap { meter, limit, free_list: FreeList<W, R>.new(rule, meter.layout.alignment) }
}

pub fn Heap.holes_examined(self) -> Int { @free_list.holes_examined }

// Returns none if there's no room.
pub inline fn Heap.allocate(edit self, payload: Size) -> Block? {
  claim @unaccounted() == (old self).unaccounted()

  @place_in_hole(payload) else @place_at_end(@region.size, payload)
}

pub inline fn Heap.free(edit self, block: Block) {
  claim @unaccounted() == (old self).unaccounted()

  @uncount(block)
  @release(block.start, block.end())
}

// Returns the block, which may have moved. If there's no room, it returns none and leaves the block
// as it was.
pub simd fn Heap.resize(edit self, block: Block, payload: Size) -> Block? {
  claim @unaccounted() == (old self).unaccounted()

  need = @meter.layout.block_size(payload)
  after = @free_list.hole_from(block.end())
  room = block.size() + after.size
  if need <= room {
    size = if block.end() == @region.size { need } else { @size_within(room, need) }
    @uncount(block)
    if after.size > 0 { @take_front(after, after.size) }
    if size < room { @release(block.start + size, block.start + room) }
    return @make_block(block.start, size, payload)
  }

  in_hole = @place_in_hole(payload)
  if in_hole is none and block.end() == @region.size {
    extended = try @place_at_end(block.start, payload)
    @uncount(block)
    return extended
  }

  moved = try (in_hole else @place_at_end(@region.size, payload))
  header = @meter.layout.header
  @region.copy_bytes(block.start + header, moved.start + header, block.payload())
  @free(block)
  moved
}

// Walks the region from tag to tag, around the holes, to check the running total.
pub fn Heap.recount(edit self) -> Usage {
  claim @unaccounted() == (old self).unaccounted()

  @region.flush()
  var usage = Usage {}, at = 0, holes = @free_list.spans()
  holes.push((@region.size, 0))
  for index, (start, size) in holes {
    if holes.get(index + 8) is some(later) { @region.prefetch(later.0 + later.1) }
    while at < start {
      block = @region.block_at(at)
      usage.add(@meter.measure_block(block.size(), block.payload()))
      at = block.end()
    }

    if at > start { panic("the hole at {start} overlaps what's before it") }
    usage.add(@meter.measure_hole(size))
    at += size
  }

  usage
}

inline fn Heap.place_in_hole(edit self, payload: Size) -> Block? {
  need = @meter.layout.block_size(payload)
  hole = try @free_list.choose(need)
  size = @size_within(hole.size, need)
  @take_front(hole, size)
  @make_block(hole.start, size, payload)
}

// Grows the region to end with this block, unless it would pass its limit.
fn Heap.place_at_end(edit self, start: Offset, payload: Size) -> Block? {
  need = @meter.layout.block_size(payload)
  if need > @limit - start { return none }
  @region.set_size(start + need)
  @make_block(start, need, payload)
}

// If the rest of the room is too small to be a hole, it stays in the block as a sliver.
inline fn Heap.size_within(self, room: Offset, need: Offset) -> Offset {
  if room - need >= @meter.smallest_block { need } else { room }
}

inline fn Heap.make_block(edit self, start: Offset, size: Offset, payload: Size) -> Block {
  block = Block.new(start, size, payload)
  @region.write_tag(block)
  @usage.add(@meter.measure_block(size, payload))
  block
}

inline fn Heap.uncount(edit self, block: Block) {
  @usage.subtract(@meter.measure_block(block.size(), block.payload()))
}

inline fn Heap.take_front(edit self, hole: Found, count: Offset) {
  @free_list.take_front(hole, count)
  @usage.subtract(@meter.measure_hole(hole.size))
  @usage.add(@meter.measure_hole(hole.size - count))
}

// Makes a hole of these bytes and the holes beside them.
inline fn Heap.release(edit self, start: Offset, end: Offset) {
  if end == @region.size { return @give_back(start) }

  (before, after) = @free_list.release(start, end)
  var change = @meter.measure_hole(before + (end - start) + after)
  change.subtract(@meter.measure_hole(before))
  change.subtract(@meter.measure_hole(after))
  @usage.add(change)
}

// Ends the region here, or before the hole that ends here.
simd fn Heap.give_back(edit self, from: Offset) {
  hole = @free_list.hole_before(from)
  if hole.size > 0 { @take_front(hole, hole.size) }
  @region.set_size(from - hole.size)
}
