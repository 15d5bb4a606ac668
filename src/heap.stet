// An allocator over one region. The policy only chooses among holes: splitting, merging and growing
// are the same under all four.
//
// The region grows only when no hole fits. So a limit never changes where a block goes, only
// whether it's served, and the region's peak size is the least limit under which nothing fails.
import ./block { Block }
import ./free_list { Found, FreeList }
import ./holes { NodeId }
import ./policy { Policy, Rule }
import ./region { Mark, Offset, Region }
import ./rows { Word }
import ./usage { Meter, Usage, exact_total }

pub type Limit = Offset

// Addresses and sizes of type W are in units of the alignment. W has to reach past the limit.
pub type Heap<W: Word, R: Rule = Policy> {
  pub readonly meter: Meter,
  unit_shift: Int where 3 <= it <= 12,
  smallest_block: W,
  limit: W,
  // Where the region ends.
  top: W = 0,
  pub readonly region: Region = Region.new(),
  free_list: FreeList<W, R>,
  // A running total, which changes as each block or hole is made or unmade.
  pub readonly usage: Usage = Usage {},
}
  claim @meter.layout.alignment == 1 << @unit_shift
  // No operation takes the region past its limit.
  claim 0 <= @top <= @limit

// A request, as the block that it needs.
data Need<W: Word> { size: W, rounding: u16 }

// The bytes of the region that are in no category. There are only any in the middle of an
// operation.
pub spec fn Heap.unaccounted(self) -> Int { @meter.bytes(@top) - exact_total(@usage) }

// Whether this is the heap's limit, in bytes. A part of a unit is of no use to any block.
pub spec fn Heap.has_limit(self, limit: Int) -> Bool {
  0 <= limit - @limit.as_int() * @meter.layout.alignment < @meter.layout.alignment
}

pub spec fn Heap.is_set_up_like(self, other: Heap<W, R>) -> Bool {
  identical(@meter, other.meter) and @limit == other.limit and @unit_shift == other.unit_shift
}

// Whether a block for this payload would pass the limit, if it began here.
spec fn Heap.would_pass_limit(self, start: W, payload: Size) -> Bool {
  @meter.layout.block_size(payload) > (@limit.as_int() - start.as_int()) * @meter.layout.alignment
}

spec fn Heap.payload_since(self, before: Heap<W, R>) -> Int {
  @usage.payload - before.usage.payload
}

// The payload of a block that's made for this need, whatever sliver it keeps.
spec fn Heap.payload_for(self, need: Need<W>) -> Int {
  need.size.as_int() * @meter.layout.alignment - @meter.layout.header - need.rounding
}

// Says that a step has made a block for this need, and added just its payload to the total.
spec fn Heap.has_met(self, before: Heap<W, R>, need: Need<W>, block: Block<W>) -> Bool {
  block.rounding == need.rounding
    and @meter.payload_of(block) == @payload_for(need)
    and @payload_since(before) == @payload_for(need)
}

// Says that a step has left this many more units in no category.
spec fn Heap.has_opened(self, before: Heap<W, R>, units: Int) -> Bool {
  @is_set_up_like(before)
    and @unaccounted() == before.unaccounted() + units * @meter.layout.alignment
}

pub fn Heap.new(rule: R, meter: Meter, limit: Limit) -> Heap<W, R> {
  claim result.unaccounted() == 0
  claim identical(result.meter, meter) and result.has_limit(limit)

  unit_shift = meter.layout.alignment.trailing_zeros()
  Heap {
    meter,
    unit_shift,
    smallest_block: W.from_int(meter.smallest_block >> unit_shift),
    limit: W.from_int(limit >> unit_shift),
    free_list: FreeList<W, R>.new(rule),
  }
}

pub inline fn Heap.size(self) -> Size { @meter.bytes(@top) }

pub fn Heap.holes_examined(self) -> Int { @free_list.holes_examined }

pub inline fn Heap.hole_count(self) -> Int { @free_list.by_address.count }

pub inline fn Heap.knows_leaf(self, block: Block<W>) -> Bool {
  @free_list.by_address.covers(block.leaf, block.start, block.start)
}

pub inline fn Heap.leaf_for(self, block: Block<W>) -> NodeId {
  @free_list.by_address.leaf_for(block.start)
}

pub inline fn Heap.prefetch(self, leaf: NodeId) { @free_list.by_address.prefetch(leaf) }

// Returns none if there's no room.
pub inline fn Heap.allocate(edit self, payload: Size) -> Block<W>? {
  claim @unaccounted() == (old self).unaccounted() and @is_set_up_like(old self)

  // Only the limit can fail a request, and a request never takes the region past it.
  claim if result is none { @would_pass_limit(@top, payload) }
  claim @top <= max(old @top, @limit)

  // The payload that's counted is the size that was asked for.
  claim if result is some(placed) { @meter.serves(placed, payload) }
  claim @payload_since(old self) == if result is none { 0 } else { payload }

  need = try @need_for(payload)
  @place_in_hole(need) else @place_at_end(@top, need)
}

pub inline fn Heap.free(edit self, block: Block<W>) {
  claim @unaccounted() == (old self).unaccounted() and @is_set_up_like(old self)
  claim @payload_since(old self) == -@meter.payload_of(block)

  @usage.subtract(@meter.measure(block))
  @release(block.start, block.end(), block.leaf)
}

// Returns the block, which may have moved. If there's no room, it returns none and leaves the block
// as it was. `filled` is how far into the payload its contents may reach, and a move carries those.
pub simd fn Heap.resize(edit self, block: Block<W>, payload: Size, filled: Size) -> Block<W>? {
  claim @unaccounted() == (old self).unaccounted() and @is_set_up_like(old self)
  claim if result is none and block.start >= 0 {
    @would_pass_limit(if block.end() == @top { block.start } else { @top }, payload)
  }

  claim if result is some(placed) { @meter.serves(placed, payload) }
  claim @payload_since(old self)
    == if result is none { 0 } else { payload - @meter.payload_of(block) }

  rows.use_widest_vectors()
  need = try @need_for(payload)
  parts = @meter.measure(block)
  after = @free_list.hole_from(block.end(), block.leaf)
  room = block.size + after.size
  if need.size <= room {
    size = if block.end() == @top { need.size } else { @size_within(room, need.size) }
    @usage.subtract(parts)
    if after.size != 0 { @take_front(after, after.size) }
    if size < room {
      @release(block.start + size, block.start + room, after.place.leaf)
    }

    return @make_block(block.start, size, need, after.place.leaf)
  }

  in_hole = @place_in_hole(need)
  if in_hole is none and block.end() == @top {
    extended = try @place_at_end(block.start, need)
    @usage.subtract(parts)
    return extended
  }

  moved = try (in_hole else @place_at_end(@top, need))
  (from, to) = (@meter.bytes(block.start), @meter.bytes(moved.start))
  @region.copy_bytes(from + parts.headers, to + parts.headers, min(parts.payload, filled))
  @free(block)
  moved
}

// Returns each hole's start and size, in bytes and in address order.
pub fn Heap.holes(self) -> List<(Int, Int)> {
  @free_list.spans().map(((start, size)) => (@meter.bytes(start), @meter.bytes(size)))
}

// Keeps the region's bytes as they are now, until `catch_up`.
pub inline fn Heap.hold(edit self) -> Mark { @region.hold() }

// Brings the region's bytes up to a mark, or else up to date.
pub fn Heap.catch_up(edit self, mark: Mark?) {
  claim @has_opened(old self, 0)

  if mark is some(then) { @region.write_up_to(then) } else { @region.flush() }
}

// Returns none if the block alone would pass the limit, and so may be too large for a W.
inline fn Heap.need_for(edit self, payload: Size) -> Need<W>? {
  claim @has_opened(old self, 0) and @top == old @top
  claim (result is none) == @would_pass_limit(0, payload)
  claim if result is some(need) { @meter.bytes(need.size) == @meter.layout.block_size(payload) }
  claim if result is some(need) { @payload_for(need) == payload }
  claim @usage == old @usage

  bytes = @meter.layout.block_size(payload)
  size = bytes >> @unit_shift
  if size > @limit.as_int() {
    @free_list.search_in_vain()
    return none
  }

  Need { size: W.from_int(size), rounding: u16(bytes - payload - @meter.layout.header) }
}

inline fn Heap.place_in_hole(edit self, need: Need<W>) -> Block<W>? {
  claim @has_opened(old self, 0) and @top == old @top
  claim if result is some(made) { @has_met(old self, need, made) } else { @usage == old @usage }

  hole = try @free_list.choose(need.size)
  size = @size_within(hole.size, need.size)
  @take_front(hole, size)
  @make_block(hole.start, size, need, hole.place.leaf)
}

// Grows the region to end with this block, unless it would pass its limit.
inline fn Heap.place_at_end(edit self, start: W, need: Need<W>) -> Block<W>? {
  claim @has_opened(old self, if result is none { 0 } else { start.as_int() - (old @top).as_int() })
  claim (result is none) == (start.as_int() + need.size.as_int() > @limit.as_int())
  claim @top == if result is none { old @top } else { start + need.size }
  claim if result is some(made) { @has_met(old self, need, made) } else { @usage == old @usage }

  if need.size > @limit - start { return none }
  @set_top(start + need.size)
  @make_block(start, need.size, need, @free_list.by_address.leaf_for(start))
}

inline fn Heap.set_top(edit self, top: W) {
  require top <= @limit

  @region.set_size(@meter.bytes(top))
  @top = top
}

// If the rest of the room is too small to be a hole, it stays in the block as a sliver.
inline fn Heap.size_within(self, room: W, need: W) -> W {
  if room - need >= @smallest_block { need } else { room }
}

inline fn Heap.make_block(edit self, start: W, size: W, need: Need<W>, leaf: NodeId) -> Block<W> {
  claim @has_opened(old self, -size.as_int()) and @top == old @top
  claim @has_met(old self, need, result)

  sliver = u16(@meter.bytes(size - need.size))
  block = Block { start, size, rounding: need.rounding, sliver, leaf }
  parts = @meter.measure(block)
  overhead = u16(parts.headers + parts.rounding + parts.slivers)
  @region.write_tag(@meter.bytes(start), @meter.bytes(size), overhead)
  @usage.add(parts)
  block
}

inline fn Heap.take_front(edit self, hole: Found<W>, count: W) {
  claim @has_opened(old self, count.as_int()) and @top == old @top
  claim @payload_since(old self) == 0

  @free_list.take_front(hole, count)
  if @meter.has_unusable_holes() {
    @usage.subtract(@measure_hole(hole.size))
    @usage.add(@measure_hole(hole.size - count))
  } else {
    @usage.holes -= @meter.bytes(count)
  }
}

// Makes a hole of this span and the holes beside it.
inline fn Heap.release(edit self, start: W, end: W, guess: NodeId) {
  claim @has_opened(old self, start.as_int() - end.as_int())
  claim @payload_since(old self) == 0

  if end == @top { return @give_back(start, guess) }

  (before, after) = @free_list.release(start, end, guess)
  if @meter.has_unusable_holes() {
    @usage.subtract(@measure_hole(before))
    @usage.subtract(@measure_hole(after))
    @usage.add(@measure_hole(before + (end - start) + after))
  } else {
    @usage.holes += @meter.bytes(end - start)
  }
}

inline fn Heap.measure_hole(self, size: W) -> Usage { @meter.measure_hole(@meter.bytes(size)) }

// Ends the region here, or before the hole that ends here.
simd fn Heap.give_back(edit self, from: W, guess: NodeId) {
  claim @has_opened(old self, from.as_int() - (old @top).as_int())
  claim @payload_since(old self) == 0

  hole = @free_list.hole_before(from, guess)
  if hole.size != 0 { @take_front(hole, hole.size) }
  @set_top(from - hole.size)
}
