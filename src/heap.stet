// An allocator over one region. The policy only chooses among holes: splitting, merging and growing
// are the same under all four.
//
// The region grows only when no hole fits. So a limit never changes where a block goes, only
// whether it's served, and the region's peak size is the least limit under which nothing fails.
import ./policy { FreeList, Policy }
import ./region { Block, Region, max_size }
import ./usage { Meter, Usage, exact_total }

pub type Limit = Int where 0 <= it <= max_size

pub type Heap {
  pub readonly meter: Meter,
  limit: Limit,
  pub readonly region: Region = Region.new(),
  free_list: FreeList,
  // A running total, which changes as each block is made or unmade.
  pub readonly usage: Usage = Usage {},
}

// The bytes of the region that are in no category. There are only any in the middle of an
// operation.
pub spec fn Heap.unaccounted(self) -> Int { @region.size - exact_total(@usage) }

pub fn Heap.new(policy: Policy, meter: Meter, limit: Limit) -> Heap {
  claim result.unaccounted() == 0

  Heap { meter, limit, free_list: FreeList.new(policy, meter.layout.alignment) }
}

pub fn Heap.holes_examined(self) -> Int { @free_list.holes_examined }

// Returns the new block's start, or none if there's no room for it.
pub fn Heap.allocate(edit self, payload: Size) -> Size? {
  claim @unaccounted() == (old self).unaccounted()

  @place_in_hole(payload) else @place_at_end(payload)
}

pub fn Heap.free(edit self, start: Size) {
  claim @unaccounted() == (old self).unaccounted()

  block = @region.block_at(start)
  before = @region.hole_before(start)
  after = @region.hole_from(block.end())
  @usage.subtract(@meter.measure(block))
  @take_hole(start - before, before)
  @take_hole(block.end(), after)
  @release(start - before, before + block.size + after)
}

// Returns the block's start, which may have changed. If there's no room, it returns none and leaves
// the block as it was.
pub fn Heap.resize(edit self, start: Size, payload: Size) -> Size? {
  claim @unaccounted() == (old self).unaccounted()

  block = @region.block_at(start)
  kept = block.payload else panic("only a used block is resized")
  need = @meter.layout.block_size(payload)
  after = @region.hole_from(block.end())
  if need <= block.size + after {
    @take_hole(block.end(), after)
    @refit(block, block.size + after, payload)
    return start
  }

  in_hole = @place_in_hole(payload)
  if in_hole is none and block.end() == @region.size {
    if not @grow(need - block.size) { return none }
    @refit(block, need, payload)
    return start
  }

  moved = try (in_hole else @place_at_end(payload))
  header = @meter.layout.header
  @region.copy_bytes(start + header, moved + header, kept)
  @free(start)
  moved
}

// Adds up the blocks' tags, to check the running total.
pub fn Heap.recount(self) -> Usage {
  var usage = Usage {}
  @region.each_block(block => usage.add(@meter.measure(block)))
  usage
}

fn Heap.place_in_hole(edit self, payload: Size) -> Size? {
  start = try @free_list.choose(@region, @meter.layout.block_size(payload))
  room = @region.size_at(start)
  @take_hole(start, room)
  @carve(start, room, payload, follows_hole: false)
  start
}

fn Heap.place_at_end(edit self, payload: Size) -> Size? {
  start = @region.size
  need = @meter.layout.block_size(payload)
  if not @grow(need) { return none }
  @carve(start, need, payload, follows_hole: false)
  start
}

// Returns false if the region would pass its limit.
fn Heap.grow(edit self, extra: Int) -> Bool {
  if extra > @limit - @region.size { return false }
  @region.set_size(@region.size + extra)
  @free_list.cover(@region)
  true
}

// Gives a used block a new payload where it is, within `room` bytes from its start.
fn Heap.refit(edit self, block: Block, room: Size, payload: Size) {
  @usage.subtract(@meter.measure(block))
  @carve(block.start, room, payload, follows_hole: @region.hole_before(block.start) > 0)
}

// Makes a used block at the front of `room` bytes, and releases the rest. If the rest is too small
// to be a hole, it stays in the block as a sliver.
fn Heap.carve(edit self, start: Size, room: Size, payload: Size, follows_hole: Bool) {
  need = @meter.layout.block_size(payload)
  can_split = room - need >= @meter.layout.block_size(0) or start + room == @region.size
  size = if can_split { need } else { room }
  @region.write_used(start, size, payload, follows_hole)
  @usage.add(@meter.measure(Block { start, size, payload }))
  if size < room { @release(start + size, room - size) }
}

// Makes a hole of these bytes, or gives them back if they're at the region's end.
fn Heap.release(edit self, start: Size, size: Size) {
  if start + size == @region.size {
    @region.set_size(start)
    return
  }

  @region.write_hole(start, size)
  @free_list.add(start, size)
  @usage.add(@meter.measure(Block { start, size, payload: none }))
}

// A size of 0 means that there's no hole there.
fn Heap.take_hole(edit self, start: Size, size: Size) {
  if size == 0 { return }
  @free_list.remove(@region, start, size)
  @usage.subtract(@meter.measure(Block { start, size, payload: none }))
}
