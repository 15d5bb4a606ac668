// A region of real bytes, tiled by blocks that carry their own boundary tags.
//
// Each block begins with a 64-bit tag:
//
//     bits 16..63   the block's size
//     bits 2..15    in a used block, its overhead: the size less the payload
//     bit 1         whether the block before it is a hole
//     bit 0         whether it's used
//
// A hole also ends with its size, so that the block after it can find where it starts. The last
// block is never a hole, because the region gives those bytes back.

// This is all of a 64-bit process's address space.
pub const max_size = 1 << 47

const tag_size = 8
const used_bit: u64 = 1
const follows_hole_bit: u64 = 2
const overhead_shift = 2
const size_shift = 16
const max_overhead = (1 << (size_shift - overhead_shift)) - 1

const page_size = 4096
const blank_page = [u8(0); page_size]

// A hole has no payload.
pub data Block { start: Size, size: Size, payload: Size? }

pub fn Block.end(self) -> Int { @start + @size }

// A used block, or none, in sixteen bytes.
pub type PackedBlock { start: Size, tag: u64 }

pub inline fn PackedBlock.of(block: Block?) -> PackedBlock {
  some(Block { start, size, payload: some(payload) }) = block
    else return PackedBlock { start: 0, tag: 0 }
  PackedBlock { start, tag: (u64(size) << size_shift) | (u64(size - payload) << overhead_shift) }
}

pub inline fn PackedBlock.unpack(self) -> Block? {
  if @tag == 0 { return none }
  size = Int(@tag >> size_shift)
  Block { start: @start, size, payload: size - Int((@tag >> overhead_shift) & max_overhead) }
}

// The bytes past `size` are room to grow into.
pub type Region { pub readonly size: Size = 0, bytes: List<u8> = [] }

pub fn Region.new() -> Region { Region {} }

// Moves the region's end. Its caller has to tile any new bytes with blocks.
pub fn Region.set_size(edit self, size: Size) {
  require size <= max_size

  if size > @bytes.size {
    @bytes = enlarged(@bytes[..@size], max(size, 2 * @bytes.size))
  }

  @size = size
}

// The system only supplies a page of a new list once it's written to. So blank pages aren't copied,
// and a large block that nobody has touched costs no memory.
fn enlarged(bytes: [u8], capacity: Size) -> List<u8> {
  var larger = List.filled(capacity, u8(0))
  for start in 0..bytes.size by page_size {
    end = min(start + page_size, bytes.size)
    if bytes[start..end] != blank_page[..] { larger[start..end].copy_from(bytes[start..end]) }
  }

  larger
}

pub fn Region.size_at(self, start: Size) -> Size { Int(@bytes.load_le64(start) >> size_shift) }

pub fn Region.block_at(self, start: Size) -> Block {
  tag = @bytes.load_le64(start)
  size = Int(tag >> size_shift)
  if (tag & used_bit) == 0 { return Block { start, size, payload: none } }
  Block { start, size, payload: size - Int((tag >> overhead_shift) & max_overhead) }
}

// Returns the size of the hole that starts at this boundary between blocks, or 0 if none does.
pub fn Region.hole_from(self, boundary: Size) -> Size {
  if boundary == @size or (@bytes.load_le64(boundary) & used_bit) != 0 { return 0 }
  @size_at(boundary)
}

// Returns the size of the hole that ends where this block starts, or 0 if none does.
pub fn Region.hole_before(self, start: Size) -> Size {
  if (@bytes.load_le64(start) & follows_hole_bit) == 0 { return 0 }
  Int(@bytes.load_le64(start - tag_size))
}

// Tags a used block, and notes in the next tag that no hole comes before it.
pub fn Region.write_used(edit self, start: Size, size: Size, payload: Size, follows_hole: Bool) {
  require start + size <= @size, tag_size <= size - payload <= max_overhead

  flags = if follows_hole { used_bit | follows_hole_bit } else { used_bit }
  @bytes.store_le64(
    start,
    (u64(size) << size_shift) | (u64(size - payload) << overhead_shift) | flags,
  )
  next = start + size
  if next < @size {
    @bytes.store_le64(next, @bytes.load_le64(next) & ~follows_hole_bit)
  }
}

// Tags a hole, which has to lie between used blocks or at the region's start.
pub fn Region.write_hole(edit self, start: Size, size: Size) {
  require size >= 2 * tag_size, start + size < @size

  next = start + size
  @bytes.store_le64(start, u64(size) << size_shift)
  @bytes.store_le64(next - tag_size, u64(size))
  @bytes.store_le64(next, @bytes.load_le64(next) | follows_hole_bit)
}

// A trace carries no data, so only tests use this, to fill payloads and see that they survive.
pub fn Region.span(self, start: Size, count: Size) -> edit [u8] {
  @bytes[..@size][start..start + count]
}

pub fn Region.copy_bytes(edit self, from: Size, to: Size, count: Size) {
  @bytes[..@size].copy_items(from, to, count)
}

// Visits every block in address order, going by the tags alone.
pub fn Region.each_block(self, visit: fn(Block)) {
  var start = 0
  while start < @size {
    block = @block_at(start)
    if block.size == 0 or block.end() > @size { panic("the tag at {start} is damaged") }
    visit(block)
    start = block.end()
  }
}
