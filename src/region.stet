// A region of real bytes. Each block begins with a 64-bit tag, which has its size in the high 48
// bits, and in the low 16 its overhead, which is the size less the payload. The bytes between
// blocks are holes. The region never ends with one, because it gives those bytes back.

// This is all of a 64-bit process's address space.
pub const max_size = 1 << 47

// An address or a count of bytes in a region.
pub type Offset = Int where 0 <= it <= max_size

const size_shift = 16
const max_overhead = (1 << size_shift) - 1

const page_size = 4096
const blank_page = [u8(0); page_size]

// A block's start, and a copy of its tag.
pub type Block { pub readonly start: Offset, tag: u64 }

// This stands for none in a table of blocks, which it keeps to sixteen bytes an item.
pub const no_block = Block { start: 0, tag: 0 }

pub inline fn Block.new(start: Offset, size: Offset, payload: Size) -> Block {
  require 0 < size - payload <= max_overhead

  Block { start, tag: (u64(size) << size_shift) | u64(size - payload) }
}

pub inline fn Block.exists(self) -> Bool { @tag != 0 }

pub inline fn Block.size(self) -> Size { Int(@tag >> size_shift) }

pub inline fn Block.payload(self) -> Size { @size() - Int(@tag & max_overhead) }

pub inline fn Block.end(self) -> Int { @start + @size() }

// The bytes past `size` are room to grow into.
pub type Region { pub readonly size: Offset = 0, bytes: List<u8> = [] }

pub fn Region.new() -> Region { Region {} }

// Moves the region's end. Its caller has to tile any new bytes with blocks.
pub fn Region.set_size(edit self, size: Offset) {
  if size > @bytes.size {
    @bytes = enlarged(@bytes[..@size], max(size, 2 * @bytes.size))
  }

  @size = size
}

// The system only supplies a page of a new list once it's written to. So blank pages aren't copied,
// and a large block that nobody has touched costs no memory.
fn enlarged(bytes: [u8], capacity: Size) -> List<u8> {
  var larger = List.filled(capacity, u8(0))
  for start in 0..bytes.size by page_size {
    end = min(start + page_size, bytes.size)
    if bytes[start..end] != blank_page[..] { larger[start..end].copy_from(bytes[start..end]) }
  }

  larger
}

pub fn Region.block_at(self, start: Offset) -> Block {
  block = Block { start, tag: @bytes.load_le64(start) }
  if block.size() == 0 or block.end() > @size { panic("the tag at {start} is damaged") }
  block
}

pub inline fn Region.write_tag(edit self, block: Block) {
  require block.end() <= @size

  @bytes.store_le64(block.start, block.tag)
}

// A trace carries no data, so only tests use this, to fill payloads and see that they survive.
pub fn Region.span(self, start: Size, count: Size) -> edit [u8] {
  @bytes[..@size][start..start + count]
}

pub fn Region.copy_bytes(edit self, from: Size, to: Size, count: Size) {
  @bytes[..@size].copy_items(from, to, count)
}
