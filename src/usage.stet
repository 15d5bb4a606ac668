// What each byte of a region is spent on.
import ./block { Block }
import ./layout { Layout }
import ./rows { Word }

pub data Usage {
  payload: Int = 0,  // what the program asked for
  headers: Int = 0,
  rounding: Int = 0,  // what brings a block up to the alignment, or to the least size
  slivers: Int = 0,   // free bytes in pieces too small for any of the trace's requests
  holes: Int = 0,     // the other free bytes
}

pub spec fn exact_total(usage: Usage) -> Int {
  usage.payload + usage.headers + usage.rounding + usage.slivers + usage.holes
}

pub inline fn Usage.has_no_negative_part(self) -> Bool {
  claim result == (min(min(@payload, @headers), min(@rounding, min(@slivers, @holes))) >= 0)

  (@payload | @headers | @rounding | @slivers | @holes) >= 0
}

pub fn Usage.waste(self) -> Int { @headers + @rounding + @slivers + @holes }

pub fn Usage.total(self) -> Int { @payload + @waste() }

pub inline fn Usage.add(edit self, other: Usage) {
  @payload += other.payload
  @headers += other.headers
  @rounding += other.rounding
  @slivers += other.slivers
  @holes += other.holes
}

pub inline fn Usage.subtract(edit self, other: Usage) {
  @payload -= other.payload
  @headers -= other.headers
  @rounding -= other.rounding
  @slivers -= other.slivers
  @holes -= other.holes
}

// Sorts a block's bytes into the categories.
pub type Meter {
  pub readonly layout: Layout,
  pub readonly smallest_block: Int,
  pub readonly smallest_usable_hole: Int,
}

pub fn Meter.new(layout: Layout, smallest_request: Size) -> Meter {
  Meter {
    layout,
    smallest_block: layout.block_size(0),
    smallest_usable_hole: layout.block_size(smallest_request),
  }
}

pub inline fn Meter.bytes<W: Word>(self, units: W) -> Int { units.as_int() * @layout.alignment }

// If this is false, no hole is ever a sliver.
pub inline fn Meter.has_unusable_holes(self) -> Bool { @smallest_usable_hole > @smallest_block }

pub inline fn Meter.measure_hole(self, size: Size) -> Usage {
  // Every byte of the hole is counted once.
  claim exact_total(result) == size

  // It's all slivers if it's too small to use, and otherwise none of it is.
  claim result
    == if size < @smallest_usable_hole { Usage { slivers: size } } else { Usage { holes: size } }

  usable = size * Int(size >= @smallest_usable_hole)
  Usage { holes: usable, slivers: size - usable }
}

pub inline fn Meter.measure<W: Word>(self, block: Block<W>) -> Usage {
  // Every byte of the block is counted once.
  claim exact_total(result) == @bytes(block.size)
  claim result.payload == @payload_of(block) and result.holes == 0
  claim result.headers == @layout.header and result.rounding == block.rounding

  (rounding, slivers) = (Int(block.rounding), Int(block.sliver))
  payload = @bytes(block.size) - (@layout.header + rounding + slivers)
  Usage { payload, headers: @layout.header, rounding, slivers }
}

// Whether a block counts as exactly the payload that was asked for, with the least rounding.
pub spec fn Meter.serves<W: Word>(self, block: Block<W>, payload: Size) -> Bool {
  needed = @layout.block_size(payload)
  @payload_of(block) == payload and @layout.header + payload + block.rounding == needed
}

pub spec fn Meter.payload_of<W: Word>(self, block: Block<W>) -> Int {
  block.size.as_int() * @layout.alignment - @layout.header - block.rounding - block.sliver
}

// Works the same out from what a block's tag says.
pub inline fn Meter.measure_tag(self, size: Size, payload: Size) -> Usage {
  // Every byte of the block is counted once.
  claim exact_total(result) == size

  // A block is larger than it needs to be if the rest of its hole was too small to split off.
  needed = @layout.block_size(payload)
  Usage {
    payload,
    headers: @layout.header,
    rounding: needed - payload - @layout.header,
    slivers: size - needed,
  }
}

test "a used block has a header, rounding and perhaps a sliver" {
  meter = Meter.new(Layout {}, 0)
  expect meter.measure_tag(64, 30) == Usage { payload: 30, headers: 8, rounding: 10, slivers: 16 }
  expect meter.measure_tag(32, 0) == Usage { headers: 8, rounding: 24 }
}

test "a hole is a sliver if the smallest request wouldn't fit in it" {
  meter = Meter.new(Layout {}, 41)
  expect meter.measure_hole(48) == Usage { slivers: 48 }
  expect meter.measure_hole(64) == Usage { holes: 64 }
}
