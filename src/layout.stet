// The shape of a block, which is the same under every policy.

// The least header has room for the tag that region.stet writes. The greatest values are a page,
// which keeps a block's overhead within its field of the tag.
pub type Header = Int where 8 <= it <= 4096
pub type MinBlock = Int where 16 <= it <= 4096

pub type Alignment = Int
  where 8 <= it <= 4096 and it.is_power_of_two(), "must be a power of two from 8 to 4096"

// The defaults are those of a typical 64-bit malloc.
pub data Layout { header: Header = 8, alignment: Alignment = 16, min_block: MinBlock = 32 }

// Returns the size of the smallest block that holds this many bytes of payload.
pub fn Layout.block_size(self, payload: Size) -> Int {
  claim result >= payload + @header and result >= @min_block and result % @alignment == 0
  claim result - @alignment < max(payload + @header, @min_block)

  (max(payload + @header, @min_block) + @alignment - 1) & ~(@alignment - 1)
}

expect [0, 24, 25, 40, 41].map(payload => Layout {}.block_size(payload)) == [32, 32, 48, 48, 64]
expect Layout { header: 16, alignment: 8, min_block: 16 }.block_size(1) == 24
