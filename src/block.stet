// A live block, as the allocator remembers it.
import ./holes { NodeId }
import ./rows { Word }

// The start and size are in units of the alignment, and the rest in bytes.
pub data Block<W: Word> {
  start: W,
  size: W,
  rounding: u16,
  sliver: u16,
  // A guess at where the holes around it are indexed.
  leaf: NodeId = 0,
}

// This stands for none in a table of blocks, which it keeps small.
pub fn no_block<W: Word>() -> Block<W> { Block { start: 0, size: 0, rounding: 0, sliver: 0 } }

pub inline fn Block.exists(self) -> Bool { @size != 0 }

pub inline fn Block.end(self) -> W { @start + @size }
