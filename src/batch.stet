// A run of a trace's events, most of which are packed into four bytes.
import ./ids { Slot }
import ./lines

// A request is a resize if its slot has a block, and otherwise an allocation.
pub type Event = request(Slot, Size) | free(Slot)

// A word has a slot in its low bits, and one of these codes above it.
const free_code = 0
const large_code = 1  // In place of a slot, the word has an index into `large`.
const first_size_code = 2

pub type Batch {
  slot_bits: Int where 0 <= it <= 30,
  words: List<u32>,
  // The events that don't fit in a word.
  large: List<Event> = [],
}

// Takes steps' slots and sizes. A resize's first step makes no event.
pub simd fn Batch.new(slots: [Slot], sizes: [Int], slot_count: Size) -> Batch {
  require slots.size == sizes.size

  slot_bits = min(max(slot_count, slots.size).bit_width(), 30)
  var words = List.filled(slots.size, u32(0)), large = List<Event>(), count: Size = 0
  for index, slot in slots {
    size = sizes[index]
    code = Int(size >= 0) * (size + first_size_code)
    if code < (1 << (32 - slot_bits)) and slot < (1 << slot_bits) {
      words[count] = u32((code << slot_bits) | slot)
    } else {
      words[count] = u32((large_code << slot_bits) | large.size)
      large.push(if size >= 0 { :request(slot, size) } else { :free(slot) })
    }

    count += Int(size != lines.resized)
  }

  words.truncate(count)
  Batch { slot_bits, words, large }
}

pub fn Batch.size(self) -> Size { @words.size }

pub inline fn Batch.event(self, index: Size) -> Event {
  code = Int(@words[index] >> @slot_bits)
  slot = @likely_slot(index)
  if code == free_code { return :free(slot) }
  if code == large_code { return @large[slot] }
  :request(slot, code - first_size_code)
}

// This is wrong for a large event, but takes no branch, so it suits a prefetch.
pub inline fn Batch.likely_slot(self, index: Size) -> Slot {
  @words[index] & ((u32(1) << @slot_bits) - 1)
}

test "an event of any slot and size comes back as it went in" {
  slot = u32((1 << each(0..=32)) - 1)
  var sizes: List<Int> = [lines.resized, lines.freed]
  for bits in 2..=56 {
    for less in 0..=4 { sizes.push((1 << bits) - less) }
  }

  batch = Batch.new(List.filled(sizes.size, slot), sizes, Int(slot) + 1)
  expect batch.size() == sizes.size - 1 and batch.event(0) == :free(slot)
  for index in 1..batch.size() {
    expect batch.event(index) == :request(slot, sizes[index + 1])
  }
}
