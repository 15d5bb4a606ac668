// A run of a trace's events, most of which are packed into four bytes.
import ./ids { Slot }
import ./lines

// A request is a resize if its slot has a block, and otherwise an allocation.
pub type Event = request(Slot, Size) | free(Slot)

// A word has a slot in its low bits, and one of these codes above it.
const free_code = 0
const large_code = 1  // In place of a slot, the word has an index into `large`.
const first_size_code = 2

pub type Batch {
  slot_bits: Int where 0 <= it <= 30,
  words: List<u32>,
  // The events that don't fit in a word.
  large: List<Event> = [],
}

// Whether this is the event that a step with this slot and size stands for.
pub spec fn is_event_for(event: Event, slot: Slot, size: Int) -> Bool {
  match event {
    :request(its_slot, its_size) => its_slot == slot and its_size == size
    :free(its_slot) => its_slot == slot and size < 0
  }
}

// The number of events that these steps make.
pub spec fn event_count(sizes: [Int]) -> Int { sizes.count(size => size != lines.resized) }

// Whether a word unpacks to a step's event.
spec fn is_word_for(word: u32, slot_bits: Int, large: [Event], slot: Slot, size: Int) -> Bool {
  if not (0 <= slot_bits <= 30) { return false }
  (code, low) = (word >> slot_bits, word & ((u32(1) << slot_bits) - 1))
  if code == free_code { return low == slot and size < 0 }
  if code == large_code {
    return low < large.size and is_event_for(large[low], slot, size)
  }

  low == slot and code - first_size_code == size
}

pub spec fn Batch.has_step(self, index: Int, slot: Slot, size: Int) -> Bool {
  0 <= index < @words.size and is_word_for(@words[index], @slot_bits, @large, slot, size)
}

// Whether the batch has an event for each of these steps, in order, and nothing else.
pub spec fn Batch.holds(self, slots: [Slot], sizes: [Int]) -> Bool {
  slots.size == sizes.size and @words.size == event_count(sizes) and every step in 0..sizes.size {
    if sizes[step] != lines.resized {
      @has_step(event_count(sizes[..step]), slots[step], sizes[step])
    }
  }
}

inline fn pack(code: Int, low: Int, slot_bits: Int) -> u32 {
  proved require 0 <= slot_bits <= 30 and 0 <= low < (1 << slot_bits)
  proved require 0 <= code < (1 << (32 - slot_bits))
  claim result >> slot_bits == code and result & ((u32(1) << slot_bits) - 1) == low by bits

  u32((code << slot_bits) | low)
}

// Takes steps' slots and sizes. A resize's first step makes no event.
pub simd fn Batch.new(slots: [Slot], sizes: [Int], slot_count: Size) -> Batch {
  require slots.size == sizes.size
  claim result.holds(slots, sizes)

  slot_bits = min(max(slot_count, slots.size).bit_width(), 30)
  var words = List.filled(slots.size, u32(0)), large = List<Event>(), count: Size = 0
  for index, slot in slots {
    invariant count == event_count(sizes[..index]) and words.size == slots.size

    // Each earlier event is in a word below `count`, so writing that word leaves it alone.
    invariant every step in 0..index {
      if sizes[step] != lines.resized {
        event_count(sizes[..step]) < count
          and is_word_for(
            words[event_count(sizes[..step])],
            slot_bits,
            large,
            slots[step],
            sizes[step],
          )
      }
    }

    size = sizes[index]
    code = Int(size >= 0) * (size + first_size_code)
    if code < (1 << (32 - slot_bits)) and slot < (1 << slot_bits) {
      words[count] = pack(code, slot, slot_bits)
    } else {
      if large.size >= (1 << slot_bits) { panic("a piece has too many large events") }
      words[count] = pack(large_code, large.size, slot_bits)
      large.push(if size >= 0 { :request(slot, size) } else { :free(slot) })
    }

    count += Int(size != lines.resized)
  }

  words.truncate(count)
  Batch { slot_bits, words, large }
}

pub fn Batch.size(self) -> Size { @words.size }

// Returns the events in `from..to` as a batch of their own.
pub fn Batch.between(self, from: Size, to: Size) -> Batch {
  Batch { slot_bits: @slot_bits, words: copy @words[from..to], large: @large }
}

pub inline fn Batch.event(self, index: Size) -> Event {
  claim every slot: Slot {
    every size: Int {
      if @has_step(index, slot, size) { is_event_for(result, slot, size) }
    }
  }

  code = Int(@words[index] >> @slot_bits)
  slot = @likely_slot(index)
  if code == free_code { return :free(slot) }
  if code == large_code { return @large[slot] }
  :request(slot, code - first_size_code)
}

// This is wrong for a large event, but takes no branch, so it suits a prefetch.
pub inline fn Batch.likely_slot(self, index: Size) -> Slot {
  @words[index] & ((u32(1) << @slot_bits) - 1)
}

test "an event of any slot and size comes back as it went in" {
  slot = u32((1 << each(0..=32)) - 1)
  var sizes: List<Int> = [lines.resized, lines.freed]
  for bits in 2..=56 {
    for less in 0..=4 { sizes.push((1 << bits) - less) }
  }

  batch = Batch.new(List.filled(sizes.size, slot), sizes, Int(slot) + 1)
  expect batch.size() == sizes.size - 1 and batch.event(0) == :free(slot)
  for index in 1..batch.size() {
    expect batch.event(index) == :request(slot, sizes[index + 1])
  }
}
