// A region of real bytes. Each block begins with a 64-bit tag, which has its size in the high 48
// bits, and in the low 16 its overhead, which is the size less the payload. The bytes between
// blocks are holes. The region never ends with one, because it gives those bytes back.

// This is all of a 64-bit process's address space.
pub const max_size = 1 << 47

// An address or a count of bytes in a region.
pub type Offset = Int where 0 <= it <= max_size

const size_shift = 16
const max_overhead = (1 << size_shift) - 1

pub data Tag { size: Size, payload: Size }

// The bytes are kept in segments, so that growing never copies them. A segment is empty until it's
// first written to, and reads as zeros till then, so a huge block costs next to nothing.
const segment_size = 1 << 25

// Most writes miss the cache. So each is queued while its memory is fetched.
const max_queued = 128

// Writes that were held back are fetched as they're made, this many moves or stores ahead.
const move_lookahead = 4
const store_lookahead = 32

// A move's first bytes are fetched a cache line at a time. The processor sees the rest coming.
const fetched_move_size = 512
const cache_line = 64

data Store { at: Offset, word: u64 }

// A move is made after this many of the queued stores.
data Move { stores_before: Size, from: Offset, to: Offset, count: Offset }

// A point in the order of a region's writes, as the number of each kind before it.
pub data Mark { stores: Size = 0, moves: Size = 0 }

pub type Region {
  pub readonly size: Offset = 0,
  segments: List<List<u8>> = [],
  stores: List<Store> = [],
  moves: List<Move> = [],
  // The writes before `dropped` have left the queues, and those before `made` are in the bytes.
  dropped: Mark = Mark {},
  made: Mark = Mark {},
  // While this is set, writes stay queued, so that the bytes can be read as they were at a mark.
  is_held: Bool = false,
}

pub fn Region.new() -> Region { Region {} }

pub inline fn Region.set_size(edit self, size: Offset) {
  if size / segment_size >= @segments.size { @segments.grow_to(size / segment_size + 1, []) }
  @size = size
}

pub inline fn Region.prefetch(self, at: Offset) {
  @segments[at / segment_size].prefetch(at % segment_size)
}

pub inline fn Region.write_tag(edit self, at: Offset, size: Offset, overhead: u16) {
  require at + size <= @size

  if not @is_held {
    if @stores.size >= max_queued { @flush() }
    @prefetch(at)
  }

  @stores.push(Store { at, word: (u64(size) << size_shift) | overhead })
}

// The two spans mustn't overlap.
pub inline fn Region.copy_bytes(edit self, from: Offset, to: Offset, count: Offset) {
  require max(from, to) + count <= @size

  for at in 0..min(count + (cache_line - 1), fetched_move_size) by cache_line {
    @prefetch(from + min(at, count))
    @prefetch(to + min(at, count))
  }

  @moves.push(Move { stores_before: @dropped.stores + @stores.size, from, to, count })
}

// Makes the queued writes, in order. That has to be done before the region is read.
pub fn Region.flush(edit self) {
  @write_up_to(@mark())
  @is_held = false
}

inline fn Region.mark(self) -> Mark {
  Mark { stores: @dropped.stores + @stores.size, moves: @dropped.moves + @moves.size }
}

// Returns the present mark, and makes no later write until it's asked to.
pub inline fn Region.hold(edit self) -> Mark {
  @is_held = true
  @mark()
}

// Leaves the bytes as they were at this mark.
pub fn Region.write_up_to(edit self, mark: Mark) {
  require @made.stores <= mark.stores and @made.moves <= mark.moves

  var done = @made.stores - @dropped.stores
  for index in @made.moves - @dropped.moves..mark.moves - @dropped.moves {
    if @is_held and @moves.get(index + move_lookahead) is some(later) {
      @prefetch(later.from)
      @prefetch(later.to)
    }

    move = @moves[index]
    @store_between(done, move.stores_before - @dropped.stores)
    move_bytes(edit @segments, move.from, move.to, move.count)
    done = move.stores_before - @dropped.stores
  }

  @store_between(done, mark.stores - @dropped.stores)
  @made = mark
  if 2 * (mark.stores - @dropped.stores) >= @stores.size {
    @stores.remove_range(0, mark.stores - @dropped.stores)
    @moves.remove_range(0, mark.moves - @dropped.moves)
    @dropped = mark
  }
}

inline fn Region.store_between(edit self, from: Size, to: Size) {
  for index in from..to {
    if @is_held and @stores.get(index + store_lookahead) is some(later) { @prefetch(later.at) }
    store = @stores[index]
    edit segment = @segments[store.at / segment_size]
    if segment.is_empty() { make_real(edit segment) }
    segment.store_le64(store.at % segment_size, store.word)
  }
}

fn make_real(edit segment: List<u8>) {
  if segment.is_empty() { segment = List.filled(segment_size, u8(0)) }
}

fn move_bytes(edit segments: [List<u8>], from: Offset, to: Offset, count: Offset) {
  var done = 0
  while done < count {
    (source, source_at) = ((from + done) / segment_size, (from + done) % segment_size)
    (target, target_at) = ((to + done) / segment_size, (to + done) % segment_size)
    step = min(count - done, segment_size - max(source_at, target_at))
    done += step
    if segments[source].is_empty() or segments[target].is_empty() {
      if segments[source].is_empty() and segments[target].is_empty() { continue }
      make_real(edit segments[source])
      make_real(edit segments[target])
    }

    if source == target {
      segments[source].copy_items(source_at, target_at, step)
    } else {
      segments.edit_two(source, target, (read_from, written) => {
        written[target_at..][..step].copy_from(read_from[source_at..][..step])
      })
    }
  }
}

// Returns the bytes of memory that stand behind the region.
pub fn Region.real_size(self) -> Int { @segments.sum(segment => segment.size) }

pub fn Region.is_flushed(self) -> Bool { @stores.is_empty() and @moves.is_empty() }

pub fn Region.tag_at(self, start: Offset) -> Tag {
  require @is_flushed()

  @tag_as_written(start, @size)
}

// Reads a tag as it was at the last mark that was written up to, when the region had this size.
pub inline fn Region.tag_as_written(self, start: Offset, size_then: Size) -> Tag {
  word = @segments[start / segment_size].load_le64(start % segment_size)
  size = Int(word >> size_shift)
  if size == 0 or start + size > size_then { panic("the tag at {start} is damaged") }
  Tag { size, payload: size - Int(word & max_overhead) }
}

// A trace carries no data, so only tests use this, to fill payloads and see that they survive. The
// span has to lie in one segment, which has been written to.
pub fn Region.span(self, start: Size, count: Size) -> edit [u8] {
  require @is_flushed(), start + count <= @size

  @segments[start / segment_size][start % segment_size..][..count]
}
