// Checks a region and draws its map, by walking its tags in address order.
//
// The cross-checks are deliberate. A replay accounts for its region in several ways that don't
// depend on each other: the running total, the tags in the bytes, the index of holes and the ledger
// of live blocks. A slip in any of them shows as a disagreement here, which stops the program.
//
// A hole has no tag, so a walk has to be told where the gaps are. There are two ways to do that:
// - `walk_present` asks the index of holes. That's for speed, since the index is in address order
//   already, and sorting the ledger's blocks can take longer than a whole replay.
// - `walk_past` takes the blocks' starts from the ledger, since the index doesn't keep its past.
// They find the same pieces, which are then painted and checked in the same way.
import ./heap { Heap }
import ./ledger { Ledger }
import ./outcome { Sample }
import ./picture { Picture }
import ./policy { Rule }
import ./region { Tag }
import ./rows { Word }
import ./survey { Span }
import ./usage { Meter, Usage }

// How many holes ahead `walk_present` fetches a tag, and how many blocks ahead `walk_past` does.
const hole_lookahead = 8
const block_lookahead = 24

type Kind = block | hole

data Piece { kind: Kind, start: Int, size: Int, parts: Usage }

// Adds up the region as it is now. Its bytes have to be up to date.
pub fn recount<W: Word, R: Rule>(heap: Heap<W, R>) -> Usage {
  var usage = Usage {}
  walk_present(heap, piece => usage.add(piece.parts))
  usage
}

// Checks and draws the region as it is now, and visits its live blocks in address order. Its bytes
// have to be up to date.
pub inline fn draw_present<W: Word, R: Rule>(heap: Heap<W, R>, visit: fn(Span)) -> Picture {
  var map = Picture.new(heap.size())
  walk_present(heap, piece => {
    map.paint(piece.start, piece.size, piece.parts)
    if piece.kind is :block { visit(Span { start: piece.start, size: piece.size }) }
  })

  if map.usage() != heap.usage { panic("an explained moment's tags disagree with its sample") }
  map
}

// Checks and draws the region as it was at a worst moment. Its bytes have to be as they were then,
// and the ledger has to be watching that moment.
pub fn draw_past<W: Word, R: Rule>(heap: Heap<W, R>, ledger: Ledger<W>, sample: Sample) -> Picture {
  var starts = List<Int>(), in_ledger = Usage {}
  ledger.each_block_at(sample.events_done, block => {
    starts.push(heap.meter.bytes(block.start))
    in_ledger.add(heap.meter.measure(block))
  })

  starts.sort_by_int(start => start)
  var map = Picture.new(sample.region_size), in_tags = Usage {}
  walk_past(heap, sample.region_size, starts, piece => {
    map.paint(piece.start, piece.size, piece.parts)
    if piece.kind is :block { in_tags.add(piece.parts) }
  })

  if map.usage() != sample.usage { panic("a worst moment's tags disagree with its sample") }
  if in_tags != in_ledger { panic("a worst moment's tags disagree with its live blocks") }
  map
}

inline fn walk_present<W: Word, R: Rule>(heap: Heap<W, R>, visit: fn(Piece)) {
  var holes = heap.holes(), at = 0
  holes.push((heap.region.size, 0))  // This stands for the region's end.
  for index, (start, size) in holes {
    if holes.get(index + hole_lookahead) is some(later) { heap.region.prefetch(later.0 + later.1) }
    while at < start {
      block = block_piece(heap.meter, at, heap.region.tag_at(at))
      visit(block)
      at += block.size
    }

    if at > start { panic("the hole at {start} overlaps what's before it") }
    if size > 0 { visit(hole_piece(heap.meter, at, size)) }
    at += size
  }
}

// Takes the region's size then, and its blocks' starts in order. All else comes from the bytes.
inline fn walk_past<W: Word, R: Rule>(
  heap: Heap<W, R>,
  region_size: Size,
  starts: [Int],
  visit: fn(Piece),
) {
  var at = 0
  for index, start in starts {
    if starts.get(index + block_lookahead) is some(later) { heap.region.prefetch(later) }
    if start < at { panic("the block at {start} overlaps the one before it") }
    block = block_piece(heap.meter, start, heap.region.tag_as_written(start, region_size))
    if start > at { visit(hole_piece(heap.meter, at, start - at)) }
    visit(block)
    at = start + block.size
  }
}

inline fn block_piece(meter: Meter, start: Int, tag: Tag) -> Piece {
  Piece { kind: :block, start, size: tag.size, parts: meter.measure_tag(tag.size, tag.payload) }
}

inline fn hole_piece(meter: Meter, start: Int, size: Size) -> Piece {
  Piece { kind: :hole, start, size, parts: meter.measure_hole(size) }
}
