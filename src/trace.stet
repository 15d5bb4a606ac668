// Reads a trace, checks that it makes sense, and turns its ids into small slot numbers.
import ./batch { Batch }
import ./ids { IdTable, Slot }
import ./lines { Piece, Problem }

pub type Trace {
  pub readonly batches: List<Batch> = [],
  pub readonly event_count: Size = 0,
  pub readonly request_count: Size = 0,
  pub readonly slot_count: Size = 0,
  pub readonly smallest_request: Size? = none,
  // For each blank line or comment, the number of events before it.
  skipped_lines: List<Size> = [],
}

// Returns the number of the line that the event at this index came from.
pub fn Trace.line_of(self, index: Size) -> Int {
  index + 1 + @skipped_lines.partition_point(events_before => events_before <= index)
}

// Returns the number of events that are on or before this line.
pub fn Trace.events_through(self, line: Int) -> Size {
  var low: Size = 0, high = @event_count
  while low < high {
    middle = (low + high) / 2
    if @line_of(middle) <= line { low = middle + 1 } else { high = middle }
  }

  low
}

// How many events ahead a slot is fetched.
const lookahead = 32

// Returns the index of the `a` event of each slot's block, for those that are live after this many
// events. A block keeps its slot until it's freed, whatever its resizes do and whether it's served.
pub fn Trace.allocations_at(self, events_done: Size) -> List<Size?> {
  var allocations = List<Size?>.filled(@slot_count, none), first: Size = 0
  for events in @batches {
    count = Size(min(events.size(), events_done - first))
    for index in 0..count {
      if index + lookahead < count { allocations.prefetch(events.likely_slot(index + lookahead)) }
      match events.event(index) {
        :request(slot, _) => allocations[slot] = allocations[slot] else (first + index)
        :free(slot) => allocations[slot] = none
      }
    }

    first += count
  }

  allocations
}

pub data BadLine { line: Int, problem: Problem }

pub type Parser {
  trace: Trace = Trace {},
  live: IdTable = IdTable.new(),
  scratch_slots: List<Slot> = [],
}

pub fn Parser.new() -> Parser { Parser {} }

// Takes the trace's pieces in order.
pub fn Parser.add(edit self, piece: Piece) {
  // A piece is refused if one of its lines is wrong, or if it misuses an id.
  claim fails == (piece.problem is not none or IdTable.resolve returned some(_))
  claim if fails { identical(@trace.batches, old @trace.batches) }

  // Otherwise its events are added after the others, in order, with the slots that their ids have.
  claim if succeeds {
    @trace.batches.last() is some(added)
      and @trace.batches == old @trace.batches + [added]
      and added.holds(@scratch_slots, piece.steps.sizes[..piece.steps.ids.size])
  }

  for events_before in piece.skipped_lines {
    @trace.skipped_lines.push(@trace.event_count + events_before)
  }

  misused_id = @live.resolve(piece.steps, edit @scratch_slots)
  events = Batch.new(@scratch_slots, piece.steps.sizes[..@scratch_slots.size], @live.slot_count)
  @trace.event_count += events.size()
  if (misused_id else piece.problem) is some(problem) {
    fail BadLine { line: @trace.line_of(@trace.event_count), problem }
  }

  @trace.batches.push(events)
  @trace.request_count += piece.request_count
  @trace.slot_count = @live.slot_count
  if piece.smallest_request is some(size) {
    @trace.smallest_request = min(size, @trace.smallest_request else size)
  }
}

pub fn Parser.finish(take self) -> Trace { take @trace }
