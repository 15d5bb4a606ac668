// Reads a trace, checks that it makes sense, and turns its ids into small slot numbers.
import ./lines { Piece, Problem, Steps }

// A live block's place in a table. A freed block's slot is used again, so the table is only as long
// as the most blocks that were live at once.
pub type Slot = u32

// A request is a resize if its slot has a block, and otherwise an allocation.
pub type Event = request(Slot, Size) | free(Slot)

pub type Trace {
  pub readonly events: List<Event> = [],
  pub readonly slot_count: Size = 0,
  pub readonly smallest_request: Size? = none,
  // For each blank line or comment, the number of events before it.
  skipped_lines: List<Size> = [],
}

// Returns the number of the line that the event at this index came from.
pub fn Trace.line_of(self, index: Size) -> Int {
  index + 1 + @skipped_lines.partition_point(events_before => events_before <= index)
}

pub data BadLine { line: Int, problem: Problem }

pub type Parser {
  trace: Trace = Trace {},
  live: Map<u64, Slot> = Map(),
  spare_slots: List<Slot> = [],
}

pub fn Parser.new() -> Parser { Parser {} }

// Takes the trace's pieces in order.
pub fn Parser.add(edit self, piece: Piece) {
  for events_before in piece.skipped_lines {
    @trace.skipped_lines.push(@trace.events.size + events_before)
  }

  if (@add_steps(piece.steps) else piece.problem) is some(problem) {
    fail BadLine { line: @trace.line_of(@trace.events.size), problem }
  }
}

pub fn Parser.finish(take self) -> Trace { take @trace }

// Stops at the first step that's wrong. The slot that was given up last is the first to be used
// again, so a resized block keeps its slot.
fn Parser.add_steps(edit self, steps: Steps) -> Problem? {
  for index, id in steps.ids {
    size = steps.sizes[index]
    if size >= 0 {
      if @live.has(id) { return :already_live }
      slot = @spare_slots.pop() else @new_slot()
      @live[id] = slot
      @trace.events.push(:request(slot, size))
      @trace.smallest_request = min(size, @trace.smallest_request else size)
    } else {
      slot = @live.swap_remove(id) else return :not_live
      @spare_slots.push(slot)
      if size == lines.freed { @trace.events.push(:free(slot)) }
    }
  }

  none
}

fn Parser.new_slot(edit self) -> Slot {
  @trace.slot_count += 1
  u32(@trace.slot_count - 1)
}
