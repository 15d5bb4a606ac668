// Reads a trace, checks that it makes sense, and turns its ids into small slot numbers.

// A live block's place in a table. A freed block's slot is used again, so the table is only as long
// as the most blocks that were live at once.
pub type Slot = u32

pub type Event = allocate(Slot, Size) | resize(Slot, Size) | free(Slot)

pub type Trace {
  pub readonly events: List<Event> = [],
  pub readonly slot_count: Size = 0,
  pub readonly smallest_request: Size? = none,
  // For each blank line or comment, the number of events before it.
  skipped_lines: List<Size> = [],
}

// Returns the number of the line that the event at this index came from.
pub fn Trace.line_of(self, index: Size) -> Int {
  index + 1 + @skipped_lines.partition_point(events_before => events_before <= index)
}

pub table Problem | message: LogLine {
  bad_shape       | "expected 'a ID SIZE', 'r ID SIZE', 'r ID SIZE NEW_ID' or 'f ID'"
  bad_id          | "an id must be a 64-bit number, in decimal or as 0x and hex digits"
  bad_size        | "a size must be a number of bytes from 0 to 2^56"
  already_live    | "that id already names a live block"
  not_live        | "no live block has that id"
}

pub data BadLine { line: Int, problem: Problem }

pub type Parser {
  trace: Trace = Trace {},
  live: Map<u64, Slot> = Map(),
  spare_slots: List<Slot> = [],
}

pub fn Parser.new() -> Parser { Parser {} }

pub fn Parser.add_line(edit self, line: [u8]) {
  event = @read_event(line[..line.find_or_end('#')]) catch problem {
    fail BadLine { line: @trace.events.size + @trace.skipped_lines.size + 1, problem }
  }

  if event is some(found) {
    @trace.events.push(found)
  } else {
    @trace.skipped_lines.push(@trace.events.size)
  }
}

pub fn Parser.finish(take self) -> Trace { take @trace }

// Returns none for a blank line.
fn Parser.read_event(edit self, line: [u8]) -> Event? {
  var words = line.words()
  verb = try words.next()
  event: Event = match (verb, words.next(), words.next(), words.next(), words.next()) {
    (['a'], some(id), some(size), none, none) => @allocate(parse_id(id), parse_size(size))
    (['r'], some(id), some(size), new_id, none) => {
      @resize(parse_id(id), parse_size(size), parse_id(new_id else id))
    }
    (['f'], some(id), none, none, none) => @free(parse_id(id))
    else => fail Problem.bad_shape
  }

  if event is :allocate(_, size) | :resize(_, size) {
    @trace.smallest_request = min(size, @trace.smallest_request else size)
  }

  event
}

fn Parser.allocate(edit self, id: u64, size: Size) -> Event {
  slot = @spare_slots.pop() else @new_slot()
  @name_slot(id, slot)
  :allocate(slot, size)
}

fn Parser.resize(edit self, id: u64, size: Size, new_id: u64) -> Event {
  slot = @live.swap_remove(id) else fail Problem.not_live
  @name_slot(new_id, slot)
  :resize(slot, size)
}

fn Parser.free(edit self, id: u64) -> Event {
  slot = @live.swap_remove(id) else fail Problem.not_live
  @spare_slots.push(slot)
  :free(slot)
}

fn Parser.new_slot(edit self) -> Slot {
  @trace.slot_count += 1
  u32(@trace.slot_count - 1)
}

fn Parser.name_slot(edit self, id: u64, slot: Slot) {
  if @live.has(id) { fail Problem.already_live }
  @live[id] = slot
}

fn parse_number(word: [u8]) -> u64? {
  if word.strip_prefix("0x") is some(digits) { return digits.parse_digits_u64(16) }
  word.parse_digits_u64(10)
}

fn parse_id(word: [u8]) -> u64 { parse_number(word) else fail Problem.bad_id }

fn parse_size(word: [u8]) -> Size {
  number = parse_number(word) else fail Problem.bad_size
  Size.of(number) else fail Problem.bad_size
}
