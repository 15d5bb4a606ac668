// A slow, plain allocator, written from README.md's words. It keeps a list of pieces and walks it
// for everything, and calls none of the program's code.
import ./layout { Layout }
import ./policy { Policy }
import ./usage { Usage }

// A block's owner is the number of its `a` line, whatever its ids are. A free has no size.
pub data Event { owner: Int, size: Int? }

// Returns each line's event, or none for a blank line. The model reads a trace's text for itself,
// so comparing with it also tests the program's ids and the order of its events.
pub fn read_events(text: Str) -> List<Event?> {
  var owners = Map<Text, Int>(), events = List<Event?>()
  for index, line in text.lines() {
    words = line.words().list()
    if words.is_empty() {
      events.push(none)
      continue
    }

    owner = owners.swap_remove(words[1]) else (index + 1)
    if words[0] == "f" {
      events.push(Event { owner, size: none })
    } else {
      owners[words.get(3) else words[1]] = owner
      events.push(Event { owner, size: words[2].to_int() else panic("sizes are decimal") })
    }
  }

  events
}

pub fn smallest_request(events: [Event?]) -> Int {
  events.filter_map(event => event?.size).min() else 0
}

pub data Piece { size: Int, owner: Int? = none, payload: Int = 0 }

pub data Model {
  policy: Policy,
  layout: Layout,
  limit: Int,
  pieces: List<Piece> = [],
  last_search_end: Int = 0,
  holes_examined: Int = 0,
}

pub fn Model.size(self) -> Int { @offset(@pieces.size) }

pub fn Model.start_of(self, owner: Int) -> Int? { @offset(try @find(owner)) }

fn Model.find(self, owner: Int) -> Int? { @pieces.find_where(piece => piece.owner == owner) }

fn Model.offset(self, index: Int) -> Int { @pieces[..index].sum(piece => piece.size) }

pub fn Model.need(self, payload: Int) -> Int {
  max(payload + @layout.header, @layout.min_block).round_up(@layout.alignment)
}

// Returns false if the event is a request that failed.
pub fn Model.play(edit self, event: Event) -> Bool {
  if event.size is some(size) { return @request(event.owner, size) }
  @free(event.owner)
  true
}

// An allocation is a resize of nothing. Returns whether the request was served.
pub fn Model.request(edit self, owner: Int, payload: Int) -> Bool {
  need = @need(payload)
  current = @find(owner)
  if current is some(at) {
    has_hole_after = at + 1 < @pieces.size and @pieces[at + 1].owner is none
    if need <= @pieces[at].size + (if has_hole_after { @pieces[at + 1].size } else { 0 }) {
      if has_hole_after { @pieces[at].size += @pieces.remove(at + 1).size }
      @occupy(at, owner, payload)
      return true
    }
  }

  var target = @search(need)
  if target is none {
    is_last = current == @pieces.size - 1
    kept = if is_last { @pieces.size - 1 } else { @pieces.size }
    if @offset(kept) + need > @limit { return false }
    @pieces.truncate(kept)
    @pieces.push(Piece { size: need })
    target = kept
  }

  if @find(owner) is some(previous) { @pieces[previous].owner = none }
  @occupy(target else panic("there's room"), owner, payload)
  true
}

pub fn Model.free(edit self, owner: Int) {
  at = @find(owner) else return
  @pieces[at].owner = none
  @tidy()
}

fn Model.search(edit self, need: Int) -> Int? {
  var holes = List<Int>(), passed = List<Int>(), end = 0
  for at, piece in @pieces {
    end += piece.size
    if piece.owner is none {
      if @policy is :next and end <= @last_search_end { passed.push(at) } else { holes.push(at) }
    }
  }

  var chosen: Int? = none
  for at in holes + passed {
    @holes_examined += 1
    size = @pieces[at].size
    if size < need { continue }

    is_better = chosen is not some(_)
      or (chosen is some(other) and @policy is :best and size < @pieces[other].size)
      or (chosen is some(other) and @policy is :worst and size > @pieces[other].size)
    if is_better { chosen = at }
    if @policy is :first | :next or (@policy is :best and size == need) { break }
  }

  if chosen is some(at) { @last_search_end = @offset(at) + need }
  chosen
}

fn Model.occupy(edit self, at: Int, owner: Int, payload: Int) {
  @pieces[at].owner = owner
  @pieces[at].payload = payload
  rest = @pieces[at].size - @need(payload)
  if rest >= @need(0) or (rest > 0 and at == @pieces.size - 1) {
    @pieces[at].size -= rest
    @pieces.insert(at + 1, Piece { size: rest })
  }

  @tidy()
}

// Merges neighboring holes, and drops one at the end.
fn Model.tidy(edit self) {
  for at in reverse 1..@pieces.size {
    if @pieces[at].owner is none and @pieces[at - 1].owner is none {
      @pieces[at - 1].size += @pieces.remove(at).size
    }
  }

  if @pieces.last() is some(last) and last.owner is none { _ = @pieces.pop() }
}

pub fn Model.usage(self, smallest_request: Int) -> Usage {
  @usage_between(0, @size(), smallest_request)
}

pub fn Model.usage_between(self, from: Int, to: Int, smallest_request: Int) -> Usage {
  var usage = Usage {}, start = 0
  for piece in @pieces {
    end = start + piece.size
    if piece.owner is not none {
      body = start + @layout.header
      needed_end = start + @need(piece.payload)
      usage.headers += overlap(from, to, start, body)
      usage.payload += overlap(from, to, body, body + piece.payload)
      usage.rounding += overlap(from, to, body + piece.payload, needed_end)
      usage.slivers += overlap(from, to, needed_end, end)
    } else if piece.size < @need(smallest_request) {
      usage.slivers += overlap(from, to, start, end)
    } else {
      usage.holes += overlap(from, to, start, end)
    }

    start = end
  }

  usage
}

fn overlap(from: Int, to: Int, start: Int, end: Int) -> Int {
  max(min(to, end) - max(from, start), 0)
}
