// A region's holes, the one that each policy chooses, and the search work that each is charged.
//
// The work is the number of holes that the textbook allocator would examine, walking a list in
// address order. That number is worked out from the index, and no such walk is made.
import ./holes { HoleIndex, NodeId, Place }
import ./policy { Policy, Rule }
import ./rows { Word }
import ./sizes { Fit, SizeIndex }

// Addresses and sizes are in units of the alignment.
pub type FreeList<W: Word, R: Rule = Policy> {
  rule: R,
  pub readonly holes_examined: Int = 0,
  pub readonly by_address: HoleIndex<W, R>,
  // Only best fit keeps this.
  by_size: SizeIndex<W> = SizeIndex<W>.new(),
  // Where next fit's last successful search ended. It resumes at the first hole that ends above it.
  rover: W = 0,
  // The leaf that the rover was last in.
  rover_leaf: NodeId = 0,
}

// A hole, which can be taken from until the list changes. A size of 0 means that there's none.
pub data Found<W: Word> { place: Place, start: W, size: W }

pub fn FreeList.new(rule: R) -> FreeList<W, R> {
  FreeList { rule, by_address: HoleIndex<W, R>.new(rule) }
}

// Returns each hole's start and size, in address order.
pub fn FreeList.spans(self) -> List<(W, W)> {
  @by_address.holes().map(hole => (hole.start(), hole.size))
}

// Makes a hole of this span. Returns the sizes of the holes before and after that it swallowed.
pub inline fn FreeList.release(edit self, start: W, end: W, guess: NodeId) -> (W, W) {
  var size_before: W = 0, size_after: W = 0
  is_best = @rule.policy() is :best
  edit by_size = @by_size
  @by_address.merge_in(guess, start, end, (before, after, leaf) => {
    (size_before, size_after) = (before.size, after.size)
    if not is_best { return 0 }
    if before.size > 0 { by_size.remove(before.size, before.end, before.link) }
    if after.size > 0 { by_size.remove(after.size, after.end, after.link) }
    by_size.add(Fit { size: before.size + (end - start) + after.size, end: end + after.size, leaf })
  })

  (size_before, size_after)
}

pub inline fn FreeList.hole_before(self, end: W, guess: NodeId) -> Found<W> {
  place = @by_address.locate(end, guess)
  hole = @by_address.hole_at(place)
  size: W = if hole.end == end { hole.size } else { 0 }
  Found { place, start: end - size, size }
}

pub inline fn FreeList.hole_from(self, start: W, guess: NodeId) -> Found<W> {
  place = @by_address.locate(start + W.from_int(1), guess)
  hole = @by_address.hole_at(place)
  Found { place, start, size: if hole.start() == start { hole.size } else { 0 } }
}

pub inline fn FreeList.take_front(edit self, found: Found<W>, count: W) {
  rest = found.size - count
  if @rule.policy() is :best {
    hole = @by_address.hole_at(found.place)
    @by_size.remove(hole.size, hole.end, hole.link)
    if rest > 0 {
      link = @by_size.add(Fit { size: rest, end: hole.end, leaf: found.place.leaf })
      @by_address.relink(found.place, link)
    }
  }

  if rest == 0 { @by_address.remove(found.place) } else { @by_address.shrink(found.place, rest) }
}

// Returns the hole that the policy picks for a block of this size, if any fits.
pub inline fn FreeList.choose(edit self, need: W) -> Found<W>? {
  search = match @rule.policy() {
    :first => @first_fit(need)
    :next => @next_fit(need)
    :best => @best_fit(need)
    :worst => @worst_fit(need)
  }

  Search { place, holes_examined } = search else {
    @search_in_vain()
    return none
  }

  hole = @by_address.hole_at(place)
  @holes_examined += holes_examined
  if @rule.policy() is :next {
    @rover = hole.start() + need
    @rover_leaf = place.leaf
  }

  Found { place, start: hole.start(), size: hole.size }
}

// A search that finds nothing examines every hole.
pub inline fn FreeList.search_in_vain(edit self) { @holes_examined += @by_address.count }

data Search { place: Place, holes_examined: Int }

inline fn FreeList.first_fit(edit self, need: W) -> Search? {
  @walk_to(try @by_address.first_fitting(none, need))
}

// Walks from the rover to the end of the list, and then on from its start.
inline fn FreeList.next_fit(edit self, need: W) -> Search? {
  from = @by_address.locate(@rover + W.from_int(1), @rover_leaf)
  ahead = @by_address.first_fitting(from, need)
  if ahead is some(place) and place.leaf == from.leaf {
    return Search { place, holes_examined: place.lane - from.lane + 1 }
  }

  var search = if ahead is some(place) { @walk_to(place) } else { try @first_fit(need) }
  search.holes_examined -= @by_address.rank(from)
  if ahead is none { search.holes_examined += @by_address.count }
  search
}

// Only an exact fit ends the walk early.
inline fn FreeList.best_fit(self, need: W) -> Search? {
  Fit { size, end, leaf } = try @by_size.smallest_fitting(need)
  place = @by_address.locate(end, leaf)
  if size == need { @walk_to(place) } else { @whole_walk(place) }
}

inline fn FreeList.worst_fit(self, need: W) -> Search? {
  @whole_walk(try @by_address.largest(need))
}

inline fn FreeList.walk_to(self, place: Place) -> Search {
  Search { place, holes_examined: @by_address.rank(place) + 1 }
}

inline fn FreeList.whole_walk(self, place: Place) -> Search {
  Search { place, holes_examined: @by_address.count }
}
