// An index of a region's holes by address. It finds what a walk along an address-ordered list would
// find, and says how long that walk would be, in time that grows with the log of their number.
//
// It's a B-tree. Each lane of a leaf is a hole, and each lane of a branch sums up a child. Holes
// are ordered by their ends, which don't move when a block takes a hole's front.
//
// Between each leaf and the next is a fence, which is an address that's in no hole. So a block with
// no fence in it has both its neighbors in one leaf, and a guess at that leaf is quick to check.
part hole_nodes

import ./policy { Policy, Rule }
import ./rows { Lane, Word, width }

pub type NodeId = u32

data Node<W: Word> {
  // The end of the hole, or the fence after the child. In unused lanes it's the greatest W.
  ends: [W; width],
  // The size of the hole, or at least that of the largest under the child. In unused lanes it's 0.
  sizes: [W; width],
}

data Head<W: Word> {
  // The fences around a leaf. In any other node they're equal, so that it's never a right guess.
  low: W = 0,
  high: W = 0,
  parent: NodeId = 0,
  lane_in_parent: u8 = 0,
  length: u8 = 0,
  is_leaf: Bool = false,
}

// Where a hole is in the tree, until the tree changes.
pub data Place { leaf: NodeId, lane: Lane }

pub data Hole<W: Word> { end: W, size: W, link: u32 }

pub inline fn Hole.start(self) -> W { @end - @size }

// A node has an item in each of the first five lists, so that what isn't used isn't fetched.
pub type HoleIndex<W: Word, R: Rule = Policy> {
  nodes: List<Node<W>> = [],
  heads: List<Head<W>> = [],
  // The child, or whatever the caller keeps with the hole.
  links: List<[u32; width]> = [],
  // The number of holes under the child. A leaf doesn't use it.
  counts: List<[u32; width]> = [],
  // The leaf that has the largest hole under the node, or the lowest of equals.
  champions: List<NodeId> = [],
  largest_size: W = 0,
  pub readonly count: Int = 0,
  rule: R,
  root: NodeId = 0,
  // Neighbors are often freed together, so this is the next guess after a wrong one.
  last_found: NodeId = 0,
  // The number of levels above the leaves.
  height: Size = 0,
  spare_nodes: List<NodeId> = [],
}

pub fn HoleIndex.new(rule: R) -> HoleIndex<W, R> {
  var index = HoleIndex<W, R> { rule }
  index.root = index.add_node(Head { low: W.from_int(-1), high: W.greatest(), is_leaf: true })
  index
}

pub inline fn HoleIndex.hole_at(self, place: Place) -> Hole<W> {
  leaf = @nodes[place.leaf]
  link = if @rule.keeps_links() { @links[place.leaf][place.lane] } else { 0 }
  Hole { end: leaf.ends[place.lane], size: leaf.sizes[place.lane], link }
}

// Whether this node is the leaf for a span, and no fence is in that span.
pub inline fn HoleIndex.covers(self, id: NodeId, start: W, end: W) -> Bool {
  head = @heads[id]
  (head.low < start) & (end <= head.high)
}

pub inline fn HoleIndex.leaf_for(self, address: W) -> NodeId {
  var id = @root
  for _ in 0..@height {
    id = @links[id][rows.at_least(@nodes[id].ends, address).trailing_zeros()]
  }

  id
}

pub inline fn HoleIndex.prefetch(self, leaf: NodeId) { @nodes.prefetch(leaf) }

// Finds the first hole that ends at this address or above, unless a fence comes first. In that case
// the place holds an empty hole at the greatest address. `guess` is the node to try first.
pub inline fn HoleIndex.locate(self, address: W, guess: NodeId) -> Place {
  @place_in(if @covers(guess, address, address) { guess } else { @leaf_for(address) }, address)
}

inline fn HoleIndex.place_in(self, leaf: NodeId, address: W) -> Place {
  Place { leaf, lane: rows.at_least(@nodes[leaf].ends, address).trailing_zeros() }
}

// Returns the number of holes before this place.
pub inline fn HoleIndex.rank(self, place: Place) -> Int {
  var rank: Int = place.lane, id = place.leaf
  for _ in 0..@height {
    head = @heads[id]
    rank += rows.sum_before(@counts[head.parent], head.lane_in_parent)
    id = head.parent
  }

  rank
}

// Finds the largest hole, or the lowest of equals, if it has at least this size.
pub inline fn HoleIndex.largest(self, need: W) -> Place? {
  if @largest_size < need { return none }
  leaf = @champions[@root]
  Place { leaf, lane: rows.at_least(@nodes[leaf].sizes, @largest_size).trailing_zeros() }
}

// Finds the lowest hole that has at least this size, from a place on or else among them all.
pub inline fn HoleIndex.first_fitting(edit self, from: Place?, need: W) -> Place? {
  if from is none and @rule.keeps_exact_sizes() { return @descend_to(need) }

  var id = from?.leaf else @root, lanes = u32.max_value() <<% (from?.lane else 0)
  loop {
    fitting = rows.at_least(@nodes[id].sizes, need) & lanes
    head = @heads[id]
    if fitting != 0 {
      if head.is_leaf { return Place { leaf: id, lane: fitting.trailing_zeros() } }
      id = @links[id][fitting.trailing_zeros()]
      lanes = u32.max_value()
    } else {
      if id == @root { return none }
      largest = rows.largest(@nodes[id].sizes)
      id = head.parent
      rows.set(edit @nodes[id].sizes, head.lane_in_parent, largest)
      lanes = (u32.max_value() - 1) <<% head.lane_in_parent
    }
  }
}

inline fn HoleIndex.descend_to(self, need: W) -> Place? {
  var id = @root, lane = rows.at_least(@nodes[id].sizes, need).trailing_zeros()
  if lane == width { return none }
  for _ in 0..@height {
    id = @links[id][lane]
    lane = rows.at_least(@nodes[id].sizes, need).trailing_zeros()
  }

  Place { leaf: id, lane }
}

// Takes the front of a hole, and leaves this much of it.
pub inline fn HoleIndex.shrink(edit self, place: Place, size: W) {
  rows.set(edit @nodes[place.leaf].sizes, place.lane, size)
  if @rule.keeps_exact_sizes() { @lower_sizes(place.leaf) }
}

pub inline fn HoleIndex.relink(edit self, place: Place, link: u32) {
  if @rule.keeps_links() { @links[place.leaf][place.lane] = link }
}

pub inline fn HoleIndex.remove(edit self, place: Place) {
  @remove_lane(place)
  if @rule.keeps_exact_sizes() { @lower_sizes(place.leaf) }
  @mend_if_short(place.leaf)
}

// Makes a hole of `start..end` and any holes that touch it. `join` is passed the holes before and
// after, which have size 0 if there are none, and the leaf. It returns the new hole's link.
pub inline fn HoleIndex.merge_in(
  edit self,
  guess: NodeId,
  start: W,
  end: W,
  join: fn(Hole<W>, Hole<W>, NodeId) -> u32,
) {
  leaf = if @covers(guess, start, end) { guess } else { @clear_span(start, end) }
  place = @place_in(leaf, start)
  first = @hole_at(place)
  absent = Hole<W> { end: 0, size: 0, link: 0 }
  var size = end - start
  if first.end != start {
    if first.start() != end {
      return @insert(place, Hole { end, size, link: join(absent, absent, leaf) })
    }

    size += first.size
    @relink(place, join(absent, first, leaf))
    rows.set(edit @nodes[leaf].sizes, place.lane, size)
    return @raise_sizes(leaf, size)
  }

  second_place = Place { leaf, lane: place.lane + 1 }
  second = @hole_at(second_place)
  size += first.size
  if second.start() != end {
    @relink(place, join(first, absent, leaf))
    rows.set(edit @nodes[leaf].sizes, place.lane, size)
    rows.substitute(edit @nodes[leaf].ends, start, end)
    return @raise_sizes(leaf, size)
  }

  size += second.size
  @relink(second_place, join(first, second, leaf))
  rows.set(edit @nodes[leaf].sizes, second_place.lane, size)
  @remove_lane(place)
  @raise_sizes(leaf, size)
  @mend_if_short(leaf)
}

// Returns the leaf for a span that's about to be a hole, and moves any fence out of the span.
inline fn HoleIndex.clear_span(edit self, start: W, end: W) -> NodeId {
  if not @covers(@last_found, start, end) {
    leaf = @leaf_for(start)
    @last_found = if end <= @heads[leaf].high { leaf } else { @move_fence(leaf, start, end) }
  }

  @last_found
}

inline fn HoleIndex.insert(edit self, place: Place, hole: Hole<W>) {
  edit leaf = @nodes[place.leaf]
  rows.insert(edit leaf.ends, place.lane, hole.end)
  rows.insert(edit leaf.sizes, place.lane, hole.size)
  if @rule.keeps_links() { rows.insert(edit @links[place.leaf], place.lane, hole.link) }
  @heads[place.leaf].length += 1
  @count += 1
  if @rule.keeps_ranks() {
    @each_count(place.leaf, (edit count) => { count += 1 })
  }

  @raise_sizes(place.leaf, hole.size)
  if @heads[place.leaf].length == full_length { @split(place.leaf) }
}

inline fn HoleIndex.remove_lane(edit self, place: Place) {
  edit leaf = @nodes[place.leaf]
  rows.remove(edit leaf.ends, place.lane)
  rows.remove(edit leaf.sizes, place.lane)
  if @rule.keeps_links() { rows.remove(edit @links[place.leaf], place.lane) }
  @heads[place.leaf].length -= 1
  @count -= 1
  if @rule.keeps_ranks() {
    @each_count(place.leaf, (edit count) => { count -= 1 })
  }
}

// Returns them in address order.
pub fn HoleIndex.holes(self) -> List<Hole<W>> {
  var level: List<NodeId> = [@root], holes = List<Hole<W>>()
  for _ in 0..@height {
    level = level.flat_map(id => copy @links[id][..@heads[id].length])
  }

  for leaf in level {
    for lane in 0..Int(@heads[leaf].length) { holes.push(@hole_at(Place { leaf, lane })) }
  }

  holes
}

// Visits the counts that include this leaf.
inline fn HoleIndex.each_count(edit self, leaf: NodeId, visit: fn(edit u32)) {
  var id = leaf
  for _ in 0..@height {
    Head { parent, lane_in_parent, .. } = @heads[id]
    visit(edit @counts[parent][lane_in_parent])
    id = parent
  }
}

inline fn HoleIndex.raise_sizes(edit self, leaf: NodeId, size: W) {
  if not @rule.keeps_sizes() { return }
  var id = leaf
  for _ in 0..@height {
    Head { parent, lane_in_parent, .. } = @heads[id]
    if not @takes_over(id, @nodes[parent].sizes[lane_in_parent], leaf, size) { return }
    rows.set(edit @nodes[parent].sizes, lane_in_parent, size)
    id = parent
  }

  if @rule.keeps_largest() and @takes_over(id, @largest_size, leaf, size) { @largest_size = size }
}

// Whether a hole of this size in this leaf is now the largest under a node, in place of the old.
inline fn HoleIndex.takes_over(edit self, id: NodeId, old_size: W, leaf: NodeId, size: W) -> Bool {
  if not @rule.keeps_largest() { return size > old_size }
  if size < old_size { return false }
  if size == old_size and @heads[@champions[id]].high <= @heads[leaf].high { return false }
  @champions[id] = leaf
  true
}

// Each level's best rival doesn't depend on the levels below, so they're all found at once.
inline fn HoleIndex.lower_sizes(edit self, leaf: NodeId) {
  var id = leaf, champion = leaf, largest = rows.largest(@nodes[leaf].sizes)
  for _ in 0..@height {
    (parent, lane) = (@heads[id].parent, @heads[id].lane_in_parent)
    edit sizes = @nodes[parent].sizes
    others = rows.largest_except(sizes, lane)
    if @rule.keeps_largest() {
      rival_lane = (rows.at_least(sizes, others) & ~(u32(1) << lane)).trailing_zeros()
      rival = @champions[@links[parent][rival_lane]]
      is_beaten = largest.as_int() - Int(rival_lane < lane) < others.as_int()
      champion = if is_beaten { rival } else { champion }
      @champions[parent] = champion
    }

    rows.set(edit sizes, lane, largest)
    largest = max(largest, others)
    id = parent
  }

  if @rule.keeps_largest() { @largest_size = largest }
}
