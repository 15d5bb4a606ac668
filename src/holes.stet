// An index of a region's holes by address. It finds what a walk along an address-ordered list would
// find, and says how long that walk would be, in time that grows with the log of their number.
//
// It's a B-tree. Each lane of a leaf is a hole, and each lane of another node sums up a child.
// Holes are ordered by their ends, which don't move when a block takes a hole's front. After the
// last comes an empty one at the greatest address, so a search by address always finds a place.
part hole_nodes

import hint
import ./policy { Policy, Rule }
import ./rows { Lane, Word, width }

pub type NodeId = Int where 0 <= it < 1 << 31

data Node<W: Word> {
  // The end of the hole, or of the last one under the child. In unused lanes it's the greatest W.
  ends: [W; width],
  // The size of the hole, or at least that of the largest under the child. In unused lanes it's 0.
  sizes: [W; width],
  length: Lane = 0,
  parent: NodeId = 0,
  lane_in_parent: Lane = 0,
  is_leaf: Bool,
  // This keeps each row to whole cache lines.
  padding: [Int; 4] = [0; 4],
  // The child, or whatever the caller keeps with the hole.
  links: [i32; width] = [0; width],
  // The number of holes under the children before this lane. A leaf doesn't use it.
  ranks: [W; width],
}

// Where a hole is in the tree, until the tree changes.
pub data Place { leaf: NodeId, lane: Lane }

pub data Hole { end: Int, size: Int, link: i32 }

pub inline fn Hole.start(self) -> Int { @end - @size }

pub type HoleIndex<W: Word, R: Rule = Policy> {
  pub readonly count: Int = 0,
  rule: R,
  nodes: List<Node<W>>,
  root: NodeId = 0,
  // The number of levels above the leaves.
  height: Size = 0,
  spare_nodes: List<NodeId> = [],
}

pub fn HoleIndex.new(rule: R) -> HoleIndex<W, R> {
  HoleIndex { rule, nodes: [Node { ..empty_node<W>(true), length: 1 }] }
}

pub inline fn HoleIndex.hole_at(self, place: Place) -> Hole {
  leaf = @nodes[place.leaf]
  lane = place.lane
  Hole { end: leaf.ends[lane].as_int(), size: leaf.sizes[lane].as_int(), link: leaf.links[lane] }
}

// Finds the first hole that ends at this address or above. `guess` is the node to try first.
pub inline fn HoleIndex.locate(self, address: Int, guess: NodeId) -> Place {
  key = W.from_int(address)
  guessed = @nodes[guess]
  lane = rows.at_least(guessed.ends, key).trailing_zeros()
  if guessed.is_leaf and 0 < lane < guessed.length { return Place { leaf: guess, lane } }

  var id = @root
  for _ in 0..@height {
    id = @nodes[id].links[rows.at_least(@nodes[id].ends, key).trailing_zeros()]
  }

  Place { leaf: id, lane: rows.at_least(@nodes[id].ends, key).trailing_zeros() }
}

// Returns the number of holes before this one.
pub inline fn HoleIndex.rank(self, place: Place) -> Int {
  var rank: Int = place.lane, id = place.leaf
  for _ in 0..@height {
    lane = @nodes[id].lane_in_parent
    id = @nodes[id].parent
    rank += @nodes[id].ranks[lane].as_int()
  }

  rank
}

// If sizes are exact, this is the size of the largest hole, or 0 if there's none.
pub inline fn HoleIndex.largest(self) -> Int { rows.largest(@nodes[@root].sizes).as_int() }

// Finds the lowest hole that has at least this size, from a place on or else among them all.
pub inline fn HoleIndex.first_fitting(edit self, from: Place?, need: Int) -> Place? {
  if need > W.greatest().as_int() { return none }

  least = W.from_int(need)
  var id = from?.leaf else @root, lanes = u32.max_value() <<% (from?.lane else 0)
  loop {
    node = @nodes[id]
    fitting = rows.at_least(node.sizes, least) & lanes
    if fitting != 0 {
      if node.is_leaf { return Place { leaf: id, lane: fitting.trailing_zeros() } }
      id = node.links[fitting.trailing_zeros()]
      lanes = u32.max_value()
    } else {
      if id == @root { return none }
      (lane, largest) = (node.lane_in_parent, rows.largest(node.sizes))
      id = node.parent
      rows.set(edit @nodes[id].sizes, lane, largest)
      lanes = (u32.max_value() - 1) <<% lane
    }
  }
}

// Takes the front of a hole, and leaves this much of it.
pub inline fn HoleIndex.shrink(edit self, place: Place, size: Int) {
  rows.set(edit @nodes[place.leaf].sizes, place.lane, W.from_int(size))
  if @rule.keeps_exact_sizes() { @lower_sizes(place.leaf) }
}

pub inline fn HoleIndex.relink(edit self, place: Place, link: i32) {
  edit links = @nodes[place.leaf].links
  if links[place.lane] != link { rows.set(edit links, place.lane, link) }
}

pub inline fn HoleIndex.remove(edit self, place: Place) {
  edit leaf = @nodes[place.leaf]
  rows.remove(edit leaf.ends, place.lane)
  rows.remove(edit leaf.sizes, place.lane)
  if @rule.keeps_links() { rows.remove(edit leaf.links, place.lane) }
  leaf.length -= 1
  length = leaf.length
  @change_count(place.leaf, -1)
  if @rule.keeps_exact_sizes() { @lower_sizes(place.leaf) }
  if place.lane == length or length < least_length { @mend(place.leaf) }
}

// Makes a hole of `start..end` and any holes that touch it. `place` is what `locate` gives for
// `start`. `join` is passed the holes before and after, which have size 0 if there are none, and
// returns the new hole's link.
pub inline fn HoleIndex.merge_in(
  edit self,
  place: Place,
  start: Int,
  end: Int,
  join: fn(Hole, Hole) -> i32,
) {
  var at = place, before = @hole_at(place)
  var replaced = Int(before.end == start)
  before.size *= replaced
  if at.lane + replaced == @nodes[at.leaf].length {
    at = @remove_and_locate(place, end)
    replaced = 0
  }

  var after = @hole_at(Place { ..at, lane: at.lane + replaced })
  touches = Int(after.start() == end)
  after.size *= touches
  replaced += touches

  link = join(before, after)
  size = W.from_int(before.size + (end - start) + after.size)
  edit leaf = @nodes[at.leaf]
  rows.splice(edit leaf.ends, at.lane, replaced, W.from_int(end + after.size))
  rows.splice(edit leaf.sizes, at.lane, replaced, size)
  if @rule.keeps_links() { rows.splice(edit leaf.links, at.lane, replaced, link) }
  leaf.length += 1 - replaced
  is_full = leaf.length == full_length
  @change_count(at.leaf, 1 - replaced)
  if @rule.keeps_sizes() { @raise_sizes(at.leaf, size) }
  if is_full { @split(at.leaf) }
}

// A hole that's the last of its leaf moves to the next leaf if it grows at its end.
simd fn HoleIndex.remove_and_locate(edit self, place: Place, address: Int) -> Place {
  hint.no_inline()
  @remove(place)
  @locate(address, @root)
}

// Returns them in address order.
pub fn HoleIndex.holes(self) -> List<Hole> {
  var level: List<NodeId> = [@root], holes = List<Hole>()
  for _ in 0..@height {
    level = level.flat_map(id => @nodes[id].links[..@nodes[id].length].map(link => NodeId(link)))
  }

  for leaf in level {
    for lane in 0..@nodes[leaf].length { holes.push(@hole_at(Place { leaf, lane })) }
  }

  holes.pop()
  holes
}

inline fn HoleIndex.each_ancestor(edit self, leaf: NodeId, visit: fn(edit Node<W>, Lane)) {
  var id = @nodes[leaf].parent, lane = @nodes[leaf].lane_in_parent
  for _ in 0..@height {
    edit node = @nodes[id]
    visit(edit node, lane)
    (id, lane) = (node.parent, node.lane_in_parent)
  }
}

inline fn HoleIndex.change_count(edit self, leaf: NodeId, change: Int) {
  @count += change
  if not @rule.keeps_ranks() { return }
  step = W.from_int(change)
  @each_ancestor(leaf, (edit node, lane) => rows.add_after(edit node.ranks, lane, step))
}

inline fn HoleIndex.raise_sizes(edit self, leaf: NodeId, size: W) {
  @each_ancestor(
    leaf,
    (edit node, lane) => rows.set(edit node.sizes, lane, max(node.sizes[lane], size)),
  )
}

inline fn HoleIndex.lower_sizes(edit self, leaf: NodeId) {
  var largest = rows.largest(@nodes[leaf].sizes)
  @each_ancestor(leaf, (edit node, lane) => {
    others = rows.largest_except(node.sizes, lane)
    rows.set(edit node.sizes, lane, largest)
    largest = max(largest, others)
  })
}
