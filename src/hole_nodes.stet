// Splits and joins the tree's nodes.
part of holes

// A node splits while it still has an unused lane, whose rank is the count of all its holes.
const full_length = width - 1
const split_length = width / 2

// A node that's shorter than this joins a sibling, if they'd have room to grow.
const least_length = width / 4
const joined_length = width - least_length / 2

fn empty_node<W: Word>(is_leaf: Bool) -> Node<W> {
  zeros = [W.from_int(0); width]
  Node { ends: [W.greatest(); width], sizes: zeros, ranks: zeros, is_leaf }
}

inline fn Node.hole_count(self) -> Int {
  if @is_leaf { @length } else { @ranks[@length].as_int() }
}

inline fn Node.append(edit self, other: Node<W>, from: Lane, to: Lane) {
  length = @length + to - from
  @ends[@length..length].copy_from(other.ends[from..to])
  @sizes[@length..length].copy_from(other.sizes[from..to])
  @links[@length..length].copy_from(other.links[from..to])
  if not @is_leaf {
    offset = @hole_count() - other.ranks[from].as_int()
    for lane in @length..width {
      @ranks[lane] = W.from_int(offset + other.ranks[min(from + lane - @length, to)].as_int())
    }
  }

  @length = length
}

simd fn HoleIndex.split(edit self, full: NodeId) {
  hint.no_inline()
  var id = full
  while @nodes[id].length == full_length {
    if id == @root { @add_root() }

    whole = @nodes[id]
    var low = empty_node<W>(whole.is_leaf), high = empty_node<W>(whole.is_leaf)
    low.append(whole, 0, split_length)
    high.append(whole, split_length, full_length)
    (parent_id, lane) = (whole.parent, whole.lane_in_parent)
    @nodes[id] = low
    high_id = @add_node(high)
    @adopt_children(high_id, 0)

    edit parent = @nodes[parent_id]
    rows.splice(edit parent.ends, lane, 0, low.ends[split_length - 1])
    rows.set(edit parent.sizes, lane, rows.largest(low.sizes))
    rows.splice(edit parent.sizes, lane + 1, 0, rows.largest(high.sizes))
    rows.splice(edit parent.links, lane + 1, 0, i32(high_id))
    if @rule.keeps_ranks() {
      rank = parent.ranks[lane] + W.from_int(low.hole_count())
      rows.splice(edit parent.ranks, lane + 1, 0, rank)
    }

    parent.length += 1
    @adopt_children(parent_id, lane)
    id = parent_id
  }
}

fn HoleIndex.add_root(edit self) {
  var root = empty_node<W>(false)
  root.length = 1
  root.links[0] = i32(@root)
  if @rule.keeps_ranks() { root.ranks[1..].fill(W.from_int(@nodes[@root].hole_count())) }
  @root = @add_node(root)
  @height += 1
  @adopt_children(@root, 0)
}

// Call this when a leaf has become short, or has lost its last lane.
simd fn HoleIndex.mend(edit self, leaf: NodeId) {
  hint.no_inline()
  var id = leaf
  for _ in 0..@height {
    (parent, lane, length) = (@nodes[id].parent, @nodes[id].lane_in_parent, @nodes[id].length)
    if length == 0 {
      @remove_child(parent, lane)
    } else {
      @nodes[parent].ends[lane] = @nodes[id].ends[length - 1]
      if length < least_length and @nodes[parent].length > 1 { @try_join(parent, max(lane - 1, 0)) }
    }

    id = parent
  }

  while @height > 0 and @nodes[@root].length == 1 {
    @spare_nodes.push(@root)
    @root = @nodes[@root].links[0]
    @height -= 1
  }
}

// Joins the child in this lane with the next.
inline fn HoleIndex.try_join(edit self, parent_id: NodeId, lane: Lane) {
  (low, high) = (@nodes[parent_id].links[lane], @nodes[parent_id].links[lane + 1])
  low_length = @nodes[low].length
  if low_length + @nodes[high].length > joined_length { return }

  @nodes.edit_two(low, high, (kept, dropped) => kept.append(dropped, 0, dropped.length))
  @adopt_children(low, low_length)
  edit parent = @nodes[parent_id]
  parent.ends[lane] = parent.ends[lane + 1]
  parent.sizes[lane] = max(parent.sizes[lane], parent.sizes[lane + 1])
  @remove_child(parent_id, lane + 1)
}

inline fn HoleIndex.remove_child(edit self, parent_id: NodeId, lane: Lane) {
  child = @nodes[parent_id].links[lane]
  @nodes[child].is_leaf = false  // It may still be given as a guess.
  @spare_nodes.push(child)

  edit parent = @nodes[parent_id]
  rows.remove(edit parent.ends, lane)
  rows.remove(edit parent.sizes, lane)
  rows.remove(edit parent.links, lane)
  rows.remove(edit parent.ranks, lane)
  parent.length -= 1
  @adopt_children(parent_id, lane)
}

fn HoleIndex.add_node(edit self, node: Node<W>) -> NodeId {
  id = @spare_nodes.pop() else {
    @nodes.push(node)
    return @nodes.size - 1
  }

  @nodes[id] = node
  id
}

// Tells a node's children, from this lane on, where they are.
fn HoleIndex.adopt_children(edit self, id: NodeId, from: Lane) {
  if @nodes[id].is_leaf { return }
  for lane in from..@nodes[id].length {
    edit child = @nodes[@nodes[id].links[lane]]
    child.parent = id
    child.lane_in_parent = lane
  }
}
