// Splits and joins the tree's nodes, and moves its fences.
part of holes

// A node splits while it still has an unused lane.
const full_length = width - 1
const split_length = width / 2

// A node that's shorter than this joins a sibling, if they'd have room to grow.
const least_length = width / 4
const joined_length = width - least_length / 2

// Moves a node's lanes, from this one on, to the end of another.
inline fn HoleIndex.move_lanes(edit self, source: NodeId, from: Lane, target: NodeId) {
  (to, at) = (Int(@heads[source].length), Int(@heads[target].length))
  length = at + to - from
  @nodes.edit_two(source, target, (giver, taker) => {
    taker.ends[at..length].copy_from(giver.ends[from..to])
    taker.sizes[at..length].copy_from(giver.sizes[from..to])
    giver.ends[from..].fill(W.greatest())
    giver.sizes[from..].fill(0)
  })

  @links.edit_two(source, target, (giver, taker) => taker[at..length].copy_from(giver[from..to]))
  if not @heads[source].is_leaf {
    @counts.edit_two(source, target, (giver, taker) => taker[at..length].copy_from(giver[from..to]))
  }

  @heads[source].length = u8(from)
  @heads[target].length = u8(length)
  @adopt_children(target, at)
}

inline fn HoleIndex.hole_count(self, id: NodeId) -> u32 {
  head = @heads[id]
  if head.is_leaf { head.length } else { u32(rows.sum_before(@counts[id], head.length)) }
}

// Returns the fence after the last leaf that's under this node.
inline fn HoleIndex.fence_after(self, id: NodeId) -> W {
  head = @heads[id]
  if head.is_leaf { head.high } else { @nodes[id].ends[head.length - 1] }
}

simd fn HoleIndex.split(edit self, full: NodeId) {
  var low = full
  while @heads[low].length == full_length {
    if low == @root { @add_root() }

    high = @add_node(Head { ..@heads[low], length: 0 })
    @move_lanes(low, split_length, high)
    fence = @nodes[low].ends[split_length - 1]
    if @heads[low].is_leaf {
      @heads[low].high = fence
      @heads[high].low = fence
    }

    (parent, lane) = (@heads[low].parent, Int(@heads[low].lane_in_parent))
    (low_size, high_size) = (rows.largest(@nodes[low].sizes), rows.largest(@nodes[high].sizes))
    rows.insert(edit @nodes[parent].ends, lane, fence)
    rows.set(edit @nodes[parent].sizes, lane, high_size)
    rows.insert(edit @nodes[parent].sizes, lane, low_size)
    rows.insert(edit @links[parent], lane + 1, high)
    if @rule.keeps_ranks() {
      (low_count, high_count) = (@hole_count(low), @hole_count(high))
      rows.set(edit @counts[parent], lane, high_count)
      rows.insert(edit @counts[parent], lane, low_count)
    }

    @heads[parent].length += 1
    @adopt_children(parent, lane)
    @choose_champion(low)
    @choose_champion(high)
    low = parent
  }

  @choose_champion(low)
  while low != @root {
    low = @heads[low].parent
    @choose_champion(low)
  }
}

// The split that follows fills in the new root's sizes and counts.
fn HoleIndex.add_root(edit self) {
  root = @add_node(Head { length: 1 })
  @links[root][0] = replace(edit @root, root)
  @height += 1
  @adopt_children(root, 0)
}

// Moves this leaf's upper fence down out of a span, and returns the leaf that then covers the span.
// A hole that ends where the span starts goes with it.
simd fn HoleIndex.move_fence(edit self, leaf: NodeId, start: W, end: W) -> NodeId {
  place = @place_in(leaf, start)
  before = @hole_at(place)
  if before.end == start { @remove(place) }

  // That may have joined two leaves, and so removed the fence.
  fenced = @locate(start, leaf).leaf
  if @heads[fenced].high < end {
    @set_fence(fenced, @nodes[fenced].ends[@heads[fenced].length - 1])
    @mend(fenced)
  }

  if before.end == start { @insert(@locate(start, leaf), before) }
  @leaf_for(start)
}

// Lowers the fence after a leaf, which then has to be mended.
inline fn HoleIndex.set_fence(edit self, leaf: NodeId, fence: W) {
  next = @leaf_for(@heads[leaf].high + W.from_int(1))
  @heads[next].low = fence
  @heads[leaf].high = fence
}

inline fn HoleIndex.mend_if_short(edit self, leaf: NodeId) {
  if @heads[leaf].length < least_length and @height > 0 { @mend(leaf) }
}

// Call this when a leaf has become short, or its fence has moved. No leaf but the last stays empty.
simd fn HoleIndex.mend(edit self, leaf: NodeId) {
  var id = leaf, is_gone = @heads[leaf].length == 0 and @heads[leaf].high != W.greatest()
  if is_gone { @set_fence(leaf, @heads[leaf].low) }

  for _ in 0..@height {
    (parent, lane) = (@heads[id].parent, Int(@heads[id].lane_in_parent))
    if is_gone {
      @remove_child(parent, lane)
    } else {
      fence = @fence_after(id)
      @nodes[parent].ends[lane] = fence
      if @heads[id].length < least_length and @heads[parent].length > 1 {
        @try_join(parent, max(lane - 1, 0))
      }
    }

    id = parent
    @choose_champion(id)
    is_gone = @heads[id].length == 0
  }

  while @height > 0 and @heads[@root].length == 1 {
    @spare_nodes.push(@root)
    @root = @links[@root][0]
    @height -= 1
  }
}

// Joins the child in this lane with the next.
inline fn HoleIndex.try_join(edit self, parent: NodeId, lane: Lane) {
  (low, high) = (@links[parent][lane], @links[parent][lane + 1])
  if @heads[low].length + @heads[high].length > joined_length { return }

  @move_lanes(high, 0, low)
  @heads[low].high = @heads[high].high
  @choose_champion(low)
  edit node = @nodes[parent]
  node.ends[lane] = node.ends[lane + 1]
  node.sizes[lane] = max(node.sizes[lane], node.sizes[lane + 1])
  if @rule.keeps_ranks() { @counts[parent][lane] += @counts[parent][lane + 1] }
  @remove_child(parent, lane + 1)
}

inline fn HoleIndex.remove_child(edit self, parent: NodeId, lane: Lane) {
  child = @links[parent][lane]
  @heads[child] = Head {}  // It may still be given as a guess.
  @spare_nodes.push(child)

  rows.remove(edit @nodes[parent].ends, lane)
  rows.remove(edit @nodes[parent].sizes, lane)
  rows.remove(edit @links[parent], lane)
  rows.remove(edit @counts[parent], lane)
  @heads[parent].length -= 1
  @adopt_children(parent, lane)
}

fn HoleIndex.add_node(edit self, head: Head<W>) -> NodeId {
  empty = Node { ends: [W.greatest(); width], sizes: [W.from_int(0); width] }
  id = @spare_nodes.pop() else {
    @nodes.push(empty)
    @heads.push(head)
    @links.push([0; width])
    @counts.push([0; width])
    @champions.push(u32(@champions.size))
    return u32(@nodes.size - 1)
  }

  @nodes[id] = empty
  @heads[id] = head
  @champions[id] = id
  id
}

inline fn HoleIndex.choose_champion(edit self, id: NodeId) {
  if not @rule.keeps_largest() or @heads[id].is_leaf { return }
  lane = rows.at_least(@nodes[id].sizes, rows.largest(@nodes[id].sizes)).trailing_zeros()
  @champions[id] = @champions[@links[id][lane]]
}

// Tells a node's children, from this lane on, where they are.
fn HoleIndex.adopt_children(edit self, id: NodeId, from: Lane) {
  if @heads[id].is_leaf { return }
  for lane in from..Int(@heads[id].length) {
    edit child = @heads[@links[id][lane]]
    child.parent = id
    child.lane_in_parent = u8(lane)
  }
}
