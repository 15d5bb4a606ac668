// An index of a region's holes by address. It finds what a walk along an address-ordered list would
// find, and says how long that walk would be, in time that grows with the log of the region's size.
//
// A bitmap has a bit for each address at which a hole could start. Above it is a tree, in which
// each node summarizes the holes that start in its span. The holes' sizes stay in their tags, so a
// hole must be tagged for as long as it's in the index.
import ./layout { Alignment }
import ./region { Region }

const fanout = 16

data Summary { count: Int = 0, largest: Size = 0 }

pub type HoleIndex {
  pub readonly count: Size = 0,
  alignment_shift: Int where 3 <= it <= 12,
  starts: List<u64> = List.filled(fanout, u64(0)),
  // Level 0 has a node for each word of `starts`, and each higher level has one for every `fanout`
  // nodes below it. Every level is a whole number of such groups, and the top level is one group.
  levels: List<List<Summary>> = [List.filled(fanout, Summary {})],
}

pub fn HoleIndex.new(alignment: Alignment) -> HoleIndex {
  HoleIndex { alignment_shift: alignment.trailing_zeros() }
}

// Makes room for every address up to and including this one.
pub fn HoleIndex.cover(edit self, address: Size) {
  (word, _) = @position(address)
  if word < @starts.size { return }

  var nodes = (word + 1).round_up(fanout)
  @starts.grow_to(nodes, 0)
  for edit level in @levels {
    level.grow_to(nodes, Summary {})
    nodes = (nodes / fanout).round_up(fanout)
  }

  while @top().size > fanout {
    var level = List.filled((@top().size / fanout).round_up(fanout), Summary {})
    level[0] = Summary { count: @count, largest: @largest() }
    @levels.push(level)
  }
}

pub fn HoleIndex.add(edit self, start: Size, size: Size) {
  (word, bit) = @position(start)
  @starts[word] |= bit
  @count += 1

  var node = word
  for edit level in @levels {
    edit summary = level[node]
    summary.count += 1
    summary.largest = max(summary.largest, size)
    node /= fanout
  }
}

pub fn HoleIndex.remove(edit self, region: Region, start: Size, size: Size) {
  (word, bit) = @position(start)
  @starts[word] &= ~bit
  @count -= 1

  var node = word
  for depth in 0..@levels.size {
    @levels[depth][node].count -= 1
    if @levels[depth][node].largest == size {
      @levels[depth][node].largest = if depth == 0 {
        @largest_in_word(region, word)
      } else {
        largest_in_group(@levels[depth - 1], node)
      }
    }

    node /= fanout
  }
}

// Returns the size of the largest hole, or 0 if there's none.
pub fn HoleIndex.largest(self) -> Size { largest_in_group(@top(), 0) }

// Returns the number of holes that start below this address.
pub fn HoleIndex.count_below(self, address: Size) -> Int {
  (word, bit) = @position(address)
  var count = (@starts[word] & (bit - 1)).count_ones(), node = word
  for level in @levels {
    for sibling in level[node - node % fanout..node] { count += sibling.count }
    node /= fanout
  }

  count
}

// Returns the start of the lowest hole, at `from` or above, that has at least `need` bytes.
pub fn HoleIndex.first_fitting(self, region: Region, from: Size, need: Size) -> Size? {
  require need > 0

  (word, bit) = @position(from)
  if @levels[0][word].largest >= need {
    if @first_in_word(region, word, ~(bit - 1), need) is some(start) { return start }
  }

  // Climb until a later sibling has such a hole.
  var node = word
  for depth, level in @levels {
    if first_in_group(level, node + 1, (node / fanout + 1) * fanout, need) is some(sibling) {
      return @first_under(region, depth, sibling, need)
    }

    node /= fanout
  }

  none
}

fn HoleIndex.first_under(self, region: Region, depth: Size, ancestor: Size, need: Size) -> Size {
  var node = ancestor
  for level in reverse @levels[..depth] {
    node = first_in_group(level, node * fanout, (node + 1) * fanout, need)
      else panic("a node's largest hole is under one of its children")
  }

  @first_in_word(region, node, u64.max_value(), need) else panic("a leaf's largest hole is in it")
}

fn HoleIndex.first_in_word(self, region: Region, word: Size, mask: u64, need: Size) -> Size? {
  var bits = @starts[word] & mask
  while bits != 0 {
    start = @lowest_start(word, bits)
    if region.size_at(start) >= need { return start }
    bits &= bits - 1
  }

  none
}

fn HoleIndex.largest_in_word(self, region: Region, word: Size) -> Size {
  var largest: Size = 0, bits = @starts[word]
  while bits != 0 {
    largest = max(largest, region.size_at(@lowest_start(word, bits)))
    bits &= bits - 1
  }

  largest
}

fn first_in_group(level: [Summary], from: Size, end: Size, need: Size) -> Size? {
  from + (try level[from..end].find_where(summary => summary.largest >= need))
}

fn largest_in_group(level: [Summary], group: Size) -> Size {
  var largest: Size = 0
  for summary in level[group * fanout..][..fanout] { largest = max(largest, summary.largest) }
  largest
}

fn HoleIndex.top(self) -> [Summary] { @levels[@levels.size - 1] }

// Returns an address's word in the bitmap, and its bit there.
fn HoleIndex.position(self, address: Size) -> (Size, u64) {
  index = address >> @alignment_shift
  (index / 64, u64(1) << (index % 64))
}

fn HoleIndex.lowest_start(self, word: Size, bits: u64) -> Size {
  (word * 64 + bits.trailing_zeros()) << @alignment_shift
}
