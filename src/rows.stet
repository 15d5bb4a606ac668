// Rows of numbers that are searched and edited whole, as vectors and with no branch. A row is also
// stored whole, because loading a vector just after storing one lane of it stalls the processor.
import masks

pub const width = 32

pub type Lane = Int where 0 <= it <= width

// A number that a row can hold. The narrow kind fits twice as many in a vector and in the cache.
pub trait Word: Addable + Ordered {
  from_int(n: Int) -> Self
  as_int(self) -> Int
  greatest() -> Self
}

pub i32 is Word {
  fn from_int(n: Int) -> i32 { i32(n) }
  fn as_int(self) -> Int { Int(self) }
  fn greatest() -> i32 { i32.max_value() }
}

pub Int is Word {
  fn from_int(n: Int) -> Int { n }
  fn as_int(self) -> Int { self }
  fn greatest() -> Int { Int.max_value() }
}

// Returns a bit for each lane.
pub inline fn at_least<W: Word>(row: [W; width], least: W) -> u32 {
  masks.bitmask_x32(k => row[k] >= least)
}

pub inline fn largest<W: Word>(row: [W; width]) -> W {
  var most = W.from_int(0)
  for k in 0..width { most = max(most, row[k]) }
  most
}

pub inline fn largest_except<W: Word>(row: [W; width], lane: Lane) -> W {
  var most = W.from_int(0)
  for k in 0..width {
    most = max(most, if i32(k) == i32(lane) { W.from_int(0) } else { row[k] })
  }

  most
}

pub inline fn set<W: Word>(edit row: [W; width], lane: Lane, value: W) {
  var lanes = copy row
  for k in 0..width {
    lanes[k] = if i32(k) == i32(lane) { value } else { lanes[k] }
  }

  for k in 0..width { row[k] = lanes[k] }
}

// Puts a value in place of 0, 1 or 2 lanes, and moves the later ones to suit. The last lane has to
// be unused, and fills any that's left empty.
pub inline fn splice<W: Word>(edit row: [W; width], lane: Lane, replaced: Int, value: W) {
  var lanes = copy row, raised = copy row, lowered = copy row
  raise_from = i32(lane + width * Int(replaced != 0))
  lower_from = i32(lane + width * Int(replaced != 2))
  for k in 0..width { raised[k] = lanes[(k + width - 1) % width] }
  for k in 0..width { lowered[k] = lanes[min(k + 1, width - 1)] }
  for k in 0..width {
    lanes[k] = if i32(k) > raise_from { raised[k] } else { lanes[k] }
  }

  for k in 0..width {
    lanes[k] = if i32(k) > lower_from { lowered[k] } else { lanes[k] }
  }

  for k in 0..width {
    lanes[k] = if i32(k) == i32(lane) { value } else { lanes[k] }
  }

  for k in 0..width { row[k] = lanes[k] }
}

pub inline fn remove<W: Word>(edit row: [W; width], lane: Lane) {
  var lanes = copy row, lowered = copy row
  for k in 0..width { lowered[k] = lanes[min(k + 1, width - 1)] }
  for k in 0..width {
    lanes[k] = if i32(k) >= i32(lane) { lowered[k] } else { lanes[k] }
  }

  for k in 0..width { row[k] = lanes[k] }
}

pub inline fn add_after<W: Word>(edit row: [W; width], lane: Lane, change: W) {
  var lanes = copy row
  for k in 0..width {
    lanes[k] = lanes[k] + (if i32(k) > i32(lane) { change } else { W.from_int(0) })
  }

  for k in 0..width { row[k] = lanes[k] }
}
