// Rows of numbers that are searched and edited whole, as vectors and with no branch. A row is also
// stored whole, because loading a vector just after storing one lane of it stalls the processor.
import masks
import cpu/simd512

pub const width = 32

pub type Lane = Int where 0 <= it <= width

// A number that a row can hold. The narrow kind fits twice as many in a vector and in the cache.
pub trait Word: Addable + Ordered + Key {
  from_int(n: Int) -> Self
  as_int(self) -> Int
  greatest() -> Self
}

pub i32 is Word {
  fn from_int(n: Int) -> i32 { i32(n) }
  fn as_int(self) -> Int { Int(self) }
  fn greatest() -> i32 { i32.max_value() }
}

pub Int is Word {
  fn from_int(n: Int) -> Int { n }
  fn as_int(self) -> Int { self }
  fn greatest() -> Int { Int.max_value() }
}

// Gives the `simd` function that calls this a version for AVX-512. Without the test, the compiler
// judges that best fit's isn't worth having, but it's a sixth faster.
pub inline fn use_widest_vectors() {
  claim never panics
  claim terminates

  if has_avx512() { simd512.enable() }
}

// Returns a bit for each lane.
pub inline fn at_least<W: Word>(row: [W; width], least: W) -> u32 {
  masks.bitmask_x32(k => row[k] >= least)
}

pub inline fn largest<W: Word>(row: [W; width]) -> W {
  var most = W.from_int(0)
  for k in 0..width { most = max(most, row[k]) }
  most
}

pub inline fn largest_except<W: Word>(row: [W; width], lane: Lane) -> W {
  var most = W.from_int(0)
  for k in 0..width {
    most = max(most, if i32(k) == i32(lane) { W.from_int(0) } else { row[k] })
  }

  most
}

pub inline fn set<T: Plain>(edit row: [T; width], lane: Lane, value: T) {
  var lanes = copy row
  for k in 0..width {
    lanes[k] = if i32(k) == i32(lane) { value } else { lanes[k] }
  }

  for k in 0..width { row[k] = lanes[k] }
}

pub inline fn substitute<W: Word>(edit row: [W; width], before: W, after: W) {
  var lanes = copy row
  for k in 0..width {
    lanes[k] = if lanes[k] == before { after } else { lanes[k] }
  }

  for k in 0..width { row[k] = lanes[k] }
}

// The last lane is lost.
pub inline fn insert<T: Plain>(edit row: [T; width], lane: Lane, value: T) {
  var lanes = copy row, raised = copy row
  for k in 0..width { raised[k] = lanes[(k + width - 1) % width] }
  for k in 0..width {
    lanes[k] = if i32(k) > i32(lane) { raised[k] } else { lanes[k] }
  }

  for k in 0..width {
    lanes[k] = if i32(k) == i32(lane) { value } else { lanes[k] }
  }

  for k in 0..width { row[k] = lanes[k] }
}

// The last lane has to be unused, and fills the one that's left empty.
pub inline fn remove<T: Plain>(edit row: [T; width], lane: Lane) {
  var lanes = copy row, lowered = copy row
  for k in 0..width { lowered[k] = lanes[min(k + 1, width - 1)] }
  for k in 0..width {
    lanes[k] = if i32(k) >= i32(lane) { lowered[k] } else { lanes[k] }
  }

  for k in 0..width { row[k] = lanes[k] }
}

pub inline fn sum_before(row: [u32; width], lane: Lane) -> Int {
  var lanes = copy row, sum = 0
  for k in 0..width {
    lanes[k] = if i32(k) < i32(lane) { lanes[k] } else { 0 }
  }

  for k in 0..width { sum += Int(lanes[k]) }
  sum
}
