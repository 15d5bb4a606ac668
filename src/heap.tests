import random
import ./audit
import ./layout { Layout }
import ./model { Model }

// This is within a narrow address's reach, and no test comes near it.
const roomy = 1 << 33

const layouts = [
  Layout {},
  Layout { header: 8, alignment: 8, min_block: 16 },
  Layout { header: 13, alignment: 8, min_block: 50 },
  Layout { header: 40, alignment: 64, min_block: 16 },
]

const plain_meter = Meter.new(Layout {}, 0)

fn Heap.payload(self, start: Size, count: Size) -> edit [u8] {
  @region.span(start + @meter.layout.header, count)
}

// These take and return bytes, and go by a block's tag in the region, not by a copy of it.
fn Heap.place(edit self, payload: Size) -> Offset? {
  block = @allocate(payload)
  @region.flush()
  @meter.bytes((try block).start)
}

fn Heap.free_at(edit self, start: Size) { @free(@block_at(start)) }

fn Heap.resize_at(edit self, start: Size, payload: Size) -> Offset? {
  block = @resize(@block_at(start), payload, filled: @region.tag_at(start).payload)
  @region.flush()
  @meter.bytes((try block).start)
}

fn Heap.block_at(self, start: Size) -> Block<W> {
  tag = @region.tag_at(start)
  parts = @meter.measure_tag(tag.size, tag.payload)
  Block {
    start: W.from_int(start >> @unit_shift),
    size: W.from_int(tag.size >> @unit_shift),
    rounding: u16(parts.rounding),
    sliver: u16(parts.slivers),
  }
}

// Each payload is filled with its owner's number, so an overlap or a stray tag would show.
fn check_against_model(policy: Policy, layout: Layout, limit: Limit, seed: Int) {
  var rng = random.new(seed), live = Map<Int, (Size, Size)>()
  smallest_request = rng.below(2) * 60
  var heap = Heap<i32>.new(policy, Meter.new(layout, smallest_request), limit)
  var model = Model { policy, layout, limit }
  for _ in 0..250 {
    owner = rng.between(1, 30)
    payload = smallest_request + rng.below(if rng.chance(0.1) { 1500 } else { 150 })
    had = copy live.get(owner)
    if had is some((start, _)) and rng.chance(0.6) {
      heap.free_at(start)
      model.free(owner)
      _ = live.swap_remove(owner)
    } else {
      placed = if had is some((start, _)) {
        heap.resize_at(start, payload)
      } else {
        heap.place(payload)
      }

      expect (placed is not none) == model.request(owner, payload)
      if placed is some(start) {
        kept = if had is some((_, size)) { min(size, payload) } else { 0 }
        heap.payload(start, payload)[kept..].fill(u8(owner))
        live[owner] = (start, payload)
      }
    }

    expect heap.region.size == model.size() and heap.region.size <= limit
    expect heap.holes_examined() == model.holes_examined
    heap.region.flush()
    expect heap.usage == model.usage(smallest_request) and heap.usage == audit.recount(heap)
    for id, (start, size) in live {
      expect model.start_of(id) == start
      expect heap.payload(start, size).all(byte => byte == id)
    }
  }
}

test "every policy agrees with the model, and payloads stay intact" (
  seed: u32,
  policy: Policy,
  is_tight: Bool,
) {
  set_time_limit(120s)
  check_against_model(policy, layouts[seed % 4], if is_tight { 3000 } else { roomy }, seed)
}

test "the largest layout's overhead fits in a tag" {
  layout = Layout { header: each(8, 4096), alignment: each(8, 4096), min_block: 4096 }
  check_against_model(:best, layout, roomy, 1)
}

test "a freed block merges with both neighbors, and the region's end is given back" {
  var heap = Heap<i32>.new(:first, plain_meter, roomy)
  for start in [0, 32, 64, 96] { expect heap.place(24) == start }
  for start in [0, 64, 32] { heap.free_at(start) }
  expect heap.usage == Usage { payload: 24, headers: 8, holes: 96 }

  heap.free_at(96)
  expect heap.region.size == 0 and heap.usage == Usage {}
}

test "the rest of a hole stays in the block if it's too small to split off" {
  var heap = Heap<i32>.new(:first, plain_meter, roomy)
  expect heap.place(40) == 0 and heap.place(24) == 48
  heap.free_at(0)
  expect heap.place(20) == 0
  expect heap.usage == Usage { payload: 44, headers: 16, rounding: 4, slivers: 16 }
}

test "next fit resumes where its last search ended, whatever was freed since" {
  var heap = Heap<i32>.new(:next, plain_meter, roomy)
  starts: List<Size> = [0, 32, 64, 96, 128]
  for start in starts { expect heap.place(24) == start }
  heap.free_at(64)
  expect heap.place(24) == 64  // This search ends at 96.

  for start in each(starts.reversed(), starts) { heap.free_at(start) }
  for start in starts { expect heap.place(24) == start }
  for start in [0, 96] { heap.free_at(start) }
  expect heap.place(24) == 96
}

test "a move carries all that was filled, however much that is" {
  filled = each(0, 1, 4097, 100_000)
  var heap = Heap<i32>.new(:first, plain_meter, roomy)
  expect heap.place(100_000) == 0 and heap.place(24) == 100_016
  heap.payload(0, filled).fill(7)
  expect heap.resize(heap.block_at(0), 200_000, filled) is not none

  heap.region.flush()
  expect heap.payload(100_048, filled).all(byte => byte == 7)
}

test "a region fills to its limit exactly, and a failed resize changes nothing" {
  var heap = Heap<i32>.new(each(Policy.all), plain_meter, 64)
  expect heap.place(24) == 0 and heap.place(24) == 32
  expect heap.place(0) is none and heap.place(1 << 56) is none
  expect heap.resize_at(each(0, 32), each(25, 1 << 56)) is none
  expect audit.recount(heap) == Usage { payload: 48, headers: 16 }
}
