import ./block { no_block }
import ./heap { Heap }
import ./layout { Layout }

type Scene { heap: Heap<i32>, ledger: Ledger<i32> }

fn Scene.new(slot_count: Size, smallest_request: Size) -> Scene {
  meter = Meter.new(Layout {}, smallest_request)
  Scene { heap: Heap<i32>.new(:first, meter, 1 << 33), ledger: Ledger<i32>.new(slot_count) }
}

fn Scene.allocate(edit self, slot: Int, size: Size) -> Size? {
  block = try @heap.allocate(size)
  @ledger.record(u32(slot), block)
  @heap.meter.bytes(block.start)
}

fn Scene.free(edit self, slot: Int) {
  if @ledger.get(u32(slot)).exists() { @heap.free(@ledger.get(u32(slot))) }
  @ledger.record(u32(slot), no_block<i32>())
}

// No change has been kept, so the ledger takes whatever moment it's given to be now.
fn Scene.picture(edit self) -> Picture {
  @ledger.watch(0)
  of(@ledger, 0, @heap.region.size, @heap.meter)
}

test "a small region is drawn part by part" {
  var scene = Scene.new(4, 0)
  expect scene.allocate(0, 40) == 0 and scene.allocate(1, 20) == 48
  expect scene.allocate(2, 24) == 80 and scene.allocate(3, 200) == 112
  scene.free(0)
  scene.free(2)
  expect scene.allocate(0, 16) == 0
  expect scene.picture().draw()
    == "    0 |HH####RRSSSSHH#####R........HH{"#".repeat(34)}|\n  256 |{"#".repeat(16)}|\n"
}

test "the cells share out exactly the region's bytes" (sizes: List<u16>, smallest_request: u8) {
  var scene = Scene.new(sizes.size, smallest_request)
  for slot, size in sizes { expect scene.allocate(slot, size) is not none }
  for slot in 0..sizes.size by 3 { scene.free(slot) }

  picture = scene.picture()
  for index, cell in picture.cells {
    expect cell.total()
      == min(picture.cell_size, scene.heap.region.size - index * picture.cell_size)
  }

  expect picture.usage() == scene.heap.usage and picture.cells.size <= 256
}

expect symbol(Usage { payload: 75, holes: 25 }) == "#"
expect symbol(Usage { payload: 74, holes: 26 }) == "o"
expect symbol(Usage { payload: 50, headers: 30, holes: 20 }) == "h"
expect symbol(Usage { payload: 50, rounding: 30, headers: 20 }) == "r"
expect symbol(Usage { payload: 50, slivers: 30, rounding: 20 }) == "s"
expect symbol(Usage { payload: 49, holes: 51 }) == ":"
expect symbol(Usage { holes: 100 }) == "."
