import sim
import tasks
import ./block { Block, no_block }
import ./layout { Layout }

type Scene { heap: Heap<i32>, ledger: Ledger<i32> }

fn Scene.new(slot_count: Size, smallest_request: Size) -> Scene {
  meter = Meter.new(Layout {}, smallest_request)
  Scene { heap: Heap<i32>.new(:first, meter, 1 << 33), ledger: Ledger<i32>.new(slot_count) }
}

fn Scene.allocate(edit self, slot: Int, size: Size) -> Size? {
  block = try @heap.allocate(size)
  @ledger.record(u32(slot), block)
  @heap.meter.bytes(block.start)
}

fn Scene.free(edit self, slot: Int) {
  if @ledger.get(u32(slot)).exists() { @heap.free(@ledger.get(u32(slot))) }
  @ledger.record(u32(slot), no_block<i32>())
}

// No change has been kept, so the ledger takes whatever moment it's given to be now.
fn Scene.settle(edit self) -> Sample {
  @heap.catch_up(none)
  @ledger.watch(0)
  Sample.new(0, @heap.size(), @heap.usage)
}

// Draws the region by both walks, which have to agree.
fn Scene.picture(edit self) -> Picture {
  sample = @settle()
  map = draw_past(@heap, @ledger, sample)
  expect map == draw_present(@heap, _ => {})
  map
}

test "a small region is drawn part by part" {
  var scene = Scene.new(4, 0)
  expect scene.allocate(0, 40) == 0 and scene.allocate(1, 20) == 48
  expect scene.allocate(2, 24) == 80 and scene.allocate(3, 200) == 112
  scene.free(0)
  scene.free(2)
  expect scene.allocate(0, 16) == 0
  expect scene.picture().draw()
    == "    0 |HH####RRSSSSHH#####R........HH{"#".repeat(34)}|\n  256 |{"#".repeat(16)}|\n"
}

test "the cells share out exactly the region's bytes" (sizes: List<u16>, smallest_request: u8) {
  var scene = Scene.new(sizes.size, smallest_request)
  for slot, size in sizes { expect scene.allocate(slot, size) is not none }
  for slot in 0..sizes.size by 3 { scene.free(slot) }

  picture = scene.picture()
  for index, cell in picture.cells {
    expect cell.total()
      == min(picture.cell_size, scene.heap.region.size - index * picture.cell_size)
  }

  expect picture.usage() == scene.heap.usage and picture.cells.size <= 256
}

test "a ledger that disagrees with the tags stops the drawing" {
  var scene = Scene.new(2, 0)
  expect scene.allocate(0, 40) == 0 and scene.allocate(1, 20) == 48
  (first, second) = (scene.ledger.get(0), scene.ledger.get(1))
  scene.ledger.record(
    0,
    each(
      no_block<i32>(),
      second,
      Block { ..first, size: 2 },
      Block { ..first, rounding: 1 },
      Block { ..first, sliver: 16 },
    ),
  )
  sample = scene.settle()
  sim.allow_panics(1)
  expect tasks.isolated(() => draw_past(scene.heap, scene.ledger, sample)) fails tasks.StopReport {
    ..,
  }
}
