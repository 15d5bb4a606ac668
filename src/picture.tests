import ./layout { Layout }
import ./region { max_size }
import ./usage { Meter }

fn empty_heap() -> Heap {
  Heap.new(:first, Meter { layout: Layout {}, smallest_request: 0 }, max_size)
}

test "a small region is drawn part by part" {
  var heap = empty_heap()
  expect heap.allocate(40) == 0 and heap.allocate(20) == 48
  expect heap.allocate(24) == 80 and heap.allocate(200) == 112
  heap.free(0)
  heap.free(80)
  expect heap.allocate(16) == 0
  expect of(heap).draw()
    == "    0 |HH####RRSSSSHH#####R........HH{"#".repeat(34)}|\n  256 |{"#".repeat(16)}|\n"
}

test "the cells share out exactly the region's bytes" (sizes: List<u16>) {
  var heap = empty_heap()
  starts = sizes.filter_map(size => heap.allocate(size))
  for index in 0..starts.size by 3 { heap.free(starts[index]) }

  picture = of(heap)
  var sum = Usage {}
  for index, cell in picture.cells {
    expect cell.total() == min(picture.cell_size, heap.region.size - index * picture.cell_size)
    sum.add(cell)
  }

  expect sum == heap.usage and picture.cells.size <= 256
}

expect symbol(Usage { payload: 75, holes: 25 }) == "#"
expect symbol(Usage { payload: 74, holes: 26 }) == "o"
expect symbol(Usage { payload: 50, headers: 30, holes: 20 }) == "h"
expect symbol(Usage { payload: 50, rounding: 30, headers: 20 }) == "r"
expect symbol(Usage { payload: 50, slivers: 30, rounding: 20 }) == "s"
expect symbol(Usage { payload: 49, holes: 51 }) == ":"
expect symbol(Usage { holes: 100 }) == "."
