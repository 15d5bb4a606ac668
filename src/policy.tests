// Holes of 32, 96, 64, 128, 64 and 128 bytes, at 0, 1000, 2000 and so on.
fn six_holes(policy: Policy) -> (Region, FreeList) {
  var region = Region.new(), list = FreeList.new(policy, 8)
  region.set_size(6000)
  list.cover(region)
  for index, size in [32, 96, 64, 128, 64, 128] {
    region.write_hole(index * 1000, size)
    list.add(index * 1000, size)
  }

  (region, list)
}

fn search_once(policy: Policy, need: Size) -> Search {
  (region, fresh) = six_holes(policy)
  var list = fresh
  Search { start: list.choose(region, need), holes_examined: list.holes_examined }
}

expect search_once(:first, 48) == Search { start: 1000, holes_examined: 2 }
expect search_once(:best, 48) == Search { start: 2000, holes_examined: 6 }
expect search_once(:best, 64) == Search { start: 2000, holes_examined: 3 }
expect search_once(:worst, 48) == Search { start: 3000, holes_examined: 6 }

test "a search that finds nothing has examined every hole" {
  expect search_once(each(Policy.all), 136) == Search { start: none, holes_examined: 6 }
}

test "next fit resumes where it stopped, and wraps around" {
  (region, fresh) = six_holes(:next)
  var list = fresh
  expect list.choose(region, 128) == 3000 and list.holes_examined == 4
  list.remove(region, 3000, 128)
  expect list.choose(region, 64) == 4000 and list.holes_examined == 4 + 1
  list.remove(region, 4000, 64)
  list.remove(region, 5000, 128)
  expect list.choose(region, 96) == 1000 and list.holes_examined == 4 + 1 + 2
}
