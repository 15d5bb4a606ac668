// Holes of 32, 96, 64, 128, 64 and 128 units, at 0, 1000, 2000 and so on.
fn six_holes(policy: Policy) -> FreeList<i32> {
  var list = FreeList<i32>.new(policy)
  for index, size in [32, 96, 64, 128, 64, 128] {
    _ = list.release(i32(index * 1000), i32(index * 1000 + size), 0)
  }

  list
}

data Choice { start: i32?, holes_examined: Int }

fn search_once(policy: Policy, need: i32) -> Choice {
  var list = six_holes(policy)
  Choice { start: list.choose(need)?.start, holes_examined: list.holes_examined }
}

expect search_once(:first, 48) == Choice { start: 1000, holes_examined: 2 }
expect search_once(:best, 48) == Choice { start: 2000, holes_examined: 6 }
expect search_once(:best, 64) == Choice { start: 2000, holes_examined: 3 }
expect search_once(:worst, 48) == Choice { start: 3000, holes_examined: 6 }

test "a search that finds nothing has examined every hole" {
  expect search_once(each(Policy.all), 136) == Choice { start: none, holes_examined: 6 }
}

test "next fit resumes where it stopped, and wraps around" {
  var list = six_holes(:next)
  expect list.choose(128)?.start == 3000 and list.holes_examined == 4
  list.take_front(list.hole_from(3000, 0), 128)
  expect list.choose(64)?.start == 4000 and list.holes_examined == 4 + 1
  list.take_front(list.hole_from(4000, 0), 64)
  list.take_front(list.hole_from(5000, 0), 128)
  expect list.choose(96)?.start == 1000 and list.holes_examined == 4 + 1 + 2
}
