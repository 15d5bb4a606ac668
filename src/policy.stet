// The four rules for choosing a hole, and the search work that each is charged.
//
// The work is the number of holes that the textbook allocator would examine, walking a list in
// address order. That number is worked out from the index, and no such walk is made.
import sorted { SortedSet }
import ./holes { HoleIndex }
import ./layout { Alignment }
import ./region { Region }

pub table Policy | title: Str {
  first          | "first fit"
  next           | "next fit"
  best           | "best fit"
  worst          | "worst fit"
}

pub type FreeList {
  policy: Policy,
  pub readonly holes_examined: Int = 0,
  by_address: HoleIndex,
  // Each hole's size and start. Only best fit keeps this.
  by_size: SortedSet<(Size, Size)> = SortedSet.new(),
  // The address at which next fit resumes. It's never in the middle of a hole.
  rover: Size = 0,
}

data Search { start: Size?, holes_examined: Int }

pub fn FreeList.new(policy: Policy, alignment: Alignment) -> FreeList {
  FreeList { policy, by_address: HoleIndex.new(alignment) }
}

// Call this whenever the region has grown.
pub fn FreeList.cover(edit self, region: Region) { @by_address.cover(region.size) }

pub fn FreeList.add(edit self, start: Size, size: Size) {
  @by_address.add(start, size)
  if @policy is :best { _ = @by_size.add((size, start)) }
  if start < @rover < start + size { @rover = start }
}

pub fn FreeList.remove(edit self, region: Region, start: Size, size: Size) {
  @by_address.remove(region, start, size)
  if @policy is :best { _ = @by_size.remove((size, start)) }
}

// Returns the start of the hole that the policy picks for a block of `need` bytes, if any fits.
pub fn FreeList.choose(edit self, region: Region, need: Int) -> Size? {
  search = if @by_address.largest() < need {
    @whole_walk(none)
  } else {
    match @policy {
      :first => @first_fit(region, need)
      :next => @next_fit(region, need)
      :best => @best_fit(need)
      :worst => @worst_fit(region)
    }
  }

  @holes_examined += search.holes_examined
  if search.start is some(start) { @rover = start + need }
  search.start
}

// The four searches below are only made when some hole fits.

fn FreeList.first_fit(self, region: Region, need: Size) -> Search {
  @walk_to(@lowest_fitting(region, need))
}

// Walks from the rover to the end of the list, and then on from its start.
fn FreeList.next_fit(self, region: Region, need: Size) -> Search {
  skipped = @by_address.count_below(@rover)
  if @by_address.first_fitting(region, @rover, need) is some(start) {
    return Search { start, holes_examined: @walk_to(start).holes_examined - skipped }
  }

  wrapped = @first_fit(region, need)
  Search { ..wrapped, holes_examined: @by_address.count - skipped + wrapped.holes_examined }
}

// Only an exact fit ends the walk early.
fn FreeList.best_fit(self, need: Size) -> Search {
  var fitting = @by_size.iter().at_least((need, 0))
  (size, start) = fitting.next() else panic("both indexes have the same holes")
  if size == need { @walk_to(start) } else { @whole_walk(start) }
}

fn FreeList.worst_fit(self, region: Region) -> Search {
  @whole_walk(@lowest_fitting(region, @by_address.largest()))
}

fn FreeList.lowest_fitting(self, region: Region, need: Size) -> Size {
  @by_address.first_fitting(region, 0, need) else panic("the largest hole fits")
}

fn FreeList.walk_to(self, start: Size) -> Search {
  Search { start, holes_examined: @by_address.count_below(start) + 1 }
}

fn FreeList.whole_walk(self, start: Size?) -> Search {
  Search { start, holes_examined: @by_address.count }
}
