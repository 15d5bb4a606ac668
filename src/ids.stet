// Gives each live id a slot. This is the one part of reading that has to go in order, so it has a
// hash table of its own, in which a step usually takes one cache line and no unpredictable branch.
import masks
import ./lines { Problem, Steps }

// A live block's place in a table. A freed block's slot is used again, so the table is only as long
// as the most blocks that were live at once.
pub type Slot = u32

const lanes = 4
const all_lanes = (1 << lanes) - 1

// How many steps ahead a bucket is fetched.
const lookahead = 24

data Bucket {
  ids: [u64; lanes] = [0; lanes],
  slots: [Slot; lanes] = [0; lanes],
  used_lanes: u64 = 0,
  spilled_count: Size = 0,
}

pub type IdTable {
  buckets: List<Bucket> = List.filled(2, Bucket {}),
  // The ids that found their bucket full. So even ids that all collide are only as slow as a Map.
  spilled: Map<u64, Slot> = Map(),
  live_count: Size = 0,
  // From `live_count` on, this has the slots that aren't in use, in the order that they will be.
  spare_slots: List<Slot> = [],
  pub readonly slot_count: Size = 0,
}

pub fn IdTable.new() -> IdTable { IdTable {} }

// Sets `slots` to each step's slot, as far as the first step that's wrong. The slot that was given
// up last is the first to be used again, so a resized block keeps its slot.
pub simd fn IdTable.resolve(edit self, steps: Steps, edit slots: List<Slot>) -> Problem? {
  claim if result is none { slots.size == steps.ids.size <= steps.sizes.size }

  ids = steps.ids[..]
  sizes = steps.sizes[..ids.size]
  @make_room(ids.size)
  slots.grow_to(ids.size, 0)
  slots.truncate(ids.size)

  var live = @live_count, most_live = @slot_count
  for index, id in ids {
    if ids.get(index + lookahead) is some(later) { @buckets.prefetch(@home(later)) }

    begins = sizes[index] >= 0
    slot = @toggle(id, begins, @spare_slots[live]) else {
      slots.truncate(index)
      return if begins { :already_live } else { :not_live }
    }

    slots[index] = slot
    @spare_slots[live - 1 + Int(begins)] = slot
    live += 2 * Int(begins) - 1
    most_live = max(most_live, live)
  }

  @live_count = live
  @slot_count = most_live
  none
}

inline fn IdTable.home(self, id: u64) -> Int {
  Int(((id ^ (id >> 17)) *% 0x9e37_79b9_7f4a_7c15).mul_high(u64(@buckets.size)))
}

// Adds the id with the spare slot, or removes it. Returns its slot, or none if it can't be done.
inline fn IdTable.toggle(edit self, id: u64, begins: Bool, spare: Slot) -> Slot? {
  edit bucket = @buckets[@home(id)]
  var matches: u64 = 0
  for k in 0..lanes { matches |= u64(bucket.ids[k] == id) << k }
  matches &= bucket.used_lanes

  // These are all ones if the id begins, and choose between the two cases.
  adding = u64.wrap(-Int(begins))
  choices = (matches & ~adding) | ((bucket.used_lanes ^ all_lanes) & adding)
  if (matches & adding) != 0 { return none }
  if (u64(bucket.spilled_count) & adding) != 0 and @spilled.has(id) { return none }
  if choices == 0 { return @toggle_spilled(id, begins, spare) }

  lane = choices.trailing_zeros()
  slot = (spare & u32.wrap(adding)) | (bucket.slots[lane] & ~u32.wrap(adding))
  bucket.ids[lane] = id
  bucket.slots[lane] = slot
  bucket.used_lanes ^= u64(1) << lane
  slot
}

fn IdTable.toggle_spilled(edit self, id: u64, begins: Bool, spare: Slot) -> Slot? {
  edit bucket = @buckets[@home(id)]
  if begins {
    @spilled[id] = spare
    bucket.spilled_count += 1
    return spare
  }

  slot = try @spilled.swap_remove(id)
  bucket.spilled_count -= 1
  slot
}

fn IdTable.make_room(edit self, step_count: Size) {
  for slot in @spare_slots.size..@live_count + step_count { @spare_slots.push(u32(slot)) }
  wanted = @live_count + step_count / 2
  if wanted <= @buckets.size { return }

  // A hash's high bits pick its bucket, so this goes through both tables in order.
  smaller = replace(edit @buckets, List.filled(2 * wanted, Bucket {}))
  spilled = replace(edit @spilled, Map())
  for bucket in smaller {
    var used = bucket.used_lanes
    while used != 0 {
      _ = @toggle(bucket.ids[used.trailing_zeros()], true, bucket.slots[used.trailing_zeros()])
      used = masks.clear_first_set_bit(used)
    }
  }

  for id, slot in spilled { _ = @toggle(id, true, slot) }
}
