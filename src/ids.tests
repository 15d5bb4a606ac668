import random

// Half the time, the ids are chosen to share a bucket, so that most of them spill.
test "the table agrees with a Map, up to the first mistake" (seed: u32, should_collide: Bool) {
  var rng = random.new(seed), sample = IdTable.new(), pool: List<u64> = [0, u64.max_value()]
  sample.make_room(32)
  while pool.size < 60 {
    id = u64(rng.below(1 << 60))
    if not should_collide or sample.home(id) == 0 { pool.push(id) }
  }

  var ids = IdTable.new(), live = Map<u64, Slot>(), spare = List<Slot>(), slots = List<Slot>()
  for _ in 0..20 {
    var steps = Steps {}, expected = List<Slot>()
    for _ in 0..rng.below(30) {
      id = pool[rng.below(pool.size)]
      steps.ids.push(id)
      steps.sizes.push(if live.has(id) { lines.freed } else { 0 })
      if live.swap_remove(id) is some(slot) {
        spare.push(slot)
        expected.push(slot)
      } else {
        slot = spare.pop() else u32(live.size)
        live[id] = slot
        expected.push(slot)
      }
    }

    expect ids.resolve(steps, edit slots) is none
    expect slots == expected and ids.slot_count == live.size + spare.size
  }

  for id in pool {
    wrong = Steps { ids: [id], sizes: [if live.has(id) { 8 } else { lines.freed }] }
    problem: Problem = if live.has(id) { :already_live } else { :not_live }
    expect ids.resolve(wrong, edit slots) == problem
    expect slots.is_empty()
  }
}
