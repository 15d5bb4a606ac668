import random

test "every moment that isn't forgotten has the blocks that a copy made then has" (seed: u32) {
  var rng = random.new(seed), ledger = Ledger<i32>.new(6), now = List<Block<i32>?>.filled(6, none)
  var copies: List<List<Block<i32>>> = [[]], oldest: Size? = 0
  ledger.watch(0)
  for event in 0..60 {
    slot = rng.below(6)
    block = Block { ..no_block<i32>(), start: i32(event), size: 2, rounding: u16(slot) }
    now[slot] = if rng.chance(0.4) { none } else { block }

    ledger.record(u32(slot), now[slot] else no_block<i32>())
    copies.push(now.filter_map(live => live).sorted_by(live => live.start))
    if rng.chance(0.1) {
      ledger.forget_before(none)
      oldest = none
    } else if oldest is some(moment) and rng.chance(0.3) {
      if rng.chance(0.5) { oldest = moment + rng.below(copies.size - moment) }
      ledger.forget_before(oldest)
    }

    if rng.chance(0.4) {
      ledger.watch(event + 1)
      oldest = oldest else (event + 1)
    }

    expect ledger.get(u32(slot)) == (now[slot] else no_block<i32>())
    for moment in (oldest else copies.size)..copies.size {
      var found = List<Block<i32>>()
      ledger.each_block_at(moment, live => found.push(live))
      expect found.sorted_by(live => live.start) == copies[moment]
    }
  }
}
