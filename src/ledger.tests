import random

test "every moment that isn't forgotten has the blocks that a copy made then has" (seed: u32) {
  var rng = random.new(seed), ledger = Ledger<i32>.new(6), now = List<Block<i32>?>.filled(6, none)
  var copies: List<List<Block<i32>>> = [[]], oldest = 0
  for event in 0..60 {
    slot = rng.below(6)
    now[slot] = if rng.chance(0.4) {
      none
    } else {
      Block { ..no_block<i32>(), start: i32(event), size: 2, rounding: u16(slot) }
    }

    ledger.record(u32(slot), now[slot])
    copies.push(now.filter_map(block => block).sorted_by(block => block.start))
    if rng.chance(0.3) {
      if rng.chance(0.5) { oldest += rng.below(copies.size - oldest) }
      ledger.forget_before(oldest)
    }

    expect ledger.get(u32(slot)) == now[slot] and ledger.events_done() == event + 1
    for moment in oldest..copies.size {
      var found = List<Block<i32>>()
      ledger.each_block_at(moment, block => found.push(block))
      expect found.sorted_by(block => block.start) == copies[moment]
    }
  }
}
