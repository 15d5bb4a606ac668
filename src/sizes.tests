import random

// These lie on both sides of a word of the bitmap, and of the last bin.
const edge_sizes = [1, 2, 63, 64, bin_count - 65, bin_count - 1, bin_count, bin_count + 1, 1 << 44]

test "the index agrees with a plain list" (seed: u32) {
  var rng = random.new(seed), index = SizeIndex<Int>.new(), plain = List<(Int, Int, Link)>()
  for step in 0..400 {
    need = edge_sizes[rng.below(edge_sizes.size)] + rng.below(2)
    best = plain.filter(hole => hole.0 >= need).min_by(hole => hole)
    expect index.smallest_fitting(need).map(fit => (fit.size, fit.end))
      == best.map(hole => (hole.0, hole.1))

    if plain.is_empty() or rng.chance(if step < 200 { 0.75 } else { 0.2 }) {
      (size, end) = (edge_sizes[rng.below(edge_sizes.size)], 400 * rng.below(1000) + step)
      plain.push((size, end, index.add(Fit { size, end, leaf: 0 })))
    } else {
      hole = if best is some(chosen) and rng.chance(0.5) {
        chosen
      } else {
        plain[rng.below(plain.size)]
      }

      index.remove(hole.0, hole.1, hole.2)
      plain.retain(other => other != hole)
    }
  }
}
