import random

// One size is so common that its bin fills, some are too large for a bin, and some are between two.
test "agrees with a plain list of holes, as it fills and empties" {
  var rng = random.new(each(1, 2)), index = BySize.new(max_bin_rows: 16), holes = List<Span>()
  index.add(Span { start: 1, size: 40 })
  index.restart(3)
  for step in 0..2000 {
    if holes.is_empty() or rng.chance(if step < 1000 { 0.85 } else { 0.1 }) {
      sizes = [64, 64, 64, 8 * rng.between(1, 1200), rng.between(1, 100)]
      hole = Span { start: step * 7919 % 2003, size: sizes[rng.below(sizes.size)] }
      holes.push(hole)
      index.add(hole)
    } else {
      index.remove(holes.swap_remove(rng.below(holes.size)))
    }

    size = rng.between(1, if rng.chance(0.5) { 100 } else { 10_000 })
    expect index.best_fit(size)
      == holes.filter(hole => hole.size >= size).min_by(hole => (hole.size, hole.start))
    if step == 999 { expect index.bins[64 >> 3].count > 240 }
  }
}
