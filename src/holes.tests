import random

test "an empty index has no hole" { expect Holes.new().first_fit(1, 0) is none }

// The index grows to many runs, and then shrinks to nothing.
test "agrees with a plain table of ranks" {
  var rng = random.new(each(1, 2)), holes = Holes.new()
  var sizes: List<Int> = List.filled(1000, 0)  // By rank, with 0 for no hole.
  for step in 0..5000 {
    rank = if step < 4000 { rng.below(1000) } else { step * 7 % 1000 }
    if sizes[rank] > 0 {
      holes.remove(u64(rank))
      sizes[rank] = 0
    } else if step < 4000 {
      sizes[rank] = 1 + rng.below(500)
      holes.add(u64(rank), Span { start: rank, size: sizes[rank] })
    }

    size = 450 + rng.below(55)
    from = rng.below(1000)
    expected = sizes[from..].find_where(found => found >= size).map(at => from + at)
    expect holes.first_fit(size, u64(from))
      == expected.map(at => Span { start: at, size: sizes[at] })
    if step == 3999 { expect holes.runs.size > 4 }
  }

  expect holes.runs.is_empty()
}
