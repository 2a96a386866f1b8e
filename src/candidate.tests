const plain = Candidate {
  header: 4,
  alignment: 8,
  search: :first,
  split: 16,
  carve: :low,
  merge: :both,
  resize: :move,
}

expect plain.block_size(4) == 8
expect plain.block_size(5) == 16
expect Candidate { ..plain, header: 0, alignment: 1 }.block_size(0) == 1

test "an empty heap is trimmed so that addresses are aligned" {
  expect plain.first_hole(Arena { base: 0x100, size: 64 }) == Span { start: 4, size: 56 }
  expect plain.first_hole(Arena { base: 0x104, size: 64 }) == Span { start: 0, size: 64 }
  expect plain.first_hole(Arena { base: 0x100, size: 12 }) == Span { start: 4, size: 8 }
  expect plain.first_hole(Arena { base: 0x100, size: 11 }) is none
}

test "a hole is split only if the leftover reaches the threshold" {
  hole = Span { start: 100, size: 40 }
  expect plain.divide(hole, 32) == (hole, none)
  expect plain.divide(hole, 24) == (Span { start: 100, size: 24 }, Span { start: 124, size: 16 })
  expect Candidate { ..plain, carve: :high }.divide(hole, 24)
    == (Span { start: 116, size: 24 }, Span { start: 100, size: 16 })
}

test "each way of resizing has its own plan, whichever end is carved" {
  (block, above) = (Span { start: 100, size: 40 }, Span { start: 140, size: 24 })
  trimmed = Plan.trim(Span { start: 100, size: 24 }, Span { start: 124, size: 16 })
  (size, expected) = each<(Int, [Plan; 4])>(
    (24, [:leave, :keep, trimmed, trimmed]),
    (32, [:leave, :keep, :keep, :keep]),
    (40, [:leave, :keep, :keep, :keep]),
    (48, [:leave, :leave, :leave, :grow(Span { ..above, size: 8 }, Span { start: 148, size: 16 })]),
    (56, [:leave, :leave, :leave, :grow(above, none)]),
    (64, [:leave, :leave, :leave, :grow(above, none)]),
    (72, [:leave, :leave, :leave, :leave]),
  )

  rules = Candidate { ..plain, carve: each(End.all), resize: each(Resize.all) }
  expect rules.plan_resize(block, above, size) == expected[Int(rules.resize)]
}
