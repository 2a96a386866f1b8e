import random

// Addresses are often repeated, some are outside the arena, and after a while some are misaligned.
test "agrees with a plain count of each address" {
  var rng = random.new(1), counts = List.filled(each(3, 2000), 0)
  var in_use = InUse.new(Arena { base: each(0, 101), size: 1500 })
  for step in 0..6000 {
    address = rng.below(counts.size).round_down(if step < 1000 { 4 } else { 1 })
    if rng.chance(if step < 2000 { 0.8 } else { 0.2 }) {
      expect in_use.follow([8, 8], [refused, address]) is none
      counts[address] += 1
    } else {
      expect (in_use.follow([freeing], [address]) is none) == (counts[address] > 0)
      counts[address] = max(counts[address] - 1, 0)
    }
  }

  expect not in_use.words.is_empty()
}
