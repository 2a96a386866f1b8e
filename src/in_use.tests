import random

// With few addresses, each is given so often that its bucket overflows. With many, the table grows.
test "agrees with a plain count of each address" {
  var rng = random.new(1), in_use = InUse.new(), counts = List.filled(each(3, 2000), 0)
  for step in 0..6000 {
    address = rng.below(counts.size)
    if rng.chance(if step < 2000 { 0.8 } else { 0.2 }) {
      expect in_use.follow([8, 8], [refused, address]) is none
      counts[address] += 1
    } else {
      expect (in_use.follow([freeing], [address]) is none) == (counts[address] > 0)
      counts[address] = max(counts[address] - 1, 0)
    }
  }

  expect in_use.count == counts.sum() and in_use.buckets.size > 100
}
