import random

// Addresses are often repeated, some are outside the arena, and after a while some are misaligned.
test "agrees with a plain count of each address" {
  var rng = random.new(1), counts = List.filled(each(3, 2000), 0)
  var in_use = InUse.new(Arena { base: each(0, 101), size: 1500 })
  for step in 0..6000 {
    address = rng.below(counts.size).round_down(if step < 1000 { 4 } else { 1 })
    if rng.chance(if step < 2000 { 0.8 } else { 0.2 }) {
      expect in_use.follow([8, 8], [refused, address]) is none
      counts[address] += 1
    } else {
      expect (in_use.follow([freeing], [address]) is none) == (counts[address] > 0)
      counts[address] = max(counts[address] - 1, 0)
    }
  }

  expect not in_use.words.is_empty()
}

test "finds the room at address 0, in the map and in the bitmap" {
  var in_use = InUse.new(Arena { base: 0, size: 1000 })
  (earlier_calls, lowest, is_taken) = (each(0, 500), each(1, 4, 6, 256, 260), each(false, true))
  for _ in 0..earlier_calls / 2 { expect in_use.follow([1, freeing], [4, 4]) is none }
  expect in_use.has_room_at_zero(1000) and not in_use.has_room_at_zero(1001)

  for address in lowest..1000 by 32 { expect in_use.follow([1], [address]) is none }
  if is_taken { expect in_use.follow([1], [0]) is none }
  expect in_use.words.is_empty() == (earlier_calls == 0)
  expect in_use.has_block_at_zero() == is_taken
  for size in 1..300 { expect in_use.has_room_at_zero(size) == (size <= lowest) }
}

test "the room at address 0 follows the lowest block, as blocks come and go in a large heap" {
  var rng = random.new(1), live = List<Int>()
  (size, step) = (each(100_000, 131_072), each(1, 4))
  var in_use = InUse.new(Arena { base: 0, size })
  for _ in 0..3000 {
    if rng.below(4) < live.size {
      expect in_use.follow([freeing], [live.swap_remove(rng.below(live.size))]) is none
    } else {
      address = step * rng.between(1, size / step)
      expect in_use.follow([1], [address]) is none
      live.push(address)
    }

    room = live.min() else size
    for asked in [rng.between(1, size), room, room + 1] {
      expect in_use.has_room_at_zero(asked) == (asked <= room)
    }
  }

  expect not in_use.touched.is_empty()
}
