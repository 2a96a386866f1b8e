import random

test "an empty tree has nothing to find" {
  var tree = MaxTree.new()
  expect tree.find(each(0, 5000), each(Direction.all), 1) is none
}

// The positions come in clusters, some of which are pages or levels apart.
test "agrees with a plain table of values, as it fills and empties" {
  var rng = random.new(each(1, 2)), tree = MaxTree.new(), values = Map<Int, u32>()
  upkeep = each(Upkeep.all)
  clusters = [150, 4096, 1 << 16, 1 << 20, 3 << 20, 17 << 20]
  for step in 0..1600 {
    if rng.chance(if step % 1000 < 500 { 0.7 } else { 0.1 }) or values.is_empty() {
      at = clusters[rng.below(clusters.size)] + rng.between(-150, 150)
      edit value = values.get_or_insert(at, 0)
      value = max(value, u32(1 + rng.below(500)))
      tree.raise(at, value)
    } else {
      at = try rng.choice(values.keys())
      value = if rng.chance(0.3) { tree.get(at) / 2 } else { 0 }
      expect values.swap_remove(at) == tree.get(at)
      if value > 0 { values[at] = value }
      tree.lower(at, value, upkeep)
    }

    least = u32(400 + rng.below(105))
    reaching = values.filter_map((at, value) => if value >= least { at } else { none })
    from = clusters[rng.below(clusters.size)] + rng.between(-150, 150) + 9000 * rng.below(2)
    expect tree.find(from, :up, least) == reaching.filter(at => at >= from).min()
    expect tree.find(from, :down, least) == reaching.filter(at => at <= from).max()
    if upkeep is :exact { expect tree.bound() == (values.values().max() else 0) }

    raised = rng.choice(values.keys()) else continue
    expect tree.has_beyond(raised, :up, least) == reaching.any(at => at > raised)
    expect tree.has_beyond(raised, :down, least) == reaching.any(at => at < raised)
  }

  expect tree.entries().map(entry => (Int(entry.position), entry.value))
    == values.map((at, value) => (at, value)).sorted()
  tree.clear()
  expect tree.bound() == 0 and values.all((at, _) => tree.get(at) == 0)
}

test "a tree that was large keeps nothing from before it was cleared" {
  var tree = MaxTree.new()
  for at in [5, 1 << 20, (1 << 32) - 1] { tree.raise(at, 9) }
  tree.lower(1 << 20, 0, each(Upkeep.all))
  tree.clear()
  expect tree.entries().is_empty() and tree.used_rows(page_levels).is_empty()

  tree.raise((1 << 32) - 2, 3)
  expect tree.entries() == [Entry { position: u32.max_value() - 1, value: 3 }] and tree.bound() == 3
}
