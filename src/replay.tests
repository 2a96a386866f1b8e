import random { Rng }
import ./calls { freeing, refused }
import ./candidate { Candidate, End, Merge, Resize, Search }
import ./fixtures { bundle_of }
import ./games {
  Call, Game, Sample, Scale, every_candidate, expect_model_outcomes, member_count, members,
  model_match, outcomes_of, play, replay_in_batches,
}
import ./model { random_candidate }
import ./policies { Policies, Resizes }
import ./search { Limits }

const small_limits = Limits { header: 4, alignment: 4, split: 8 }
const default_limits = Limits { header: 64, alignment: 256, split: 256 }

test "the bundles have as many candidates as the limits allow" {
  limits = each(small_limits, default_limits)
  count = limits.bundles().sum(member_count)
  expect count == limits.candidate_count(has_resizes: true)
  expect count == limits.candidate_count(has_resizes: false) * Resize.all.size
}

fn check_small_console(game: Game, console: Candidate, edit rng: Rng) {
  arena = Arena { base: if rng.chance(0.7) { 64 } else { rng.below(9) }, size: 4 * rng.below(80) }
  played = play(game, console, arena, edit rng)
  expect_model_outcomes(
    small_limits.bundles(),
    arena,
    played,
    every_candidate,
    edit rng,
    max_batch_size: 20,
  )
}

test "every candidate gets as far as it does alone on the model, for each kind of console and game" {
  set_time_limit(120s)
  (game, order, merge) = (each(Game.all), each(Search.all), each(Merge.all))
  var rng = random.new(Int(game) * 100 + Int(order) * 10 + Int(merge))
  console = Candidate { ..random_candidate(edit rng, 4, 4, 8), search: order, merge }
  check_small_console(game, console, edit rng)
}

test "every candidate gets as far as it does alone on the model, on generated logs" (
  seed: u32,
  game: Game,
) {
  var rng = random.new(seed)
  console = random_candidate(edit rng, 4, 4, 8)
  check_small_console(game, console, edit rng)
}

// Real consoles align to between 8 and 64 bytes. Then dozens of headers and several alignments
// share a heap, and its length differs among them by more than a block.
fn real_console(edit rng: Rng) -> Candidate {
  alignment = 8 << rng.below(4)
  rules = random_candidate(edit rng, 64, 64, 256)
  Candidate { ..rules, alignment, split: rules.split.round_up(alignment) }
}

fn random_scale(edit rng: Rng) -> Scale {
  Scale { unit: 8 << rng.below(5), calls: 400, max_live: rng.between(4, 60) }
}

// It may be far too small for the game, or have room to spare.
fn random_arena(scale: Scale, edit rng: Rng) -> Arena {
  Arena {
    base: 0x8001_0000 + (if rng.chance(0.7) { 0 } else { rng.below(256) }),
    size: rng.below(scale.max_live * (3 * scale.unit + 200)),
  }
}

// Replays all 2.3 million default candidates.
fn check_real_console(game: Game, console: Candidate, scale: Scale, sample: Sample, edit rng: Rng) {
  (bundles, arena) = (default_limits.bundles(), random_arena(scale, edit rng))
  played = play(game, console, arena, edit rng, scale)
  survivors =
    expect_model_outcomes(bundles, arena, played, sample, edit rng, max_batch_size: scale.calls / 4)
  expect survivors.any(bundle => members(bundle, has_resizes: false).has(console))
}

test "the default candidates agree with the model, for each kind of real console and game" {
  set_time_limit(120s)
  (game, order, merge) = (each(Game.all), each(Search.all), each(Merge.all))
  var rng = random.new(Int(game) * 100 + Int(order) * 10 + Int(merge))
  console = Candidate { ..real_console(edit rng), search: order, merge }
  scale = random_scale(edit rng)
  check_real_console(game, console, scale, Sample {}, edit rng)
}

test "the default candidates agree with the model, on generated real consoles" (
  seed: u32,
  game: Game,
) {
  set_time_limit(120s)
  var rng = random.new(seed)
  (console, scale) = (real_console(edit rng), random_scale(edit rng))
  check_real_console(game, console, scale, Sample { per_bundle: 3 }, edit rng)
}

test "the default candidates agree with the model, on real consoles with heaps of megabytes" {
  set_time_limit(120s)
  (order, merge) = (each(Search.all), each(Merge.all))
  var rng = random.new(Int(order) * 10 + Int(merge))
  console = Candidate { ..real_console(edit rng), search: order, merge }
  game: Game = if rng.chance(0.5) { :any_size } else { :round_sizes }
  scale = Scale { unit: 1024, calls: 2000, max_live: 1200 }
  check_real_console(game, console, scale, Sample { per_bundle: 1 }, edit rng)
}

// The games above soon rule out all alignments but one. This one asks for sizes that keep several
// in one cohort, and fills a heap whose end each of them trims in its own way.
test "a candidate gets as far as it does alone, whichever others share its heap" {
  set_time_limit(120s)
  (order, unit, carve) = (each(Search.all), each(4, 8, 32), each(End.all))
  var rng = random.new(Int(order) * 100 + unit)
  all = Limits { header: unit / 2, alignment: unit, split: 1 }.bundles()
    .filter(bundle => bundle.alignment >= unit / 2 and bundle.carve == carve)
  for _ in 0..1000 {
    (first_address, max_header) = (0x8001_0000, rng.below(unit / 2))
    arena = Arena { base: first_address - max_header, size: rng.between(unit, 4 * unit) }
    alike = all.filter(bundle => bundle.first_address(arena) == first_address)
    if alike.is_empty() { continue }

    sharing = rng.sample(alike, min(alike.size, rng.between(2, 6)))
    console = Candidate { ..sharing[0].example(), search: order, merge: Merge.all[rng.below(5)] }
    requests: List<Int> = [1, unit - max_header, 2 * unit - max_header]
    played = play(:any_size, console, arena, edit rng, Scale { calls: 20, max_live: 4, requests })
    expect_model_outcomes(sharing, arena, played, every_candidate, edit rng)
  }
}

test "every candidate gets as far as it does alone on the model, when blocks are resized" {
  set_time_limit(120s)
  (resize, order, merge) = (each(Resize.all), each(Search.all), each(Merge.all))
  var rng = random.new(Int(resize) * 100 + Int(order) * 10 + Int(merge))
  console = Candidate { ..random_candidate(edit rng, 4, 4, 8), search: order, merge, resize }
  arena = Arena { base: if rng.chance(0.7) { 64 } else { rng.below(9) }, size: 4 * rng.below(80) }
  played = play(Game.all[rng.below(3)], console, arena, edit rng, Scale { resize_chance: 0.5 })
  expect_model_outcomes(small_limits.bundles(), arena, played, Sample {}, edit rng)
}

test "the default candidates agree with the model, on generated real consoles that resize" (
  seed: u32,
  game: Game,
  resize: Resize,
) {
  set_time_limit(120s)
  var rng = random.new(seed)
  console = Candidate { ..real_console(edit rng), resize }
  scale = Scale { ..random_scale(edit rng), resize_chance: 0.4 }
  arena = random_arena(scale, edit rng)
  played = play(game, console, arena, edit rng, scale)
  sample = Sample { per_bundle: 3 }
  expect_model_outcomes(default_limits.bundles(), arena, played, sample, edit rng)
}

// Each candidate has its own size for the heap's last block, or for the hole above the one before.
test "a block at the heap's end is resized as it would be alone, whichever others share the heap" {
  set_time_limit(120s)
  (resize, unit, carve) = (each(Resize.all), each(4, 8, 32), each(End.all))
  var rng = random.new(Int(resize) * 100 + unit)
  all = Limits { header: unit / 2, alignment: unit, split: unit }.bundles()
    .filter(bundle => bundle.alignment >= unit / 2 and bundle.carve == carve)
  for _ in 0..150 {
    (first_address, max_header) = (0x8001_0000, rng.below(unit / 2))
    arena = Arena { base: first_address - max_header, size: rng.between(unit, 5 * unit) }
    alike = all.filter(bundle => bundle.first_address(arena) == first_address)
    if alike.is_empty() { continue }

    sharing = rng.sample(alike, min(alike.size, rng.between(2, 6)))
    console =
      try rng.choice(members(try sharing[0].with_resizes(Resizes.only(resize)), has_resizes: true))
    requests: List<Int> = [1, unit - max_header, 2 * unit - max_header, 3 * unit - max_header]
    scale = Scale { calls: 20, max_live: 4, requests, resize_chance: 0.6 }
    played = play(:any_size, console, arena, edit rng, scale)
    expect_model_outcomes(sharing, arena, played, Sample {}, edit rng)
  }
}

test "a block that can't grow moves, though the sweep for that move joins the holes above it" {
  logged = each(0, 8)
  played = [
    Call { request: 8, address: 0 },
    Call { request: 8, address: 8 },
    Call { request: 16, address: 16 },
    Call { request: freeing, address: 8 },
    Call { request: freeing, address: 16 },
    Call { resized: 0, request: 24, address: logged },
  ]

  bundles = Limits { header: 0, alignment: 8, split: 8 }.bundles()
  replay = replay_in_batches(bundles, Arena { base: 0, size: 32 }, played, played.size)
  survivors = replay.survivors().flat_map(bundle => members(bundle, has_resizes: true))
  expect survivors.any(rules => rules.merge is :deferred and rules.resize is :grow) == (logged == 8)
}

// A replay starts from the logged address, and the tags of earlier blocks still lie in its holes.
test "a log that repeats an address fits just the candidates that would, and none if it's in use" {
  set_time_limit(120s)
  (game, order, merge) = (each(Game.all), each(Search.all), each(Merge.all))
  var rng = random.new(Int(game) * 100 + Int(order) * 10 + Int(merge))
  console = Candidate { ..real_console(edit rng), search: order, merge }
  arena = Arena { base: 0x8001_0000, size: 4096 }
  played = play(game, console, arena, edit rng, Scale { unit: 16, max_live: 20 })
  for earlier in played.filter(call => call.request != freeing) {
    forged = played + [earlier]
    (matched, answer) = model_match(console, arena, forged)
    replay = replay_in_batches([bundle_of(console)], arena, forged, 1 + rng.below(forged.size))
    expect outcomes_of(replay) == [(bundle_of(console), matched, answer)]

    latest = try played.last_where(call => call.address == earlier.address)
    if latest.address != refused and latest.request != freeing {
      expect replay.survivors().is_empty()
    }
  }
}

// A header of 4 leaves the heap four bytes longer than a header of 1 does.
test "candidates part ways when the size of the last hole changes a search's choice" {
  (order, header, size) = (each(Search.all), each(1, 4), each(36, 40, 44, 48))
  policies = Policies.all().with_search(order).with_merge(:both)
  shorter = Bundle {
    header: 1,
    alignment: 4,
    carve: :low,
    policies,
    lowest_split: 4,
    highest_split: 4,
  }

  bundles = [shorter, Bundle { ..shorter, header: 4 }]
  arena = Arena { base: 64, size }
  var played: List<Call> = [
    Call { request: 12, address: 68 },
    Call { request: 4, address: 84 },
    Call { request: freeing, address: 68 },
    Call { request: each(4, 8, 12), address: 0 },
  ]
  played[3].address = try model_match(Candidate { ..shorter.example(), header }, arena, played).1

  expected = bundles.filter(bundle => model_match(bundle.example(), arena, played).0 == played.size)
  expect Set.of(replay_in_batches(bundles, arena, played, 4).survivors()) == Set.of(expected)
}

// The candidates that are aligned to 32 share this heap, and its last block is only 16 bytes long.
test "next fit wraps around after it takes a heap's last block" {
  console = Candidate {
    header: 4,
    alignment: 16,
    search: :next,
    split: 16,
    carve: :low,
    merge: :off,
    resize: :move,
  }

  (first, last) = (0x8001_0020, 0x8001_1000)
  logged = each(first, last)
  played = [
    Call { request: 15, address: first },
    Call { request: 4024, address: first + 32 },
    Call { request: 1, address: last },
    Call { request: freeing, address: last },
    Call { request: freeing, address: first },
    Call { request: 1, address: logged },
  ]

  arena = Arena { base: 0x8001_0018, size: 4096 }
  replay = replay_in_batches(default_limits.bundles(), arena, played, played.size)
  expect replay.survivors().any(bundle => members(bundle, has_resizes: false).has(console))
    == (logged == first)
}

test "a cohort divides over a leftover, and is reunited when that's merged" {
  policies = Policies.all().with_merge(:both)
  bundle = Bundle {
    header: 0,
    alignment: 4,
    carve: :low,
    policies,
    lowest_split: 4,
    highest_split: 16,
  }

  played = [Call { request: 56, address: 0 }, Call { request: freeing, address: 0 }]
  arena = Arena { base: 0, size: 64 }
  expect replay_in_batches([bundle], arena, played[..1], 1).waiting.size == 1
  expect replay_in_batches([bundle], arena, played, 1).waiting.is_empty()
}

test "dropping some candidates partway doesn't change what becomes of the others" (
  seed: u32,
  game: Game,
) {
  var rng = random.new(seed), rest = Calls.new()
  arena = Arena { base: 64, size: 200 }
  played = play(game, random_candidate(edit rng, 4, 4, 8), arena, edit rng)
  all = small_limits.bundles()
  kept = all.filter(_ => rng.chance(0.5))
  cut = rng.below(20)

  var replay = replay_in_batches(all, arena, played[..cut], 5)
  replay.keep_only(BundleSet.of(kept))
  rest.extend(1, played[cut..].map(call => call.request), played[cut..].map(call => call.address))
  replay.run(rest, :more_calls)
  expected = replay_in_batches(kept, arena, played, 5).survivors()
  expect Set.of(replay.survivors().flat_map(bundle => members(bundle, has_resizes: false)))
    == Set.of(expected.flat_map(bundle => members(bundle, has_resizes: false)))
}

test "the heap grows when the candidates with the shortest one are dropped" {
  all = Limits { header: 4, alignment: 4, split: 4 }.bundles()
    .filter(bundle => bundle.alignment == 4 and bundle.carve is :low and bundle.header > 0)
  longest = all.filter(bundle => bundle.header == 4)
  var replay =
    replay_in_batches(all, Arena { base: 64, size: 40 }, [Call { request: 4, address: 68 }], 1)
  replay.keep_only(BundleSet.of(longest))

  // Only the longest heap has room for this.
  var rest = Calls.new()
  logged = each(76, refused)
  rest.extend(2, [28], [logged])
  replay.run(rest, :more_calls)
  expect replay.survivors() == longest.filter(_ => logged != refused)
}

// An earlier file may end before this one's first line has been read.
test "candidates can be dropped before the first restart, in a heap that has been used" {
  arena = Arena { base: 64, size: 200 }
  all = small_limits.bundles()
  used = replay_in_batches(all, arena, [Call { request: 4, address: 68 }], 1).into_heap()

  var replay = Replay.new(all, used)
  replay.keep_only(BundleSet.of(all[..3]))
  replay.restart(arena)
  expect Set.of(replay.survivors()) == Set.of(all[..3])
}
