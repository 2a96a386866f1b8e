import random { Rng }
import ./calls { refused }
import ./candidate { Candidate, End, Merge, Resize, Search }
import ./fixtures { bundle_of }
import ./model { Model, random_candidate }
import ./policies { Policies, Resizes }
import ./search { Limits }

const small_limits = Limits { header: 4, alignment: 4, split: 8 }
const default_limits = Limits { header: 64, alignment: 256, split: 256 }

type Game = any_size | round_sizes | round_sizes_in_a_stack

data Call { resized: Int? = none, request: Int, address: Int }

// Requests are a few units long, and a round size is a multiple of the unit. If any `requests` are
// listed, the game makes only those.
data Scale {
  unit: Int = 4,
  calls: Int = 80,
  max_live: Int = 10,
  requests: List<Int> = [],
  resize_chance: F64 = 0.0,
}

// The heap is small, so that the game often reaches its end.
fn play(
  game: Game,
  rules: Candidate,
  arena: Arena,
  edit rng: Rng,
  scale: Scale = Scale {},
) -> List<Call> {
  var model = Model.new(rules, arena), live = List<Int>(), played = List<Call>()
  for _ in 0..scale.calls {
    if rng.below(scale.max_live) < live.size {
      address = live.remove(
        if game is :round_sizes_in_a_stack { live.size - 1 } else { rng.below(live.size) }
      )
      model.free(address)
      played.push(Call { request: freeing, address })
      continue
    }

    request = rng.choice(scale.requests)
      else rng.below(scale.unit * (if rng.chance(0.8) { 4 } else { 15 }))
        .round_up(if game is :any_size { 1 } else { scale.unit })
    if scale.resize_chance > 0.0 and not live.is_empty() and rng.chance(scale.resize_chance) {
      at = if game is :round_sizes_in_a_stack { live.size - 1 } else { rng.below(live.size) }
      moved = model.resize(live[at], request)
      played.push(Call { resized: live[at], request, address: moved else refused })
      live[at] = moved else live[at]
      continue
    }

    answer = model.allocate(request)
    if answer is some(address) { live.push(address) }
    played.push(Call { request, address: answer else refused })
  }

  played
}

fn replay_in_batches(
  take bundles: List<Bundle>,
  arena: Arena,
  played: [Call],
  batch_size: Int,
) -> Replay {
  var replay = Replay.new(bundles)
  replay.restart(arena)
  for chunk in played.chunks(batch_size) {
    replay.run(batch_of(chunk))
    while replay.is_behind() { replay.catch_up() }
  }

  replay
}

fn batch_of(played: [Call]) -> Calls {
  var batch = Calls.new()
  for call in played {
    if call.resized is some(block) {
      answer: Answer = if call.address == refused { none } else { call.address }
      batch.add_resize(1, block, call.request, answer)
    } else {
      batch.extend(1, [call.request], [call.address])
    }
  }

  batch
}

// Where nothing is resized, the ways of resizing have to stay together, and one stands for all.
fn members(bundle: Bundle, has_resizes: Bool) -> List<Candidate> {
  expect has_resizes or bundle.resizes == Resizes.all()
  var found = List<Candidate>()
  for resize in Resize.all {
    if not bundle.resizes.has(resize) or not (has_resizes or resize is :move) { continue }
    for order in Search.all {
      for merge in Merge.all.filter(choice => bundle.policies.has(order, choice)) {
        for split in bundle.lowest_split..=bundle.highest_split by bundle.alignment {
          found.push(Candidate { ..bundle.example(), search: order, merge, split, resize })
        }
      }
    }
  }

  found
}

fn member_count(bundle: Bundle) -> Int {
  Search.all.sum(order => Merge.all.count(merge => bundle.policies.has(order, merge)))
    * Resize.all.count(resize => bundle.resizes.has(resize))
    * ((bundle.highest_split - bundle.lowest_split) / bundle.alignment + 1)
}

// Returns how many calls the model reproduces, and what it gives for the next.
fn model_match(rules: Candidate, arena: Arena, played: [Call]) -> (Int, Answer) {
  var model = Model.new(rules, arena)
  for at, call in played {
    if call.request == freeing {
      model.free(call.address)
    } else {
      answer = if call.resized is some(block) {
        model.resize(block, call.request)
      } else {
        model.allocate(call.request)
      }

      if (answer else refused) != call.address { return (at, answer) }
    }
  }

  (played.size, none)
}

// Returns how many calls each bundle reproduces, and what it gives for the next.
fn Replay.outcomes(self) -> List<(Bundle, Int, Answer)> {
  var outcomes: List<(Bundle, Int, Answer)> =
    @survivors().map(bundle => (bundle, @call_count, none))
  for group in @dropouts {
    for (bundle, answer) in group.answers {
      outcomes.push((bundle, group.mismatch.matched, answer))
    }
  }

  outcomes
}

// How many of a bundle's candidates are compared with the model. Most bundles miss the first call.
data Sample { per_bundle: Int = Int.max_value(), if_first_call_missed: Int = 1 }

const every_candidate = Sample { if_first_call_missed: Int.max_value() }

// Replays a game, and expects that no candidate is lost or doubled, and that each gets as far as it
// does alone on the model. Returns the survivors.
fn expect_model_outcomes(
  bundles: [Bundle],
  arena: Arena,
  played: [Call],
  sample: Sample,
  edit rng: Rng,
  max_batch_size: Int? = none,
) -> ignorable List<Bundle> {
  replay = replay_in_batches(bundles, arena, played, 1 + rng.below(max_batch_size else played.size))
  has_resizes = played.any(call => call.resized is not none)
  var seen = Set<Candidate>(), count = 0
  for (bundle, matched, answer) in replay.outcomes() {
    count += member_count(bundle)
    wanted = if matched == 0 { sample.if_first_call_missed } else { sample.per_bundle }

    // It would take long to list millions of candidates, just to draw one from each bundle.
    pool = if wanted == 1 { with_one_split(bundle, edit rng) } else { bundle }
    var untried = members(pool, has_resizes)
    for _ in 0..min(untried.size, wanted) {
      candidate = untried.swap_remove(rng.below(untried.size))
      expect model_match(candidate, arena, played) == (matched, answer) and not seen.has(candidate)
      seen.add(candidate)
    }
  }

  expect count == bundles.sum(member_count)
  replay.survivors()
}

fn with_one_split(bundle: Bundle, edit rng: Rng) -> Bundle {
  split = rng.between(bundle.lowest_split, bundle.highest_split).round_up(bundle.alignment)
  Bundle { ..bundle, lowest_split: split, highest_split: split }
}

test "the bundles have as many candidates as the limits allow" {
  limits = each(small_limits, default_limits)
  count = limits.bundles().sum(member_count)
  expect count == limits.candidate_count(has_resizes: true)
  expect count == limits.candidate_count(has_resizes: false) * Resize.all.size
}

fn check_small_console(game: Game, console: Candidate, edit rng: Rng) {
  arena = Arena { base: if rng.chance(0.7) { 64 } else { rng.below(9) }, size: 4 * rng.below(80) }
  played = play(game, console, arena, edit rng)
  expect_model_outcomes(
    small_limits.bundles(),
    arena,
    played,
    every_candidate,
    edit rng,
    max_batch_size: 20,
  )
}

test "every candidate gets as far as it does alone on the model, for each kind of console and game" {
  set_time_limit(120s)
  (game, order, merge) = (each(Game.all), each(Search.all), each(Merge.all))
  var rng = random.new(Int(game) * 100 + Int(order) * 10 + Int(merge))
  console = Candidate { ..random_candidate(edit rng, 4, 4, 8), search: order, merge }
  check_small_console(game, console, edit rng)
}

test "every candidate gets as far as it does alone on the model, on generated logs" (
  seed: u32,
  game: Game,
) {
  var rng = random.new(seed)
  console = random_candidate(edit rng, 4, 4, 8)
  check_small_console(game, console, edit rng)
}

// Real consoles align to between 8 and 64 bytes. Then dozens of headers and several alignments
// share a heap, and its length differs among them by more than a block.
fn real_console(edit rng: Rng) -> Candidate {
  alignment = 8 << rng.below(4)
  rules = random_candidate(edit rng, 64, 64, 256)
  Candidate { ..rules, alignment, split: rules.split.round_up(alignment) }
}

fn Scale.random(edit rng: Rng) -> Scale {
  Scale { unit: 8 << rng.below(5), calls: 400, max_live: rng.between(4, 60) }
}

// It may be far too small for the game, or have room to spare.
fn Scale.arena(self, edit rng: Rng) -> Arena {
  Arena {
    base: 0x8001_0000 + (if rng.chance(0.7) { 0 } else { rng.below(256) }),
    size: rng.below(@max_live * (3 * @unit + 200)),
  }
}

// Replays all 2.3 million default candidates.
fn check_real_console(game: Game, console: Candidate, scale: Scale, sample: Sample, edit rng: Rng) {
  (bundles, arena) = (default_limits.bundles(), scale.arena(edit rng))
  played = play(game, console, arena, edit rng, scale)
  survivors =
    expect_model_outcomes(bundles, arena, played, sample, edit rng, max_batch_size: scale.calls / 4)
  expect survivors.any(bundle => members(bundle, has_resizes: false).has(console))
}

test "the default candidates agree with the model, for each kind of real console and game" {
  set_time_limit(120s)
  (game, order, merge) = (each(Game.all), each(Search.all), each(Merge.all))
  var rng = random.new(Int(game) * 100 + Int(order) * 10 + Int(merge))
  console = Candidate { ..real_console(edit rng), search: order, merge }
  scale = Scale.random(edit rng)
  check_real_console(game, console, scale, Sample {}, edit rng)
}

test "the default candidates agree with the model, on generated real consoles" (
  seed: u32,
  game: Game,
) {
  set_time_limit(120s)
  var rng = random.new(seed)
  (console, scale) = (real_console(edit rng), Scale.random(edit rng))
  check_real_console(game, console, scale, Sample { per_bundle: 3 }, edit rng)
}

test "the default candidates agree with the model, on real consoles with heaps of megabytes" {
  set_time_limit(120s)
  (order, merge) = (each(Search.all), each(Merge.all))
  var rng = random.new(Int(order) * 10 + Int(merge))
  console = Candidate { ..real_console(edit rng), search: order, merge }
  game: Game = if rng.chance(0.5) { :any_size } else { :round_sizes }
  scale = Scale { unit: 1024, calls: 2000, max_live: 1200 }
  check_real_console(game, console, scale, Sample { per_bundle: 1 }, edit rng)
}

// The games above soon rule out all alignments but one. This one asks for sizes that keep several
// in one cohort, and fills a heap whose end each of them trims in its own way.
test "a candidate gets as far as it does alone, whichever others share its heap" {
  set_time_limit(120s)
  (order, unit, carve) = (each(Search.all), each(4, 8, 32), each(End.all))
  var rng = random.new(Int(order) * 100 + unit)
  all = Limits { header: unit / 2, alignment: unit, split: 1 }.bundles()
    .filter(bundle => bundle.alignment >= unit / 2 and bundle.carve == carve)
  for _ in 0..1000 {
    (first_address, max_header) = (0x8001_0000, rng.below(unit / 2))
    arena = Arena { base: first_address - max_header, size: rng.between(unit, 4 * unit) }
    alike = all.filter(bundle => bundle.first_address(arena) == first_address)
    if alike.is_empty() { continue }

    sharing = rng.sample(alike, min(alike.size, rng.between(2, 6)))
    console = Candidate { ..sharing[0].example(), search: order, merge: Merge.all[rng.below(5)] }
    requests: List<Int> = [1, unit - max_header, 2 * unit - max_header]
    played = play(:any_size, console, arena, edit rng, Scale { calls: 20, max_live: 4, requests })
    expect_model_outcomes(sharing, arena, played, every_candidate, edit rng)
  }
}

test "every candidate gets as far as it does alone on the model, when blocks are resized" {
  set_time_limit(120s)
  (resize, order, merge) = (each(Resize.all), each(Search.all), each(Merge.all))
  var rng = random.new(Int(resize) * 100 + Int(order) * 10 + Int(merge))
  console = Candidate { ..random_candidate(edit rng, 4, 4, 8), search: order, merge, resize }
  arena = Arena { base: if rng.chance(0.7) { 64 } else { rng.below(9) }, size: 4 * rng.below(80) }
  played = play(Game.all[rng.below(3)], console, arena, edit rng, Scale { resize_chance: 0.5 })
  expect_model_outcomes(small_limits.bundles(), arena, played, Sample {}, edit rng)
}

test "the default candidates agree with the model, on generated real consoles that resize" (
  seed: u32,
  game: Game,
  resize: Resize,
) {
  set_time_limit(120s)
  var rng = random.new(seed)
  console = Candidate { ..real_console(edit rng), resize }
  scale = Scale { ..Scale.random(edit rng), resize_chance: 0.4 }
  arena = scale.arena(edit rng)
  played = play(game, console, arena, edit rng, scale)
  sample = Sample { per_bundle: 3 }
  expect_model_outcomes(default_limits.bundles(), arena, played, sample, edit rng)
}

// Each candidate has its own size for the heap's last block, or for the hole above the one before.
test "a block at the heap's end is resized as it would be alone, whichever others share the heap" {
  set_time_limit(120s)
  (resize, unit, carve) = (each(Resize.all), each(4, 8, 32), each(End.all))
  var rng = random.new(Int(resize) * 100 + unit)
  all = Limits { header: unit / 2, alignment: unit, split: unit }.bundles()
    .filter(bundle => bundle.alignment >= unit / 2 and bundle.carve == carve)
  for _ in 0..150 {
    (first_address, max_header) = (0x8001_0000, rng.below(unit / 2))
    arena = Arena { base: first_address - max_header, size: rng.between(unit, 5 * unit) }
    alike = all.filter(bundle => bundle.first_address(arena) == first_address)
    if alike.is_empty() { continue }

    sharing = rng.sample(alike, min(alike.size, rng.between(2, 6)))
    console =
      try rng.choice(members(try sharing[0].with_resizes(Resizes.only(resize)), has_resizes: true))
    requests: List<Int> = [1, unit - max_header, 2 * unit - max_header, 3 * unit - max_header]
    scale = Scale { calls: 20, max_live: 4, requests, resize_chance: 0.6 }
    played = play(:any_size, console, arena, edit rng, scale)
    expect_model_outcomes(sharing, arena, played, Sample {}, edit rng)
  }
}

test "a block that can't grow moves, though the sweep for that move joins the holes above it" {
  logged = each(0, 8)
  played = [
    Call { request: 8, address: 0 },
    Call { request: 8, address: 8 },
    Call { request: 16, address: 16 },
    Call { request: freeing, address: 8 },
    Call { request: freeing, address: 16 },
    Call { resized: 0, request: 24, address: logged },
  ]

  bundles = Limits { header: 0, alignment: 8, split: 8 }.bundles()
  replay = replay_in_batches(bundles, Arena { base: 0, size: 32 }, played, played.size)
  survivors = replay.survivors().flat_map(bundle => members(bundle, has_resizes: true))
  expect survivors.any(rules => rules.merge is :deferred and rules.resize is :grow) == (logged == 8)
}

// A replay starts from the logged address, and the tags of earlier blocks still lie in its holes.
test "a log that repeats an address fits just the candidates that would, and none if it's in use" {
  set_time_limit(120s)
  (game, order, merge) = (each(Game.all), each(Search.all), each(Merge.all))
  var rng = random.new(Int(game) * 100 + Int(order) * 10 + Int(merge))
  console = Candidate { ..real_console(edit rng), search: order, merge }
  arena = Arena { base: 0x8001_0000, size: 4096 }
  played = play(game, console, arena, edit rng, Scale { unit: 16, max_live: 20 })
  for earlier in played.filter(call => call.request != freeing) {
    forged = played + [earlier]
    (matched, answer) = model_match(console, arena, forged)
    replay = replay_in_batches([bundle_of(console)], arena, forged, 1 + rng.below(forged.size))
    expect replay.outcomes() == [(bundle_of(console), matched, answer)]

    latest = try played.last_where(call => call.address == earlier.address)
    if latest.address != refused and latest.request != freeing {
      expect replay.survivors().is_empty()
    }
  }
}

// A header of 4 leaves the heap four bytes longer than a header of 1 does.
test "candidates part ways when the size of the last hole changes a search's choice" {
  (order, header, size) = (each(Search.all), each(1, 4), each(36, 40, 44, 48))
  policies = Policies.all().with_search(order).with_merge(:both)
  shorter = Bundle {
    header: 1,
    alignment: 4,
    carve: :low,
    policies,
    lowest_split: 4,
    highest_split: 4,
  }

  bundles = [shorter, Bundle { ..shorter, header: 4 }]
  arena = Arena { base: 64, size }
  var played: List<Call> = [
    Call { request: 12, address: 68 },
    Call { request: 4, address: 84 },
    Call { request: freeing, address: 68 },
    Call { request: each(4, 8, 12), address: 0 },
  ]
  played[3].address = try model_match(Candidate { ..shorter.example(), header }, arena, played).1

  expected = bundles.filter(bundle => model_match(bundle.example(), arena, played).0 == played.size)
  expect Set.of(replay_in_batches(bundles, arena, played, 4).survivors()) == Set.of(expected)
}

// The candidates that are aligned to 32 share this heap, and its last block is only 16 bytes long.
test "next fit wraps around after it takes a heap's last block" {
  console = Candidate {
    header: 4,
    alignment: 16,
    search: :next,
    split: 16,
    carve: :low,
    merge: :off,
    resize: :move,
  }

  (first, last) = (0x8001_0020, 0x8001_1000)
  logged = each(first, last)
  played = [
    Call { request: 15, address: first },
    Call { request: 4024, address: first + 32 },
    Call { request: 1, address: last },
    Call { request: freeing, address: last },
    Call { request: freeing, address: first },
    Call { request: 1, address: logged },
  ]

  arena = Arena { base: 0x8001_0018, size: 4096 }
  replay = replay_in_batches(default_limits.bundles(), arena, played, played.size)
  expect replay.survivors().any(bundle => members(bundle, has_resizes: false).has(console))
    == (logged == first)
}

test "a cohort divides over a leftover, and is reunited when that's merged" {
  policies = Policies.all().with_merge(:both)
  bundle = Bundle {
    header: 0,
    alignment: 4,
    carve: :low,
    policies,
    lowest_split: 4,
    highest_split: 16,
  }

  played = [Call { request: 56, address: 0 }, Call { request: freeing, address: 0 }]
  arena = Arena { base: 0, size: 64 }
  expect replay_in_batches([bundle], arena, played[..1], 1).waiting.size == 1
  expect replay_in_batches([bundle], arena, played, 1).waiting.is_empty()
}

test "dropping some candidates partway doesn't change what becomes of the others" (
  seed: u32,
  game: Game,
) {
  var rng = random.new(seed), rest = Calls.new()
  arena = Arena { base: 64, size: 200 }
  played = play(game, random_candidate(edit rng, 4, 4, 8), arena, edit rng)
  all = small_limits.bundles()
  kept = all.filter(_ => rng.chance(0.5))
  cut = rng.below(20)

  var replay = replay_in_batches(all, arena, played[..cut], 5)
  replay.keep_only(BundleSet.of(kept))
  rest.extend(1, played[cut..].map(call => call.request), played[cut..].map(call => call.address))
  replay.run(rest)
  expected = replay_in_batches(kept, arena, played, 5).survivors()
  expect Set.of(replay.survivors().flat_map(bundle => members(bundle, has_resizes: false)))
    == Set.of(expected.flat_map(bundle => members(bundle, has_resizes: false)))
}

test "the heap grows when the candidates with the shortest one are dropped" {
  all = Limits { header: 4, alignment: 4, split: 4 }.bundles()
    .filter(bundle => bundle.alignment == 4 and bundle.carve is :low and bundle.header > 0)
  longest = all.filter(bundle => bundle.header == 4)
  var replay =
    replay_in_batches(all, Arena { base: 64, size: 40 }, [Call { request: 4, address: 68 }], 1)
  replay.keep_only(BundleSet.of(longest))

  // Only the longest heap has room for this.
  var rest = Calls.new()
  logged = each(76, refused)
  rest.extend(2, [28], [logged])
  replay.run(rest)
  expect replay.survivors() == longest.filter(_ => logged != refused)
}

// An earlier file may end before this one's first line has been read.
test "candidates can be dropped before the first restart, in a heap that has been used" {
  arena = Arena { base: 64, size: 200 }
  all = small_limits.bundles()
  used = replay_in_batches(all, arena, [Call { request: 4, address: 68 }], 1).into_heap()

  var replay = Replay.new(all, used)
  replay.keep_only(BundleSet.of(all[..3]))
  replay.restart(arena)
  expect Set.of(replay.survivors()) == Set.of(all[..3])
}

// Returns a few candidates that differ from a console in only some of their rules.
fn relatives(console: Candidate, edit rng: Rng) -> List<Candidate> {
  varies = List.filled_by(5, _ => rng.chance(0.3))
  var found = Set<Candidate>()
  for _ in 0..rng.between(2, 4) {
    var rules = random_candidate(edit rng, 4, 4, 24)
    if not varies[0] {
      (rules.header, rules.alignment) = (console.header, console.alignment)
    }

    if not varies[1] { rules.search = console.search }
    if not varies[2] { rules.merge = console.merge }
    if not varies[3] or rng.chance(0.8) { rules.carve = console.carve }
    rules.resize = if varies[4] { Resize.all[rng.below(4)] } else { console.resize }
    rules.split = rules.split.round_up(rules.alignment)
    found.add(rules)
  }

  found.keys()
}

// Returns the call with this model's answer.
fn Model.answer(edit self, call: Call) -> Call {
  if call.request == freeing {
    @free(call.address)
    return call
  }

  given = if call.resized is some(block) {
    @resize(block, call.request)
  } else {
    @allocate(call.request)
  }

  Call { ..call, address: given else refused }
}

// The game goes on with just the calls on which the candidates agree, so their heaps drift apart
// unseen. Returns how many of those an outline followed, and how many it doubted.
fn expect_sound_outlines(edit rng: Rng) -> (Int, Int) {
  console = Candidate { ..random_candidate(edit rng, 4, 4, 24), resize: Resize.all[rng.below(4)] }
  (candidates, arena) =
    (relatives(console, edit rng), Arena { base: 64, size: rng.below(32 << rng.below(5)) })
  var models = candidates.map(rules => Model.new(rules, arena)), live = List<Int>()
  var exact = replay_in_batches(candidates.map(bundle_of), arena, [], 1)
  var drawn: (Outline, Heap)? = none, followed = 0, doubted = 0
  (max_request, max_live) = (8 << rng.below(3), rng.between(3, 16))
  for _ in 0..150 {
    if drawn is none {
      var scratch = copy exact
      drawn = scratch.draw_outline().map(outline => (outline, scratch.heap))
    }

    request = rng.below(max_request).round_up(if rng.chance(0.5) { 4 } else { 1 })
    asked = if rng.below(max_live) < live.size {
      Call { request: freeing, address: live[rng.below(live.size)] }
    } else {
      Call { resized: if rng.chance(0.4) { rng.choice(live) } else { none }, request, address: 0 }
    }

    var after = copy models, answered = List<Call>()
    for edit model in after { answered.push_unique(model.answer(asked)) }
    [call] = answered else {
      for disputed in answered {
        var tried = copy (drawn else break)
        expect not tried.0.follow(batch_of([disputed]), edit tried.1)
      }

      continue
    }

    models = after
    exact.run(batch_of([call]))
    if call.request == freeing {
      live.retain(block => block != call.address)
    } else if call.address != refused {
      live.retain(block => block != call.resized)
      live.push(call.address)
    }

    edit current = drawn else continue
    if call.request != freeing {
      forged = Call {
        ..call,
        address: if rng.chance(0.2) { refused } else { 64 + rng.below(arena.size + 1) },
      }

      var tried = copy current
      expect forged == call or not tried.0.follow(batch_of([forged]), edit tried.1)
    }

    if current.0.follow(batch_of([call]), edit current.1) {
      followed += 1
    } else {
      (drawn, doubted) = (none, doubted + 1)
    }
  }

  (followed, doubted)
}

test "an outline follows a call only if every candidate gives the logged answer on the model" {
  set_time_limit(120s)
  var rng = random.new(each(0..200)), followed = 0, doubted = 0
  for _ in 0..100 {
    counts = expect_sound_outlines(edit rng)
    (followed, doubted) = (followed + counts.0, doubted + counts.1)
  }

  expect followed > 3 * doubted
}

test "cohorts that waited for an outline get as far as they do on the model" {
  set_time_limit(120s)
  (order, resize, late_calls) = (each(Search.all), each(Resize.keep, :trim), each(0, 1, 20))
  var rng = random.new(Int(order) * 10 + Int(resize))
  console = Candidate {
    header: 4,
    alignment: 4,
    search: order,
    split: 24,
    carve: :low,
    merge: :off,
    resize,
  }

  arena = Arena { base: 64, size: 30_000 }
  var model = Model.new(console, arena), played = List<Call>()

  // No leftover is large enough to use, until the late calls.
  for _ in 0..100 {
    played.push(model.answer(Call { request: 64, address: 0 }))
    block = played[played.size - 1].address
    played.push(model.answer(Call { resized: block, request: rng.below(65), address: 0 }))
  }

  bundles = Limits { header: 4, alignment: 4, split: 64 }.bundles()
  expect replay_in_batches(bundles, arena, played, 10).backlog.size > 5

  for _ in 0..late_calls {
    played.push(model.answer(Call { request: rng.below(40), address: 0 }))
  }

  expect_model_outcomes(bundles, arena, played, Sample { per_bundle: 1 }, edit rng)
}
