import random { Rng }
import ./calls { refused }
import ./candidate { Candidate, End, Merge, Search }
import ./model { Model, random_candidate }
import ./policies { Policies }
import ./search { Limits }

type Game = any_size | round_sizes | round_sizes_in_a_stack

data Call { request: Int, address: Int }

// The heap is small, so that the game often reaches its end.
fn play(game: Game, rules: Candidate, arena: Arena, edit rng: Rng) -> List<Call> {
  var model = Model.new(rules, arena), live = List<Int>(), played = List<Call>()
  for _ in 0..80 {
    if rng.below(10) < live.size {
      address = live.remove(
        if game is :round_sizes_in_a_stack { live.size - 1 } else { rng.below(live.size) }
      )
      model.free(address)
      played.push(Call { request: freeing, address })
      continue
    }

    request = rng.below(if rng.chance(0.8) { 16 } else { 60 })
      .round_up(if game is :any_size { 1 } else { 4 })
    answer = model.allocate(request)
    if answer is some(address) { live.push(address) }
    played.push(Call { request, address: answer else refused })
  }

  played
}

fn replay_in_batches(
  take bundles: List<Bundle>,
  arena: Arena,
  played: [Call],
  batch_size: Int,
) -> Replay {
  var replay = Replay.new(bundles), batch = Calls.new()
  replay.restart(arena)
  for chunk in played.chunks(batch_size) {
    batch.clear()
    batch.extend(1, chunk.map(call => call.request), chunk.map(call => call.address))
    replay.run(batch)
  }

  replay
}

fn members(bundle: Bundle) -> List<Candidate> {
  var found = List<Candidate>()
  for order in Search.all {
    for merge in Merge.all.filter(choice => bundle.policies.has(order, choice)) {
      for split in bundle.lowest_split..=bundle.highest_split by bundle.alignment {
        found.push(Candidate { ..bundle.example(), search: order, merge, split })
      }
    }
  }

  found
}

// Returns how many calls the model reproduces, and what it gives for the next.
fn model_match(rules: Candidate, arena: Arena, played: [Call]) -> (Int, Answer) {
  var model = Model.new(rules, arena)
  for at, call in played {
    if call.request == freeing {
      model.free(call.address)
    } else {
      answer = model.allocate(call.request)
      if (answer else refused) != call.address { return (at, answer) }
    }
  }

  (played.size, none)
}

fn expect_model_outcomes(game: Game, console: Candidate, edit rng: Rng) {
  limits = Limits { header: 4, alignment: 4, split: 8 }
  arena = Arena { base: if rng.chance(0.7) { 64 } else { rng.below(9) }, size: 4 * rng.below(80) }
  played = play(game, console, arena, edit rng)
  replay = replay_in_batches(limits.bundles(), arena, played, 1 + rng.below(20))

  var outcomes: List<(Bundle, Int, Answer)> =
    replay.survivors().map(bundle => (bundle, played.size, none))
  for group in replay.dropouts {
    for (bundle, answer) in group.answers {
      outcomes.push((bundle, group.mismatch.matched, answer))
    }
  }

  var seen = Set<Candidate>()
  for (bundle, matched, answer) in outcomes {
    for candidate in members(bundle) {
      expect model_match(candidate, arena, played) == (matched, answer) and not seen.has(candidate)
      seen.add(candidate)
    }
  }

  expect seen.size == limits.candidate_count()
}

test "every candidate gets as far as it does alone on the model, for each kind of console and game" {
  set_time_limit(120s)
  (game, order, merge) = (each(Game.all), each(Search.all), each(Merge.all))
  var rng = random.new(Int(game) * 100 + Int(order) * 10 + Int(merge))
  console = Candidate { ..random_candidate(edit rng, 4, 4, 8), search: order, merge }
  expect_model_outcomes(game, console, edit rng)
}

test "every candidate gets as far as it does alone on the model, on generated logs" (
  seed: u32,
  game: Game,
) {
  var rng = random.new(seed)
  console = random_candidate(edit rng, 4, 4, 8)
  expect_model_outcomes(game, console, edit rng)
}

// A header of 4 leaves the heap four bytes longer than a header of 1 does.
test "candidates part ways when the size of the last hole changes a search's choice" {
  (order, header, size) = (each(Search.all), each(1, 4), each(36, 40, 44, 48))
  policies = Policies.all().with_search(order).with_merge(:both)
  shorter = Bundle {
    header: 1,
    alignment: 4,
    carve: :low,
    policies,
    lowest_split: 4,
    highest_split: 4,
  }

  bundles = [shorter, Bundle { ..shorter, header: 4 }]
  arena = Arena { base: 64, size }
  var played: List<Call> = [
    Call { request: 12, address: 68 },
    Call { request: 4, address: 84 },
    Call { request: freeing, address: 68 },
    Call { request: each(4, 8, 12), address: 0 },
  ]
  played[3].address = try model_match(Candidate { ..shorter.example(), header }, arena, played).1

  expected = bundles.filter(bundle => model_match(bundle.example(), arena, played).0 == played.size)
  expect Set.of(replay_in_batches(bundles, arena, played, 4).survivors()) == Set.of(expected)
}

test "a cohort divides over a leftover, and is reunited when that's merged" {
  policies = Policies.all().with_merge(:both)
  bundle = Bundle {
    header: 0,
    alignment: 4,
    carve: :low,
    policies,
    lowest_split: 4,
    highest_split: 16,
  }

  played = [Call { request: 56, address: 0 }, Call { request: freeing, address: 0 }]
  arena = Arena { base: 0, size: 64 }
  expect replay_in_batches([bundle], arena, played[..1], 1).waiting.size == 1
  expect replay_in_batches([bundle], arena, played, 1).waiting.is_empty()
}

test "dropping some candidates partway doesn't change what becomes of the others" (
  seed: u32,
  game: Game,
) {
  var rng = random.new(seed), rest = Calls.new()
  arena = Arena { base: 64, size: 200 }
  played = play(game, random_candidate(edit rng, 4, 4, 8), arena, edit rng)
  all = Limits { header: 4, alignment: 4, split: 8 }.bundles()
  kept = all.filter(_ => rng.chance(0.5))
  cut = rng.below(20)

  var replay = replay_in_batches(all, arena, played[..cut], 5)
  replay.keep_only(BundleSet.of(kept))
  rest.extend(1, played[cut..].map(call => call.request), played[cut..].map(call => call.address))
  replay.run(rest)
  expected = replay_in_batches(kept, arena, played, 5).survivors()
  expect Set.of(replay.survivors().flat_map(members)) == Set.of(expected.flat_map(members))
}

// An earlier file may end before this one's first line has been read.
test "candidates can be dropped before the first restart, in a heap that has been used" {
  arena = Arena { base: 64, size: 200 }
  all = Limits { header: 4, alignment: 4, split: 8 }.bundles()
  used = replay_in_batches(all, arena, [Call { request: 4, address: 68 }], 1).into_heap()

  var replay = Replay.new(all, used)
  replay.keep_only(BundleSet.of(all[..3]))
  replay.restart(arena)
  expect Set.of(replay.survivors()) == Set.of(all[..3])
}
