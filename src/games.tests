// Plays games on the model, replays their calls, and compares the two.
import random { Rng }
import ./bundle { Bundle }
import ./calls { Calls, freeing, refused }
import ./candidate { Answer, Arena, Candidate, Merge, Resize, Search }
import ./model { Model }
import ./policies { Resizes }
import ./replay { Replay }

pub type Game = any_size | round_sizes | round_sizes_in_a_stack

pub data Call { resized: Int? = none, request: Int, address: Int }

// Requests are a few units long, and a round size is a multiple of the unit. If any `requests` are
// listed, the game makes only those.
pub data Scale {
  unit: Int = 4,
  calls: Int = 80,
  max_live: Int = 10,
  requests: List<Int> = [],
  resize_chance: F64 = 0.0,
}

// The heap is small, so that the game often reaches its end.
pub fn play(
  game: Game,
  rules: Candidate,
  arena: Arena,
  edit rng: Rng,
  scale: Scale = Scale {},
) -> List<Call> {
  var model = Model.new(rules, arena), live = List<Int>(), played = List<Call>()
  for _ in 0..scale.calls {
    if rng.below(scale.max_live) < live.size {
      address = live.remove(
        if game is :round_sizes_in_a_stack { live.size - 1 } else { rng.below(live.size) }
      )
      model.free(address)
      played.push(Call { request: freeing, address })
      continue
    }

    request = rng.choice(scale.requests)
      else rng.below(scale.unit * (if rng.chance(0.8) { 4 } else { 15 }))
        .round_up(if game is :any_size { 1 } else { scale.unit })
    if scale.resize_chance > 0.0 and not live.is_empty() and rng.chance(scale.resize_chance) {
      at = if game is :round_sizes_in_a_stack { live.size - 1 } else { rng.below(live.size) }
      moved = model.resize(live[at], request)
      played.push(Call { resized: live[at], request, address: moved else refused })
      live[at] = moved else live[at]
      continue
    }

    answer = model.allocate(request)
    if answer is some(address) { live.push(address) }
    played.push(Call { request, address: answer else refused })
  }

  played
}

pub fn replay_in_batches(
  take bundles: List<Bundle>,
  arena: Arena,
  played: [Call],
  batch_size: Int,
) -> Replay {
  var replay = Replay.new(bundles)
  replay.run(Calls.new(), :restart(arena))
  for chunk in played.chunks(batch_size) {
    replay.run(batch_of(chunk), :more_calls)
    while replay.catch_up() {}
  }

  replay
}

pub fn batch_of(played: [Call]) -> Calls {
  var batch = Calls.new()
  for call in played {
    if call.resized is some(block) {
      answer: Answer = if call.address == refused { none } else { call.address }
      batch.add_resize(1, block, call.request, answer)
    } else {
      batch.extend(1, [call.request], [call.address])
    }
  }

  batch
}

// Where nothing is resized, the ways of resizing have to stay together, and one stands for all.
pub fn members(bundle: Bundle, has_resizes: Bool) -> List<Candidate> {
  expect has_resizes or bundle.resizes == Resizes.all()
  var found = List<Candidate>()
  for resize in Resize.all {
    if not bundle.resizes.has(resize) or not (has_resizes or resize is :move) { continue }
    for order in Search.all {
      for merge in Merge.all.filter(choice => bundle.policies.has(order, choice)) {
        for split in bundle.lowest_split..=bundle.highest_split by bundle.alignment {
          found.push(Candidate { ..bundle.example(), search: order, merge, split, resize })
        }
      }
    }
  }

  found
}

pub fn member_count(bundle: Bundle) -> Int {
  Search.all.sum(order => Merge.all.count(merge => bundle.policies.has(order, merge)))
    * Resize.all.count(resize => bundle.resizes.has(resize))
    * ((bundle.highest_split - bundle.lowest_split) / bundle.alignment + 1)
}

// Returns the call with this model's answer.
pub fn answered_by(edit model: Model, call: Call) -> Call {
  if call.request == freeing {
    model.free(call.address)
    return call
  }

  given = if call.resized is some(block) {
    model.resize(block, call.request)
  } else {
    model.allocate(call.request)
  }

  Call { ..call, address: given else refused }
}

// Returns how many calls the model reproduces, and what it gives for the next.
pub fn model_match(rules: Candidate, arena: Arena, played: [Call]) -> (Int, Answer) {
  var model = Model.new(rules, arena)
  for at, call in played {
    given = answered_by(edit model, call).address
    if given != call.address {
      return (at, if given == refused { none } else { given })
    }
  }

  (played.size, none)
}

// Returns how many calls each bundle reproduces, and what it gives for the next.
pub fn outcomes_of(replay: Replay) -> List<(Bundle, Int, Answer)> {
  var outcomes: List<(Bundle, Int, Answer)> =
    replay.survivors().map(bundle => (bundle, replay.call_count(), none))
  for group in replay.dropouts {
    for (bundle, answer) in group.answers {
      outcomes.push((bundle, group.mismatch.matched, answer))
    }
  }

  outcomes
}

// How many of a bundle's candidates are compared with the model. Most bundles miss the first call.
pub data Sample { per_bundle: Int = Int.max_value(), if_first_call_missed: Int = 1 }

pub const every_candidate = Sample { if_first_call_missed: Int.max_value() }

// Replays a game, and expects that no candidate is lost or doubled, and that each gets as far as it
// does alone on the model. Returns the survivors.
pub fn expect_model_outcomes(
  bundles: [Bundle],
  arena: Arena,
  played: [Call],
  sample: Sample,
  edit rng: Rng,
  max_batch_size: Int? = none,
) -> ignorable List<Bundle> {
  replay = replay_in_batches(bundles, arena, played, 1 + rng.below(max_batch_size else played.size))
  has_resizes = played.any(call => call.resized is not none)
  var seen = Set<Candidate>(), count = 0
  for (bundle, matched, answer) in outcomes_of(replay) {
    count += member_count(bundle)
    wanted = if matched == 0 { sample.if_first_call_missed } else { sample.per_bundle }

    // It would take long to list millions of candidates, just to draw one from each bundle.
    pool = if wanted == 1 { with_one_split(bundle, edit rng) } else { bundle }
    var untried = members(pool, has_resizes)
    for _ in 0..min(untried.size, wanted) {
      candidate = untried.swap_remove(rng.below(untried.size))
      expect model_match(candidate, arena, played) == (matched, answer) and not seen.has(candidate)
      seen.add(candidate)
    }
  }

  expect count == bundles.sum(member_count)
  replay.survivors()
}

fn with_one_split(bundle: Bundle, edit rng: Rng) -> Bundle {
  split = rng.between(bundle.lowest_split, bundle.highest_split).round_up(bundle.alignment)
  Bundle { ..bundle, lowest_split: split, highest_split: split }
}
