import random { Rng }
import ./calls { freeing, refused }
import ./candidate { Arena, Resize }
import ./fixtures { bundle_of }
import ./games { Call, Sample, answered_by, batch_of, expect_model_outcomes, replay_in_batches }
import ./model { Model, random_candidate }
import ./search { Limits }

// Returns a few candidates that differ from a console in only some of their rules.
fn relatives(console: Candidate, edit rng: Rng) -> List<Candidate> {
  varies = List.filled_by(5, _ => rng.chance(0.3))
  var found = Set<Candidate>()
  for _ in 0..rng.between(2, 4) {
    var rules = random_candidate(edit rng, 4, 4, 24)
    if not varies[0] {
      (rules.header, rules.alignment) = (console.header, console.alignment)
    }

    if not varies[1] { rules.search = console.search }
    if not varies[2] { rules.merge = console.merge }
    if not varies[3] or rng.chance(0.8) { rules.carve = console.carve }
    rules.resize = if varies[4] { Resize.all[rng.below(4)] } else { console.resize }
    rules.split = rules.split.round_up(rules.alignment)
    found.add(rules)
  }

  found.keys()
}

// The game goes on with just the calls on which the candidates agree, so their heaps drift apart
// unseen. Returns how many of those an outline followed, and how many it doubted.
fn expect_sound_outlines(edit rng: Rng) -> (Int, Int) {
  console = Candidate { ..random_candidate(edit rng, 4, 4, 24), resize: Resize.all[rng.below(4)] }
  (candidates, arena) =
    (relatives(console, edit rng), Arena { base: 64, size: rng.below(32 << rng.below(5)) })
  var models = candidates.map(rules => Model.new(rules, arena)), live = List<Int>()
  var exact = replay_in_batches(candidates.map(bundle_of), arena, [], 1)
  var drawn: (Outline, Heap)? = none, followed = 0, doubted = 0
  (max_request, max_live) = (8 << rng.below(3), rng.between(3, 16))
  for _ in 0..150 {
    if drawn is none {
      var scratch = copy exact
      drawn = scratch.draw_outline().map(outline => (outline, scratch.into_heap()))
    }

    request = rng.below(max_request).round_up(if rng.chance(0.5) { 4 } else { 1 })
    asked = if rng.below(max_live) < live.size {
      Call { request: freeing, address: live[rng.below(live.size)] }
    } else {
      Call { resized: if rng.chance(0.4) { rng.choice(live) } else { none }, request, address: 0 }
    }

    var after = copy models, answered = List<Call>()
    for edit model in after { answered.push_unique(answered_by(edit model, asked)) }
    [call] = answered else {
      for disputed in answered {
        var tried = copy (drawn else break)
        expect not tried.0.follow(batch_of([disputed]), edit tried.1)
      }

      continue
    }

    models = after
    exact.run(batch_of([call]), :more_calls)
    if call.request == freeing {
      live.retain(block => block != call.address)
    } else if call.address != refused {
      live.retain(block => block != call.resized)
      live.push(call.address)
    }

    edit current = drawn else continue
    if call.request != freeing {
      forged = Call {
        ..call,
        address: if rng.chance(0.2) { refused } else { 64 + rng.below(arena.size + 1) },
      }

      var tried = copy current
      expect forged == call or not tried.0.follow(batch_of([forged]), edit tried.1)
    }

    if current.0.follow(batch_of([call]), edit current.1) {
      followed += 1
    } else {
      (drawn, doubted) = (none, doubted + 1)
    }
  }

  (followed, doubted)
}

test "an outline follows a call only if every candidate gives the logged answer on the model" {
  set_time_limit(120s)
  var rng = random.new(each(0..200)), followed = 0, doubted = 0
  for _ in 0..100 {
    counts = expect_sound_outlines(edit rng)
    (followed, doubted) = (followed + counts.0, doubted + counts.1)
  }

  expect followed > 3 * doubted
}

test "cohorts that waited for an outline get as far as they do on the model" {
  set_time_limit(120s)
  (order, resize, late_calls) = (each(Search.all), each(Resize.keep, :trim), each(0, 1, 20))
  var rng = random.new(Int(order) * 10 + Int(resize))
  console = Candidate {
    header: 4,
    alignment: 4,
    search: order,
    split: 24,
    carve: :low,
    merge: :off,
    resize,
  }

  arena = Arena { base: 64, size: 30_000 }
  var model = Model.new(console, arena), played = List<Call>()

  // No leftover is large enough to use, until the late calls.
  for _ in 0..100 {
    played.push(answered_by(edit model, Call { request: 64, address: 0 }))
    block = played[played.size - 1].address
    played.push(answered_by(edit model, Call {
      resized: block,
      request: rng.below(65),
      address: 0,
    }))
  }

  bundles = Limits { header: 4, alignment: 4, split: 64 }.bundles()
  expect replay_in_batches(bundles, arena, played, 10).backlog.size > 5

  for _ in 0..late_calls {
    played.push(answered_by(edit model, Call { request: rng.below(40), address: 0 }))
  }

  expect_model_outcomes(bundles, arena, played, Sample { per_bundle: 1 }, edit rng)
}
