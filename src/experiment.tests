import ./candidate { End, Merge, Resize, Search }
import ./fixtures { family_of, outcome_of }
import ./model { Model, random_candidate, random_log }
import ./script { Step }
import ./search { Evidence, Limits }

const plain = Candidate {
  header: 8,
  alignment: 8,
  search: :first,
  split: 32,
  carve: :low,
  merge: :both,
  resize: :move,
}

const arena = Arena { base: 0x8000, size: 4096 }

// Runs a script on the model, as a user would on the console. Returns the answers and the log.
fn perform(script: Script, rules: Candidate) -> (List<Answer>, Text) {
  var model = Model.new(rules, script.arena), answers = List<Answer>()
  var log = "heap {script.arena.base} {script.arena.size}\n", addresses = Map<Int, Int>()
  for at, step in script.steps {
    match step {
      :allocate(request) => {
        answer = model.allocate(request)
        log.add("alloc {request} -> {answer.map(address => "{address}") else "refused"}\n")
        answers.push(answer)
        if answer is some(address) { addresses[at] = address }
      }
      :resize(earlier, request) => {
        var answer: Answer = none
        if edit addresses.get(earlier) is some(address) {
          answer = model.resize(address, request)
          log.add(
            "realloc {address} {request} -> {answer.map(moved => "{moved}") else "refused"}\n"
          )
          address = answer else address
        }

        answers.push(answer)
      }
      :free(earlier) => {
        if addresses.swap_remove(earlier) is some(address) {
          model.free(address)
          log.add("free {address}\n")
        }

        answers.push(none)
      }
    }
  }

  (answers, log)
}

fn expect_told_apart(a: Candidate, b: Candidate, may_resize: Bool = false) {
  experiment = suggest([family_of(a), family_of(b)], [arena], may_resize)
    else panic("{a} and {b} weren't told apart")
  expect experiment.script.steps.size <= 8
  expect perform(experiment.script, a).0 != perform(experiment.script, b).0
}

test "any two searches are told apart" {
  for at, a in Search.all {
    for b in Search.all[..at] {
      expect_told_apart(Candidate { ..plain, search: a }, Candidate { ..plain, search: b })
    }
  }
}

test "any two ways of merging are told apart" {
  for at, a in Merge.all {
    for b in Merge.all[..at] {
      expect_told_apart(Candidate { ..plain, merge: a }, Candidate { ..plain, merge: b })
    }
  }
}

test "any two ways of resizing are told apart, whatever the other rules are" {
  set_time_limit(120s)
  var rng = random.new(each(0..8))
  rules = random_candidate(edit rng, 64, 64, 256)
  for at, a in Resize.all {
    for b in Resize.all[..at] {
      expect_told_apart(
        Candidate { ..rules, resize: a },
        Candidate { ..rules, resize: b },
        may_resize: true,
      )
    }
  }
}

test "no resize is suggested for a console that may have no such call" {
  expect suggest(
    Resize.all.map(resize => family_of(Candidate { ..plain, resize })),
    [arena],
    may_resize: false,
  ) is none
}

test "the smallest change to any other rule is told apart" {
  expect_told_apart(plain, Candidate { ..plain, header: 7 })
  expect_told_apart(plain, Candidate { ..plain, alignment: 4 })
  expect_told_apart(plain, Candidate { ..plain, split: 40 })
  expect_told_apart(plain, Candidate { ..plain, carve: :high })

  // These differ only in a sliver that's too small to use until it's merged.
  expect_told_apart(Candidate { ..plain, split: 8 }, Candidate { ..plain, split: 16 })
}

test "nothing is suggested for one survivor, or for several that always act alike" {
  expect suggest([family_of(plain)], [arena], may_resize: false) is none

  // This heap has room for just one block.
  expect suggest(
    [Family { lowest: plain, highest_split: 256 }],
    [Arena { base: 0, size: 16 }],
    may_resize: false,
  ) is none
}

test "one survivor that differs is found among millions that act alike" {
  // A threshold of the heap's whole size never splits it, so no other rule shows.
  var rng = random.new(each(0..4)), survivors = List<Family>()
  for alignment in [1, 2, 4, 8] {
    for order in Search.all {
      for carve in End.all {
        for merge in Merge.all {
          lowest = Candidate {
            header: 0,
            alignment,
            search: order,
            split: arena.size,
            carve,
            merge,
            resize: :move,
          }

          survivors.push(Family { lowest, highest_split: 65536 })
        }
      }
    }
  }

  expect suggest(survivors, [arena], may_resize: false) is none

  at = rng.below(survivors.size)
  usual = survivors[at].lowest
  odd = each(
    Candidate { ..usual, split: usual.split - usual.alignment },
    Candidate { ..usual, header: 1 },
  )
  if odd.header == 0 { survivors[at].lowest = odd } else { survivors.push(family_of(odd)) }
  experiment = try suggest(survivors, [arena], may_resize: false)
  expect experiment.forecasts.any(forecast => forecast.candidate == odd)
}

test "the highest threshold is found when it's the only one that acts differently" {
  // The heap has room for two of the smallest blocks, and a smaller leftover is never seen.
  lowest = Candidate { ..plain, header: each(100, 500, 1000), alignment: 1, split: 1 }
  smallest_block = lowest.block_size(1)
  small = Arena { ..arena, size: 2 * smallest_block }
  expect suggest([Family { lowest, highest_split: smallest_block }], [small], may_resize: false)
    is none
  expect suggest([Family { lowest, highest_split: smallest_block + 1 }], [small], may_resize: false)
    is not none
}

test "a heap on which they differ is found among those on which they don't" {
  survivors = [family_of(plain), family_of(Candidate { ..plain, merge: :off })]
  experiment = try suggest(
    survivors,
    [Arena { base: 0, size: 0 }, arena, Arena { base: 0, size: 16 }],
    may_resize: false,
  )
  expect experiment.script.arena == arena
}

fn add_file(edit evidence: Evidence, name: Str, text: Str) {
  evidence.add(outcome_of(name, text, evidence.survivors))
}

// This is the whole job: run each experiment on a secret console, add its log, and search again.
test "following the experiments leaves only the console's own rules" {
  set_time_limit(120s)
  (seed, has_resizes) = (each(0..8), each(false, true))
  var rng = random.new(seed)
  var evidence = Evidence.new(Limits { header: 16, alignment: 16, split: 64 })
  resize: Resize = if has_resizes { Resize.all[seed % 4] } else { :move }
  console = Candidate { ..random_candidate(edit rng, 16, 16, 64), resize }

  // A resize that's too large for the heap says nothing about the rule.
  boot: List<Step> = if has_resizes { [:allocate(1), :resize(0, 2 * arena.size)] } else { [] }
  add_file(edit evidence, "boot", perform(Script { arena, steps: boot }, console).1)
  var survivors = List<Family>(), count = Int.max_value()
  loop {
    findings = evidence.findings()
    survivors = findings.finalists.map(finalist => finalist.family)
    expect findings.matched == evidence.call_count and is_survivor(console, survivors)
    expect member_count(survivors) < count
    count = member_count(survivors)

    experiment = suggest(survivors, [arena], evidence.has_resizes) else break
    for forecast in experiment.forecasts {
      expect perform(experiment.script, forecast.candidate).0 == forecast.answers
    }

    add_file(edit evidence, "experiment", perform(experiment.script, console).1)
  }

  expect count == 1

  game = random_log(edit rng, console, arena, 2000, if has_resizes { 0.2 } else { 0.0 })
  add_file(edit evidence, "game", game)
  findings = evidence.findings()
  expect findings.finalists.map(finalist => finalist.family) == survivors
}
