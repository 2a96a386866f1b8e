import random
import ./candidate { Arena }
import ./fixtures { outcome_of }
import ./model { Model, random_candidate, random_log }
import ./parser { Event }
import ./plain_logs { Log }

const small = Limits { header: 3, alignment: 4, split: 7 }

// Each file is tried on every candidate, as it is when the earlier ones haven't finished.
fn search(files: [Str]) -> Evidence {
  var evidence = Evidence.new(small)
  for at, text in files {
    evidence.add(outcome_of("{at}.log", text, small.bundles(), :address))
  }

  evidence
}

// Lists the candidates of `small`, without the search's help.
fn small_candidates() -> List<Candidate> {
  sizes = [
    (1, 1),
    (1, 2),
    (1, 3),
    (1, 4),
    (1, 5),
    (1, 6),
    (1, 7),
    (2, 2),
    (2, 4),
    (2, 6),
    (2, 8),
    (4, 4),
    (4, 8),
  ]
  var all = List<Candidate>()
  for header in 0..=3 {
    for (alignment, split) in sizes {
      for order in Search.all {
        for merge in Merge.all {
          for carve in End.all {
            all.push(Candidate {
              header,
              alignment,
              search: order,
              split,
              carve,
              merge,
              resize: :move,
            })
          }
        }
      }
    }
  }

  all
}

// Returns how many events the model reproduces, and what it gives for the next.
fn model_match(events: [Event], rules: Candidate) -> (Int, Answer) {
  var model = Model.new(rules, Arena { base: 0, size: 0 })
  for index, event in events {
    match event {
      :start(arena) => model = Model.new(rules, arena)
      :free(address) => model.free(address)
      :allocate(request, logged) => {
        answer = model.allocate(request)
        if answer != logged { return (index, answer) }
      }
      :resize(address, request, logged) => {
        answer = model.resize(address, request)
        if answer != logged { return (index, answer) }
      }
    }
  }

  (events.size, none)
}

fn listed(findings: Findings) -> List<(Candidate, Answer)> {
  findings.finalists.flat_map(finalist => {
    List.filled_by(finalist.family.size(), i => (finalist.family.member(i), finalist.answer))
  })
}

test "a log with no calls rules out nothing" {
  found = listed(search(["heap 0 64"]).findings()).map(pair => pair.0)
  expect Set.of(found) == Set.of(small_candidates())
  expect found.size == small_candidates().size
    and found.size == small.candidate_count(has_resizes: false)
}

// If the second run comes from another console, there's usually no survivor.
test "finds exactly the candidates that get furthest when each is replayed on the model" {
  seed = each(0..12)
  var rng = random.new(seed)
  calls = each(3, 12, 40)
  (is_one_console, resize_chance) = (each(true, false), each(0.0, 0.4))
  truth = Candidate { ..random_candidate(edit rng, 3, 4, 7), resize: Resize.all[seed % 4] }
  other = if is_one_console {
    truth
  } else {
    Candidate { ..random_candidate(edit rng, 3, 4, 7), header: truth.header, carve: truth.carve }
  }

  first_run = random_log(edit rng, truth, Arena { base: rng.below(9), size: rng.below(120) }, calls)
  second_arena = Arena { base: rng.below(9), size: rng.below(120) }
  second_run = random_log(edit rng, other, second_arena, calls, resize_chance)
  events = Log.read(first_run + second_run, :address).events

  has_resizes = second_run.contains("realloc")
  candidates = Resize.all[..if has_resizes { 4 } else { 1 }].flat_map(
    resize => small_candidates().map(candidate => Candidate { ..candidate, resize })
  )
  expect candidates.size == small.candidate_count(has_resizes)

  outcomes = candidates.map(candidate => (candidate, model_match(events, candidate)))
  longest = try outcomes.map(((_, (matched, _))) => matched).max()
  expected = outcomes.filter_map(((candidate, (matched, answer))) => {
    if matched == longest { (candidate, answer) } else { none }
  })

  findings = search([first_run + second_run]).findings()
  expect search([first_run, second_run]).findings() == findings
  expect findings.matched == events[..longest].count(event => event is not :start(_))
  expect Set.of(listed(findings)) == Set.of(expected) and listed(findings).size == expected.size
  if is_one_console {
    shown = if has_resizes { truth } else { Candidate { ..truth, resize: :move } }
    expect longest == events.size and expected.has((shown, none))
  }
}

test "an address that's given twice, or is outside the heap, ends every match" {
  log = "heap 16 64\nalloc 4 -> 16\nalloc 4 -> {each(16, 1, 80)}\nfree 16"
  expect search([log]).findings().matched == 1
}

test "a resize counts as one call, and is where a match ends if it gives an address in use" {
  log = "heap 16 64\nalloc 4 -> 16\nrealloc 16 4 -> 20\nalloc 4 -> 16\nrealloc 16 9 -> 20\nfree 20"
  evidence = search([log])
  expect evidence.call_count == 5
  expect (try evidence.longest_match).mismatch
    == Mismatch { matched: 3, line_number: 5, resized: 16, request: 9, logged: 20 }
}

test "several files follow one another" {
  evidence =
    search(["heap 0 64\nalloc 1 -> 2", "\nheap 0 32\nheap 0 64\nalloc 1 -> 99", "heap 0 8"])
  longest = try evidence.longest_match
  expect (longest.file_name, longest.mismatch.line_number, longest.matched) == ("1.log", 4, 1)
}

test "a console that gives the address 0 survives its own log" {
  seed = each(0..40)
  var rng = random.new(seed)
  console = Candidate {
    ..random_candidate(edit rng, 3, 4, 7),
    header: 0,
    resize: Resize.all[seed % 4],
  }

  log = random_log(edit rng, console, Arena { base: 0, size: 64 }, 300, resize_chance: 0.3)
  expect log.contains("-> 0\n")

  evidence = search([log])
  expect evidence.call_count == 300 and evidence.longest_match is none
  expect listed(evidence.findings()).has((console, none))
}

// Returns the log as a trace might print it, line for line.
fn as_trace(log: Str, edit rng: random.Rng) -> Text {
  nulls = ["0", "0x0", "0x00000000"]
  var trace = ""
  for line in log.lines() {
    null = nulls[rng.below(nulls.size)]
    var traced = if line.is_empty() { "free {null}" } else { line.replace("refused", null) }
    if traced.starts_with("alloc") and rng.chance(0.05) {
      traced = traced.replace("alloc", "realloc {null}")
    }

    trace.add("{traced}\n")
  }

  trace
}

// The second run is a different console's or the same one's, so there may or may not be survivors.
test "a trace finds what it would if its null pointers were retyped" {
  var rng = random.new(each(0..30)), log = ""
  truth = Candidate { ..random_candidate(edit rng, 3, 4, 7), resize: Resize.all[rng.below(4)] }
  resize_chance = each(0.0, 0.3)
  for console in [truth, Candidate { ..truth, merge: each(truth.merge, :off) }] {
    arena = Arena { base: 1 + rng.below(9), size: rng.below(60) }
    for line in random_log(edit rng, console, arena, 30, resize_chance).lines() {
      log.add("{line}\n{"\n".repeat(rng.below(3))}")
    }
  }

  traced_log = as_trace(log, edit rng)
  (traced, retyped) = (search([traced_log]), search([log]))
  expect traced.has_resizes == traced_log.contains("realloc")
  expect (traced.call_count, traced.survivors) == (retyped.call_count, retyped.survivors)
  expect traced.longest_match == retyped.longest_match
}
