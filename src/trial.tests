import ./fixtures { outcome_of }
import ./search { Evidence, Limits }

const limits = Limits { header: 0, alignment: 1, split: 64 }

// Each threshold has a heap of its own, until the last call takes the first spare bytes that fit.
fn shrinking_log(last_call: Str) -> Text {
  var log = "heap 100 100000\n"
  for round in 1..=400 {
    log.add(
      "alloc 100 -> {100 * round}\nrealloc {100 * round} {100 - round % 64} -> {100 * round}\n"
    )
  }

  "{log}{last_call}\n"
}

fn evidence_of(outcome: Outcome) -> Evidence {
  var evidence = Evidence.new(limits)
  evidence.add(outcome)
  evidence
}

test "a trial that falls behind finds what it would from one batch, whenever it catches up" {
  (last_call, is_prompt) = (each("", "alloc 60 -> 6040", "alloc 1 -> 1"), each(false, true))
  log = shrinking_log("") + shrinking_log("alloc 50 -> 5050") + shrinking_log(last_call)
  var by_lines = Trial.new("a.log", limits.bundles()), was_behind = false
  for line in log.lines() {
    by_lines.add_lines("{line}\n")
    was_behind = was_behind or by_lines.replay.is_behind()
    if is_prompt { _ = by_lines.catch_up() }
  }

  found = evidence_of(by_lines.finish().0)
  expected = evidence_of(outcome_of("a.log", log, limits.bundles()))
  expect was_behind and found.findings() == expected.findings()
  expect found.longest_match?.mismatch == expected.longest_match?.mismatch
  expect found.call_count == log.lines().count(line => line.contains("alloc"))
}
