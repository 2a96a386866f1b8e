import ./fixtures { outcome_of }

const limits = Limits { header: 3, alignment: 1, split: 1 }

// Returns a log that only a header of this size fits.
fn log_with_header(header: Int) -> Text { "heap 8 64\nalloc 1 -> {8 + header}\n" }

fn Tally.read(edit self, file: Size, log: Str) {
  reading = @begin_reading(file)
  outcome = outcome_of("{file}.log", log, reading.candidates_to_try(@shortlist()))
  @end_reading(file, reading.whole_outcome(outcome))
}

test "a file that a later one narrowed is read again, just if none survives" {
  header = each(1, 2)
  var tally = Tally.new(2, limits)
  tally.read(1, log_with_header(1))
  tally.read(0, log_with_header(header))
  if header == 1 {
    expect tally.due.is_empty() and tally.may_have_survivors()
    return
  }

  expect tally.due == [0] and tally.next_second_reading() == 0
  tally.read(0, log_with_header(header))
  longest = try tally.summary().evidence.longest_match
  expect tally.due.is_empty() and (longest.file_name, longest.matched) == ("1.log", 1)
}

test "each arena is listed once, in the order given, whichever file ends first" {
  logs = [
    "heap 0 64\nalloc 1 -> 2",
    "\nheap 0 32\nheap 0 64\n{each("", "alloc 1 -> 99")}",
    "heap 0 8",
  ]
  var tally = Tally.new(logs.size, limits)
  for file in each([0, 1, 2], [2, 1, 0], [1, 2, 0]) { tally.read(file, logs[file]) }
  while tally.next_second_reading() is some(file) { tally.read(file, logs[file]) }
  expect tally.summary().arenas == [64, 32, 8].map(size => Arena { base: 0, size })
}

test "only a second reading stops early, and not before its first heap" {
  second = Reading.second(outcome_of("a.log", log_with_header(1), []))
  var trial = Trial.new("a.log", [])
  trial.add_lines("# Power-on.\n")
  expect not second.may_stop_early(trial)

  trial.add_lines("heap 8 64\n")
  expect second.may_stop_early(trial) and not Reading.first.may_stop_early(trial)
}
