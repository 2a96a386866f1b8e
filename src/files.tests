import random
import system { FakeDisk, FakeStdin }
import ./candidate { Arena, Candidate }
import ./fixtures { outcome_of }
import ./model { random_candidate, random_log }
import ./search { Evidence }

const limits = Limits { header: 3, alignment: 4, split: 8 }

with Fs, Disk, FileInfo, FileControl = FakeDisk.new()

fn expect_same(summary: Summary, expected: Evidence, arenas: Set<Arena>) {
  evidence = summary.evidence
  expect evidence.findings() == expected.findings() and evidence.call_count == expected.call_count

  // The findings have the rest of the longest match, which may be bundled differently.
  expect evidence.longest_match.map(longest => (longest.file_name, longest.mismatch))
    == expected.longest_match.map(longest => (longest.file_name, longest.mismatch))
  expect summary.arenas == arenas.keys()
}

test "cores that take the files in any order find what one core would" {
  var rng = random.new(each(1, 2)), inputs = List<Input>(), expected = Evidence.new(limits)
  var arenas = Set<Arena>()
  console = random_candidate(edit rng, 3, 4, 8)
  last_line = each("", "alloc 1 -> 999")
  for number, calls in each([4, 4, 4, 4, 4], [40, 1, 15, 0, 4]) {
    (name, arena) = ("{number}.log", Arena { base: 8, size: 60 + number })
    text = random_log(edit rng, console, arena, calls) + (if number >= 2 { last_line } else { "" })
    Fs.files[name] = copy text.bytes
    inputs.push(Input { name, path: "./{name}" })
    expected.add(outcome_of(name, text, expected.survivors))
    arenas.add(arena)
  }

  simulate(
    only: [],
    () => expect_same(examine(inputs, limits, none, max_cores: 3), expected, arenas),
  )
}

test "the first missing file is reported before any file is opened" (is_missing: [Bool; 4]) {
  first = is_missing.find(true) else return
  var inputs = List<Input>()
  for number, is_absent in is_missing {
    name = "{number}.log"
    if not is_absent { Fs.files[name] = copy "heap 8 64".bytes }
    inputs.push(Input { name, path: "./{name}" })
  }

  expect examine(inputs, limits, none, max_cores: 2) fails BadInput {
    message: "\"./{first}.log\": no such file or folder",
  }

  expect Disk.open.calls.is_empty()
}

// A file from another console usually leaves no survivor, and then the order matters.
test "files of any lengths show what they would if they were read in the order given" (seed: u32) {
  var rng = random.new(seed), inputs = List<Input>(), expected = Evidence.new(limits)
  var first_bad: Text? = none, arenas = Set<Arena>()
  console = random_candidate(edit rng, 3, 4, 8)
  for number in 0..rng.between(2, 6) {
    name = "{number}.log"
    rules = if rng.chance(0.8) {
      console
    } else {
      Candidate { ..random_candidate(edit rng, 3, 4, 8), header: console.header }
    }

    arena = Arena { base: 8, size: rng.between(60, 63) }
    text = random_log(edit rng, rules, arena, rng.below(2 << rng.below(6)), resize_chance: 0.1)
      + (if rng.chance(0.1) { "free 1" } else { "" })
    Fs.files[name] = copy text.bytes
    inputs.push(Input { name, path: "./{name}" })

    outcome = outcome_of(name, text, expected.survivors) catch bad {
      first_bad = first_bad else "{name}:{bad.line_number}: {bad.problem.message}"
      continue
    }

    expected.add(outcome)
    arenas.add(arena)
  }

  core_count = rng.between(1, 3)
  if first_bad is some(message) {
    expect examine(inputs, limits, none, core_count) fails BadInput { message }
  } else {
    expect_same(examine(inputs, limits, none, core_count), expected, arenas)
  }
}

test "a second reading tries just the other candidates, unless the file has changed" {
  input = Input { name: "a.log", path: "./a.log" }
  Fs.files["a.log"] = copy "heap 8 64\n".bytes
  (first_stat, all) = (input.regular_stat(), limits.bundles())
  earlier = outcome_of(input.name, "heap 8 64\n", all[..1])

  has_changed = each(false, true)
  if has_changed { Fs.files["a.log"] = copy "heap 8 128\n".bytes }
  with Files = Agenda<Job>.new([10], 1, limits), SpareHeaps = HeapPool {} {
    var job = open(0, input, first_stat, :second(earlier), none)
    expect (job.reading is :first) == has_changed
    _ = read_lines(edit job.reader, edit job.trial)
    expect Set.of(job.trial.finish().0.survivors) == Set.of(all[Int(not has_changed)..])
  }
}
