import random
import system { FakeDisk, FakeStdin }
import ./candidate { Arena }
import ./model { random_candidate, random_log }

const limits = Limits { header: 3, alignment: 4, split: 8 }

with Fs, Disk, FileInfo, FileControl = FakeDisk.new()

test "cores that take the files in any order find what one core would" {
  var rng = random.new(each(1, 2)), inputs = List<Input>(), expected = Evidence.new(limits)
  console = random_candidate(edit rng, 3, 4, 8)
  last_line = each("", "alloc 1 -> 999")
  for number in 0..5 {
    name = "{number}.log"
    text = random_log(edit rng, console, Arena { base: 8, size: 60 + number }, 4)
      + (if number >= 2 { last_line } else { "" })
    Fs.files[name] = copy text.bytes
    inputs.push(Input { name, path: "./{name}" })

    var trial = Trial.new(name, expected.survivors)
    trial.add_lines(text)
    expected.add(trial.finish().0)
  }

  simulate(only: [], () => {
    evidence = examine(inputs, limits, max_cores: 3)
    expect evidence.findings() == expected.findings()

    // The findings have the rest of the longest match, which may be bundled differently.
    expect evidence.longest_match.map(longest => (longest.file_name, longest.mismatch))
      == expected.longest_match.map(longest => (longest.file_name, longest.mismatch))
    expect evidence.arenas.keys() == expected.arenas.keys()
  })
}

test "the first missing file is reported before any file is opened" (is_missing: [Bool; 4]) {
  first = is_missing.find(true) else return
  var inputs = List<Input>()
  for number, is_absent in is_missing {
    name = "{number}.log"
    if not is_absent { Fs.files[name] = copy "heap 8 64".bytes }
    inputs.push(Input { name, path: "./{name}" })
  }

  expect examine(inputs, limits, max_cores: 2) fails BadInput {
    message: "\"./{first}.log\": no such file or folder",
  }

  expect Disk.open.calls.is_empty()
}
