// These tests run the real main on a simulated machine.
import server/scenarios { CommandResult, run_command, start_command }
import ./search { Evidence }
import ./trial { Trial }

const title_log: [u8] = embed "../examples/title.log"

// With the title screen's log, this leaves only one candidate.
const level_log = """
  heap 0x80010000 0x4000
  alloc 8 -> 0x80010010
  alloc 9 -> 0x80010020
  alloc 56 -> 0x80010040
  alloc 1 -> 0x80010080
  alloc 40 -> 0x80010090
  alloc 1 -> 0x800100c0
  free 0x80010090
  free 0x80010040
  alloc 1 -> 0x80010090
  alloc 1 -> 0x800100a0
  free 0x80010010
  free 0x80010020
  alloc 104 -> 0x80010010
  alloc 1 -> 0x800100d0
  """

fn with_tool(scene: fn()) {
  files = [
    ("title.log", title_log),
    ("level.log", level_log.bytes),
    ("bad.log", "heap 0 64\nfree 8".bytes),
  ]
  scenarios.run(main, autostart: false, files: files, scene)
}

test "every survivor is listed" with scenarios {
  with_tool(() => {
    result = run_command("title.log")
    expect result.exit_code == 0
    expect result.stdout.starts_with("""
      1,920 of 2,325,050 candidates reproduce the 7 calls logged.

      header  alignment  search             split   carve  merge
      5-12    16         first,best,newest  16-256  low    any

      """)
  })
}

test "a second log narrows them down" with scenarios {
  with_tool(() => {
    expect run_command("title.log level.log") == CommandResult {
      stdout: """
        1 of 2,325,050 candidates reproduces the 21 calls logged.

        header  alignment  search  split  carve  merge
        8       16         best    32     low    both

        """,
    }
  })
}

test "two survivors get an experiment, whose log settles it" with scenarios {
  log = level_log.trim_suffix("alloc 1 -> 0x800100d0")
  with_tool(() => {
    expect run_command("", input: log) == CommandResult {
      stdout: """
        2 of 2,325,050 candidates reproduce the 13 calls logged.

        header  alignment  search  split  carve  merge
        8       16         best    16-32  low    both

        To tell them apart, restart the console with `heap 0x80010000 16384` and log these calls.
        If a request is refused, skip its free. Here's what 2 of the survivors would give:

        step  call         A           B
        1     alloc 16344  0x80010010  0x80010010
        2     alloc 8      0x80013ff0  refused

           header  alignment  search  split  carve  merge
        A  8       16         best    16     low    both
        B  8       16         best    32     low    both

        """,
    }

    observed = "heap 0x80010000 16384\nalloc 16344 -> 0x80010010\nalloc 8 -> 0x80013ff0"
    settled = run_command("", input: log + observed).stdout
    expect settled.starts_with("1 of")
    expect settled.ends_with("8       16         best    16     low    both\n")
  })
}

test "it says so when no experiment is found" with scenarios {
  with_tool(() => {
    result = run_command("", input: "heap 0 1\nalloc 1 -> 0")
    expect result.exit_code == 0
    expect result.stdout.ends_with("1-256  any    any\n\n{report.no_experiment}")
  })
}

test "an experiment is suggested when just a few of the survivors act differently" with scenarios {
  // A threshold of 63 leaves room for a second block of 1 byte, and the higher ones don't.
  log = "heap 0 64\nalloc 1 -> 0\nfree 0\nalloc 2 -> 0\nalloc 1 -> refused"
  with_tool(() => {
    result = run_command("", input: log)
    expect result.stdout.starts_with("27,174 of")
    expect result.stdout.contains("To tell them apart")
  })
}

test "with no survivor, the longest match is shown" with scenarios {
  with_tool(() => {
    expect run_command("", input: "{level_log}\nalloc 1 -> refused\nalloc 1 -> 0")
      == CommandResult {
        exit_code: 1,
        stdout: """
          None of 2,325,050 candidates reproduces the 16 calls logged.
          The longest match is 14 calls, by 1 candidate. It ends at
          stdin:16: alloc 1 -> refused

          header  alignment  search  split  carve  merge  gives
          8       16         best    32     low    both   0x800100e0

          """,
      }
  })
}

test "the limits can be raised to find a match" with scenarios {
  log = "heap 0 1000\nalloc 1 -> 100\nalloc 1 -> 201"
  with_tool(() => {
    failed = run_command("", input: log)
    expect failed.exit_code == 1 and failed.stdout.ends_with(" more rows\n")

    found = run_command("--max-header 100 --max-alignment 2 --max-split 4", input: log)
    expect found.exit_code == 0
    expect found.stdout.starts_with("140 of 42,420 candidates")
  })
}

test "bad input is reported, and nothing is searched" with scenarios {
  (arguments, message) = each(
    ("title.log bad.log", "bad.log:2: this address isn't allocated, so it can't be freed"),
    ("level.log bad.log missing", "bad.log:2: this address isn't allocated, so it can't be freed"),
    ("", "stdin:1: a log has to begin with `heap BASE SIZE`"),
    ("missing", "\"missing\": no such file or folder"),
    ("--max-alignment 3", "--max-alignment: must be a power of two, up to 4096 (see --help)"),
  )

  with_tool(() => {
    expect run_command(arguments)
      == CommandResult { exit_code: 2, stderr: "guess-allocator: {message}\n" }
  })
}

test "a damaged log is rejected or searched, with no panic" (position: u16, new_byte: u8?) {
  var contents = copy level_log.bytes
  var evidence = Evidence.new(Limits { header: 8, alignment: 16, split: 32 })
  index = Int(position) % contents.size
  if new_byte is some(byte) { contents[index] = byte } else { contents.truncate(index) }
  var trial = Trial.new("damaged", evidence.survivors)
  trial.add_lines(contents) catch _ { return }
  evidence.add(trial.finish().0) catch _ { return }
  expect not evidence.findings().finalists.is_empty()
}

test "a reader that goes away ends the tool with 141" with scenarios {
  with_tool(() => {
    process = start_command("title.log")
    process.close_output()
    expect process.wait_for_exit(1m) == 141
  })
}
