// These tests run the real main on a simulated machine.
import random
import server/scenarios { CommandResult, run_command, start_command }
import ./candidate { Arena }
import ./fixtures { outcome_of }
import ./model { random_candidate, random_log }
import ./search { Evidence }

const small_limits = "--max-header 8 --max-alignment 8 --max-split 16"

const title_log: [u8] = embed "../examples/title.log"
const experiment_log: [u8] = embed "../examples/experiment.log"
const readme: [u8] = embed "../README.md"

// With the title screen's log, this leaves only one candidate.
const level_log = """
  heap 0x80010000 0x4000
  alloc 8 -> 0x80010010
  alloc 9 -> 0x80010020
  alloc 56 -> 0x80010040
  alloc 1 -> 0x80010080
  alloc 40 -> 0x80010090
  alloc 1 -> 0x800100c0
  free 0x80010090
  free 0x80010040
  alloc 1 -> 0x80010090
  alloc 1 -> 0x800100a0
  free 0x80010010
  free 0x80010020
  alloc 104 -> 0x80010010
  alloc 1 -> 0x800100d0
  """

const unresized_log = """
  heap 0x1000 128
  alloc 20 -> 0x1004
  alloc 1 -> 0x101c
  alloc 9 -> 0x1024
  free 0x1004
  alloc 10 -> 0x1004
  free 0x1024
  free 0x101c
  alloc 20 -> 0x1014
  alloc 20 -> 0x102c
  free 0x1004
  alloc 20 -> 0x1044
  free 0x102c
  alloc 5 -> 0x1004
  free 0x1014
  alloc 4 -> 0x1014

  """

const headerless_log = """
  heap 0x0 128
  alloc 12 -> 0x0
  alloc 22 -> 0xc
  alloc 32 -> 0x24
  free 0x0
  alloc 22 -> 0x44
  alloc 14 -> 0x5c
  free 0x24
  free 0x44
  alloc 6 -> 0x0
  alloc 7 -> 0x6c
  alloc 13 -> 0x44
  free 0x6c
  alloc 1 -> 0x54
  alloc 43 -> refused
  free 0x0
  alloc 7 -> 0x6c

  """

fn with_files(files: [(Str, [u8])], scene: fn()) {
  scenarios.run(main, autostart: false, files: files, scene)
}

fn with_tool(scene: fn()) {
  files = [
    ("title.log", title_log),
    ("level.log", level_log.bytes),
    ("bad.log", "heap 0 64\nfree 8".bytes),
  ]
  with_files(files, scene)
}

fn expect_report(arguments: Str, log: Str, stdout: Str) {
  with_tool(() => {
    expect run_command(arguments, input: log) == CommandResult { stdout }
  })
}

// ---- Survivors ----

test "every survivor is listed, with an experiment to tell them apart" with scenarios {
  with_tool(() => {
    expect run_command("title.log") == CommandResult {
      stdout: """
        1,920 of 2,325,050 candidates reproduce the 7 calls logged.

        header  alignment  search             split   carve  merge
        5-12    16         first,best,newest  16-256  low    any

        To tell them apart, restart the console with `heap 0x80010000 16384` and log these calls.
        If a request is refused, skip its free. Here's what 4 of the survivors would give:

        step  call         A           B           C           D
        1     alloc 186    0x80010010  0x80010010  0x80010010  0x80010010
        2     alloc 15896  0x800100e0  0x800100e0  0x800100e0  0x800100d0
        3     alloc 1      0x80013f10  0x80013f10  0x80013f00  0x80013ef0
        4     alloc 9      0x80013f20  0x80013f20  0x80013f10  0x80013f00
        5     free step 1
        6     alloc 1      0x80010010  0x80013f40  0x80010010  0x80010010
        7     free step 6
        8     free step 2
        9     alloc 15947  refused     0x80010010  refused     0x80010020
        10    alloc 86     0x800100e0  0x80013e70  0x800100e0  0x80013e70
        11    alloc 53     0x80010140  0x80013f40  0x80010140  0x80013f10
        12    alloc 1      0x80010180  0x80013f80  0x80010180  0x80010010

           header  alignment  search  split  carve  merge
        A  9       16         newest  144    low    off
        B  9       16         best    112    low    both
        C  8       16         newest  48     low    off
        D  5       16         first   112    low    below

        """,
    }
  })
}

test "a second log narrows them down" with scenarios {
  with_tool(() => {
    expect run_command("title.log level.log") == CommandResult {
      stdout: """
        1 of 2,325,050 candidates reproduces the 21 calls logged.

        header  alignment  search  split  carve  merge
        8       16         best    32     low    both

        """,
    }
  })
}

test "with no resize in the logs, the report has no such rule" with scenarios {
  expect_report(small_limits, unresized_log, """
    1 of 18,900 candidates reproduces the 15 calls logged.

    header  alignment  search  split  carve  merge
    4       4          first   8      low    both

    """)
}

test "a log may be written in any mix of styles, and `--max-split` is rounded up" with scenarios {
  log = "\u{feff}# Power-on.\r\n\r\nheap\t0X2000  160\r\n  alloc 0x28 -> 8312 # the font\r\n"
    + "alloc 1 -> 0x2070\r\nfree 0X2078\r\nalloc 25 -> 0x0000000000002078\r\nfree 0x2078\r\n"
    + "free 0x2070\r\nalloc 6 -> 0x2070\r\nalloc 22 -> 0x2058"
  expect_report("--max-header 8 --max-alignment 8 --max-split 10", log, """
    1 of 12,600 candidates reproduces the 8 calls logged.

    header  alignment  search  split  carve  merge
    0       8          newest  16     high   below

    """)
}

test "finds a console that grows a block in place" with scenarios {
  log = """
    heap 0x8000 512
    alloc 24 -> 0x8010
    alloc 9 -> 0x8030
    alloc 40 -> 0x8050
    realloc 0x8050 100 -> 0x8050
    alloc 4 -> 0x80c0
    free 0x8030
    free 0x8010
    realloc 0x8050 3 -> 0x8050
    alloc 232 -> 0x80d0
    alloc 4 -> 0x8010
    alloc 8 -> 0x8020
    alloc 4 -> 0x8030
    free 0x8010
    realloc 0x8020 9 -> 0x8060
    alloc 7 -> 0x8010
    alloc 1 -> 0x8080
    """
  expect_report("", log, """
    1 of 9,300,200 candidates reproduces the 16 calls logged.

    header  alignment  search  split  carve  merge  resize
    8       16         first   32     low    both   grow

    """)
}

test "finds a console that always moves a block" with scenarios {
  log = """
    heap 0x1000 128
    alloc 20 -> 0x1004
    alloc 1 -> 0x101c
    realloc 0x1004 8 -> 0x1024
    alloc 55 -> 0x1030
    realloc 0x101c 4 -> 0x1004
    realloc 0x1030 7 -> 0x100c
    realloc 0x100c 9 -> 0x106c
    realloc 0x1024 18 -> 0x1030
    realloc 0x106c 33 -> refused
    alloc 11 -> 0x100c
    free 0x106c
    alloc 13 -> 0x1048
    """
  expect_report(small_limits, log, """
    1 of 75,600 candidates reproduces the 12 calls logged.

    header  alignment  search  split  carve  merge  resize
    4       4          best    8      low    off    move

    """)
}

test "finds a console that keeps a block that's large enough" with scenarios {
  log = """
    heap 0x2000 160
    alloc 40 -> 0x2078
    alloc 1 -> 0x2070
    realloc 0x2078 0 -> 0x2078
    realloc 0x2078 40 -> 0x2078
    free 0x2078
    alloc 25 -> 0x2078
    free 0x2078
    free 0x2070
    alloc 6 -> 0x2070
    realloc 0x2070 22 -> 0x2058
    """
  expect_report(small_limits, log, """
    1 of 75,600 candidates reproduces the 10 calls logged.

    header  alignment  search  split  carve  merge  resize
    0       8          newest  16     high   below  keep

    """)
}

test "finds a console that trims a block" with scenarios {
  log = """
    heap 0x3000 200
    alloc 60 -> 0x3008
    alloc 1 -> 0x3048
    realloc 0x3008 4 -> 0x3008
    alloc 21 -> 0x3050
    realloc 0x3050 5 -> 0x3050
    alloc 20 -> 0x3070
    alloc 13 -> 0x3088
    realloc 0x3088 46 -> 0x3010
    free 0x3048
    alloc 70 -> refused
    alloc 4 -> 0x3060
    alloc 2 -> 0x3088
    """
  expect_report("--max-header 8 --max-alignment 8 --max-split 24", log, """
    1 of 113,400 candidates reproduces the 12 calls logged.

    header  alignment  search  split  carve  merge     resize
    4       8          oldest  16     low    deferred  trim

    """)
}

test "finds a console that grows a block, though it carves from the high end" with scenarios {
  log = """
    heap 0x4000 128
    alloc 28 -> 0x4064
    alloc 5 -> 0x4058
    free 0x4064
    realloc 0x4058 16 -> 0x4058
    realloc 0x4058 7 -> 0x4058
    alloc 23 -> 0x4064
    free 0x4058
    alloc 2 -> 0x4050
    """
  expect_report(small_limits, log, """
    1 of 75,600 candidates reproduces the 8 calls logged.

    header  alignment  search  split  carve  merge  resize
    4       4          next    8      high   above  grow

    """)
}

test "the limits can be raised to find a match" with scenarios {
  log = "heap 0 1000\nalloc 1 -> 100\nalloc 1 -> 201"
  with_tool(() => {
    failed = run_command("", input: log)
    expect failed.exit_code == 1 and failed.stdout.ends_with(" more rows\n")

    found = run_command("--max-header 100 --max-alignment 2 --max-split 4", input: log)
    expect found.exit_code == 0
    expect found.stdout.starts_with("140 of 42,420 candidates")
  })
}

// ---- Experiments ----

test "README.md's example runs as it's shown, and ends with one survivor" with scenarios {
  with_files([("title.log", title_log), ("experiment.log", experiment_log)], () => {
    (first, second) = (run_command("title.log"), run_command("title.log experiment.log"))
    expect second.stdout.starts_with("1 of")
    for shown in [title_log, first.stdout.bytes, experiment_log, second.stdout.bytes] {
      expect readme.contains(concat(["```\n", shown, "```\n"]))
    }
  })
}

test "two survivors get an experiment, whose log settles it" with scenarios {
  log = level_log.trim_suffix("alloc 1 -> 0x800100d0")
  with_tool(() => {
    expect run_command("", input: log) == CommandResult {
      stdout: """
        2 of 2,325,050 candidates reproduce the 13 calls logged.

        header  alignment  search  split  carve  merge
        8       16         best    16-32  low    both

        To tell them apart, restart the console with `heap 0x80010000 16384` and log these calls.
        If a request is refused, skip its free. Here's what 2 of the survivors would give:

        step  call         A           B
        1     alloc 16344  0x80010010  0x80010010
        2     alloc 8      0x80013ff0  refused

           header  alignment  search  split  carve  merge
        A  8       16         best    16     low    both
        B  8       16         best    32     low    both

        """,
    }

    observed = "heap 0x80010000 16384\nalloc 16344 -> 0x80010010\nalloc 8 -> 0x80013ff0"
    settled = run_command("", input: log + observed).stdout
    expect settled.starts_with("1 of")
    expect settled.ends_with("8       16         best    16     low    both\n")
  })
}

test "survivors that differ only in their resizing are told apart by resizes" with scenarios {
  expect_report(
    small_limits,
    "{unresized_log}realloc 0x1004 999 -> refused",
    """
      4 of 75,600 candidates reproduce the 16 calls logged.

      header  alignment  search  split  carve  merge  resize
      4       4          first   8      low    both   any

      To tell them apart, restart the console with `heap 0x1000 128` and log these calls.
      `step N` means the block that step N's alloc gave, wherever it has moved since. If a realloc is
      refused, the block stays where it was. If an alloc is refused, skip its reallocs, which are shown
      as `skipped`, and its free. Here's what 4 of the survivors would give:

      step  call                   A        B        C       D
      1     alloc 9                0x1004   0x1004   0x1004  0x1004
      2     realloc step 1 to 1    0x1014   0x1004   0x1004  0x1004
      3     realloc step 1 to 116  refused  refused  0x100c  0x1004

         header  alignment  search  split  carve  merge  resize
      A  4       4          first   8      low    both   move
      B  4       4          first   8      low    both   keep
      C  4       4          first   8      low    both   trim
      D  4       4          first   8      low    both   grow

      """,
  )
}

test "an experiment is suggested when just a few of the survivors act differently" with scenarios {
  // A threshold of 63 leaves room for a second block of 1 byte, and the higher ones don't.
  log = "heap 0 64\nalloc 1 -> 0\nfree 0\nalloc 2 -> 0\nalloc 1 -> refused"
  with_tool(() => {
    result = run_command("--zero address", input: log)
    expect result.stdout.starts_with("27,174 of")
    expect result.stdout.contains("To tell them apart")
  })
}

test "it says so when no experiment is found" with scenarios {
  with_tool(() => {
    result = run_command("--zero address", input: "heap 0 1\nalloc 1 -> 0")
    expect result.exit_code == 0
    expect result.stdout.ends_with("1-256  any    any\n\n{report.no_experiment}")
  })
}

test "no experiment is found on a heap of one byte" with scenarios {
  expect_report(
    small_limits,
    "heap 0x1000 1\nalloc 1 -> 0x1000\nalloc 1 -> refused\n",
    """
      1,120 of 18,900 candidates reproduce the 2 calls logged.

      header  alignment  search  split  carve  merge
      0       1          any     1-16   any    any

      No experiment was found that tells them apart. They may act alike on a heap like those logged.

      """,
  )
}

// ---- The longest match ----

test "with no survivor, the longest match is shown" with scenarios {
  with_tool(() => {
    expect run_command("", input: "{level_log}\nalloc 1 -> refused\nalloc 1 -> 0")
      == CommandResult {
        exit_code: 1,
        stdout: """
          None of 2,325,050 candidates reproduces the 16 calls logged.
          The longest match is 14 calls, by 1 candidate. It ends at
          stdin:16: alloc 1 -> refused

          header  alignment  search  split  carve  merge  gives
          8       16         best    32     low    both   0x800100e0

          """,
      }
  })
}

test "a longest match's table is cut off after 20 rows" with scenarios {
  log = "heap 0x1000 128\nalloc 8 -> 0x900\nalloc 8 -> 0x910\n"
  with_tool(() => {
    expect run_command(small_limits, input: log) == CommandResult {
      exit_code: 1,
      stdout: """
        None of 18,900 candidates reproduces the 2 calls logged.
        The longest match is 0 calls, by 18,900 candidates. It ends at
        stdin:2: alloc 8 -> 0x900

        header  alignment  search  split  carve  merge  gives
        0       1          any     1-16   low    any    0x1000
        0       2          any     2-16   low    any    0x1000
        0       4          any     4-16   low    any    0x1000
        0       8          any     8-16   low    any    0x1000
        1       1          any     1-16   low    any    0x1001
        1-2     2          any     2-16   low    any    0x1002
        2       1          any     1-16   low    any    0x1002
        3       1          any     1-16   low    any    0x1003
        1-4     4          any     4-16   low    any    0x1004
        3-4     2          any     2-16   low    any    0x1004
        4       1          any     1-16   low    any    0x1004
        5       1          any     1-16   low    any    0x1005
        5-6     2          any     2-16   low    any    0x1006
        6       1          any     1-16   low    any    0x1006
        7       1          any     1-16   low    any    0x1007
        1-8     8          any     8-16   low    any    0x1008
        5-8     4          any     4-16   low    any    0x1008
        7-8     2          any     2-16   low    any    0x1008
        8       1          any     1-16   low    any    0x1008
        0-8     1          any     1-16   high   any    0x1078
        and 6 more rows

        """,
    }
  })
}

test "a longest match counts the earlier files' calls, whatever a later one rules out"
    with scenarios {
  longer = "{unresized_log}alloc 8 -> 0x101c\nalloc 8 -> 0x101c\n"
  other = "heap 0x1000 64\nalloc 8 -> 0x1000\n"
  with_files(
    [("a.log", unresized_log.bytes), ("b.log", longer.bytes), ("c.log", other.bytes)],
    () => {
      expect run_command("{small_limits} a.log b.log c.log") == CommandResult {
        exit_code: 1,
        stdout: """
          None of 18,900 candidates reproduces the 33 calls logged.
          The longest match is 31 calls, by 1 candidate. It ends at
          b.log:18: alloc 8 -> 0x101c

          header  alignment  search  split  carve  merge  gives
          4       4          first   8      low    both   0x1028

          """,
      }
    },
  )
}

test "a longest match may end at a resize" with scenarios {
  level = "heap 0x1000 128\nalloc 20 -> 0x1004\nalloc 1 -> 0x101c\nrealloc 0x1004 40 -> 0x1004\nfree 0x1004\n"
  with_files([("title.log", unresized_log.bytes), ("level.log", level.bytes)], () => {
    expect run_command("{small_limits} title.log level.log") == CommandResult {
      exit_code: 1,
      stdout: """
        None of 75,600 candidates reproduces the 19 calls logged.
        The longest match is 17 calls, by 4 candidates. It ends at
        level.log:4: realloc 0x1004 40 -> 0x1004

        header  alignment  search  split  carve  merge  resize  gives
        4       4          first   8      low    both   any     0x1024

        """,
    }
  })
}

test "the longest match counts in the order given, though a short log is named last"
    with scenarios {
  short = "heap 0 64\nalloc 8 -> 0\nalloc 900 -> 0\n"
  with_files([("game.log", headerless_log.bytes), ("short.log", short.bytes)], () => {
    expect run_command("{small_limits} --zero address game.log short.log") == CommandResult {
      exit_code: 1,
      stdout: """
        None of 18,900 candidates reproduces the 18 calls logged.
        The longest match is 17 calls, by 1 candidate. It ends at
        short.log:3: alloc 900 -> 0x0

        header  alignment  search  split  carve  merge  gives
        0       4          best    8      low    off    refused

        """,
    }
  })
}

test "a resize brings in the rule, even in a file after the longest match has ended"
    with scenarios {
  wrong = "{unresized_log}alloc 999 -> 0x1004"
  later = "heap 0 64\nalloc 1 -> 4\nrealloc 4 1 -> 4"
  with_files([("wrong.log", wrong.bytes), ("later.log", later.bytes)], () => {
    expect run_command("{small_limits} wrong.log later.log").stdout == """
      None of 75,600 candidates reproduces the 18 calls logged.
      The longest match is 15 calls, by 4 candidates. It ends at
      wrong.log:17: alloc 999 -> 0x1004

      header  alignment  search  split  carve  merge  resize  gives
      4       4          first   8      low    both   any     refused

      """
  })
}

// ---- Null pointers ----

test "a trace's null pointers are refusals, and frees that aren't counted" with scenarios {
  log = """
    heap 0x1000 128
    free 0
    alloc 20 -> 0x1004
    alloc 1 -> 0x101c
    alloc 9 -> 0x1024
    free 0x1004
    free 0x0
    free 0x00000000
    alloc 900 -> 0
    alloc 10 -> 0x1004
    free 0x1024
    free 0x101c
    alloc 20 -> 0x1014
    alloc 20 -> 0x102c
    free 0x1004
    alloc 20 -> 0x1044
    free 0x102c
    alloc 5 -> 0x1004
    free 0x1014
    alloc 4 -> 0x1014
    alloc 100 -> 0x00000000
    alloc 100 -> refused
    free 0
    """
  expect_report(small_limits, log, """
    1 of 18,900 candidates reproduces the 18 calls logged.

    header  alignment  search  split  carve  merge
    4       4          first   8      low    both

    """)
}

test "resizing a null pointer is a request" with scenarios {
  log = """
    heap 0x1000 128
    realloc 0 20 -> 0x1004
    alloc 1 -> 0x101c
    realloc 0x1004 8 -> 0x1024
    alloc 55 -> 0x1030
    realloc 0x101c 4 -> 0x1004
    realloc 0x1030 7 -> 0x100c
    realloc 0x100c 9 -> 0x106c
    realloc 0x1024 18 -> 0x1030
    realloc 0x106c 33 -> 0x00000000
    alloc 11 -> 0x100c
    free 0x106c
    realloc 0x0 13 -> 0x1048
    """
  expect_report(small_limits, log, """
    1 of 75,600 candidates reproduces the 12 calls logged.

    header  alignment  search  split  carve  merge  resize
    4       4          best    8      low    off    move

    """)
}

test "a resize that returns a null pointer leaves its block in use, even if it's for 0 bytes"
    with scenarios {
  log = """
    heap 0x1000 128
    alloc 20 -> 0x1004
    alloc 1 -> 0x101c
    realloc 0x1004 8 -> 0x1024
    alloc 55 -> 0x1030
    realloc 0x101c 4 -> 0x1004
    realloc 0x1030 7 -> 0x100c
    realloc 0x100c 9 -> 0x106c
    realloc 0x1024 18 -> 0x1030
    realloc 0x106c 33 -> refused
    alloc 11 -> 0x100c
    free 0x106c
    alloc 13 -> 0x1048
    heap 0x1000 24
    alloc 20 -> 0x1004
    realloc 0x1004 0 -> 0
    realloc 0 8 -> 0
    free 0x1004
    realloc 0 0 -> 0x1004
    """
  expect_report(small_limits, log, """
    1 of 75,600 candidates reproduces the 17 calls logged.

    header  alignment  search  split  carve  merge  resize
    4       4          best    8      low    off    move

    """)
}

test "a longest match shows a null pointer as `refused`, at its line in the file" with scenarios {
  with_tool(() => {
    expect run_command(small_limits, input: "{unresized_log}free 0\nalloc 8 -> 0x0\n")
      == CommandResult {
        exit_code: 1,
        stdout: """
          None of 18,900 candidates reproduces the 16 calls logged.
          The longest match is 15 calls, by 1 candidate. It ends at
          stdin:18: alloc 8 -> refused

          header  alignment  search  split  carve  merge  gives
          4       4          first   8      low    both   0x101c

          """,
      }
  })
}

test "resizing a null pointer brings in the rule, and is shown as a request" with scenarios {
  level = "heap 0x1000 128\nrealloc 0x0 20 -> 0x1004\nfree 0\nrealloc 0 1 -> 0x1020\n"
  with_files([("title.log", unresized_log.bytes), ("level.log", level.bytes)], () => {
    expect run_command("{small_limits} title.log level.log") == CommandResult {
      exit_code: 1,
      stdout: """
        None of 75,600 candidates reproduces the 17 calls logged.
        The longest match is 16 calls, by 4 candidates. It ends at
        level.log:4: alloc 1 -> 0x1020

        header  alignment  search  split  carve  merge  resize  gives
        4       4          first   8      low    both   any     0x101c

        """,
    }
  })
}

test "null pointers don't excuse a bad line" with scenarios {
  (log, message) = each(
    ("# Power-on.\nfree 0\nheap 0x1000 128\n", "2: a log has to begin with `heap BASE SIZE`"),
    (
      "heap 0x1000 128\nalloc 20 -> 0x1004\nfree 0\nfree 0x1004\nfree 0\nfree 0x1004\n",
      "6: this address isn't allocated, so it can't be freed",
    ),
    (
      "heap 0x1000 128\nfree 0\nalloc 900 -> NULL\n",
      "3: expected a number below 2^62, in decimal or with 0x in hexadecimal",
    ),
  )

  with_tool(() => {
    expect run_command("", input: log)
      == CommandResult { exit_code: 2, stderr: "guess-allocator: stdin:{message}\n" }
  })
}

// ---- Heaps that begin at 0 ----

test "a 0 in a heap that begins at 0 is a bad line, until `--zero` says what it is" with scenarios {
  log = "heap 0 64\nalloc 12 -> 4\nalloc 12 -> 20\nalloc 28 -> 36\nfree 4\nalloc 16 -> 0\n"
  with_tool(() => {
    expect run_command("", input: log) == CommandResult {
      exit_code: 2,
      stderr: "guess-allocator: stdin:6: this heap begins at 0, so say what 0 means, with `--zero null` or `--zero address`\n",
    }

    expect run_command("--zero null", input: log).stdout.starts_with("1,960 of")
    expect run_command("--zero address", input: log).exit_code == 1
  })
}

test "with `--zero null`, 0 is a null pointer even in a heap that begins there" with scenarios {
  log = """
    heap 0x0 128
    free 0x0
    realloc 0x0 13 -> 0x4
    free 0x4
    alloc 7 -> 0x4
    free 0x4
    alloc 19 -> 0x18
    alloc 50 -> 0x30
    realloc 0x18 16 -> 0x68
    alloc 43 -> 0x0
    free 0x30
    alloc 13 -> 0x18
    realloc 0x68 5 -> 0x4
    realloc 0x18 42 -> 0x30
    free 0x30
    free 0x4
    alloc 16 -> 0x68
    realloc 0x68 8 -> 0x4
    heap 0x0 64
    alloc 12 -> 0x4
    alloc 12 -> 0x14
    alloc 28 -> 0x24
    free 0x4
    alloc 16 -> 0x0
    realloc 0x24 16 -> 0x0
    free 0x24
    free 0x0
    """
  expect_report("{small_limits} --zero null", log, """
    1 of 75,600 candidates reproduces the 23 calls logged.

    header  alignment  search  split  carve  merge  resize
    4       4          best    8      low    off    move

    """)
}

test "with `--zero address`, 0 is an address just in a heap that begins there" with scenarios {
  log = "{headerless_log}heap 0x1000 64\nfree 0x0\nalloc 900 -> 0x0\nalloc 8 -> 0x1000\n"
  expect_report("{small_limits} --zero address", log, """
    1 of 18,900 candidates reproduces the 18 calls logged.

    header  alignment  search  split  carve  merge
    0       4          best    8      low    off

    """)
}

test "with `--zero address`, 0 can't be freed or resized unless it's in use" with scenarios {
  (call, verb) = each(("free 0x0", "freed"), ("realloc 0 8 -> 8", "resized"))
  with_tool(() => {
    expect run_command("--zero address", input: "heap 0 64\nalloc 8 -> 0\nfree 0\n{call}\n")
      == CommandResult {
        exit_code: 2,
        stderr: "guess-allocator: stdin:4: this address isn't allocated, so it can't be {verb}\n",
      }
  })
}

test "a heap at either end of the addresses needs no option, if no call has a 0" with scenarios {
  log = """
    heap 0x0 128
    alloc 5 -> 0x4
    alloc 13 -> 0x10
    alloc 7 -> 0x24
    free 0x4
    alloc 25 -> 0x30
    free 0x30
    alloc 31 -> 0x30
    alloc 0 -> 0x4
    free 0x10
    alloc 36 -> 0x54
    free 0x24
    alloc 37 -> refused
    alloc 17 -> 0x10
    free 0x30
    alloc 0 -> 0x28
    free 0x28
    heap 0x3fffffffffffff00 256
    alloc 20 -> 0x3fffffffffffff04
    """
  expect_report(small_limits, log, """
    1 of 18,900 candidates reproduces the 17 calls logged.

    header  alignment  search  split  carve  merge
    4       4          first   8      low    both

    """)
}

test "in any heap, a trace gets its retyped log's report, or is asked what 0 means" with scenarios {
  var rng = random.new(each(0..12))
  arena = Arena { base: each(0, 8), size: 64 }
  console = random_candidate(edit rng, 3, 4, 8)
  log = random_log(edit rng, console, arena, 200, resize_chance: 0.2) + "alloc 99 -> refused\n"

  // A console that gives the address 0 has no trace that could be retyped.
  if log.contains("-> 0\n") { return }
  trace = log.replace("refused", "0")
  line = 1 + (try log.lines().find_where(call => call.ends_with("refused")))
  with_tool(() => {
    retyped = run_command(small_limits, input: log)
    expect retyped.exit_code == 0

    unexplained = run_command(small_limits, input: trace)
    if arena.base == 0 {
      expect unexplained.exit_code == 2 and unexplained.stderr.contains("stdin:{line}: this heap")
    } else {
      expect unexplained == retyped
      expect run_command("{small_limits} --zero address", input: trace) == retyped
    }

    expect run_command("{small_limits} --zero null", input: trace) == retyped
  })
}

// ---- Bad input, and lost output ----

test "bad input is reported, and nothing is searched" with scenarios {
  (arguments, message) = each(
    ("title.log bad.log", "bad.log:2: this address isn't allocated, so it can't be freed"),
    ("level.log bad.log missing", "\"missing\": no such file or folder"),
    ("", "stdin:1: a log has to begin with `heap BASE SIZE`"),
    ("missing", "\"missing\": no such file or folder"),
    ("--zero maybe", "--zero has to be one of null, address (see --help)"),
    ("--max-alignment 3", "--max-alignment: must be a power of two, up to 4096 (see --help)"),
  )

  with_tool(() => {
    expect run_command(arguments)
      == CommandResult { exit_code: 2, stderr: "guess-allocator: {message}\n" }
  })
}

test "a mistyped name is reported ahead of a bad line in an earlier file" with scenarios {
  with_tool(() => {
    expect run_command("bad.log levle.log") == CommandResult {
      exit_code: 2,
      stderr: "guess-allocator: \"levle.log\": no such file or folder\n",
    }
  })
}

test "the earliest file's bad line is reported, though a short file is named after it"
    with scenarios {
  long = "{unresized_log}malloc 8 -> 0x101c\n"
  with_files([("long.log", long.bytes), ("short.log", "free 0x1004\n".bytes)], () => {
    result = run_command("long.log short.log")
    expect (result.exit_code, result.stdout) == (2, "")
    expect result.stderr.starts_with("guess-allocator: long.log:17: expected `heap BASE SIZE`")
  })
}

test "a CR inside a comment makes a bad line" with scenarios {
  log = "heap 0x1000 128\nalloc 20 -> 0x1004 # the font\ralloc 1 -> 0x101c\n"
  with_tool(() => {
    expect run_command("", input: log) == CommandResult {
      exit_code: 2,
      stderr: "guess-allocator: stdin:2: a line has to end with LF or CR LF, and not with CR alone\n",
    }
  })
}

test "a block can't be resized at an address that it has moved from" with scenarios {
  log =
    "heap 0x1000 128\nalloc 20 -> 0x1004\nrealloc 0x1004 40 -> 0x101c\nrealloc 0x1004 8 -> 0x1004\n"
  with_tool(() => {
    expect run_command("", input: log) == CommandResult {
      exit_code: 2,
      stderr: "guess-allocator: stdin:4: this address isn't allocated, so it can't be resized\n",
    }
  })
}

test "a heap may reach 2^62, and no further" with scenarios {
  call = "alloc 20 -> 0x3fffffffffffff04\n"
  with_tool(() => {
    expect run_command("", input: "heap 0x3fffffffffffff00 256\n{call}").exit_code == 0
    expect run_command("", input: "heap 0x3fffffffffffff00 257\n{call}") == CommandResult {
      exit_code: 2,
      stderr: "guess-allocator: stdin:1: a heap's base and size can't add up to more than 2^62\n",
    }
  })
}

test "a damaged log is rejected or searched, with no panic" (position: u16, new_byte: u8?) {
  var contents = copy level_log.bytes
  var evidence = Evidence.new(Limits { header: 8, alignment: 16, split: 32 })
  index = Int(position) % contents.size
  if new_byte is some(byte) { contents[index] = byte } else { contents.truncate(index) }
  outcome = outcome_of("damaged", contents, evidence.survivors) catch _ { return }
  evidence.add(outcome)
  expect not evidence.findings().finalists.is_empty()
}

test "a reader that goes away ends the tool with 141" with scenarios {
  with_tool(() => {
    process = start_command("title.log")
    process.close_output()
    expect process.wait_for_exit(1m) == 141
  })
}
