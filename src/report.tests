import ./candidate { Arena, Candidate }
import ./script { Script, Step }

const plain = Candidate {
  header: 0,
  alignment: 1,
  search: :last,
  split: 1,
  carve: :low,
  merge: :off,
  resize: :move,
}

test "an experiment shows its calls, and what up to four survivors would give" {
  script = Script { arena: Arena { base: 16, size: 8 }, steps: [:allocate(6), :free(0)] }
  forecasts = [0, 1, 2, 3, 4].map(header => Forecast {
    candidate: Candidate { ..plain, header },
    answers: [if header <= 2 { 16 + header } else { none }, none],
  })

  expect experiment(Experiment { script, forecasts }, has_resizes: false) == """
    To tell them apart, restart the console with `heap 0x10 8` and log these calls.
    If a request is refused, skip its free. Here's what 4 of the survivors would give:

    step  call         A     B     C     D
    1     alloc 6      0x10  0x11  0x12  refused
    2     free step 1

       header  alignment  search  split  carve  merge
    A  0       1          last    1      low    off
    B  1       1          last    1      low    off
    C  2       1          last    1      low    off
    D  3       1          last    1      low    off

    """
}

test "an experiment explains its resizes, and shows which are skipped" {
  steps: List<Step> = [:allocate(6), :resize(0, 7), :resize(0, 2), :free(0)]
  forecasts = [
    Forecast { candidate: plain, answers: [16, none, 22, none] },
    Forecast { candidate: Candidate { ..plain, resize: :grow }, answers: [16, 16, 16, none] },
    Forecast { candidate: Candidate { ..plain, header: 3 }, answers: [none, none, none, none] },
  ]

  script = Script { arena: Arena { base: 16, size: 8 }, steps }
  expect experiment(Experiment { script, forecasts }, has_resizes: true) == """
    To tell them apart, restart the console with `heap 0x10 8` and log these calls.
    `step N` means the block that step N's alloc gave, wherever it has moved since. If a realloc is
    refused, the block stays where it was. If an alloc is refused, skip its reallocs, which are shown
    as `skipped`, and its free. Here's what 3 of the survivors would give:

    step  call                 A        B     C
    1     alloc 6              0x10     0x10  refused
    2     realloc step 1 to 7  refused  0x10  skipped
    3     realloc step 1 to 2  0x16     0x10  skipped
    4     free step 1

       header  alignment  search  split  carve  merge  resize
    A  0       1          last    1      low    off    move
    B  0       1          last    1      low    off    grow
    C  3       1          last    1      low    off    move

    """
}
