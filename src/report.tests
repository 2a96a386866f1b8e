import ./candidate { Arena, Candidate }
import ./script { Script }

test "an experiment shows its calls, and what up to four survivors would give" {
  plain = Candidate {
    header: 0,
    alignment: 1,
    search: :last,
    split: 1,
    carve: :low,
    merge: :off,
    resize: :move,
  }

  script = Script { arena: Arena { base: 16, size: 8 }, steps: [:allocate(6), :free(0)] }
  forecasts = [0, 1, 2, 3, 4].map(header => Forecast {
    candidate: Candidate { ..plain, header },
    answers: [if header <= 2 { 16 + header } else { none }, none],
  })

  expect experiment(Experiment { script, forecasts }, has_resizes: false) == """
    To tell them apart, restart the console with `heap 0x10 8` and log these calls.
    If a request is refused, skip its free. Here's what 4 of the survivors would give:

    step  call         A     B     C     D
    1     alloc 6      0x10  0x11  0x12  refused
    2     free step 1

       header  alignment  search  split  carve  merge
    A  0       1          last    1      low    off
    B  1       1          last    1      low    off
    C  2       1          last    1      low    off
    D  3       1          last    1      low    off

    """
}
