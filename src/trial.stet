// Tries some candidates on one file as it's read, a batch of calls at a time.
import ./bundle { Bundle, BundleSet, copies }
import ./calls { Calls }
import ./candidate { Arena, Candidate }
import ./heap { Heap }
import ./parser { BadLine, Parser, Zero }
import ./replay { Dropouts, Replay, Sequel, copies_dropped }

// Each candidate that was tried and kept is among either the survivors or the dropouts.
pub data Outcome {
  file_name: Text,
  arenas: List<Arena>,
  call_count: Size,
  has_resizes: Bool,
  survivors: List<Bundle>,
  dropouts: List<Dropouts>,
}

pub fn Outcome.tried(self) -> BundleSet {
  claim every candidate: Candidate {
    result.copies(candidate) == copies(@survivors, candidate) + copies_dropped(@dropouts, candidate)
  }

  var bundles = copy @survivors
  for at, group in @dropouts {
    invariant every candidate: Candidate {
      copies(bundles, candidate)
        == copies(@survivors, candidate) + copies_dropped(@dropouts[..at], candidate)
    }

    bundles.append(group.answers.map(given => given.0))
  }

  BundleSet.of(bundles)
}

// Adds what became of other candidates in the same file.
pub fn Outcome.joined_with(self, other: Outcome) -> Outcome {
  Outcome { ..self, survivors: @survivors + other.survivors, dropouts: @dropouts + other.dropouts }
}

pub type Trial {
  pub readonly file_name: Text,
  replay: Replay,
  parser: Parser,
  batch: Calls = Calls.new(),
  arenas: Set<Arena> = Set(),
}

// The heap is only scratch space. One that has been used before already has its memory.
pub fn Trial.new(
  file_name: Str,
  take candidates: List<Bundle>,
  zero: Zero? = none,
  take heap: Heap = Heap.new(),
) -> Trial {
  claim every candidate: Candidate {
    result.replay.copies(candidate) == copies(old candidates, candidate)
  }

  Trial { file_name, replay: Replay.new(candidates, heap), parser: Parser.new(zero) }
}

pub fn Trial.keep_only(edit self, candidates: [Bundle]) {
  claim every candidate: Candidate {
    @replay.copies_surviving(candidate)
      == copies(candidates, candidate) * (old @replay).copies_surviving(candidate)
  }

  @replay.keep_only(BundleSet.of(candidates))
}

pub fn Trial.has_begun(self) -> Bool { @parser.has_read_heap() }

pub fn Trial.has_survivors(self) -> Bool { @replay.has_survivors() }

// The text has to end at the end of a line or of the file.
pub fn Trial.add_lines(edit self, text: [u8]) fails BadLine {
  claim every candidate: Candidate { @replay.copies(candidate) == (old @replay).copies(candidate) }

  // A batch waits for more text, since the last one needs far less memory.
  if not text.is_empty() and @batch.size() >= @replay.min_batch_size {
    run_batch(edit @replay, edit @batch, :more_calls)
  }

  @parser.parse(text, edit @batch, (edit earlier, arena) => {
    invariant every candidate: Candidate {
      @replay.copies(candidate) == (old @replay).copies(candidate)
    }

    run_batch(edit @replay, edit earlier, :restart(arena))
    @arenas.add(arena)
  })
}

// No lines may be added after this.
pub fn Trial.end_input(edit self) {
  claim every candidate: Candidate { @replay.copies(candidate) == (old @replay).copies(candidate) }

  run_batch(edit @replay, edit @batch, :end_of_file)
}

// Returns false if there was nothing to do.
pub fn Trial.catch_up(edit self) -> Bool {
  claim every candidate: Candidate { @replay.copies(candidate) == (old @replay).copies(candidate) }

  @replay.catch_up()
}

pub fn Trial.finish(take self) -> (Outcome, Heap) fails BadLine {
  claim if succeeds {
    every candidate: Candidate {
      copies(result.0.survivors, candidate) + copies_dropped(result.0.dropouts, candidate)
        == (old @replay).copies(candidate)
    }
  }

  @parser.finish()
  @end_input()
  while @catch_up() {}

  outcome = Outcome {
    file_name: @file_name,
    arenas: @arenas.keys(),
    call_count: @replay.call_count(),
    has_resizes: @parser.has_resizes,
    survivors: @replay.survivors(),
    dropouts: @replay.dropouts,
  }

  (outcome, (take @replay).into_heap())
}

fn run_batch(edit replay: Replay, edit batch: Calls, sequel: Sequel) {
  replay.run(batch, sequel)
  batch.clear()
}
