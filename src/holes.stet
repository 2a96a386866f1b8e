// The free blocks of a heap, in the order that a search tries them.
//
// A heap that doesn't merge can have a hundred thousand holes, most of them too small for anything.
// So they're kept in short sorted runs, and a search passes over a whole run by its largest size.
import ./candidate { Span }

const max_run_size = 128

// A hole's place in the order. No two holes have the same one.
pub type Rank = u64

data Entry { rank: Rank, start: u32, size: u32 }

// `entries` is never empty. The other fields repeat facts about it, to save a cache miss.
data Run { entries: List<Entry>, last_rank: Rank, largest: u32 }

pub type Holes { runs: List<Run> }

pub fn Holes.new() -> Holes { Holes { runs: [] } }

fn Run.of(take entries: List<Entry>) -> Run {
  var run = Run { entries, last_rank: 0, largest: 0 }
  run.summarize()
  run
}

fn Run.summarize(edit self) {
  var largest = u32(0)
  for entry in @entries { largest = max(largest, entry.size) }
  @largest = largest
  @last_rank = @entries[@entries.size - 1].rank
}

fn Run.position_of(self, rank: Rank) -> Int { @entries.partition_point(entry => entry.rank < rank) }

// Returns the first run that reaches this rank, or the number of runs if none does.
fn Holes.run_of(self, rank: Rank) -> Int { @runs.partition_point(run => run.last_rank < rank) }

pub fn Holes.add(edit self, rank: Rank, hole: Span) {
  entry = Entry { rank, start: u32(hole.start), size: u32(hole.size) }
  if @runs.is_empty() {
    @runs.push(Run.of([entry]))
    return
  }

  at = min(@run_of(rank), @runs.size - 1)
  edit run = @runs[at]
  run.entries.insert(run.position_of(rank), entry)
  run.last_rank = max(run.last_rank, rank)
  run.largest = max(run.largest, entry.size)
  if run.entries.size > max_run_size {
    upper_half = run.entries.split_off(max_run_size / 2)
    run.summarize()
    @runs.insert(at + 1, Run.of(upper_half))
  }
}

pub fn Holes.remove(edit self, rank: Rank) {
  at = @run_of(rank)
  edit run = @runs[at]
  removed = run.entries.remove(run.position_of(rank))
  if removed.rank != rank { panic("only a hole that was added is removed") }
  if run.entries.is_empty() {
    _ = @runs.remove(at)
  } else if removed.size == run.largest or rank == run.last_rank {
    run.summarize()
  }
}

// Returns the first hole that has at least this size, of those ranked at `from` or later.
pub fn Holes.first_fit(self, size: Int, from: Rank) -> Span? {
  for run in @runs[@run_of(from)..] {
    if run.largest < size { continue }
    for entry in run.entries[run.position_of(from)..] {
      if entry.size >= size { return Span { start: entry.start, size: entry.size } }
    }
  }

  none
}
