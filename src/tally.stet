// Says which files have to be read, and adds up their outcomes, which may come in any order.
//
// The survivors don't depend on the order, so each file that ends narrows all the others. The
// longest match does. So once it's plain that none will survive, a file has to be tried on all that
// survive the ones before it. If a later file had it skip some of those, it's due a second reading,
// which tries just them.
import ./bundle { Bundle }
import ./candidate { Arena }
import ./search { Evidence, Limits }
import ./trial { Outcome, Trial }

pub type Reading = first | second(earlier: Outcome)

// The arenas are in the order that the files were given, since the experiment depends on that.
pub data Summary { evidence: Evidence, arenas: List<Arena> }

pub type Tally {
  pub readonly due: List<Size>,  // The files that wait for a reading to begin, in order.
  outcomes: List<Outcome?>,      // By file.
  pooled: Evidence,              // Of the files as they ended, until none survived.
  ordered: Evidence,             // Of the first few files, from then on.
  ordered_count: Size = 0,
  ready: Set<Int> = Set(),  // These wait for an earlier file, to be added to `ordered`.
}

// What a file showed before it changed no longer counts.
pub fn Reading.start_over_if<E>(edit self, has_changed: fn() -> Bool fails E) {
  if self is :second(_) and has_changed() { self = :first }
}

pub fn Reading.candidates_to_try(self, shortlist: [Bundle]) -> List<Bundle> {
  match self {
    :first => shortlist
    :second(earlier) => skipped_by(earlier, shortlist)
  }
}

// A first reading goes on to the end, to count the calls and find any bad line. A second one only
// has to pass the first `heap` line, since a log without one is bad.
pub fn Reading.may_stop_early(self, trial: Trial) -> Bool {
  self is :second(_) and trial.has_begun() and not trial.has_survivors()
}

// Returns all that the file has shown, given what this reading did.
pub fn Reading.whole_outcome(self, take latest: Outcome) -> Outcome {
  match self {
    :first => latest
    :second(earlier) => earlier.joined_with(latest)
  }
}

fn skipped_by(outcome: Outcome, candidates: [Bundle]) -> List<Bundle> {
  tried = outcome.tried()
  candidates.flat_map(bundle => tried.missing_from(bundle))
}

pub fn Tally.new(file_count: Size, limits: Limits) -> Tally {
  evidence = Evidence.new(limits)
  Tally {
    due: List.filled_by(file_count, file => Size(file)),
    outcomes: List.filled(file_count, none),
    pooled: evidence,
    ordered: evidence,
  }
}

pub fn Tally.may_have_survivors(self) -> Bool { not @pooled.survivors.is_empty() }

// A file that's being read needn't try any other candidate.
pub fn Tally.shortlist(self) -> [Bundle] {
  if @may_have_survivors() { @pooled.survivors } else { @ordered.survivors }
}

pub fn Tally.has_been_read(self, file: Size) -> Bool { @outcomes[file] is not none }

// The files after this one can't be narrowed until it's done, so they may be keeping every core
// from it.
pub fn Tally.next_second_reading(self) -> Size? { @due.first_where(file => @has_been_read(file)) }

pub fn Tally.begin_reading(edit self, file: Size) -> Reading {
  @due.retain(other => other != file)
  if @outcomes[file] is some(earlier) { :second(earlier) } else { :first }
}

// Leaves this file and all the later ones unread.
pub fn Tally.cancel_from(edit self, file: Size) { @due.retain(other => other < file) }

pub fn Tally.end_reading(edit self, file: Size, take outcome: Outcome) {
  was_pooling = @may_have_survivors()
  if was_pooling { @pooled.add(outcome) }
  @outcomes[file] = outcome
  if not was_pooling {
    @add_or_read_again(file)
  } else if not @may_have_survivors() {
    // The order has only now come to matter, so none of the files that have ended is in order yet.
    for other in 0..@outcomes.size {
      if @has_been_read(other) { @add_or_read_again(other) }
    }
  }
}

fn Tally.add_or_read_again(edit self, file: Size) {
  if skipped_by(@outcome_of(file), @ordered.survivors).is_empty() {
    @add_in_order(file)
  } else {
    @due.insert(@due.partition_point(other => other < file), file)
  }
}

fn Tally.add_in_order(edit self, file: Size) {
  @ready.add(file)
  while @ready.has(@ordered_count) {
    @ordered.add(@outcome_of(@ordered_count))
    @ordered_count += 1
  }
}

fn Tally.outcome_of(self, file: Size) -> read Outcome {
  @outcomes[file] else panic("the file has been read")
}

// Every file has to have ended, and had any second reading.
pub fn Tally.summary(self) -> Summary {
  var arenas = Set<Arena>()
  for file in 0..@outcomes.size { arenas.extend(@outcome_of(file).arenas) }
  Summary {
    evidence: if @may_have_survivors() { @pooled } else { @ordered },
    arenas: arenas.keys(),
  }
}
