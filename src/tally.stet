// Adds up the files' outcomes, which may come in any order.
//
// The survivors don't depend on the order, so each file that ends narrows all the others. The
// longest match does. So once it's plain that none will survive, a file has to be tried on all that
// survive the ones before it, even if that takes a second reading.
import ./bundle { Bundle }
import ./search { Evidence, Limits }
import ./trial { Outcome }

pub type Tally {
  pub readonly outcomes: List<Outcome?>,  // By file.
  pooled: Evidence,                       // Of the files as they ended, until none survived.
  ordered: Evidence,                      // Of the first few files, from then on.
  ordered_count: Size = 0,
  ready: Set<Int> = Set(),  // These wait for an earlier file, to be added to `ordered`.
}

pub fn Tally.new(file_count: Size, limits: Limits) -> Tally {
  evidence = Evidence.new(limits)
  Tally { outcomes: List.filled(file_count, none), pooled: evidence, ordered: evidence }
}

pub fn Tally.may_have_survivors(self) -> Bool { not @pooled.survivors.is_empty() }

// A file that's being read needn't try any other candidate.
pub fn Tally.shortlist(self) -> [Bundle] {
  if @may_have_survivors() { @pooled.survivors } else { @ordered.survivors }
}

// Returns the files that now turn out to need a second reading.
pub fn Tally.record(edit self, file: Size, take outcome: Outcome) -> List<Size> {
  had_survivors = @may_have_survivors()
  if had_survivors { @pooled.add(outcome) }
  @outcomes[file] = outcome
  if @may_have_survivors() { return [] }

  var unfinished = List<Size>()
  (from, to) = if had_survivors { (0, @outcomes.size) } else { (file, file + 1) }
  for ended in from..to {
    tried = (@outcomes[ended] else continue).tried()
    if @ordered.survivors.all(bundle => tried.missing_from(bundle).is_empty()) {
      @add_in_order(ended)
    } else {
      unfinished.push(ended)
    }
  }

  unfinished
}

fn Tally.add_in_order(edit self, file: Size) {
  @ready.add(file)
  while @ready.has(@ordered_count) {
    @ordered.add(@outcomes[@ordered_count] else panic("only a file that has ended is ready"))
    @ordered_count += 1
  }
}

// Every file has to have ended, and had any second reading.
pub fn Tally.conclusion(self) -> Evidence {
  if not @may_have_survivors() { return @ordered }

  var evidence = copy @pooled
  evidence.reorder_arenas(
    @outcomes.flat_map(outcome => (outcome else panic("it has ended")).arenas)
  )
  evidence
}
