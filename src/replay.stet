// Replays a log under many candidates at once, a batch of calls at a time, and drops each candidate
// at its first mismatch.
//
// A cohort divides when its candidates make different moves that both fit the log. There's only one
// region of bytes, so the parts take turns in it, and wait as layouts. Parts whose heaps have
// become alike again are reunited.
//
// If there are many, they all wait while an outline follows the log for them. They only have to
// catch up if it comes to a call that it isn't sure of.
import ./bundle { Bundle, BundleSet, copies }
import ./calls { Calls }
import ./candidate { Answer, Arena, Candidate, Number }
import ./cohort { Cohort, copies_in, steps_done }
import ./heap { Heap }
import ./layout { Layout }
import ./outline { Outline }
import ./overlay { Layer }
import ./unanimous

const calls_per_saved_block = 4

// With fewer, an outline that came to nothing would add noticeably to the time.
const min_outlined_cohorts = 32

// Once their layouts are this large, cohorts that are catching up don't stop to take turns again.
const max_saved_pieces = 8 << 20

pub data Mismatch {
  matched: Size,  // How many calls came before it.
  line_number: Size,
  resized: Int?,  // The block's address, if the call is a resize.
  request: Number,
  logged: Answer,
}

// Some candidates whose match ended at one call, with what each gave.
pub data Dropouts { mismatch: Mismatch, answers: List<(Bundle, Answer)> }

// What comes after a batch of calls.
pub type Sequel = more_calls | restart(Arena) | end_of_file

pub data Batch { calls: Calls, sequel: Sequel }

type Stage =
  | keeping_up         // The cohorts replay each batch as it comes, so there's no backlog.
  | outlined(Outline)  // The cohorts wait, and this has followed all of the backlog for them.
  | behind             // The outline has given up, and the cohorts have the backlog to replay.
  | ended              // The file has had its last calls.

// A heap as it was before one of the batch's steps.
data Checkpoint { layout: Frozen<Layout>, next_step: Size = 0 }

data Waiting { cohort: Cohort, start: Checkpoint }

// The cohorts that have had their turn at a batch, and been set aside for the next to have theirs.
data Round { finished: List<Waiting> = [], saved_count: Size = 0, most_saved_blocks: Size = 0 }

pub type Replay {
  heap: Heap = Heap.new(),
  current: Cohort? = none,  // The one that's in the heap.
  waiting: List<Waiting> = [],
  pub readonly dropouts: List<Dropouts> = [],

  stage: Stage = :keeping_up,
  pub readonly backlog: Deque<Batch> = Deque(),  // What the cohorts haven't replayed.
  calls_before_backlog: Size = 0,

  // A shorter batch would take less time than the cohorts spend taking turns.
  pub readonly min_batch_size: Size = 0,
}

spec fn copies_waiting(waiting: [Waiting], candidate: Candidate) -> Int {
  waiting.sum(other => copies(other.cohort.bundles, candidate))
}

pub spec fn Replay.copies_surviving(self, candidate: Candidate) -> Int {
  copies_waiting(@waiting, candidate) + copies_in(@current, candidate)
}

pub spec fn copies_dropped(dropouts: [Dropouts], candidate: Candidate) -> Int {
  dropouts.sum(group => group.answers.count(given => given.0.has(candidate)))
}

// How many times the candidate is here, as a survivor or as a dropout.
pub spec fn Replay.copies(self, candidate: Candidate) -> Int {
  @copies_surviving(candidate) + copies_dropped(@dropouts, candidate)
}

fn Waiting.at_start(arena: Arena, take bundles: List<Bundle>) -> Waiting {
  claim result.cohort.bundles == old bundles

  cohort = Cohort.new(arena, bundles)
  Waiting { start: Checkpoint { layout: Frozen.of(Layout.empty(cohort.terms.heap_size)) }, cohort }
}

// It needs a restart before its first call.
pub fn Replay.new(take candidates: List<Bundle>, take heap: Heap = Heap.new()) -> Replay {
  claim every candidate: Candidate {
    result.copies_surviving(candidate) == copies(old candidates, candidate)
  }

  claim result.dropouts.is_empty()

  if candidates.is_empty() { return Replay { heap } }

  // They wait, since the heap may still hold another file's blocks.
  Replay { heap, waiting: [Waiting.at_start(Arena { base: 0, size: 0 }, candidates)] }
}

pub fn Replay.into_heap(take self) -> Heap { take @heap }

pub fn Replay.call_count(self) -> Size {
  @calls_before_backlog + @backlog.map(batch => batch.calls.call_count).sum()
}

pub fn Replay.has_survivors(self) -> Bool { @current is not none or not @waiting.is_empty() }

pub fn Replay.survivors(self) -> List<Bundle> {
  require not @is_behind()
  claim every candidate: Candidate { copies(result, candidate) == @copies_surviving(candidate) }

  var bundles = @waiting.flat_map(other => other.cohort.bundles)
  if @current is some(cohort) { bundles.extend(cohort.bundles) }
  bundles
}

// Gives every survivor an empty heap.
fn Replay.restart(edit self, arena: Arena) {
  require not @is_behind()
  claim every candidate: Candidate {
    @copies_surviving(candidate) == (old self).copies_surviving(candidate)
  }

  survivors = @survivors()
  var groups = Map<Int?, List<Bundle>>()
  for at, bundle in survivors {
    invariant every candidate: Candidate {
      groups.values().sum(group => copies(group, candidate)) == copies(survivors[..at], candidate)
    }

    groups.get_or_insert(bundle.first_address(arena), []).push(bundle)
  }

  (@current, @min_batch_size) = (none, 0)
  @waiting.clear()
  alike = groups.values()
  for at, bundles in alike {
    invariant every candidate: Candidate {
      copies_waiting(@waiting, candidate) == alike[..at].sum(group => copies(group, candidate))
    }

    @waiting.push(Waiting.at_start(arena, bundles))
  }
}

// Stops replaying the candidates that aren't among these.
pub fn Replay.keep_only(edit self, kept: BundleSet) {
  claim every candidate: Candidate {
    @copies_surviving(candidate) == kept.copies(candidate) * (old self).copies_surviving(candidate)
  }

  var left = List<Waiting>()
  for at, other in @waiting {
    invariant every candidate: Candidate {
      copies_waiting(left, candidate)
        == kept.copies(candidate) * copies_waiting(@waiting[..at], candidate)
    }

    if other.cohort.within(kept) is some(cohort) {
      left.push(Waiting { cohort, start: other.start })
    }
  }

  @waiting = left
  @current = @current?.within(kept)
  if @current is some(cohort) { cohort.take_over(edit @heap) }
}

// Each free and resize has to be of an address that the log shows to be in use.
pub fn Replay.run(edit self, calls: Calls, sequel: Sequel) {
  require @stage is not :ended or calls.size() == 0

  // However the cohorts divide and reunite, no candidate is lost or doubled.
  claim every candidate: Candidate { @copies(candidate) == (old self).copies(candidate) }

  if calls.size() > 0 { @try_outline(calls) }
  match @stage {
    :keeping_up => @replay(calls, sequel)
    :outlined(_) if sequel is not :more_calls => {
      // The outline has answered for the cohorts to the end, so they never replay these calls.
      @calls_before_backlog = @call_count() + calls.call_count
      @backlog.clear()
      @stage = :keeping_up
      @go_on_to(sequel)
    }
    :outlined(_) | :behind => @backlog.push_back(Batch { calls, sequel })
    :ended => {}
  }
}

// While there are many cohorts, has an outline follow the calls. It's dropped if it can't.
fn Replay.try_outline(edit self, calls: Calls) {
  claim every candidate: Candidate { @copies(candidate) == (old self).copies(candidate) }

  has_many = @waiting.size >= min_outlined_cohorts
  if has_many and @stage is :keeping_up and @draw_outline() is some(outline) {
    @stage = :outlined(outline)
  }

  if edit @stage is :outlined(outline) and not (has_many and outline.follow(calls, edit @heap)) {
    @stage = if @backlog.is_empty() { :keeping_up } else { :behind }
  }
}

// The survivors aren't known until the cohorts have caught up.
pub fn Replay.is_behind(self) -> Bool { @stage is :behind }

// Returns false if the replay isn't behind. It does just a part of the work, which can be long, so
// that candidates can be dropped along the way.
pub fn Replay.catch_up(edit self) -> Bool {
  claim every candidate: Candidate { @copies(candidate) == (old self).copies(candidate) }

  if not @is_behind() { return false }
  batch = @take_from_backlog()
  if batch.sequel is :more_calls and not @backlog.is_empty() {
    @replay(batch.calls, batch.sequel)
    return true
  }

  // Any later batches come after a restart, so they may get an outline of their own.
  later = replace(edit @backlog, Deque())
  @stage = :keeping_up
  @replay(batch.calls, batch.sequel)
  for other in later { @run(other.calls, other.sequel) }
  true
}

// Joins the first few batches, until they're long enough to be worth taking turns at.
fn Replay.take_from_backlog(edit self) -> Batch {
  may_stop = @waiting.sum(other => other.start.layout.pieces.size) < max_saved_pieces
  var batch = Batch { calls: Calls.new(), sequel: :more_calls }
  while batch.sequel is :more_calls and @backlog.pop_front() is some(part) {
    batch.calls.append(part.calls)
    batch.sequel = part.sequel

    // An empty batch may still say that these calls are the last.
    is_next_empty = @backlog.first()?.calls.size() == 0
    if may_stop and batch.calls.size() >= @min_batch_size and not is_next_empty { break }
  }

  batch
}

// Takes every cohort through the batch, beginning with the one that's in the heap.
fn Replay.replay(edit self, calls: Calls, sequel: Sequel) {
  claim every candidate: Candidate { @copies(candidate) == (old self).copies(candidate) }

  if calls.size() > 0 {
    if @current.take() is some(cohort) { @current = @advance(cohort, calls, none) }
    if sequel is :more_calls { @take_turns(calls) } else { @take_last_turns(calls) }
    @calls_before_backlog += calls.call_count
  }

  @go_on_to(sequel)
}

fn Replay.go_on_to(edit self, sequel: Sequel) {
  match sequel {
    :more_calls => {}
    :restart(arena) => @restart(arena)
    :end_of_file => @stage = :ended
  }
}

// Takes each waiting cohort through the batch. The last one stays in the heap, and goes first with
// the next batch.
fn Replay.take_turns(edit self, calls: Calls) {
  claim every candidate: Candidate { @copies(candidate) == (old self).copies(candidate) }

  var round = Round {}
  while @waiting.pop() is some(next) {
    invariant every candidate: Candidate {
      @copies(candidate) + copies_waiting(round.finished, candidate) == (old self).copies(candidate)
    }

    if @current.take() is some(cohort) { round.set_aside(cohort, @heap.save()) }
    @current = @resume(next, calls)
  }

  @min_batch_size = round.min_batch_size(is_one_in_heap: @current is not none)
  @waiting = take round.finished
  @reunite_current()
}

// The same for the last batch before a restart or the end of the file, when no heap is worth
// saving.
fn Replay.take_last_turns(edit self, calls: Calls) {
  claim every candidate: Candidate { @copies(candidate) == (old self).copies(candidate) }

  var finished = List<Waiting>()
  while @waiting.pop() is some(next) {
    invariant every candidate: Candidate {
      @copies(candidate) + copies_waiting(finished, candidate) == (old self).copies(candidate)
    }

    if @current.take() is some(cohort) {
      finished.push(Waiting.at_start(cohort.arena, cohort.bundles))
    }

    @current = @resume(next, calls)
  }

  @waiting = finished
}

fn Round.set_aside(edit self, take cohort: Cohort, take layout: Layout) {
  claim every candidate: Candidate {
    copies_waiting(@finished, candidate)
      == copies_waiting(old @finished, candidate) + copies((old cohort).bundles, candidate)
  }

  @saved_count += 1
  @most_saved_blocks = max(@most_saved_blocks, layout.pieces.size)
  united = reunite(cohort, layout, edit @finished) else cohort
  @finished.push(Waiting { cohort: united, start: Checkpoint { layout: Frozen.of(layout) } })
}

// If just one cohort got to the end of the batch, it has nobody to take turns with.
fn Round.min_batch_size(self, is_one_in_heap: Bool) -> Size {
  if @saved_count + Int(is_one_in_heap) > 1 {
    calls_per_saved_block * @most_saved_blocks
  } else {
    0
  }
}

fn Replay.reunite_current(edit self) {
  claim every candidate: Candidate { @copies(candidate) == (old self).copies(candidate) }

  if @waiting.is_empty() { return }
  edit cohort = @current else return
  layout = @heap.save()
  if reunite(cohort, layout, edit @waiting) is some(united) {
    @heap.load(united.terms.setup, layout)
    cohort = united
  }
}

// Puts a cohort in the heap and takes it to the end of the batch. Returns what's left of it.
fn Replay.resume(edit self, take next: Waiting, calls: Calls) -> Cohort? {
  claim every candidate: Candidate {
    @copies(candidate) + copies_in(result, candidate)
      == (old self).copies(candidate) + copies((old next).cohort.bundles, candidate)
  }

  @heap.load(next.cohort.terms.setup, next.start.layout.value)
  @heap.move_end(next.cohort.terms.heap_size)
  @advance(take next.cohort, calls, take next.start)
}

// Has every cohort wait, and draws an outline of them all in the heap.
pub fn Replay.draw_outline(edit self) -> Outline? {
  claim every candidate: Candidate { @copies(candidate) == (old self).copies(candidate) }

  if @current.take() is some(cohort) {
    @waiting.push(Waiting { cohort, start: Checkpoint { layout: Frozen.of(@heap.save()) } })
  }

  layers = @waiting.map(other => Layer { terms: other.cohort.terms, layout: other.start.layout })
  Outline.of(Cohort.new(@waiting[0].cohort.arena, @survivors()), layers, edit @heap)
}

// Takes the cohort that's in the heap to the end of the batch, and returns what's left of it.
fn Replay.advance(
  edit self,
  take cohort: Cohort,
  calls: Calls,
  take checkpoint: Checkpoint?,
) -> Cohort? {
  claim every candidate: Candidate {
    @copies(candidate) + copies_in(result, candidate)
      == (old self).copies(candidate) + copies((old cohort).bundles, candidate)
  }

  var at: Size = checkpoint?.next_step else 0
  loop {
    invariant every candidate: Candidate {
      @copies(candidate) + copies(cohort.bundles, candidate)
        == (old self).copies(candidate) + copies((old cohort).bundles, candidate)
    }

    at = unanimous.make_calls(cohort.terms, calls, at, edit @heap)
    if at == calls.size() { return cohort }

    step = calls.step(at)
    var votes = cohort.vote(step, edit @heap)
    is_unanimous = votes.mismatches.is_empty() and votes.moves.size == 1
    if not votes.mismatches.is_empty() {
      @dropouts.push(Dropouts { mismatch: @mismatch_at(calls, at), answers: take votes.mismatches })
    }

    // The first move is made now. Those who voted for another will come back to this step.
    move = try votes.moves.keys().first()
    if not is_unanimous {
      staying = votes.moves.swap_remove(move) else panic("it's one of the keys")
      cohort = Cohort.new(cohort.arena, staying)
      leaving = votes.moves.values()
      spec earlier = @waiting
      for added, bundles in leaving {
        invariant every candidate: Candidate {
          copies_waiting(@waiting, candidate)
            == copies_waiting(earlier, candidate)
              + leaving[..added].sum(voters => copies(voters, candidate))
        }

        start = @recent_checkpoint(edit checkpoint, at)
        @waiting.push(Waiting { cohort: Cohort.new(cohort.arena, bundles), start })
      }

      cohort.take_over(edit @heap)
    }

    cohort.make_move(move, step, edit @heap)
    at += steps_done(move)
  }
}

fn Replay.mismatch_at(self, calls: Calls, at: Size) -> Mismatch {
  (matched, line_number) = (@calls_before_backlog + calls.calls_before(at), calls.line_number(at))
  match calls.step(at) {
    :allocate(request, logged) => Mismatch {
      matched,
      line_number,
      resized: calls.resized(at),
      request,
      logged,
    }
    :resize(address, request, logged) => Mismatch {
      matched,
      line_number,
      resized: address,
      request,
      logged,
    }
    :free(_) => panic("a free has no answer to get wrong")
  }
}

// Keeps the last checkpoint if it's quicker to repeat the calls since then than to save the heap.
fn Replay.recent_checkpoint(edit self, edit last: Checkpoint?, next_step: Size) -> Checkpoint {
  if last is some(saved) and next_step - saved.next_step <= saved.layout.pieces.size / 8 {
    return saved
  }

  fresh = Checkpoint { layout: Frozen.of(@heap.save()), next_step }
  last = fresh
  fresh
}

// If one of the others has this layout at the same address, removes it and returns the two as one.
fn reunite(cohort: Cohort, layout: Layout, edit others: List<Waiting>) -> Cohort? {
  claim every candidate: Candidate {
    copies_waiting(others, candidate) + copies((result else cohort).bundles, candidate)
      == copies_waiting(old others, candidate) + copies(cohort.bundles, candidate)
  }

  at = try others.find_where(other => {
    other.cohort.terms.first_address == cohort.terms.first_address
      and other.start.layout.value == layout
  })

  Cohort.new(cohort.arena, cohort.bundles + others.swap_remove(at).cohort.bundles)
}
