// A cohort is some candidates whose heaps are alike, so that one heap can stand for them all. They
// have the same blocks at the same addresses. Only the last block's size may differ, since each
// header and alignment trims the arena's end in its own way. The heap is kept at the shortest.
import ./bundle { Bundle, BundleSet, copies }
import ./calls { Fate, Step }
import ./candidate { Answer, Arena, Candidate, Merge, Number, Offset, Resize, Search, Span }
import ./heap { Heap }
import ./policies { Policies, Resizes }
import ./terms { Terms }

pub type Cohort {
  pub readonly arena: Arena,
  pub readonly bundles: List<Bundle>,
  pub readonly terms: Terms,
}
  // The shortcuts that are taken under these terms are right for each of the candidates.
  claim every bundle in @bundles {
    every candidate: Candidate {
      if bundle.has(candidate) { @terms.covers(candidate) }
    }
  }
  claim every bundle in @bundles {
    0 <= bundle.heap_size(@arena) - @terms.heap_size <= @terms.slack
  }

// What a step does to a candidate's heap. Those that make the same move stay in one cohort.
pub type Move =
  | refuse
  | sweep  // The request is then tried again.
  | allocate(hole_start: Offset, leftover_start: Offset?)
  | free(joins_below: Bool, joins_above: Bool)
  | leave  // A resized block has to move, which the next steps do.
  | keep
  | trim(spare_start: Offset, joins_above: Bool)
  | grow(leftover_start: Offset?)

// How many steps a move finishes.
pub table steps_done(move: Move) -> Size {
  :sweep                           => 0
  :leave                           => Fate.moves.steps_done
  :keep or :trim(_, _) or :grow(_) => Fate.stays.steps_done
  else                             => 1
}

pub data Votes { moves: Map<Move, List<Bundle>> = Map(), mismatches: List<(Bundle, Answer)> = [] }

pub spec fn Votes.copies_moving(self, candidate: Candidate) -> Int {
  @moves.values().sum(voters => copies(voters, candidate))
}

// How many votes the candidate has cast, counting a mismatch as one.
pub spec fn Votes.cast_by(self, candidate: Candidate) -> Int {
  @copies_moving(candidate) + @mismatches.count(given => given.0.has(candidate))
}

spec fn Votes.cast_for(self, move: Move, candidate: Candidate) -> Int {
  if @moves.get(move) is some(voters) { copies(voters, candidate) } else { 0 }
}

pub fn Cohort.new(arena: Arena, take bundles: List<Bundle>) -> Cohort {
  require not bundles.is_empty()
  claim result.bundles == old bundles

  Cohort { arena, terms: Terms.of(bundles, arena), bundles }
}

pub spec fn copies_in(cohort: Cohort?, candidate: Candidate) -> Int {
  if cohort is some(found) { copies(found.bundles, candidate) } else { 0 }
}

// Returns the candidates that are in both, or none if there aren't any.
pub fn Cohort.within(self, others: BundleSet) -> Cohort? {
  claim every candidate: Candidate {
    copies_in(result, candidate) == others.copies(candidate) * copies(@bundles, candidate)
  }

  common = others.common_with(@bundles)
  if common.is_empty() { none } else { Cohort.new(@arena, common) }
}

// Fits the heap of a larger cohort to this part of it.
pub fn Cohort.take_over(self, edit heap: Heap) {
  heap.narrow(@terms.setup)
  heap.move_end(@terms.heap_size)
}

// Asks each candidate what it would do at a step, and leaves the heap as it was.
pub fn Cohort.vote(self, step: Step, edit heap: Heap) -> Votes {
  claim every candidate: Candidate { result.cast_by(candidate) == copies(@bundles, candidate) }

  match step {
    :allocate(request, logged) => @vote_on_request(request, logged, edit heap)
    :free(address) => @vote_on_free(address, heap)
    :resize(address, request, logged) => @vote_on_resize(address, request, logged, edit heap)
  }
}

fn Cohort.vote_on_request(self, request: Number, logged: Answer, edit heap: Heap) -> Votes {
  claim every candidate: Candidate { result.cast_by(candidate) == copies(@bundles, candidate) }

  var votes = Votes {}, choices = List<(Span?, Policies)>()
  for at, bundle in @bundles {
    invariant every candidate: Candidate {
      votes.cast_by(candidate) == copies(@bundles[..at], candidate)
    }

    heap.move_end(bundle.heap_size(@arena))
    size = bundle.example().block_size(request)
    choices.clear()
    for asked, search in Search.all {
      invariant every candidate: Candidate {
        times_chosen(choices, candidate) == Int(
          bundle.policies.has(candidate.search, candidate.merge) and Int(candidate.search) < asked
        )
      }

      policies = bundle.policies.with_search(search)
      if not policies.is_empty() {
        add_choice(edit choices, heap.find_hole(search, size), policies)
      }
    }

    for counted, (found, policies) in choices {
      invariant every candidate: Candidate {
        votes.cast_by(candidate)
          == copies(@bundles[..at], candidate)
            + if bundle.has(candidate) { times_chosen(choices[..counted], candidate) } else { 0 }
      }

      voters = Bundle { ..bundle, policies }
      if found is some(hole) {
        votes.add_allocations(voters, hole, size, @terms.first_address, logged)
      } else {
        votes.add_refusals(voters, heap.has_unswept_holes(), logged)
      }
    }
  }

  heap.move_end(@terms.heap_size)
  votes
}

fn Cohort.vote_on_free(self, address: Int, heap: Heap) -> Votes {
  claim every candidate: Candidate { result.cast_by(candidate) == copies(@bundles, candidate) }

  block = heap.used_block_at(address - @terms.first_address)
  has_below = heap.hole_before(block.start) is not none
  has_above = heap.hole_at(block.end()) is not none
  var votes = Votes {}, choices = List<(Move, Policies)>()
  for asked, merge in Merge.all {
    invariant every candidate: Candidate {
      times_chosen(choices, candidate) == Int(Int(candidate.merge) < asked)
    }

    move = Move.free(has_below and merge.joins_below, has_above and merge.joins_above)
    add_choice(edit choices, move, Policies.all().with_merge(merge))
  }

  for counted, (move, policies) in choices {
    invariant every candidate: Candidate {
      votes.cast_by(candidate)
        == times_chosen(choices[..counted], candidate) * copies(@bundles, candidate)
    }

    spec earlier = votes
    for at, bundle in @bundles {
      invariant every candidate: Candidate {
        votes.cast_by(candidate)
          == earlier.cast_by(candidate)
            + if policies.has(candidate.search, candidate.merge) {
              copies(@bundles[..at], candidate)
            } else {
              0
            }
      }

      votes.add(bundle.with_policies(policies), move)
    }
  }

  votes
}

// Asks only whether the block stays.
fn Cohort.vote_on_resize(
  self,
  address: Int,
  request: Number,
  logged: Answer,
  edit heap: Heap,
) -> Votes {
  claim every candidate: Candidate { result.cast_by(candidate) == copies(@bundles, candidate) }

  var votes = Votes {}
  for at, bundle in @bundles {
    heap.move_end(bundle.heap_size(@arena))
    block = heap.used_block_at(address - @terms.first_address)
    (above, size) = (heap.hole_at(block.end()), bundle.example().block_size(request))
    for asked, resize in Resize.all {
      invariant every candidate: Candidate {
        votes.cast_by(candidate)
          == copies(@bundles[..at], candidate)
            + Int(bundle.has(candidate) and Int(candidate.resize) < asked)
      }

      voters = bundle.with_resizes(Resizes.only(resize)) else continue
      parts = divide_by_move(voters, block, above, size)
      spec earlier = votes
      for added, part in parts {
        invariant every candidate: Candidate {
          votes.cast_by(candidate)
            == earlier.cast_by(candidate) + parts[..added].count(other => is_in(other, candidate))
        }

        votes.add_resizes(part, block, above, size, address, logged)
      }
    }
  }

  heap.move_end(@terms.heap_size)
  votes
}

// Makes the move that all of the cohort voted for at this step.
pub fn Cohort.make_move(self, move: Move, step: Step, edit heap: Heap) {
  shortest = @bundles.first_where(bundle => bundle.heap_size(@arena) == heap.size)
    else panic("the heap's size is one of the bundles'")
  rules = shortest.example()
  match (move, step) {
    (:refuse | :leave | :keep, _) => {}
    (:sweep, _) => heap.sweep()
    (:allocate(hole_start, _), :allocate(request, _)) => {
      hole = heap.hole_at(hole_start) else panic("the search found it")
      (block, leftover) = rules.divide(hole, rules.block_size(request))
      heap.allocate(heap.setup.searches, hole, block, leftover)
    }
    (:free(_, _), :free(address)) =>
      heap.free(heap.setup.searches, address - @terms.first_address, rules.merge)
    (:trim(_, _) | :grow(_), :resize(address, request, _)) =>
      heap.resize_in_place(address - @terms.first_address, rules.block_size(request), rules)
    else => panic("each kind of step has its own moves")
  }
}

// The move that a candidate makes at a resize's first step.
fn resize_move(candidate: Candidate, block: Span, above: Span?, size: Int) -> Move {
  match candidate.plan_resize(block, above, size) {
    :leave => :leave
    :keep => :keep
    :trim(_, spare) => :trim(spare.start, above is not none and candidate.merge.joins_above)
    :grow(_, leftover) => :grow(leftover?.start)
  }
}

spec fn is_in(part: Bundle?, candidate: Candidate) -> Bool {
  part is some(bundle) and bundle.has(candidate)
}

spec fn moves_alike(part: Bundle?, block: Span, above: Span?, size: Int) -> Bool {
  bundle = part else return true
  every candidate: Candidate {
    if bundle.has(candidate) {
      resize_move(candidate, block, above, size)
        == resize_move(bundle.example(), block, above, size)
    }
  }
}

// Divides candidates that have one way of resizing, just where their moves differ: by whether they
// split off what's spare, and by whether that then joins the hole above.
fn divide_by_move(voters: Bundle, block: Span, above: Span?, size: Int) -> [Bundle?; 3] {
  proved require every resize: Resize {
    if voters.resizes.has(resize) { resize == voters.resizes.first() }
  }

  claim every candidate: Candidate {
    result.count(part => is_in(part, candidate)) == Int(voters.has(candidate))
  }

  claim every part in result { moves_alike(part, block, above, size) }

  plan = voters.example().plan_resize(block, above, size)
  spare: Int = match plan {
    :trim(_, rest) | :grow(_, some(rest)) => rest.size
    else => voters.highest_split
  }

  if spare % voters.alignment != 0 { panic("every size is a multiple of the alignment") }
  may_join = plan is :trim(_, _) and above is not none
  joining = if may_join { Policies.joining_above() } else { Policies.empty() }
  splitting = voters.with_splits(0, spare)
  [
    splitting?.with_policies(joining),
    splitting?.with_policies(Policies.all().without(joining)),
    voters.with_splits(spare + voters.alignment, voters.highest_split),
  ]
}

spec fn times_chosen<T: Exact>(choices: [(T, Policies)], candidate: Candidate) -> Int {
  choices.count(choice => choice.1.has(candidate.search, candidate.merge))
}

fn add_choice<T: Equal + Copy>(
  edit choices: List<(T, Policies)>,
  take choice: T,
  policies: Policies,
) {
  proved require every candidate: Candidate {
    if policies.has(candidate.search, candidate.merge) { times_chosen(choices, candidate) == 0 }
  }

  claim every candidate: Candidate {
    times_chosen(choices, candidate)
      == times_chosen(old choices, candidate) + Int(policies.has(candidate.search, candidate.merge))
  }

  if edit choices.first_where(other => other.0 == choice) is some(same) {
    same.1 = same.1.union(policies)
  } else {
    choices.push((choice, policies))
  }
}

// The thresholds up to the leftover split it off, and the higher ones don't.
fn Votes.add_allocations(
  edit self,
  voters: Bundle,
  hole: Span,
  size: Offset,
  first_address: Int,
  logged: Answer,
) {
  require size <= hole.size, (hole.size - size) % voters.alignment == 0
  claim every candidate: Candidate {
    @cast_by(candidate) == (old self).cast_by(candidate) + Int(voters.has(candidate))
  }

  // Each votes for its own division of the hole, unless that misses the logged address.
  claim every candidate: Candidate {
    if voters.has(candidate) and candidate.divide(hole, size) is (block, leftover) {
      if logged is some(address) and address == first_address + block.start {
        @cast_for(:allocate(hole.start, leftover?.start), candidate) > 0
      } else {
        any given in @mismatches {
          given.0.has(candidate)
            and given.1 is some(address)
            and address == first_address + block.start
        }
      }
    }
  }

  spare = hole.size - size
  for found in [
    voters.with_splits(0, spare),
    voters.with_splits(spare + voters.alignment, voters.highest_split),
  ] {
    part = found else continue
    (block, leftover) = part.example().divide(hole, size)
    @add_answer(part, :allocate(hole.start, leftover?.start), first_address + block.start, logged)
  }
}

fn Votes.add_resizes(
  edit self,
  voters: Bundle?,
  block: Span,
  above: Span?,
  size: Int,
  address: Int,
  logged: Answer,
) {
  proved require moves_alike(voters, block, above, size)
  claim every candidate: Candidate {
    @cast_by(candidate) == (old self).cast_by(candidate) + Int(is_in(voters, candidate))
  }

  // Each votes for its own move, unless the block would stay and the log says otherwise.
  claim every candidate: Candidate {
    if is_in(voters, candidate) {
      if resize_move(candidate, block, above, size) is :leave or logged == address {
        @cast_for(resize_move(candidate, block, above, size), candidate) > 0
      } else {
        any given in @mismatches { given.0.has(candidate) and given.1 == address }
      }
    }
  }

  part = voters else return
  move = resize_move(part.example(), block, above, size)
  if move is :leave { @add(part, move) } else { @add_answer(part, move, address, logged) }
}

fn Votes.add_refusals(edit self, voters: Bundle, has_unswept_holes: Bool, logged: Answer) {
  claim every candidate: Candidate {
    @cast_by(candidate) == (old self).cast_by(candidate) + Int(voters.has(candidate))
  }

  sweeping = if has_unswept_holes {
    voters.policies.with_merge(:deferred)
  } else {
    Policies.empty()
  }

  if voters.with_policies(voters.policies.without(sweeping)) is some(refusing) {
    @add_answer(refusing, :refuse, none, logged)
  }

  @add(voters.with_policies(sweeping), :sweep)
}

fn Votes.add_answer(edit self, voters: Bundle, move: Move, answer: Answer, logged: Answer) {
  claim every candidate: Candidate {
    @cast_by(candidate) == (old self).cast_by(candidate) + Int(voters.has(candidate))
  }

  if answer == logged { @add(voters, move) } else { @mismatches.push((voters, answer)) }
}

fn Votes.add(edit self, voters: Bundle?, move: Move) {
  claim every candidate: Candidate {
    @copies_moving(candidate)
      == (old self).copies_moving(candidate) + Int(voters is some(bundle) and bundle.has(candidate))
  }

  claim every candidate: Candidate, other: Move {
    @cast_for(other, candidate)
      == (old self).cast_for(other, candidate)
        + Int(other == move and voters is some(bundle) and bundle.has(candidate))
  }

  if voters is some(bundle) { @moves.get_or_insert(move, []).push(bundle) }
}
