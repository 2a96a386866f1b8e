// Short series of calls to an empty heap, and how to make up ones that are likely to be revealing.
import random { Rng }
import ./candidate { Answer, Arena, Candidate, Number, Span }
import ./small_heap { SmallHeap }

// `free` and `resize` name an earlier `allocate` by its position, since its block's address depends
// on the candidate. They do nothing if that request was refused.
pub type Step = allocate(Number) | free(Size) | resize(Size, Number)

pub data Script { arena: Arena, steps: List<Step> }

// A script's progress under one candidate. It's reused from run to run, so that none allocates.
pub type Runner {
  heap: SmallHeap,
  blocks: List<Span?> = [],  // Where each `allocate`'s block is, until it's freed.
  // One for each step, which is none if it's a `free` or skipped.
  pub readonly answers: List<Answer> = [],
}
  // The blocks in use are inside the heap and aligned, and no two of them share a byte.
  claim every given in @blocks {
    if given is some(block) { @heap.is_taken(block) }
  }
  claim every j in 0..@blocks.size {
    every i in 0..j {
      if @blocks[i] is some(earlier) and @blocks[j] is some(later) { earlier.is_apart_from(later) }
    }
  }
  // Each address that's forecast is one that a log may have.
  claim every answer in @answers {
    if answer is some(address) { Number.of(address) is not none }
  }

pub fn Runner.new(candidate: Candidate, arena: Arena) -> Runner {
  Runner { heap: SmallHeap.new(candidate, arena) }
}

pub fn Runner.run(edit self, script: Script, candidate: Candidate) {
  @heap.restart(candidate, script.arena)
  @blocks.clear()
  @answers.clear()
  for step in script.steps { @take_step(step) }
}

inline fn Runner.take_step(edit self, step: Step) {
  var given: Span? = none
  match step {
    :allocate(request) => given = @heap.allocate(request)
    :free(earlier) => if @blocks[earlier].take() is some(block) { @heap.free(block) }
    :resize(earlier, request) => return @resize(earlier, request)
  }

  @blocks.push(given)
  @answers.push(given.map(block => @heap.address_of(block)))
}

fn Runner.resize(edit self, earlier: Size, request: Number) {
  // If it's refused, every block is where it was and as large as it was. Otherwise just this one
  // changes, and it has room for the request.
  claim every at in 0..old @blocks.size {
    if at == earlier and @answers.last() is some(some(address)) {
      @blocks[at] is some(block)
        and address == @heap.address_of(block)
        and @heap.has_room(block, request)
    } else {
      @blocks[at] == (old @blocks)[at]
    }
  }

  var answer: Answer = none
  if @blocks[earlier] is some(block) and @heap.resize(block, request) is some(resized) {
    @blocks[earlier] = resized
    answer = @heap.address_of(resized)
  }

  @blocks.push(none)
  @answers.push(answer)
}

// Leaves out a step, along with any that names it.
pub fn Script.without(self, dropped: Size) -> Script {
  var steps = List<Step>(), new_positions = List<Size>()
  for at, step in @steps {
    new_positions.push(steps.size)
    match step {
      _ if at == dropped => {}
      :free(earlier) | :resize(earlier, _) if earlier == dropped => {}
      :allocate(_) => steps.push(step)
      :free(earlier) => steps.push(:free(new_positions[earlier]))
      :resize(earlier, request) => steps.push(:resize(new_positions[earlier], request))
    }
  }

  Script { arena: @arena, steps }
}

// Adds random steps until there are `size`. Sizes drawn blindly would seldom fill the heap or land
// on a threshold, so they're fitted to the holes that `guide` has at each point.
pub fn Script.grow_to(
  edit self,
  size: Int,
  may_resize: Bool,
  guide: Candidate,
  edit runner: Runner,
  edit rng: Rng,
) {
  runner.run(self, guide)
  var in_use = @unfreed_requests()
  while @steps.size < size {
    step: Step = if rng.chance(0.2 * F64(min(in_use.size, 3))) {
      :free(in_use.remove(rng.below(in_use.size)))
    } else if may_resize and rng.chance(0.4) and rng.choice(in_use) is some(earlier) {
      :resize(earlier, invent_request(guide, runner.heap, runner.blocks[earlier], edit rng))
    } else {
      in_use.push(@steps.size)
      :allocate(invent_request(guide, runner.heap, none, edit rng))
    }

    runner.take_step(step)
    @steps.push(step)
  }
}

fn Script.unfreed_requests(self) -> List<Size> {
  var positions = List<Size>()
  for at, step in @steps {
    if step is :allocate(_) and not @steps.has(:free(at)) { positions.push(at) }
  }

  positions
}

// A resized block is fitted to the room that it has where it is, in place of the holes.
fn invent_request(guide: Candidate, heap: SmallHeap, resized: Span?, edit rng: Rng) -> Number {
  if rng.chance(0.25) { return 1 }

  alignment = guide.alignment
  leftover = match rng.below(4) {
    0 => 0
    1 => guide.split
    2 => guide.split - alignment
    else => rng.below(2 * guide.split + guide.block_size(1)).round_up(alignment)
  }

  // The block either leaves that much of a hole, or makes a hole that a small block would.
  block_size = if rng.chance(0.6) and rng.choice(rooms(heap, resized)) is some(room) {
    room - leftover
  } else {
    guide.block_size(1) + leftover
  }

  // A byte more, or a few less, shows where sizes are rounded up.
  change = match rng.below(8) {
    0 => 1
    1 => -rng.below(alignment)
    else => 0
  }

  // Experiments never ask for 0 bytes, which would only count as 1.
  max(block_size - guide.header + change, 1)
}

fn rooms(heap: SmallHeap, resized: Span?) -> List<Int> {
  if resized is some(block) { heap.sizes_in_place(block) } else { heap.free_sizes() }
}
