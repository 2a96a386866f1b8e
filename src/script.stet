// Short series of calls to an empty heap, and how to make up ones that are likely to be revealing.
import random { Rng }
import ./candidate { Arena, Candidate, Number }
import ./heap { Answer, Heap }

// `free` names an earlier `allocate` by its position, since its address depends on the candidate.
// It does nothing if that request was refused.
pub type Step = allocate(Number) | free(Size)

pub data Script { arena: Arena, steps: List<Step> }

// Returns an answer for each step, which is none for a `free`. The heap is only scratch space.
pub fn Script.run(self, candidate: Candidate, edit heap: Heap) -> List<Answer> {
  heap.restart(candidate, @arena)
  var answers = List<Answer>()
  for step in @steps { take_step(step, edit heap, edit answers) }
  answers
}

fn take_step(step: Step, edit heap: Heap, edit answers: List<Answer>) {
  match step {
    :allocate(request) => answers.push(heap.allocate(request))
    :free(earlier) => {
      if answers[earlier] is some(address) { heap.free(address) }
      answers.push(none)
    }
  }
}

// Leaves out a step, along with any `free` that names it.
pub fn Script.without(self, dropped: Size) -> Script {
  var steps = List<Step>(), new_positions = List<Size>()
  for at, step in @steps {
    new_positions.push(steps.size)
    if at == dropped or step == :free(dropped) { continue }
    steps.push(if step is :free(earlier) { :free(new_positions[earlier]) } else { step })
  }

  Script { arena: @arena, steps }
}

// Adds random steps until there are `size`. Sizes drawn blindly would seldom fill the heap or land
// on a threshold, so they're fitted to the holes that `guide` has at each point.
pub fn Script.grow_to(edit self, size: Int, guide: Candidate, edit heap: Heap, edit rng: Rng) {
  var answers = @run(guide, edit heap)
  while @steps.size < size {
    in_use = @unfreed_requests()
    step: Step = if rng.chance(0.2 * F64(min(in_use.size, 3))) {
      :free(in_use[rng.below(in_use.size)])
    } else {
      :allocate(invent_request(guide, heap, edit rng))
    }

    take_step(step, edit heap, edit answers)
    @steps.push(step)
  }
}

fn Script.unfreed_requests(self) -> List<Size> {
  var positions = List<Size>()
  for at, step in @steps {
    if step is :allocate(_) and not @steps.has(:free(at)) { positions.push(at) }
  }

  positions
}

fn invent_request(guide: Candidate, heap: Heap, edit rng: Rng) -> Number {
  if rng.chance(0.25) { return 1 }

  alignment = guide.alignment
  leftover = match rng.below(4) {
    0 => 0
    1 => guide.split
    2 => guide.split - alignment
    else => rng.below(2 * guide.split + guide.block_size(1)).round_up(alignment)
  }

  // The block either leaves that much of a hole, or makes a hole that a small block would.
  block_size = if rng.chance(0.6) and rng.choice(free_sizes(heap)) is some(room) {
    room - leftover
  } else {
    guide.block_size(1) + leftover
  }

  // A byte more, or a few less, shows where sizes are rounded up.
  change = match rng.below(8) {
    0 => 1
    1 => -rng.below(alignment)
    else => 0
  }

  // Experiments never ask for 0 bytes, since what the console does with that is a guess.
  max(block_size - guide.header + change, 1)
}

// Returns the size of each hole, and of each series of neighboring holes if they were merged.
fn free_sizes(heap: Heap) -> List<Int> {
  blocks = heap.blocks()
  var sizes = List<Int>()
  for first in 0..blocks.size {
    var total = 0
    for block in blocks[first..] {
      if not block.is_free { break }
      total += block.span.size
      sizes.push(total)
    }
  }

  sizes
}
