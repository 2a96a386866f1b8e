// A batch of a log's calls, with no restart among them. They're kept as plain numbers, which vector
// code can read and write.
//
// A request or a free is one step. A resize begins with a step that holds the block's address, at
// which each candidate decides whether the block stays. For those that move it, the next step is
// the request, and if the log shows that it did move, the last is the free of the old block.
import ./candidate { Answer, Number }

// What stands in the place of a request that isn't one.
pub const freeing = -1
pub const unusual = -2   // A line that the scanner leaves to the parser. It's never in a batch.
pub const resizing = -3  // A resize's first step.

// What stands in the place of a refusal's address.
pub const refused = -1

pub type Step =
  | free(address: Int)
  | allocate(request: Number, logged: Answer)
  | resize(address: Int, request: Number, logged: Answer)

// What's decided at a resize's first step, and how many steps that finishes. A block that stays has
// no use for its request's.
pub table Fate | steps_done: Size {
  moves        | 1
  stays        | 2
}

// Some steps that are on consecutive lines.
data Stretch { first_step: Size, calls_before: Size, line_number: Size }

pub type Calls {
  pub readonly requests: List<Int> = [],
  pub readonly addresses: List<Int> = [],
  pub readonly call_count: Size = 0,
  stretches: List<Stretch> = [],
}

// Returns all ones for a free and 0 for a request, in one instruction. It can't take a resize.
pub inline fn free_mask(request: Int) -> u64 {
  claim if request == freeing { result == u64.max_value() }
  claim if Number.of(request) is not none { result == 0 }

  u64.wrap(request >> 63)
}

// How many steps this one finishes, if it goes as the log says.
pub inline fn Step.steps_done(self) -> Size {
  :resize(address, _, logged) = self else return 1
  (if logged == address { Fate.stays } else { Fate.moves }).steps_done
}

pub fn Calls.new() -> Calls { Calls {} }

// Returns the number of steps.
pub fn Calls.size(self) -> Size { @requests.size }

// Adds requests and frees that were read from this line and the ones that follow it.
pub fn Calls.extend(edit self, line_number: Size, requests: [Int], addresses: [Int]) {
  require requests.size == addresses.size

  @add_steps(line_number, requests, addresses)
  @call_count += requests.size
}

pub fn Calls.add_resize(
  edit self,
  line_number: Size,
  address: Int,
  request: Number,
  answer: Answer,
) {
  @add_steps(line_number, [resizing], [address])
  @add_steps(line_number, [Int(request)], [answer else refused])
  if answer is some(moved) and moved != address { @add_steps(line_number, [freeing], [address]) }
  @call_count += 1
}

fn Calls.add_steps(edit self, line_number: Size, requests: [Int], addresses: [Int]) {
  @stretches.push(Stretch { first_step: @size(), calls_before: @call_count, line_number })
  @requests.extend(requests)
  @addresses.extend(addresses)
}

pub fn Calls.append(edit self, later: Calls) {
  for stretch in later.stretches {
    @stretches.push(Stretch {
      first_step: @size() + stretch.first_step,
      calls_before: @call_count + stretch.calls_before,
      line_number: stretch.line_number,
    })
  }

  @requests.extend(later.requests)
  @addresses.extend(later.addresses)
  @call_count += later.call_count
}

pub fn Calls.clear(edit self) {
  @requests.clear()
  @addresses.clear()
  @stretches.clear()
  @call_count = 0
}

pub inline fn Calls.step(self, at: Size) -> Step {
  (request, address) = (@requests[at], @addresses[at])
  if request == freeing { return :free(address) }
  if request == resizing { return :resize(address, @requests[at + 1], @answer(at + 1)) }
  :allocate(request, @answer(at))
}

inline fn Calls.answer(self, step: Size) -> Answer {
  if @addresses[step] == refused { none } else { @addresses[step] }
}

// Returns the block's address if this request is a resize's.
pub fn Calls.resized(self, step: Size) -> Int? {
  if step > 0 and @requests[step - 1] == resizing { @addresses[step - 1] } else { none }
}

pub fn Calls.line_number(self, step: Size) -> Size {
  stretch = @stretch_of(step)
  stretch.line_number + step - stretch.first_step
}

pub fn Calls.calls_before(self, step: Size) -> Size {
  stretch = @stretch_of(step)
  stretch.calls_before + step - stretch.first_step
}

fn Calls.stretch_of(self, step: Size) -> Stretch {
  @stretches[@stretches.partition_point(other => other.first_step <= step) - 1]
}
