// A batch of a log's calls, with no restart among them. They're kept as plain numbers, which vector
// code can read and write.
import ./candidate { Answer }

// What stands in the place of a free's request, and of a refusal's address.
pub const freeing = -1
pub const refused = -1

// Some calls that are on consecutive lines.
data Stretch { first_call: Size, line_number: Size }

pub type Calls {
  pub readonly requests: List<Int> = [],
  pub readonly addresses: List<Int> = [],
  stretches: List<Stretch> = [],
}

pub fn Calls.new() -> Calls { Calls {} }

pub fn Calls.size(self) -> Size { @requests.size }

// Adds calls that were read from this line and the ones that follow it.
pub fn Calls.extend(edit self, line_number: Size, requests: [Int], addresses: [Int]) {
  require requests.size == addresses.size

  @stretches.push(Stretch { first_call: @size(), line_number })
  @requests.extend(requests)
  @addresses.extend(addresses)
}

pub fn Calls.clear(edit self) {
  @requests.clear()
  @addresses.clear()
  @stretches.clear()
}

pub fn Calls.answer(self, call: Size) -> Answer {
  if @addresses[call] == refused { none } else { @addresses[call] }
}

pub fn Calls.line_number(self, call: Size) -> Size {
  stretch = @stretches[@stretches.partition_point(other => other.first_call <= call) - 1]
  stretch.line_number + call - stretch.first_call
}
