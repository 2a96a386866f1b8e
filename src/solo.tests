// A heap that follows just one candidate's rules.
import ./candidate { Answer, Arena, Candidate, Number }
import ./heap { Heap, Setup }
import ./layout { Layout }
import ./policies { Searches }

pub data Solo { candidate: Candidate, first_address: Int = 0, heap: Heap = Heap.new() }

pub fn Solo.new(candidate: Candidate, arena: Arena) -> Solo {
  var solo = Solo { candidate }
  solo.restart(candidate, arena)
  solo
}

pub fn Solo.restart(edit self, candidate: Candidate, arena: Arena) {
  hole = candidate.first_hole(arena)
  @candidate = candidate
  @first_address = arena.base + (hole?.start else 0) + candidate.header
  setup = Setup {
    searches: Searches.only(candidate.search),
    granule: candidate.alignment,
    smallest_block: candidate.block_size(1),
    max_size: arena.size,
    may_sweep: candidate.merge is :deferred,
  }

  @heap.load(setup, Layout.empty(hole?.size else 0))
}

pub fn Solo.allocate(edit self, request: Number) -> Answer {
  size = @candidate.block_size(request)
  var found = @heap.find_hole(@candidate.search, size)
  if found is none and @heap.has_unswept_holes() {
    @heap.sweep()
    found = @heap.find_hole(@candidate.search, size)
  }

  hole = try found
  (block, leftover) = @candidate.divide(hole, size)
  @heap.allocate(@heap.setup.searches, hole, block, leftover)
  @first_address + block.start
}

pub fn Solo.free(edit self, address: Int) {
  @heap.free(@heap.setup.searches, address - @first_address, @candidate.merge)
}

pub fn Solo.resize(edit self, address: Int, request: Number) -> Answer {
  block = @heap.used_block_at(address - @first_address)
  size = @candidate.block_size(request)
  if @candidate.plan_resize(block, @heap.hole_at(block.end()), size) is not :leave {
    @heap.resize_in_place(block.start, size, @candidate)
    return address
  }

  moved = try @allocate(request)
  @free(address)
  moved
}
