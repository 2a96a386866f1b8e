// An allocator that follows one candidate's rules, in a region of real bytes.
import ./candidate { Answer, Arena, Candidate, Number, Offset, Span }
import ./holes { Holes, Rank }
import ./region { Block, Region }

const max_offset = (1 << 32) - 1

pub type Heap {
  candidate: Candidate,
  arena: Arena,
  region: Region,
  usable: Span = Span { start: 0, size: 0 },  // The part of the region that blocks cover.
  holes: Holes = Holes.new(),
  rover: Offset = 0,  // Where the last search stopped.
  free_count: Size = 0,
  freed_at: Map<Int, Size> = Map(),  // Each hole's free_count by its start, if the search uses it.
  unswept: List<Offset> = [],  // With deferred merging, where holes were made since the last sweep.

  // Any split threshold from the candidate's up to this would have made the same decisions so far.
  pub readonly smallest_leftover: Offset = max_offset,
}

pub fn Heap.new(candidate: Candidate, arena: Arena) -> Heap {
  Heap.in_region(candidate, arena, Region.new(arena.size))
}

// Starts again, as a new heap would. The bytes aren't cleared, since a tag is written before it's
// read, so this takes the same time for any size of arena.
pub fn Heap.restart(edit self, candidate: Candidate, arena: Arena) {
  var region = replace(edit @region, Region.new(0))
  if region.size() < arena.size { region = Region.new(arena.size) }
  self = Heap.in_region(candidate, arena, region)
}

fn Heap.in_region(candidate: Candidate, arena: Arena, take region: Region) -> Heap {
  var heap = Heap { candidate, arena, region }
  if candidate.first_hole(arena) is some(hole) {
    heap.usable = hole
    heap.add_hole(hole, 0)
  }

  heap
}

pub fn Heap.allocate(edit self, request: Number) -> Answer {
  size = @candidate.block_size(request)
  var found = @find_hole(size)
  if found is none and @candidate.merge is :deferred {
    @sweep()
    found = @find_hole(size)
  }

  hole = try found
  freed_at = @remove_hole(hole)
  (block, leftover) = @candidate.divide(hole, size)
  @region.mark(Block { span: block, is_free: false })
  @rover = hole.end()
  if leftover is some(rest) {
    @add_hole(rest, freed_at)
    @rover = rest.start
    @smallest_leftover = min(@smallest_leftover, rest.size)
  }

  @arena.base + block.start + @candidate.header
}

// The address has to be one that `allocate` returned, and that hasn't been freed since.
pub fn Heap.free(edit self, address: Int) {
  block = @region.block_at(address - @candidate.header - @arena.base)
  if block.is_free { panic("only a block that's in use is freed") }

  var hole = block.span
  if @candidate.merge.joins_above and @hole_at(hole.end()) is some(above) {
    _ = @remove_hole(above)
    hole = hole.joined_with(above)
  }

  if @candidate.merge.joins_below and @hole_before(hole.start) is some(below) {
    _ = @remove_hole(below)
    hole = hole.joined_with(below)
  }

  @free_count += 1
  @add_hole(hole, @free_count)
}

// Returns every block, used or free, by address.
pub fn Heap.blocks(self) -> List<Block> {
  var blocks = List<Block>(), at = @usable.start
  while at < @usable.end() {
    block = @region.block_at(at)
    blocks.push(block)
    at = block.span.end()
  }

  blocks
}

// Joins every group of neighboring holes. The last sweep left none, so each group has a hole that
// was made since then, and the rest of the heap needn't be walked.
fn Heap.sweep(edit self) {
  var swept_to = 0
  for start in @unswept.sorted() {
    // Blocks are only divided between sweeps, so this still starts one, unless it was just joined.
    if start >= swept_to and @hole_at(start) is some(hole) { swept_to = @join_group(hole).end() }
  }

  @unswept.clear()
}

// Makes one hole of all those that touch this one. It's as new as its newest part.
fn Heap.join_group(edit self, hole: Span) -> Span {
  var group = hole, freed_at = @remove_hole(hole)
  while (@hole_before(group.start) else @hole_at(group.end())) is some(neighbor) {
    freed_at = max(freed_at, @remove_hole(neighbor))
    group = group.joined_with(neighbor)
  }

  @add_hole(group, freed_at)
  group
}

fn Heap.hole_at(self, start: Offset) -> Span? {
  if start == @usable.end() { return none }
  block = @region.block_at(start)
  if block.is_free { block.span } else { none }
}

fn Heap.hole_before(self, end: Offset) -> Span? {
  if end == @usable.start { return none }
  block = @region.block_before(end)
  if block.is_free { block.span } else { none }
}

fn Heap.find_hole(self, size: Int) -> Span? {
  match @candidate.search {
    :next => @holes.first_fit(size, u64(@rover) + 1) else @holes.first_fit(size, 0)
    :first | :last | :best | :worst | :newest | :oldest => @holes.first_fit(size, 0)
  }
}

// Every search takes the first hole that's large enough, and they differ in how holes are ranked.
fn Heap.rank(self, hole: Span, freed_at: Size) -> Rank {
  match @candidate.search {
    :first | :next => u64(hole.end())
    :last => u64(max_offset - hole.start)
    :best => (u64(hole.size) << 32) | u64(hole.start)
    :worst => (u64(max_offset - hole.size) << 32) | u64(hole.start)
    :newest => ~u64(freed_at)
    :oldest => u64(freed_at)
  }
}

fn Heap.ranks_by_age(self) -> Bool { @candidate.search is :newest | :oldest }

fn Heap.add_hole(edit self, hole: Span, freed_at: Size) {
  @region.mark(Block { span: hole, is_free: true })
  @holes.add(@rank(hole, freed_at), hole)
  if @ranks_by_age() { @freed_at[hole.start] = freed_at }
  if @candidate.merge is :deferred { @unswept.push(hole.start) }
}

// Returns when the hole was freed, or 0 if the search doesn't care.
fn Heap.remove_hole(edit self, hole: Span) -> Size {
  freed_at: Size = if @ranks_by_age() {
    @freed_at.swap_remove(hole.start) else panic("every hole has an age")
  } else {
    0
  }

  @holes.remove(@rank(hole, freed_at))
  freed_at
}
