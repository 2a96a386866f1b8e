// An allocator for the few calls of an experiment. The search for one restarts it a hundred
// thousand times, so it keeps only a list of holes, and the caller remembers its blocks.
import ./candidate { Arena, Candidate, Number, Offset, Span }

data Hole { span: Span, freed_at: Size }

pub type SmallHeap {
  candidate: Candidate,
  arena: Arena,
  holes: List<Hole> = [],  // By address.
  rover: Offset = 0,       // Where the last search stopped.
  free_count: Size = 0,
}
  claim every hole in @holes { is_well_placed(hole.span, @candidate, @arena) }
  claim every j in 0..@holes.size {
    every i in 0..j { @holes[i].span.end() <= @holes[j].span.start }
  }

// Whether it's inside the arena, and the address after its header is aligned.
spec fn is_well_placed(span: Span, candidate: Candidate, arena: Arena) -> Bool {
  span.size > 0
    and span.end() <= arena.size
    and span.size % candidate.alignment == 0
    and (arena.base + span.start + candidate.header) % candidate.alignment == 0
}

// Whether the block is well placed, and none of its bytes are in a hole.
pub spec fn SmallHeap.is_taken(self, block: Span) -> Bool {
  is_well_placed(block, @candidate, @arena)
    and every hole in @holes { hole.span.is_apart_from(block) }
}

pub spec fn SmallHeap.has_room(self, block: Span, request: Number) -> Bool {
  block.size >= @candidate.header + request
}

pub fn SmallHeap.new(candidate: Candidate, arena: Arena) -> SmallHeap {
  var heap = SmallHeap { candidate, arena }
  heap.restart(candidate, arena)
  heap
}

pub fn SmallHeap.restart(edit self, candidate: Candidate, arena: Arena) {
  (@candidate, @arena, @rover, @free_count) = (candidate, arena, 0, 0)
  @holes.clear()
  if candidate.first_hole(arena) is some(span) { @holes.push(Hole { span, freed_at: 0 }) }
}

pub fn SmallHeap.address_of(self, block: Span) -> Int {
  @arena.base + block.start + @candidate.header
}

pub inline fn SmallHeap.allocate(edit self, request: Number) -> Span? {
  // The block has room for the request, and has no byte of any that was taken before.
  claim if result is some(given) {
    @is_taken(given) and given.size >= @candidate.header + request
  }

  claim every other: Span {
    if (old self).is_taken(other) {
      @is_taken(other) and if result is some(given) { given.is_apart_from(other) }
    }
  }

  size = @candidate.block_size(request)
  var found = @find_hole(size)
  if found is none and @candidate.merge is :deferred {
    @sweep()
    found = @find_hole(size)
  }

  at = try found
  (block, leftover) = @candidate.divide(@holes[at].span, size)
  @use_hole(at, leftover)
  block
}

// Returns the block as it is afterwards, or none if that's refused.
pub fn SmallHeap.resize(edit self, block: Span, request: Number) -> Span? {
  proved require @is_taken(block)

  // The block has room for its new size. After a refusal, all of it is still taken.
  claim if result is some(given) {
    @is_taken(given) and @has_room(given, request)
  } else {
    @is_taken(block)
  }

  // It has no byte of any other block, and those stay taken.
  claim every other: Span {
    if (old self).is_taken(other) and other.is_apart_from(block) {
      @is_taken(other) and if result is some(given) { given.is_apart_from(other) }
    }
  }

  above = @holes.find_where(hole => hole.span.start == block.end())
  size = @candidate.block_size(request)
  match @candidate.plan_resize(block, above.map(at => @holes[at].span), size) {
    :leave => {
      moved = try @allocate(request)
      @free(block)
      moved
    }
    :keep => block
    :trim(kept, spare) => {
      @free(spare)
      kept
    }
    :grow(taken, leftover) => {
      @use_hole(above else panic("a block only grows into a hole"), leftover)
      block.joined_with(taken)
    }
  }
}

pub inline fn SmallHeap.free(edit self, block: Span) {
  proved require @is_taken(block)
  claim every other: Span {
    if (old self).is_taken(other) and other.is_apart_from(block) { @is_taken(other) }
  }

  at = @holes.count(hole => hole.span.start < block.start)
  @free_count += 1
  @holes.insert(at, Hole { span: block, freed_at: @free_count })
  if @candidate.merge.joins_above and at + 1 < @holes.size { @join_with_previous(at + 1) }
  if @candidate.merge.joins_below and at > 0 { @join_with_previous(at) }
}

// Returns the size of each hole, and of each series of neighboring holes if they were merged.
pub fn SmallHeap.free_sizes(self) -> List<Int> {
  var sizes = List<Int>()
  for at, first in @holes {
    var end: Int = first.span.start
    for hole in @holes[at..] {
      if hole.span.start != end { break }
      end = hole.span.end()
      sizes.push(end - first.span.start)
    }
  }

  sizes
}

// Returns the block's size, and what that would be with each further hole in the series above it.
pub fn SmallHeap.sizes_in_place(self, block: Span) -> List<Int> {
  var sizes: List<Int> = [block.size], end = block.end()
  for hole in @holes {
    if hole.span.start == end {
      end = hole.span.end()
      sizes.push(end - block.start)
    }
  }

  sizes
}

inline fn SmallHeap.use_hole(edit self, at: Size, leftover: Span?) {
  proved require at < @holes.size
    and if leftover is some(rest) {
      is_well_placed(rest, @candidate, @arena)
        and @holes[at].span.start <= rest.start
        and rest.end() <= @holes[at].span.end()
    }

  if leftover is some(rest) {
    @holes[at].span = rest
    @rover = rest.start
  } else {
    @rover = @holes.remove(at).span.end()
  }
}

inline fn SmallHeap.sweep(edit self) {
  claim every block: Span {
    if (old self).is_taken(block) { @is_taken(block) }
  }

  for at in reverse 1..@holes.size { @join_with_previous(at) }
}

// Does nothing unless the two holes touch.
fn SmallHeap.join_with_previous(edit self, at: Int) {
  claim every block: Span {
    if (old self).is_taken(block) { @is_taken(block) }
  }

  (lower, upper) = (@holes[at - 1], @holes[at])
  if lower.span.end() != upper.span.start { return }
  @holes[at - 1] = Hole {
    span: lower.span.joined_with(upper.span),
    freed_at: max(lower.freed_at, upper.freed_at),
  }

  _ = @holes.remove(at)
}

inline fn SmallHeap.find_hole(self, size: Int) -> Size? {
  var found: Size? = none
  for at, hole in @holes {
    if hole.span.size < size { continue }
    if found is some(other) and @rank(@holes[other]) <= @rank(hole) { continue }
    found = at
  }

  found
}

// The search prefers the hole with the lowest rank.
inline fn SmallHeap.rank(self, hole: Hole) -> Int {
  match @candidate.search {
    :first => 0
    :last => -hole.span.start
    :next => Int(hole.span.end() <= @rover)
    :best => hole.span.size
    :worst => -hole.span.size
    :newest => -hole.freed_at
    :oldest => hole.freed_at
  }
}
