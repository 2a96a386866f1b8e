// An allocator for the few calls of an experiment. The search for one restarts it a hundred
// thousand times, so it keeps only a list of holes, and the caller remembers its blocks.
import ./candidate { Arena, Candidate, Number, Offset, Span }

data Hole { span: Span, freed_at: Size }

pub type SmallHeap {
  candidate: Candidate,
  base: Number = 0,
  holes: List<Hole> = [],  // By address.
  rover: Offset = 0,       // Where the last search stopped.
  free_count: Size = 0,
}

pub fn SmallHeap.new(candidate: Candidate, arena: Arena) -> SmallHeap {
  var heap = SmallHeap { candidate }
  heap.restart(candidate, arena)
  heap
}

pub fn SmallHeap.restart(edit self, candidate: Candidate, arena: Arena) {
  (@candidate, @base, @rover, @free_count) = (candidate, arena.base, 0, 0)
  @holes.clear()
  if candidate.first_hole(arena) is some(span) { @holes.push(Hole { span, freed_at: 0 }) }
}

pub fn SmallHeap.address_of(self, block: Span) -> Int { @base + block.start + @candidate.header }

pub inline fn SmallHeap.allocate(edit self, request: Number) -> Span? {
  size = @candidate.block_size(request)
  var found = @find_hole(size)
  if found is none and @candidate.merge is :deferred {
    for at in reverse 1..@holes.size { @join_with_previous(at) }
    found = @find_hole(size)
  }

  at = try found
  (block, leftover) = @candidate.divide(@holes[at].span, size)
  if leftover is some(rest) {
    @holes[at].span = rest
    @rover = rest.start
  } else {
    _ = @holes.remove(at)
    @rover = block.end()
  }

  block
}

pub inline fn SmallHeap.free(edit self, block: Span) {
  at = @holes.count(hole => hole.span.start < block.start)
  @free_count += 1
  @holes.insert(at, Hole { span: block, freed_at: @free_count })
  if @candidate.merge.joins_above and at + 1 < @holes.size { @join_with_previous(at + 1) }
  if @candidate.merge.joins_below and at > 0 { @join_with_previous(at) }
}

// Returns the size of each hole, and of each series of neighboring holes if they were merged.
pub fn SmallHeap.free_sizes(self) -> List<Int> {
  var sizes = List<Int>()
  for at, first in @holes {
    var end: Int = first.span.start
    for hole in @holes[at..] {
      if hole.span.start != end { break }
      end = hole.span.end()
      sizes.push(end - first.span.start)
    }
  }

  sizes
}

// Does nothing unless the two holes touch.
fn SmallHeap.join_with_previous(edit self, at: Int) {
  (lower, upper) = (@holes[at - 1], @holes[at])
  if lower.span.end() != upper.span.start { return }
  @holes[at - 1] = Hole {
    span: lower.span.joined_with(upper.span),
    freed_at: max(lower.freed_at, upper.freed_at),
  }

  _ = @holes.remove(at)
}

inline fn SmallHeap.find_hole(self, size: Int) -> Size? {
  var found: Size? = none
  for at, hole in @holes {
    if hole.span.size < size { continue }
    if found is some(other) and @rank(@holes[other]) <= @rank(hole) { continue }
    found = at
  }

  found
}

// The search prefers the hole with the lowest rank.
inline fn SmallHeap.rank(self, hole: Hole) -> Int {
  match @candidate.search {
    :first => 0
    :last => -hole.span.start
    :next => Int(hole.span.end() <= @rover)
    :best => hole.span.size
    :worst => -hole.span.size
    :newest => -hole.freed_at
    :oldest => hole.freed_at
  }
}
