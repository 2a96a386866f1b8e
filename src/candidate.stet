// A candidate is one guess at the console's allocator. This module has its seven rules, and the
// arithmetic that follows from them.

// An address or a requested size. The limit leaves room to add a header or an offset to one.
pub type Number = Int where 0 <= it < 1 << 62

// What a request returns: an address, or none for a refusal.
pub type Answer = Int?

// A size or a position within a heap.
pub type Offset = Int where 0 <= it < 1 << 32

// How far an offset is shifted, to multiply or divide it by a power of two.
pub type Shift = Int where 0 <= it <= 12

pub type Header = Int where 0 <= it <= 1024

pub type Alignment = Int
  where 1 <= it <= 4096 and it.is_power_of_two(), "must be a power of two, up to 4096"

pub type Threshold = Int where 1 <= it <= 65536

// Which hole is used, of those that are large enough. Ties go to the lowest address.
pub type Search =
  | first   // the lowest
  | last    // the highest
  | next    // the first from where the last search stopped, wrapping around
  | best    // the smallest
  | worst   // the largest
  | newest  // the one that was freed last
  | oldest  // the one that was freed first

// The end of a hole that a block is carved from.
pub type End = low | high

// Whether a block joins the hole below it and the hole above it as it's freed. `deferred` joins all
// neighboring holes, but only when a request finds none that's large enough.
pub table Merge | joins_below: Bool | joins_above: Bool {
  off           | false             | false
  below         | true              | false
  above         | false             | true
  both          | true              | true
  deferred      | false             | false
}

// What becomes of a block that's resized.
pub type Resize =
  | move  // It always moves.
  | keep  // It's left alone if it's large enough, and otherwise moves.
  | trim  // The same, but spare bytes that reach the threshold are cut off and freed.
  | grow  // The same, but one that's too small first tries the hole just above it.

pub data Candidate {
  header: Header,
  alignment: Alignment,
  search: Search,
  split: Threshold,  // The smallest leftover that becomes a hole. Less stays with the block.
  carve: End,
  merge: Merge,
  resize: Resize,
}

// The memory that the console's allocator manages. Each address in it is a `Number`.
pub data Arena { base: Number, size: Offset } where base + size <= 1 << 62

// Some of a heap's bytes. `first_hole` and a `SmallHeap` count from the arena's base, and a `Heap`
// counts from its first block.
pub data Span { start: Offset, size: Offset }

// How a candidate resizes one block.
pub type Plan =
  | leave  // A new block is requested, and then this one is freed.
  | keep
  | trim(kept: Span, spare: Span)       // These are the parts of the block.
  | grow(taken: Span, leftover: Span?)  // These are the parts of the hole above it.

pub fn Span.end(self) -> Int { @start + @size }

pub spec fn Span.is_apart_from(self, other: Span) -> Bool {
  @end() <= other.start or other.end() <= @start
}

// Whether this is the other span with up to `slack` more bytes at its end.
pub spec fn Span.extends(self, other: Span, slack: Int) -> Bool {
  @start == other.start and other.size <= @size <= other.size + slack and @end() < 1 << 32
}

// Whether the parts cover this span exactly, with no overlap.
pub spec fn Span.is_divided_into(self, block: Span, leftover: Span?) -> Bool {
  rest = leftover else return block == self
  block.size > 0
    and rest.size > 0
    and rest.size + block.size == @size
    and min(rest.start, block.start) == @start
    and (rest.end() == block.start or block.end() == rest.start)
}

pub fn Span.joined_with(self, neighbor: Span) -> Span {
  require @end() == neighbor.start or neighbor.end() == @start

  Span { start: min(@start, neighbor.start), size: @size + neighbor.size }
}

// Returns the bytes that a request takes, with its header and padding.
pub inline fn Candidate.block_size(self, request: Number) -> Int {
  claim result >= @header + request and result > @header
  claim result % @alignment == 0
  claim result - @alignment < @header + max(request, 1)

  (@header + max(request, 1) + @alignment - 1) & ~(@alignment - 1)
}

// A candidate adds at least its header to a request, and less than its header plus its alignment.
// Only one multiple of its alignment is in that range, so a coarser one's size may be its size too.
pub proof fn rounds_alike(fine: Candidate, coarse: Candidate, request: Number) {
  require fine.header <= coarse.header, fine.alignment <= coarse.alignment
  require coarse.block_size(request) - max(request, 1) < fine.header + fine.alignment
  claim fine.block_size(request) == coarse.block_size(request)

  prove coarse.block_size(request) % fine.alignment == 0 by bits
}

// Returns the one hole of an empty heap, or none if there's no room for it. It's trimmed so that
// the address after each header is aligned.
pub fn Candidate.first_hole(self, arena: Arena) -> Span? {
  claim if result is some(hole) {
    hole.size > 0
      and hole.end() <= arena.size
      and hole.size % @alignment == 0
      and (arena.base + hole.start + @header) % @alignment == 0
  }

  // No more is trimmed than has to be: the hole covers every place where a block could go.
  claim if result is some(hole) {
    hole.start < @alignment and arena.size - hole.end() < @alignment
  }

  claim every at: Offset {
    if (arena.base + at + @header) % @alignment == 0 and at + @alignment <= arena.size {
      result is some(hole) and hole.start <= at and at + @alignment <= hole.end()
    }
  }

  first_address = (arena.base + @header).round_up(@alignment)
  start = first_address - @header - arena.base
  if arena.size - start < @alignment { return none }
  Span { start, size: (arena.size - start) / @alignment * @alignment }
}

// Divides a hole into a block of at least `size` bytes, and what's left over as a smaller hole.
pub inline fn Candidate.divide(self, hole: Span, size: Offset) -> (Span, Span?) {
  require 0 < size <= hole.size, hole.end() < 1 << 32

  // The block is large enough, and the parts cover the hole exactly, with no overlap.
  claim result.0.size >= size
  claim hole.is_divided_into(result.0, result.1)

  // It's split just when the leftover reaches the threshold, and then the block is at the right
  // end.
  claim (result.1 is not none) == (hole.size >= size + @split)
  claim if result.1 is some(rest) { result.0.size == size and rest.size >= @split }
  claim match @carve {
    :low => result.0.start == hole.start
    :high => result.0.end() == hole.end()
  }

  leftover = hole.size - size
  if leftover < @split { return (hole, none) }
  match @carve {
    :low => (Span { start: hole.start, size }, Span { start: hole.start + size, size: leftover })
    :high => (Span { start: hole.start + leftover, size }, Span { ..hole, size: leftover })
  }
}

// Decides how a block comes to have `size` bytes, given the hole that's just above it.
pub fn Candidate.plan_resize(self, block: Span, above: Span?, size: Int) -> Plan {
  require size > 0, block.end() < 1 << 32
  require if above is some(hole) { hole.start == block.end() and hole.end() < 1 << 32 }

  // A block that stays has room, and has no bytes but its own and the hole's.
  claim match result {
    :leave => true
    :keep => block.size >= size
    :trim(kept, spare) => kept == Span { ..block, size } and block.is_divided_into(kept, spare)
    :grow(taken, leftover) => above is some(hole)
      and hole.is_divided_into(taken, leftover)
      and taken.start == block.end()
      and block.size < size <= block.size + taken.size
  }

  // It stays just when its rule allows.
  claim (result is not :leave) == match @resize {
    :move => false
    :keep | :trim => size <= block.size
    :grow => size <= block.size + (above?.size else 0)
  }

  // What it doesn't need is split off just when that reaches the threshold.
  claim (result is :trim(_, _)) == (@resize is :trim | :grow and block.size >= size + @split)
  claim if result is :grow(taken, leftover) and above is some(hole) {
    (leftover is not none) == (block.size + hole.size >= size + @split)
      and (leftover is none or block.size + taken.size == size)
  }

  if @resize is :move { return :leave }
  from_low_end = Candidate { ..self, carve: :low }
  if size <= block.size {
    (kept, spare) = from_low_end.divide(block, size)
    return if @resize is not :keep and spare is some(rest) { :trim(kept, rest) } else { :keep }
  }

  if @resize is :grow and above is some(hole) and size <= block.size + hole.size {
    (taken, leftover) = from_low_end.divide(hole, size - block.size)
    return :grow(taken, leftover)
  }

  :leave
}
