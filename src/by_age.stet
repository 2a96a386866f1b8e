// Holes in the order that they were freed, for the `newest` and `oldest` searches.
//
// A hole's age is its position in a tree of sizes, and a newer one has a higher position. The hole
// keeps that in its own bytes, as a note.
import cpu/simd512
import sorted/numbers
import ./candidate { Offset, Span }
import ./max_tree { Direction, MaxTree, Position }
import ./region { Block, Region, min_noted_size }

pub type Age = Position

// Ages are renumbered when they reach this many times the number of holes, to keep the tree small.
const spread = 4
const min_capacity = 64

pub type ByAge {
  sizes: MaxTree = MaxTree.new(),
  starts: List<u32> = [],  // One for each age that has been given out.
  capacity: Size = min_capacity,
  tiny_holes: Map<Int, Age> = Map(),  // By their starts. These have no room for a note.
}

// Whether each note that it would write is inside one of the region's holes.
pub spec fn ByAge.notes_only_holes(self, region: Region) -> Bool {
  every age: Age {
    if age < @starts.size and @sizes.get(age) >= min_noted_size {
      region.holds(Block {
        span: Span { start: @starts[age], size: @sizes.get(age) },
        is_free: true,
      })
    }
  }
}

pub fn ByAge.new() -> ByAge { ByAge {} }

// The ages below `age_count` count as given out.
pub fn ByAge.restart(edit self, age_count: Size) {
  @sizes.clear()
  @tiny_holes.clear()
  @starts.clear()
  @starts.grow_to(age_count, 0)
  @capacity = max(spread * age_count, min_capacity)
}

// Returns an age that's newer than every hole's. The other holes' ages may change.
pub inline fn ByAge.new_age(edit self, edit region: Region) -> Age {
  claim if (old self).notes_only_holes(old region) {
    every block: Block { region.holds(block) == (old region).holds(block) }
  }

  if @starts.size >= @capacity { @renumber(edit region) }
  @starts.push(0)
  @starts.size - 1
}

pub inline fn ByAge.age_of(self, hole: Span, region: Region) -> Age {
  if hole.size >= min_noted_size { return region.note(hole) }
  @tiny_holes.get(hole.start) else panic("every hole has an age")
}

pub inline fn ByAge.add(edit self, hole: Span, age: Age, edit region: Region) {
  @sizes.raise(age, u32(hole.size))
  @record(hole, age, edit region)
}

pub inline fn ByAge.remove(edit self, hole: Span, region: Region) -> Age {
  age = @forget(hole, region)
  @sizes.lower(age, 0, :within_page)
  age
}

// Replaces a hole with a part of it, which is just as old.
pub inline fn ByAge.shrink(edit self, hole: Span, rest: Span, edit region: Region) {
  age = @forget(hole, region)
  @sizes.lower(age, u32(rest.size), :within_page)
  @record(rest, age, edit region)
}

pub inline fn ByAge.has(self, hole: Span, region: Region) -> Bool {
  age: Age = if hole.size >= min_noted_size {
    region.note(hole)
  } else {
    @tiny_holes.get(hole.start) else return false
  }

  age < @starts.size and Int(@starts[age]) == hole.start and Int(@sizes.get(age)) == hole.size
}

// Whether there's another hole of at least this size that's newer (up) or older (down).
pub inline fn ByAge.has_fit_beyond(
  edit self,
  age: Age,
  direction: Direction,
  size: Offset,
) -> Bool {
  @sizes.has_beyond(age, direction, u32(size))
}

// Returns the oldest (up) or the newest (down) hole of at least this size.
pub fn ByAge.find(edit self, direction: Direction, size: Offset) -> Span? {
  age = try @sizes.find(if direction is :up { 0 } else { @starts.size }, direction, u32(size))
  Span { start: @starts[age], size: @sizes.get(age) }
}

// Visits the holes from the lowest to the highest, each with the number that are older.
pub inline fn ByAge.each_hole(self, visit: fn(Span, Age)) {
  entries = @sizes.entries()
  var order =
    List.filled_by(entries.size, rank => (u64(@starts[entries[rank].position]) << 32) | u64(rank))
  numbers.sort_u64s(edit order)
  for key in order {
    rank = Int(key & 0xffff_ffff)
    visit(Span { start: Int(key >> 32), size: entries[rank].value }, rank)
  }
}

// Gives the holes consecutive ages from 0, in the same order.
simd fn ByAge.renumber(edit self, edit region: Region) {
  claim if (old self).notes_only_holes(old region) {
    every block: Block { region.holds(block) == (old region).holds(block) }
  }

  simd512.enable()
  holes = @sizes.entries().map(entry => (@starts[entry.position], entry.value))
  @restart(holes.size)
  for age, (start, size) in holes { @add(Span { start, size }, age, edit region) }
}

inline fn ByAge.record(edit self, hole: Span, age: Age, edit region: Region) {
  @starts[age] = u32(hole.start)
  if hole.size >= min_noted_size {
    region.set_note(hole, u32(age))
  } else {
    @tiny_holes[hole.start] = age
  }
}

inline fn ByAge.forget(edit self, hole: Span, region: Region) -> Age {
  if hole.size >= min_noted_size { return region.note(hole) }
  @tiny_holes.swap_remove(hole.start) else panic("every hole has an age")
}
