// Holes in the order of their addresses, for the `first`, `last`, `next` and `worst` searches.
//
// The heap is divided into cells, which are too small for two holes to start in one. A cell's value
// in the tree is the size of the hole that starts there, followed by its place in the cell.
import ./candidate { Offset, Shift, Span }
import ./max_tree { Direction, MaxTree }

pub type ByAddress {
  tree: MaxTree = MaxTree.new(),
  granule_shift: Shift = 0,
  cell_shift: Shift = 0,
  place_bits: Shift = 0,
}

pub fn ByAddress.new() -> ByAddress { ByAddress {} }

// Every hole has to start at a multiple of the granule, and have a size in this range.
pub fn ByAddress.restart(edit self, granule_shift: Shift, smallest: Offset, largest: Offset) {
  require 0 < smallest <= 4096

  @tree.clear()
  spare_bits = 32 - u64(largest).bit_width()
  @granule_shift = granule_shift
  @place_bits = (u64(smallest).bit_width() - 1 - granule_shift).clamp(0, spare_bits)
  @cell_shift = granule_shift + @place_bits
}

// It replaces any smaller hole with the same start.
pub inline fn ByAddress.add(edit self, hole: Span) {
  @tree.raise(hole.start >> @cell_shift, u32(@value_of(hole)))
}

pub inline fn ByAddress.remove(edit self, hole: Span) {
  @tree.lower(hole.start >> @cell_shift, 0, :exact)
}

pub inline fn ByAddress.has(self, hole: Span) -> Bool {
  hole.start & ((1 << @granule_shift) - 1) == 0
    and Int(@tree.get(hole.start >> @cell_shift)) == @value_of(hole)
}

// Whether there's another hole of at least this size on one side of a hole.
pub inline fn ByAddress.has_fit_beyond(
  edit self,
  hole: Span,
  direction: Direction,
  size: Offset,
) -> Bool {
  require size <= hole.size

  @tree.has_beyond(hole.start >> @cell_shift, direction, u32(size << @place_bits))
}

// Returns the nearest hole of at least this size. `from` mustn't be inside a hole.
pub inline fn ByAddress.find(edit self, from: Offset, direction: Direction, size: Offset) -> Span? {
  // From between two granules, a search upward could return the small hole that ends there.
  require direction is :down or from & ((1 << @granule_shift) - 1) == 0

  cell = try @tree.find(from >> @cell_shift, direction, try u32.of(size << @place_bits))
  @hole_in(cell, @tree.get(cell))
}

// Visits the holes from the lowest to the highest.
pub inline fn ByAddress.each_hole(self, visit: fn(Span)) {
  for entry in @tree.entries() { visit(@hole_in(entry.position, entry.value)) }
}

inline fn ByAddress.hole_in(self, cell: Offset, value: Offset) -> Span {
  place = value & ((1 << @place_bits) - 1)
  Span { start: (cell << @cell_shift) + (place << @granule_shift), size: value >> @place_bits }
}

pub inline fn ByAddress.largest_size(self) -> Offset { Int(@tree.bound()) >> @place_bits }

pub inline fn ByAddress.prefetch(self, at: Int) { @tree.prefetch(at >> @cell_shift) }

inline fn ByAddress.value_of(self, hole: Span) -> Int {
  (hole.size << @place_bits) + ((hole.start >> @granule_shift) & ((1 << @place_bits) - 1))
}
