// Holes by their size, for the `best` search. Each small size has a bin of its own, and a bitmap
// says which bins have any.
import hint
import masks
import sorted { SortedSet }
import cpu/simd512
import ./candidate { Offset, Shift, Span }

const lanes = 16
const max_binned_size = 8191

// A bin isn't sorted, so this limits the time that it takes to search one.
const max_bin_rows = 16

const vacant = u32.max_value()

data Bin {
  starts: List<[u32; lanes]> = [],  // The first `count` are in use, and the rest are vacant.
  count: Size = 0,
  spilled: Size = 0,  // How many more of its holes are in `others`.
}

pub type BySize {
  granule_shift: Shift = 0,  // A bin's size is its position, shifted by this.
  bins: List<Bin> = [],
  occupied: List<u64> = [],  // A bit for each bin.

  // The holes that are large, or found their bin full, or whose size is between two bins.
  others: SortedSet<u64> = SortedSet.new(),
}

pub fn BySize.new() -> BySize { BySize {} }

pub fn BySize.restart(edit self, granule_shift: Shift) {
  var from = 0
  while @next_bin(from) is some(at) {
    for edit row in @bins[at].starts { row.fill(vacant) }
    (@bins[at].count, @bins[at].spilled) = (0, 0)
    from = at + 1
  }

  @occupied.fill(0)
  @others.clear()
  @granule_shift = granule_shift
}

pub inline fn BySize.add(edit self, hole: Span) {
  if hole.size > max_binned_size { return add_other(edit @others, hole) }
  at = hole.size >> @granule_shift
  if at >= @bins.size { @add_bins_to(at) }
  @occupied[at >> 6] |= u64(1) << (at & 63)
  edit bin = @bins[at]
  if at << @granule_shift != hole.size or (bin.count >> 4 == bin.starts.size and not bin.grow()) {
    bin.spilled += 1
    return add_other(edit @others, hole)
  }

  bin.starts[bin.count >> 4][bin.count & 15] = u32(hole.start)
  bin.count += 1
}

pub inline fn BySize.remove(edit self, hole: Span) {
  if hole.size > max_binned_size { return remove_other(edit @others, hole) }
  at = hole.size >> @granule_shift
  edit bin = @bins[at]
  if not bin.remove(u32(hole.start)) {
    bin.spilled -= 1
    remove_other(edit @others, hole)
  }

  @occupied[at >> 6] ^= u64(Int(bin.count + bin.spilled == 0)) << (at & 63)
}

// Returns the lowest of the smallest holes that have at least this size.
pub inline fn BySize.best_fit(self, size: Offset) -> Span? {
  at = @next_bin(size >> @granule_shift) else return best_other(@others, size)
  if @bins[at].spilled > 0 or at << @granule_shift < size { return @best_of_both(size) }
  @lowest_in(at)
}

simd fn BySize.best_of_both(self, size: Offset) -> Span? {
  simd512.enable()
  other = best_other(@others, size)
  var from = size.ceil_div(1 << @granule_shift)
  while @next_bin(from) is some(at) {
    if @bins[at].count > 0 {
      binned = @lowest_in(at)
      return if other is some(hole) and rank(hole) < rank(binned) { hole } else { binned }
    }

    from = at + 1
  }

  other
}

inline fn BySize.next_bin(self, from: Size) -> Size? {
  var wanted = u64.max_value() <<% (from & 63), word = from >> 6
  while word < @occupied.size {
    found = @occupied[word] & wanted
    if found != 0 { return word * 64 + found.trailing_zeros() }
    wanted = u64.max_value()
    word += 1
  }

  none
}

inline fn BySize.lowest_in(self, at: Size) -> Span {
  bin = @bins[at]
  var lows = [vacant; lanes], row = 0, lowest = vacant
  while row * lanes < bin.count {
    for k in 0..lanes { lows[k] = min(lows[k], bin.starts[row][k]) }
    row += 1
  }

  for k in 0..lanes { lowest = min(lowest, lows[k]) }
  Span { start: lowest, size: at << @granule_shift }
}

fn BySize.add_bins_to(edit self, at: Size) {
  hint.no_inline()
  @bins.grow_to(at + 1, Bin {})
  @occupied.grow_to((at >> 6) + 1, 0)
}

fn Bin.grow(edit self) -> Bool {
  hint.no_inline()
  if @starts.size == max_bin_rows { return false }
  @starts.push([vacant; lanes])
  true
}

inline fn Bin.remove(edit self, start: u32) -> Bool {
  var row = 0
  while row * lanes < @count {
    found = masks.bitmask_x16(k => @starts[row][k] == start)
    if found != 0 {
      @count -= 1
      (lane, last) = (u32(found.trailing_zeros()), @starts[@count >> 4][@count & 15])
      for k in 0..lanes {
        @starts[row][k] = if u32(k) == lane { last } else { @starts[row][k] }
      }

      @starts[@count >> 4][@count & 15] = vacant
      return true
    }

    row += 1
  }

  false
}

fn rank(hole: Span) -> u64 { (u64(hole.size) << 32) | u64(hole.start) }

fn add_other(edit others: SortedSet<u64>, hole: Span) {
  hint.no_inline()
  _ = others.add(rank(hole))
}

fn remove_other(edit others: SortedSet<u64>, hole: Span) {
  hint.no_inline()
  if not others.remove(rank(hole)) { panic("only a hole that was added is removed") }
}

fn best_other(others: SortedSet<u64>, size: Offset) -> Span? {
  hint.no_inline()
  for found in others.iter().at_least(rank(Span { start: 0, size })) {
    return Span { start: Int(found & 0xffff_ffff), size: Int(found >> 32) }
  }

  none
}
