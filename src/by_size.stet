// Holes by their size, for the `best` search. Each small size has a bin of its own, and a bitmap
// says which bins have any.
import sorted { SortedSet }
import cpu/simd512
import ./candidate { Offset, Shift, Span }

const lanes = 16
const max_binned_size = 8191

// The starts go from the highest to the lowest, which is the next to be used, and then come zeros.
data Bin {
  starts: List<[u32; lanes]> = [],
  count: Offset = 0,
  spilled: Offset = 0,  // How many more of its holes are in `others`.
}

pub type BySize {
  max_bin_rows: Size,        // This limits the time that it takes to make room in a bin.
  granule_shift: Shift = 0,  // A bin's size is its position, shifted by this.
  bins: List<Bin> = [],
  occupied: List<u64> = [],  // A bit for each bin.

  // The holes that are large, or found their bin full, or whose size is between two bins.
  others: SortedSet<u64> = SortedSet.new(),
}

pub fn BySize.new(max_bin_rows: Size = 256) -> BySize { BySize { max_bin_rows } }

pub fn BySize.restart(edit self, granule_shift: Shift) {
  var from = 0
  while @next_bin(from) is some(at) {
    for edit row in @bins[at].starts { row.fill(0) }
    (@bins[at].count, @bins[at].spilled) = (0, 0)
    from = at + 1
  }

  @occupied.fill(0)
  @others.clear()
  @granule_shift = granule_shift
}

pub inline fn BySize.add(edit self, hole: Span) {
  if hole.size > max_binned_size { return add_other(edit @others, hole) }
  at = hole.size >> @granule_shift
  if at >= @bins.size { @add_bins_to(at) }
  @occupied[at >> 6] |= u64(1) << (at & 63)
  edit bin = @bins[at]
  if at << @granule_shift != hole.size
      or (bin.count >> 4 == bin.starts.size and not bin.grow(@max_bin_rows)) {
    bin.spilled += 1
    return add_other(edit @others, hole)
  }

  bin.add(u32(hole.start))
}

pub inline fn BySize.remove(edit self, hole: Span) {
  if hole.size > max_binned_size { return remove_other(edit @others, hole) }
  at = hole.size >> @granule_shift
  edit bin = @bins[at]
  if bin.spilled > 0 and @others.has(rank(hole)) {
    bin.spilled -= 1
    remove_other(edit @others, hole)
  } else {
    bin.remove(u32(hole.start))
  }

  @occupied[at >> 6] ^= u64(Int(bin.count + bin.spilled == 0)) << (at & 63)
}

// Returns the lowest of the smallest holes that have at least this size.
pub inline fn BySize.best_fit(self, size: Offset) -> Span? {
  at = @next_bin(size >> @granule_shift) else return best_other(@others, size)
  if @bins[at].spilled > 0 or at << @granule_shift < size { return @best_of_both(size) }
  @lowest_in(at)
}

simd fn BySize.best_of_both(self, size: Offset) -> Span? {
  simd512.enable()
  other = best_other(@others, size)
  var from = size.ceil_div(1 << @granule_shift)
  while @next_bin(from) is some(at) {
    if @bins[at].count > 0 {
      binned = @lowest_in(at)
      return if other is some(hole) and rank(hole) < rank(binned) { hole } else { binned }
    }

    from = at + 1
  }

  other
}

inline fn BySize.next_bin(self, from: Size) -> Size? {
  var wanted = u64.max_value() <<% (from & 63), word = from >> 6
  while word < @occupied.size {
    found = @occupied[word] & wanted
    if found != 0 { return word * 64 + found.trailing_zeros() }
    wanted = u64.max_value()
    word += 1
  }

  none
}

inline fn BySize.lowest_in(self, at: Size) -> Span {
  bin = @bins[at]
  last = bin.count - 1
  Span { start: bin.starts[last >> 4][last & 15], size: at << @granule_shift }
}

fn BySize.add_bins_to(edit self, at: Size) {
  @bins.grow_to(at + 1, Bin {})
  @occupied.grow_to((at >> 6) + 1, 0)
}

fn Bin.grow(edit self, max_rows: Size) -> Bool {
  if @starts.size == max_rows { return false }
  @starts.push([0; lanes])
  true
}

// Moves each lower start along by one lane, a row at a time.
inline fn Bin.add(edit self, start: u32) {
  var at = @count >> 4, earlier = [u32(0); lanes]
  @count += 1
  loop {
    carried = if at > 0 { @starts[at - 1][lanes - 1] } else { u32.max_value() }
    edit row = @starts[at]
    for k in 0..lanes {
      earlier[k] = if k == 0 { carried } else { row[(k - 1) & 15] }
    }

    for k in 0..lanes { row[k] = max(row[k], min(earlier[k], start)) }
    if carried > start { return }
    at -= 1
  }
}

inline fn Bin.remove(edit self, start: u32) {
  @count -= 1
  var at = @count >> 4, carried = u32(0), later = [u32(0); lanes]
  loop {
    edit row = @starts[at]
    for k in 0..lanes {
      later[k] = if k == lanes - 1 { carried } else { row[(k + 1) & 15] }
    }

    carried = row[0]
    for k in 0..lanes {
      row[k] = if row[k] > start { row[k] } else { later[k] }
    }

    if at == 0 or carried >= start { return }
    at -= 1
  }
}

fn rank(hole: Span) -> u64 { (u64(hole.size) << 32) | u64(hole.start) }

fn add_other(edit others: SortedSet<u64>, hole: Span) { _ = others.add(rank(hole)) }

fn remove_other(edit others: SortedSet<u64>, hole: Span) {
  if not others.remove(rank(hole)) { panic("only a hole that was added is removed") }
}

fn best_other(others: SortedSet<u64>, size: Offset) -> Span? {
  for found in others.iter().at_least(rank(Span { start: 0, size })) {
    return Span { start: Int(found & 0xffff_ffff), size: Int(found >> 32) }
  }

  none
}
