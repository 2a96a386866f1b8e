// A sparse array of numbers, in which it's quick to find the next or the previous one that's large
// enough. Every position starts at 0.
//
// It's a tree of at least five levels, whose nodes are vectors. Each lane above the leaves holds a
// bound on the row below it. Lowering a number may leave the upper bounds too high, and a search
// that's misled by one corrects it.
import masks
import cpu/simd512

const lanes = 16
const fixed_levels = 5

// The three lowest levels are kept in pages, which are made as they're needed.
const page_levels = 3
const first_rows = [0, 256, 272]

pub type Position = Int where 0 <= it < 1 << 32

type Row = [u32; lanes]
type Page = [Row; 273]
type Level = Int where 0 <= it <= 7

pub type Direction = up | down

// Which bounds are corrected as a value is lowered. The rest are left to the searches.
pub type Upkeep = within_page | exact

pub data Entry { position: u32, value: u32 }

pub type MaxTree {
  pages: List<Box<Page>?> = [],
  page_bounds: List<Row> = [],
  section_bounds: List<Row> = [[0; lanes]],
  higher_levels: List<List<Row>> = [],  // These are added until the top level has just one row.
}

pub fn MaxTree.new() -> MaxTree { MaxTree {} }

pub inline fn MaxTree.get(self, at: Position) -> u32 {
  if at >> 12 >= @pages.size { return 0 }
  page = @pages[at >> 12] else return 0
  page.value[row_in_page(0, at)][lane_of(0, at)]
}

// The value mustn't be less than the one that's there.
pub inline fn MaxTree.raise(edit self, at: Position, value: u32) {
  if not @has_page(at) { @add_page(at) }
  edit page = @pages[at >> 12] else panic("it was just added")
  raise_lane(edit page.value[row_in_page(0, at)], lane_of(0, at), value)
  raise_lane(edit page.value[row_in_page(1, at)], lane_of(1, at), value)
  raise_lane(edit page.value[row_in_page(2, at)], lane_of(2, at), value)
  if value <= @page_bounds[at >> 16][lane_of(3, at)] { return }
  raise_lane(edit @page_bounds[at >> 16], lane_of(3, at), value)
  raise_lane(edit @section_bounds[at >> 20], lane_of(4, at), value)
  for level in fixed_levels..=@top_level() {
    raise_lane(edit @higher_row(level, at), lane_of(level, at), value)
  }
}

// The value mustn't be more than the one that was raised there.
pub inline fn MaxTree.lower(edit self, at: Position, value: u32, upkeep: Upkeep) {
  claim every other: Position {
    @get(other) == if other == at { value } else { (old self).get(other) }
  }

  edit page = @pages[at >> 12] else panic("only a position that was raised is lowered")
  var bound = set_lane(edit page.value[row_in_page(0, at)], lane_of(0, at), value)
  bound = set_lane(edit page.value[row_in_page(1, at)], lane_of(1, at), bound)
  bound = set_lane(edit page.value[row_in_page(2, at)], lane_of(2, at), bound)
  if upkeep is :exact {
    bound = set_lane(edit @page_bounds[at >> 16], lane_of(3, at), bound)
    bound = set_lane(edit @section_bounds[at >> 20], lane_of(4, at), bound)
    for level in fixed_levels..=@top_level() {
      bound = set_lane(edit @higher_row(level, at), lane_of(level, at), bound)
    }
  }
}

pub inline fn MaxTree.prefetch(self, at: Int) {
  if @pages.get(at >> 12) is some(some(page)) { page.value.prefetch((at & 0xfff) >> 4) }
}

// Returns the largest value if the bounds were kept exact, and otherwise at least that.
pub inline fn MaxTree.bound(self) -> u32 { largest(@row(@top_level(), 0)) }

// Whether there's a value of at least `least` beyond a position that was raised. The answer is
// nearly always no, which this finds with a single branch.
pub inline fn MaxTree.has_beyond(
  edit self,
  at: Position,
  direction: Direction,
  least: u32,
) -> Bool {
  page = @pages[at >> 12] else panic("it was raised")
  var found = lanes_beyond(page.value[row_in_page(0, at)], lane_of(0, at), direction, least)
    | lanes_beyond(page.value[row_in_page(1, at)], lane_of(1, at), direction, least)
    | lanes_beyond(page.value[row_in_page(2, at)], lane_of(2, at), direction, least)
    | lanes_beyond(@page_bounds[at >> 16], lane_of(3, at), direction, least)
    | lanes_beyond(@section_bounds[at >> 20], lane_of(4, at), direction, least)
  for level in fixed_levels..=@top_level() {
    found |= lanes_beyond(@higher_row(level, at), lane_of(level, at), direction, least)
  }

  found != 0 and @find(if direction is :up { at + 1 } else { at - 1 }, direction, least) is not none
}

// Returns the nearest position with a value of at least `least`, starting at `from`.
pub inline fn MaxTree.find(edit self, from: Int, direction: Direction, least: u32) -> Position? {
  require least > 0

  if direction is :up { @find_up(from, least) } else { @find_down(from, least) }
}

simd fn MaxTree.find_up(edit self, from: Int, least: u32) -> Position? {
  simd512.enable()
  @walk(from, :up, least)
}

simd fn MaxTree.find_down(edit self, from: Int, least: u32) -> Position? {
  simd512.enable()
  @walk(min(from, (@pages.size << 12) - 1), :down, least)
}

inline fn MaxTree.walk(edit self, from: Int, direction: Direction, least: u32) -> Position? {
  if not 0 <= from < @pages.size << 12 { return none }
  var at: Position = from, level: Level = if @has_page(at) { 0 } else { page_levels }

  // This is -1 or 16 when the whole row is still to be searched.
  var passed = if direction is :up { lane_of(level, at) - 1 } else { lane_of(level, at) + 1 }
  loop {
    found = lanes_beyond(@row(level, at), passed, direction, least)
    passed = if direction is :up { -1 } else { lanes }
    if found != 0 {
      lane = if direction is :up { found.trailing_zeros() } else { 31 - found.leading_zeros() }
      at += (lane - lane_of(level, at)) * (1 << (4 * level))
      if level == 0 { return at }
      level -= 1
    } else if level < @top_level() {
      bound = largest(@row(level, at))
      level += 1
      passed = lane_of(level, at)
      _ = set_lane(edit @row(level, at), passed, bound)
    } else {
      return none
    }
  }
}

// Returns each position whose value isn't 0, in order.
pub simd fn MaxTree.entries(self) -> List<Entry> {
  claim every entry in result { @get(entry.position) == entry.value }

  simd512.enable()
  var entries = List<Entry>()
  for start in @used_rows(page_levels - 1) {
    page = @pages[start >> 12] else panic("a bound leads only to a page that exists")
    for group in 0..first_rows[1] / 4 {
      var used = u64(0)
      for k in 0..4 {
        used |= u64(lanes_reaching(page.value[4 * group + k], 1)) << (lanes * k)
      }

      while used != 0 {
        at = 64 * group + masks.first_set_bit(used)
        entries.push(Entry { position: u32(start + at), value: page.value[at >> 4][at & 15] })
        used = masks.clear_first_set_bit(used)
      }
    }
  }

  entries
}

// Keeps the pages, and clears only the parts that were used.
pub simd fn MaxTree.clear(edit self) {
  simd512.enable()
  for start in @used_rows(page_levels - 1) {
    edit page = @pages[start >> 12] else panic("a bound leads only to a page that exists")
    for lane in 0..lanes {
      if page.value[first_rows[2]][lane] != 0 {
        page.value[lanes * lane..lanes * (lane + 1)].fill([0; lanes])
      }
    }

    page.value[first_rows[1]..].fill([0; lanes])
  }

  for level in page_levels..=@top_level() {
    for start in @used_rows(level) { @row(level, start).fill(0) }
  }
}

// Returns the first position under each of a level's rows that the bounds above lead to, in order.
// A tree that was once large has far more rows than that.
fn MaxTree.used_rows(self, level: Level) -> List<Position> {
  claim if level >= page_levels - 1 {
    every start in result { start & 0xfff == 0 }
  }

  if level == @top_level() { return [0] }
  var starts = List<Position>()
  for parent in @used_rows(level + 1) {
    for lane, bound in @row(level + 1, parent) {
      if bound != 0 { starts.push(parent + (lane << (4 * level + 4))) }
    }
  }

  starts
}

inline fn MaxTree.has_page(self, at: Position) -> Bool {
  at >> 12 < @pages.size and @pages[at >> 12] is not none
}

fn MaxTree.add_page(edit self, at: Position) {
  while @pages.size <= at >> 12 { @pages.push(none) }
  @pages[at >> 12] = Box.of([[u32(0); lanes]; 273])
  @page_bounds.grow_to((at >> 16) + 1, [0; lanes])
  @section_bounds.grow_to((at >> 20) + 1, [0; lanes])
  while at >> (4 * @top_level() + 4) > 0 {
    var top = [u32(0); lanes]
    top[0] = @bound()
    @higher_levels.push([top])
  }

  for level in fixed_levels..=@top_level() {
    @higher_levels[level - fixed_levels].grow_to((at >> (4 * level + 4)) + 1, [0; lanes])
  }
}

inline fn MaxTree.top_level(self) -> Level { fixed_levels - 1 + @higher_levels.size }

inline fn MaxTree.higher_row(self, level: Level, at: Position) -> edit Row {
  @higher_levels[level - fixed_levels][at >> (4 * level + 4)]
}

inline fn MaxTree.row(self, level: Level, at: Position) -> edit Row {
  if level >= fixed_levels { return @higher_row(level, at) }
  if level > page_levels { return @section_bounds[at >> 20] }
  if level == page_levels { return @page_bounds[at >> 16] }
  (@pages[at >> 12] else panic("a bound leads only to a page that exists")).value[row_in_page(
    level, at,
  )]
}

inline fn row_in_page(level: Level, at: Position) -> Int {
  first_rows[level] + ((at & 0xfff) >> (4 * level + 4))
}

inline fn lane_of(level: Level, at: Position) -> Int { (at >> (4 * level)) & 15 }

inline fn lanes_reaching(row: Row, least: u32) -> u32 { masks.bitmask_x16(k => row[k] >= least) }

inline fn lanes_beyond(row: Row, lane: Int, direction: Direction, least: u32) -> u32 {
  side = if direction is :up { u32.max_value() <<% (lane + 1) } else { (u32(1) << lane) - 1 }
  lanes_reaching(row, least) & side
}

inline fn largest(row: Row) -> u32 {
  var most = u32(0)
  for k in 0..lanes { most = max(most, row[k]) }
  most
}

inline fn raise_lane(edit row: Row, lane: Int, value: u32) {
  chosen = u32(lane)
  for k in 0..lanes {
    row[k] = max(row[k], if u32(k) == chosen { value } else { 0 })
  }
}

// Returns the row's largest value. It stores the whole vector, since loading one would stall after
// a store to a single lane.
inline fn set_lane(edit row: Row, lane: Int, value: u32) -> u32 {
  var others = [u32(0); lanes]
  chosen = u32(lane)
  for k in 0..lanes {
    others[k] = if u32(k) == chosen { 0 } else { row[k] }
  }

  for k in 0..lanes {
    row[k] = if u32(k) == chosen { value } else { others[k] }
  }

  max(largest(others), value)
}
