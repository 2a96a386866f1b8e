// An allocator in a region of real bytes. Its caller gives the rules with each call, so one heap
// can stand for all the candidates that have made the same decisions so far. Offsets are counted
// from the first block, wherever a candidate's header and alignment put that.
//
// The inline methods are passed the heap's own `searches`, so that a caller who knows them can have
// the code for the other indexes left out.
import cpu/simd512
import ./by_address { ByAddress }
import ./by_age { Age, ByAge }
import ./by_size { BySize }
import ./candidate { Alignment, Candidate, End, Merge, Offset, Search, Span }
import ./layout { Layout, Piece }
import ./policies { Searches }
import ./region { Block, Region }

const steps_per_search = 8
const max_steps_left = 8192

// What the heap has to know about its candidates.
pub data Setup {
  searches: Searches = Searches { bits: 0 },
  granule: Alignment = 1,      // Every block starts at a multiple of this.
  smallest_block: Offset = 1,  // No request fits in a smaller hole.
  max_size: Offset = 0,
  may_sweep: Bool = false,
}

pub type Heap {
  pub readonly setup: Setup = Setup {},
  pub readonly size: Offset = 0,  // How much of the region the blocks cover.
  region: Region = Region.new(0),
  hole_count: Int = 0,
  by_address: ByAddress = ByAddress.new(),
  by_age: ByAge = ByAge.new(),
  by_size: BySize = BySize.new(),

  // Where the last search stopped, or the start of the hole that has since covered that point. It's
  // always a block's start, and never the heap's end, which needn't be a multiple of the granule.
  rover: Offset = 0,

  // Next fit usually finds a hole within a few blocks, so it does without an index until it runs
  // out of steps. Each search earns it a few more.
  walks_tags: Bool = false,
  steps_left: Int = 0,

  // Where holes were made since the last sweep. Once it's full, it's quicker to walk the whole
  // heap.
  unswept: List<u32> = [],
  max_unswept: Size = 0,

  // Where a block has since grown over a hole's start. There's no tag to be read there.
  overgrown: Set<u32> = Set(),
}

pub spec fn Heap.is_hole(self, span: Span) -> Bool {
  span.end() <= @size and @region.holds(Block { span, is_free: true })
}

pub spec fn Heap.is_in_use(self, span: Span) -> Bool {
  span.end() <= @size and @region.holds(Block { span, is_free: false })
}

// Whether one of the heap's blocks starts or ends here.
pub spec fn Heap.has_edge(self, at: Offset) -> Bool {
  any block: Block {
    @region.holds(block)
      and block.span.end() <= @size
      and (block.span.start == at or block.span.end() == at)
  }
}

// Whether each of the heap's bytes is in one of its blocks, so that a block's neighbors can be
// read.
pub spec fn Heap.is_whole(self) -> Bool {
  every at in 0..@size { @region.covers(at, @size) }
}

pub spec fn Heap.notes_only_holes(self, searches: Searches) -> Bool {
  not uses_ages(searches) or @by_age.notes_only_holes(@region)
}

spec fn Heap.has_same_blocks_in_use(self, other: Heap) -> Bool {
  every block: Span { @is_in_use(block) == other.is_in_use(block) }
}

pub fn Heap.new() -> Heap { Heap {} }

// The bytes aren't cleared, since a tag is written before it's trusted, so this takes the same time
// for any size of arena.
pub fn Heap.load(edit self, setup: Setup, layout: Layout) {
  claim @is_whole()

  (@setup, @walks_tags, @steps_left) = (setup, setup.suits_walking(), max_steps_left)
  @lay_out(layout)
}

// Before each sweep, a search would have to walk the whole heap in vain.
fn Setup.suits_walking(self) -> Bool { @searches == Searches.only(:next) and not @may_sweep }

simd fn Heap.lay_out(edit self, layout: Layout) {
  claim @is_whole()

  simd512.enable()
  setup = @setup
  if @region.size() < setup.max_size { @region = Region.new(setup.max_size) }
  granule_shift = u64(setup.granule).trailing_zeros()
  if @uses_addresses(setup.searches) {
    @by_address.restart(granule_shift, setup.smallest_block, setup.max_size)
  }

  if uses_ages(setup.searches) { @by_age.restart(layout.age_count()) }

  if setup.searches.has(:best) { @by_size.restart(granule_shift) }

  (@size, @hole_count, @rover) = (0, 0, layout.rover)
  @max_unswept = layout.pieces.size / 4 + 8
  @forget_unswept()
  var follows_hole = false
  for piece in layout.pieces {
    invariant @is_whole()

    span = Span { start: @size, size: piece.size }
    if piece.age() is some(age) {
      @add_hole(setup.searches, span, age)
      if follows_hole { @note_unswept(span) }
    } else {
      @region.mark(Block { span, is_free: false })
    }

    (@size, follows_hole) = (span.end(), piece.age() is not none)
  }
}

// Heaps in the same state give equal layouts, however they got there.
pub fn Heap.save(self) -> Layout {
  // Each tag is likely to be a cache miss, so the holes are taken from an index if there is one.
  var pieces = List<Piece>(), at: Offset = 0
  if uses_ages(@setup.searches) {
    @by_age.each_hole((hole, age) => @read_through(edit at, hole, age, edit pieces))
  } else if @uses_addresses(@setup.searches) {
    @by_address.each_hole(hole => @read_through(edit at, hole, 0, edit pieces))
  }

  @read_pieces(edit at, @size, edit pieces)
  Layout { pieces, rover: if @setup.searches.has(:next) { @rover } else { 0 } }
}

// Carries on with only some of the candidates.
pub fn Heap.narrow(edit self, setup: Setup) {
  if (setup.granule, setup.smallest_block) != (@setup.granule, @setup.smallest_block) {
    return @load(setup, @save())
  }

  if setup.suits_walking() and not @setup.suits_walking() { @walks_tags = true }
  @setup = setup
  if not setup.may_sweep { @forget_unswept() }
}

// Moves the heap's end, by changing the size of its last block.
pub simd fn Heap.move_end(edit self, size: Offset) {
  // Every block in use keeps its place, and only the last one's size changes.
  claim if (old self).is_whole() {
    @is_whole() and every block: Span {
      if (old self).is_in_use(block) {
        if block.end() < old @size {
          @is_in_use(block)
        } else {
          block.start < size and @is_in_use(Span { ..block, size: size - block.start })
        }
      }
    }
  }

  simd512.enable()
  if size == @size { return }
  last = @region.block_before(@size)
  span = Span { start: last.span.start, size: size - last.span.start }
  @size = size
  if last.is_free {
    @add_hole(@setup.searches, span, @remove_hole(@setup.searches, last.span))
  } else {
    @region.mark(Block { span, is_free: false })
  }
}

pub inline fn Heap.find_hole(edit self, search: Search, size: Int) -> Span? {
  claim @size == old @size

  if size > @size { return none }
  match search {
    :first => @by_address.find(0, :up, size)
    :last => @by_address.find(@size, :down, size)
    :next => if @walks_tags { @walk_from_rover(size) } else { @find_from_rover(size) }
    :best => @by_size.best_fit(size)
    :worst => @by_address.find(0, :up, max(size, @by_address.largest_size()))
    :newest => @by_age.find(:down, size)
    :oldest => @by_age.find(:up, size)
  }
}

inline fn Heap.find_from_rover(edit self, size: Offset) -> Span? {
  @by_address.find(@rover, :up, size) else @by_address.find(0, :up, size)
}

inline fn Heap.walk_from_rover(edit self, size: Offset) -> Span? {
  claim @size == old @size

  @steps_left = min(@steps_left + steps_per_search, max_steps_left)
  var at = @rover
  while @steps_left > 0 {
    block = @region.block_at(if at == @size { 0 } else { at })
    if block.is_free & (block.span.size >= size) { return block.span }
    at = block.span.end()
    @steps_left -= 1
  }

  (layout, old_size) = (@save(), @size)
  @walks_tags = false
  @lay_out(layout)
  if @size != old_size { panic("a heap's layout covers it") }
  @find_from_rover(size)
}

// Returns the hole that every search would choose for a block of this size, or none if that isn't
// plain. The block is where the log says that it went, since it's quicker to check that no hole is
// better than the one there than it is to search.
pub inline fn Heap.agreed_hole(edit self, searches: Searches, block: Span, carve: End) -> Span? {
  size = block.size
  if searches == Searches.only(:best) { return @by_size.best_fit(size) }
  if searches.has(:next) and @walks_tags { return @walk_from_rover(size) }
  hole = try @hole_around(searches, block, carve)
  age: Age = if uses_ages(searches) { @by_age.age_of(hole, @region) } else { 0 }
  if searches.has(:first) and @by_address.has_fit_beyond(hole, :down, size) { return none }
  if searches.has(:last) and @by_address.has_fit_beyond(hole, :up, size) { return none }
  if searches.has(:next) and hole.start != @rover and @find_hole(:next, size) != hole {
    return none
  }

  if searches.has(:best) and @by_size.best_fit(size) != hole { return none }
  if searches.has(:worst) and hole.size != @by_address.largest_size() { return none }
  if searches.has(:worst) and @by_address.has_fit_beyond(hole, :down, hole.size) { return none }
  if searches.has(:newest) and @by_age.has_fit_beyond(age, :up, size) { return none }
  if searches.has(:oldest) and @by_age.has_fit_beyond(age, :down, size) { return none }
  hole
}

// Returns the hole that a block could have been carved from. Stale tags may look like one, so an
// index has to confirm it.
inline fn Heap.hole_around(self, searches: Searches, block: Span, carve: End) -> Span? {
  if carve is :high and @region.guess_block_before(block.end()) is some(hole) {
    if hole.size >= block.size and @is_indexed(searches, hole) { return hole }
  }

  hole = try @region.guess_block_at(block.start)
  if block.size <= hole.size <= @size - hole.start and @is_indexed(searches, hole) {
    hole
  } else {
    none
  }
}

inline fn Heap.is_indexed(self, searches: Searches, hole: Span) -> Bool {
  if @uses_addresses(searches) { @by_address.has(hole) } else { @by_age.has(hole, @region) }
}

// Whether this size would be refused even after a sweep, or if the heap were `slack` bytes longer.
pub inline fn Heap.surely_refuses(edit self, searches: Searches, size: Int, slack: Offset) -> Bool {
  not @has_unswept_holes()
    and @find_hole(searches.first(), size) is none
    and not (slack > 0 and @hole_before(@size) is some(last) and size <= last.size + slack)
}

// Whether a search that chose this hole might choose another if the heap were `slack` bytes longer.
pub inline fn Heap.slack_could_matter(
  self,
  searches: Searches,
  chosen: Span,
  size: Offset,
  slack: Offset,
) -> Bool {
  last = @hole_before(@size) else return false
  if chosen.start == last.start {
    return searches.has(:best)
      and @by_size.best_fit(last.size + 1) is some(rival)
      and rival.size <= last.size + slack
  }

  // These searches stopped before they came to the last hole.
  if searches == Searches.only(:first) { return false }
  if searches == Searches.only(:next) and chosen.start >= @rover { return false }

  last.size < size <= last.size + slack
    or (searches.has(:worst) and last.size + slack > chosen.size)
}

// Does nothing unless there's just one hole, and the blocks in use are all at its `carve` end. Then
// `work` may add and remove blocks at that edge of the hole. It returns whether it added any.
pub inline fn Heap.use_as_stack(edit self, carve: End, work: fn(edit Region, edit Offset) -> Bool) {
  if @hole_count != 1 { return }
  hole = (if carve is :low { @hole_before(@size) } else { @hole_at(0) }) else return
  age = @remove_hole(@setup.searches, hole)
  var edge: Offset = if carve is :low { hole.start } else { hole.size }
  has_searched = work(edit @region, edit edge)
  rest = if carve is :low {
    Span { start: edge, size: @size - edge }
  } else {
    Span { start: 0, size: edge }
  }

  @add_hole(@setup.searches, rest, age)
  if has_searched { @rover = rest.start }
}

// The offset may be outside the heap.
pub inline fn Heap.prefetch(self, searches: Searches, start: Int) {
  @region.prefetch(start)
  if @uses_addresses(searches) { @by_address.prefetch(start) }
}

// Hands out a block, once `Candidate.divide` has said how to divide the hole.
pub inline fn Heap.allocate(
  edit self,
  searches: Searches,
  hole: Span,
  block: Span,
  leftover: Span?,
) {
  proved require hole.is_divided_into(block, leftover)

  // If it really is a hole, the block has no byte of any that's in use, and those stay as they
  // were.
  claim if (old self).is_hole(hole) {
    every other: Span {
      @is_in_use(other) == (other == block or (old self).is_in_use(other))
        and if (old self).is_in_use(other) { other.is_apart_from(block) }
    }
  }

  claim if (old self).is_hole(hole) and (old self).is_whole() { @is_whole() }

  if leftover is some(rest) {
    if uses_ages(searches) { @by_age.shrink(hole, rest, edit @region) }
    @unindex(searches, hole)
    @index(searches, rest)
    @region.mark(Block { span: rest, is_free: true })
    if @has_unswept_holes() { @note_unswept(rest) }
    @rover = rest.start
  } else {
    _ = @remove_hole(searches, hole)
    @rover = if hole.end() == @size { 0 } else { hole.end() }
  }

  @region.mark(Block { span: block, is_free: false })
}

// The block has to be in use.
pub inline fn Heap.free(edit self, searches: Searches, start: Offset, merge: Merge) {
  // Whatever it's merged with, just this block stops being in use.
  claim every freed: Span {
    if (old self).is_whole()
        and (old self).notes_only_holes(searches)
        and (old self).is_in_use(freed)
        and freed.start == start {
      @is_whole() and every other: Span {
        @is_in_use(other) == ((old self).is_in_use(other) and other != freed)
      }
    }
  }

  var hole = @used_block_at(start)
  if merge.joins_above and @hole_at(hole.end()) is some(above) {
    _ = @remove_hole(searches, above)
    hole.size += above.size
  }

  if merge.joins_below and @hole_before(start) is some(below) {
    _ = @remove_hole(searches, below)
    hole = Span { start: below.start, size: below.size + hole.size }
  }

  age: Age = if uses_ages(searches) { @by_age.new_age(edit @region) } else { 0 }
  @add_hole(searches, hole, age)
  @note_unswept(hole)
}

// The block has to be in use, and the rules have to let it stay.
pub simd fn Heap.resize_in_place(edit self, start: Offset, size: Int, rules: Candidate) {
  simd512.enable()
  block = @used_block_at(start)
  above = @hole_at(block.end())
  match rules.plan_resize(block, above, size) {
    :leave => panic("the rules let it stay")
    :keep => {}
    :trim(kept, spare) => @trim(kept, spare, rules.merge)
    :grow(taken, leftover) =>
      @grow(block, above else panic("a block only grows into a hole"), taken, leftover)
  }
}

// Cuts a block that's in use in two, and frees the spare part.
inline fn Heap.trim(edit self, kept: Span, spare: Span, merge: Merge) {
  // Just the spare bytes stop being in use.
  claim every block: Span {
    if (old self).is_whole()
        and (old self).notes_only_holes(old @setup.searches)
        and (old self).is_in_use(block)
        and block.is_divided_into(kept, spare) {
      @is_whole() and every other: Span {
        @is_in_use(other) == (other == kept or ((old self).is_in_use(other) and other != block))
      }
    }
  }

  @region.mark(Block { span: kept, is_free: false })
  @region.mark(Block { span: spare, is_free: false })
  @free(@setup.searches, spare.start, merge)
}

// Adds the low part of the hole above it to a block that's in use.
inline fn Heap.grow(edit self, block: Span, hole: Span, taken: Span, leftover: Span?) {
  proved require hole.is_divided_into(taken, leftover), taken.start == block.end()

  // If it really is a hole, the block gains no byte of any other that's in use, and those stay as
  // they were.
  spec grown = Span { ..block, size: block.size + taken.size }
  claim if (old self).is_hole(hole) and (old self).is_in_use(block) {
    every other: Span {
      @is_in_use(other) == (other == grown or ((old self).is_in_use(other) and other != block))
        and if @is_in_use(other) and other != grown { other.is_apart_from(grown) }
    }
  }

  claim if (old self).is_hole(hole) and (old self).is_in_use(block) and (old self).is_whole() {
    @is_whole()
  }

  @allocate(@setup.searches, hole, taken, leftover)
  @region.mark(Block { span: block.joined_with(taken), is_free: false })
  if 0 < @unswept.size < @max_unswept { @overgrown.add(u32(hole.start)) }
}

// Makes one block in use out of some bytes that are in no hole. The caller covers what's left of
// any block that this cuts.
pub fn Heap.cover(edit self, span: Span) {
  @region.mark(Block { span, is_free: false })
  if span.start < @rover < span.end() {
    @rover = if span.end() == @size { 0 } else { span.end() }
  }
}

// Turns a hole into a block in use, with no search.
pub fn Heap.withdraw(edit self, hole: Span) {
  _ = @remove_hole(@setup.searches, hole)
  @cover(hole)
}

// It may be in use or a hole.
pub inline fn Heap.block_before(self, end: Offset) -> Span? {
  if end == 0 { none } else { @region.block_before(end).span }
}

// Returns the hole that's just above the block in use that starts here.
pub inline fn Heap.hole_after(self, start: Offset) -> Span? {
  @hole_at(@used_block_at(start).end())
}

pub inline fn Heap.used_block_at(self, start: Offset) -> Span {
  block = @region.block_at(start)
  if block.is_free { panic("only a block that's in use is freed or resized") }
  block.span
}

pub inline fn Heap.hole_at(self, start: Offset) -> Span? {
  claim if @is_whole() and result is some(hole) and @has_edge(start) {
    @is_hole(hole) and hole.start == start
  }

  if start == @size or not @region.is_free_tag(start) { return none }
  @region.block_at(start).span
}

pub inline fn Heap.hole_before(self, end: Offset) -> Span? {
  claim if @is_whole() and result is some(hole) and @has_edge(end) {
    @is_hole(hole) and hole.end() == end
  }

  if end == 0 or not @region.is_free_tag(end - 1) { return none }
  @region.block_before(end).span
}

pub inline fn Heap.has_unswept_holes(self) -> Bool { not @unswept.is_empty() }

// Joins every group of neighboring holes. The last sweep left none, so each group has a hole that
// was made since then.
pub fn Heap.sweep(edit self) {
  if @unswept.size >= @max_unswept { return @load(@setup, @save().swept()) }
  var swept_to = 0
  for start in @unswept.sorted() {
    // No holes are joined between sweeps, so this still starts a block, unless it was just joined
    // or has been grown over.
    if Int(start) >= swept_to and not @overgrown.has(start) and @hole_at(start) is some(hole) {
      swept_to = @join_group(hole).end()
    }
  }

  @forget_unswept()
}

// Makes one hole of all those that touch this one. It's as new as its newest part.
simd fn Heap.join_group(edit self, hole: Span) -> Span {
  claim if (old self).is_whole() and (old self).is_hole(hole) {
    @is_whole() and @has_same_blocks_in_use(old self)
  }

  simd512.enable()
  var group = hole, age = @remove_hole(@setup.searches, hole)
  while (@hole_before(group.start) else @hole_at(group.end())) is some(neighbor) {
    invariant if (old self).is_whole() and (old self).is_hole(hole) {
      @has_edge(group.start)
        and group.end() <= @size
        and @has_edge(group.end())
        and every block: Span {
          if @is_in_use(block) { block.is_apart_from(group) }
        }
    }

    age = max(age, @remove_hole(@setup.searches, neighbor))
    group = group.joined_with(neighbor)
  }

  @add_hole(@setup.searches, group, age)
  group
}

// Adds the blocks from `at` up to `end`, by reading their tags.
inline fn Heap.read_pieces(self, edit at: Offset, end: Offset, edit pieces: List<Piece>) {
  while at < end {
    block = @region.block_at(at)
    size = block.span.size
    pieces.push(if block.is_free { Piece.hole(size, 0) } else { Piece.used(size) })
    at = block.span.end()
  }
}

inline fn Heap.read_through(self, edit at: Offset, hole: Span, age: Age, edit pieces: List<Piece>) {
  @read_pieces(edit at, hole.start, edit pieces)
  pieces.push(Piece.hole(hole.size, age))
  at = hole.end()
}

inline fn Heap.uses_addresses(self, searches: Searches) -> Bool {
  (searches.has(:first) | searches.has(:last) | searches.has(:worst))
    or (searches.has(:next) and not @walks_tags)
}

pub inline fn uses_ages(searches: Searches) -> Bool {
  searches.has(:newest) | searches.has(:oldest)
}

inline fn Heap.add_hole(edit self, searches: Searches, hole: Span, age: Age) {
  @region.mark(Block { span: hole, is_free: true })
  @hole_count += 1
  @index(searches, hole)
  if uses_ages(searches) { @by_age.add(hole, age, edit @region) }
  if searches.has(:next) and (hole.start < @rover) & (@rover < hole.end()) { @rover = hole.start }
}

// Returns the hole's age, or 0 if the searches don't care.
inline fn Heap.remove_hole(edit self, searches: Searches, hole: Span) -> Age {
  @hole_count -= 1
  @unindex(searches, hole)
  if uses_ages(searches) { @by_age.remove(hole, @region) } else { 0 }
}

// A hole that's too small for any request is left out of these two indexes. It still needs an age,
// to pass on when it's swept.
inline fn Heap.index(edit self, searches: Searches, hole: Span) {
  if @uses_addresses(searches) and hole.size >= @setup.smallest_block { @by_address.add(hole) }
  if searches.has(:best) and hole.size >= @setup.smallest_block { @by_size.add(hole) }
}

inline fn Heap.unindex(edit self, searches: Searches, hole: Span) {
  if @uses_addresses(searches) and hole.size >= @setup.smallest_block { @by_address.remove(hole) }

  if searches.has(:best) and hole.size >= @setup.smallest_block { @by_size.remove(hole) }
}

inline fn Heap.note_unswept(edit self, hole: Span) {
  if @setup.may_sweep and @unswept.size < @max_unswept {
    @unswept.push(u32(hole.start))
    if not @overgrown.is_empty() { _ = @overgrown.swap_remove(u32(hole.start)) }
  }
}

inline fn Heap.forget_unswept(edit self) {
  @unswept.clear()
  @overgrown.clear()
}
