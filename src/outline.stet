// One heap that stands for many cohorts, by leaving vague the parts in which they differ.
//
// If a game never uses its leftovers, each threshold has a heap of its own, though they all give
// the same answers. An outline has only the holes that every candidate has, and some bounds on the
// rest. It follows a log for as long as those show that every candidate gives the logged answer. It
// never rules one out: at the first doubt it gives up, and the cohorts have to be replayed.
//
// Its parts are those of an `Overlay`. The heap takes an unsure one for a block in use, and no two
// of those touch, so each of the other holes is inside one of them.
import cpu/simd512
import ./bundle { Bundle }
import ./calls { Calls, Step }
import ./candidate { Candidate, Number, Offset, Plan, Search, Span }
import ./cohort { Cohort }
import ./heap { Heap, Setup }
import ./layout { Layout, Piece }
import ./overlay { Ages, Extent, Layer, Overlay }
import ./policies { Policies, Resizes, Searches }
import ./terms { Terms, starts }

// These are true of every hole that any candidate has in an unsure part.
data Bounds { largest: Int = 0, start: Int = Int.max_value(), end: Int = 0, ages: Ages }

pub type Outline {
  terms: Terms,

  // These have the lowest threshold for each header and alignment.
  shapes: List<Candidate>,
  trimmers: List<Candidate>,          // Of those that trim a block.
  joining_trimmers: List<Candidate>,  // Of those that also join what's trimmed to the hole above.

  hole_ages: Map<Offset, Size> = Map(),  // By their starts, like the next two.
  unsure_parts: Set<Offset> = Set(),
  extents: Map<Offset, Extent> = Map(),  // Of the blocks that may go on into an unsure part.
  bounds: Bounds,
  next_age: Size,
  rover: Offset?,  // If it's the same for every candidate.

  // Where a sure hole has come to touch another, or an unsure part. A sweep could join them.
  seams: List<Offset> = [],
}

fn lowest_of_each_shape(bundles: [Bundle]) -> List<Candidate> {
  var lowest = Map<(Int, Int), Candidate>()
  for bundle in bundles {
    edit found = lowest.get_or_insert((bundle.header, bundle.alignment), bundle.example())
    found.split = min(found.split, bundle.lowest_split)
  }

  lowest.values()
}

// `all` has the candidates of all the layers. The heap is the outline's until that's dropped.
pub fn Outline.of(all: Cohort, layers: [Layer], edit heap: Heap) -> Outline? {
  overlay = try Overlay.of(layers, all.terms)
  trimming = Resizes.only(:trim).union(Resizes.only(:grow))
  trimmers = all.bundles.filter_map(bundle => bundle.with_resizes(trimming))
  joining = trimmers.filter_map(bundle => bundle.with_policies(Policies.joining_above()))
  var outline = Outline {
    terms: all.terms,
    shapes: lowest_of_each_shape(all.bundles),
    trimmers: lowest_of_each_shape(trimmers),
    joining_trimmers: lowest_of_each_shape(joining),
    bounds: Bounds { ages: overlay.unsure_ages },
    next_age: overlay.parts.size,
    rover: if overlay.is_rover_exact { overlay.rover } else { none },
  }

  pieces = overlay.parts.map(part => match part.kind {
    :hole(age) => Piece.hole(part.span.size, age)
    :used(_) | :unsure => Piece.used(part.span.size)
  })

  heap.load(Setup { ..all.terms.setup, may_sweep: false }, Layout { pieces, rover: overlay.rover })
  for part in overlay.parts {
    span = part.span
    match part.kind {
      :used(extent) => if extent.longest > span.size { outline.extents[span.start] = extent }
      :hole(age) => outline.hole_ages[span.start] = age
      :unsure => outline.note_unsure(span)
    }

    outline.note_seam(span.start, heap)
  }

  if all.terms.slack > 0 and heap.hole_before(heap.size) is none {
    outline.note_unsure(Span { start: heap.size, size: 0 })
  }

  outline
}

// Returns whether every candidate is sure to give the logged answers. If not, it's of no more use.
pub simd fn Outline.follow(edit self, calls: Calls, edit heap: Heap) -> Bool {
  simd512.enable()
  var at: Size = 0
  while at < calls.size() {
    step = calls.step(at)
    if not @follow_step(step, edit heap) { return false }
    at += step.steps_done()
  }

  true
}

inline fn Outline.follow_step(edit self, step: Step, edit heap: Heap) -> Bool {
  match step {
    :allocate(request, none) => @refuse(request, edit heap)
    :allocate(request, some(address)) =>
      @allocate(request, address - @terms.first_address, edit heap)
    :free(address) => {
      @free(heap.used_block_at(address - @terms.first_address), edit heap)
      true
    }
    :resize(address, request, logged) => {
      block = heap.used_block_at(address - @terms.first_address)
      if logged == address {
        @resize_in_place(block, request, edit heap)
      } else {
        @has_to_move(block, request, heap)
      }
    }
  }
}

// Returns the least and the most that a request takes.
inline fn Outline.sizes(self, request: Number) -> (Int, Int) {
  claim if (every shape in @shapes { @terms.covers(shape) }) {
    every shape in @shapes { result.0 <= shape.block_size(request) <= result.1 }
  }

  var least = @shapes[0].block_size(request), most = least
  if @terms.agrees_on_size(request) { return (least, most) }
  for shape in @shapes {
    size = shape.block_size(request)
    (least, most) = (min(least, size), max(most, size))
  }

  (least, most)
}

inline fn Outline.refuse(edit self, request: Number, edit heap: Heap) -> Bool {
  if @seams.any(at => @is_seam(at, heap)) { return false }
  @seams.clear()
  (least, _) = @sizes(request)
  @bounds.largest < least and heap.surely_refuses(heap.setup.searches, least, @terms.slack)
}

inline fn Outline.allocate(edit self, request: Number, start: Int, edit heap: Heap) -> Bool {
  (rules, (least, most)) = (@terms.rules, @sizes(request))
  hole = @sure_choice(start, least, most, edit heap) else return false
  if @divides_alike(hole, least, most) {
    (block, leftover) = rules.divide(hole, most)
    @use_hole(hole, block, leftover, edit heap)
    return block.start == start
  }

  // They differ in where the block ends, so they only agree on its start if it's the hole's.
  may_carve_high = @terms.disputes.carve or rules.carve is :high
  if may_carve_high or hole.start != start { return false }
  age = @age_of(hole)
  @use_hole(hole, hole, none, edit heap)
  @cut_short(hole, least, request, age, edit heap)
  @rover = none
  true
}

// Returns the hole that every candidate chooses, for a block that's logged at this start. One
// that's chosen for the least size is chosen for any larger one that it fits.
inline fn Outline.sure_choice(self, start: Int, least: Int, most: Int, edit heap: Heap) -> Span? {
  may_be_outside_heap = start < 0 or most > heap.size - start
  if may_be_outside_heap { return none }

  searches = heap.setup.searches
  hole = try heap.agreed_hole(searches, Span { start, size: least }, @terms.rules.carve)
  may_be_too_small = hole.size < most
  if may_be_too_small { return none }
  if heap.slack_could_matter(searches, hole, least, @terms.slack) { return none }
  if @may_choose_unsure(searches, hole, least) { return none }
  hole
}

// Whether some candidate may have a hole in an unsure part that fits, and that it prefers.
inline fn Outline.may_choose_unsure(self, searches: Searches, hole: Span, least: Int) -> Bool {
  least <= @bounds.largest
    and Search.all.any(search => searches.has(search) and not @beats_unsure(search, hole))
}

// Whether every candidate starts the block and the leftover at the same places in this hole.
inline fn Outline.divides_alike(self, hole: Span, least: Offset, most: Offset) -> Bool {
  claim every candidate: Candidate, own: Span, size: Offset {
    if result
        and @terms.covers(candidate)
        and 0 < least <= size <= most <= hole.size
        and own.extends(hole, if hole.end() == @terms.heap_size { @terms.slack } else { 0 }) {
      starts(candidate.divide(own, size)) == starts(@terms.rules.divide(hole, most))
    }
  }

  slack = @terms.slack_after(hole)
  is_never_split = hole.size + slack - least < @terms.lowest_split
  is_never_split or (least == most and @terms.agrees_on_division(hole, most, slack))
}

// Whether a search prefers this hole to any that's in an unsure part.
fn Outline.beats_unsure(self, search: Search, hole: Span) -> Bool {
  match search {
    :first => hole.start < @bounds.start
    :last => hole.start >= @bounds.end
    :next => @rover is some(rover) and hole.start <= rover < hole.end()
    :best => false
    :worst => hole.size > @bounds.largest
    :newest => @age_of(hole) >= @bounds.ages.to
    :oldest => @age_of(hole) < @bounds.ages.from
  }
}

inline fn Outline.use_hole(edit self, hole: Span, block: Span, leftover: Span?, edit heap: Heap) {
  age = @forget(hole)
  if leftover is some(rest) { @hole_ages[rest.start] = age }
  @rover = leftover?.start else hole.end()
  heap.allocate(heap.setup.searches, hole, block, leftover)
}

inline fn Outline.free(edit self, block: Span, edit heap: Heap) {
  below = if @terms.may_join_below() { heap.hole_before(block.start) } else { none }
  above = if @terms.may_join_above() { @hole_in_reach(block, heap) } else { none }
  may_be_longer = @extent_of(block).longest > block.size
  is_unsure =
    may_be_longer or @may_join_unsure(block, heap) or @terms.disputes_joining(below, above)

  _ = @extents.swap_remove(block.start)
  if is_unsure {
    @blur(block, @new_age(), edit heap)
    for neighbor in [below, above] { @blur_hole(neighbor else continue, edit heap) }
    return
  }

  for neighbor in [below, above] { _ = @forget(neighbor else continue) }
  heap.free(heap.setup.searches, block.start, @terms.rules.merge)
  start = (below else block).start
  @hole_ages[start] = @new_age()
  for edge in [start, (above else block).end()] { @note_seam(edge, heap) }
}

// Whether some candidate may join a freed block to a hole in an unsure part.
inline fn Outline.may_join_unsure(self, block: Span, heap: Heap) -> Bool {
  (@terms.may_join_below() and @unsure_before(block.start, heap) is not none)
    or (@terms.may_join_above() and @unsure_at(block.end(), heap) is not none)
}

fn Outline.has_to_move(self, block: Span, request: Number, heap: Heap) -> Bool {
  most_room = match @terms.last_resize {
    :move => return true
    :keep | :trim => @extent_of(block).longest
    :grow => {
      furthest = @hole_in_reach(block, heap) else @unsure_at(block.end(), heap) else block
      furthest.end() + @terms.slack_after(furthest) - block.start
    }
  }

  @sizes(request).0 > most_room
}

inline fn Outline.resize_in_place(
  edit self,
  block: Span,
  request: Number,
  edit heap: Heap,
) -> Bool {
  (extent, above, (least, most)) = (@extent_of(block), @hole_in_reach(block, heap), @sizes(request))
  has_one_size = least == most
  if has_one_size
      and @has_sure_room(block, above, heap)
      and @terms.agrees_on_plan(block, above, most) {
    return @follow_plan(block, above, @terms.rules.plan_resize(block, above, most), edit heap)
  }

  // Their plans may differ, so the block is only sure to stay if it's large enough in every heap.
  some_always_move = @terms.rules.resize is :move
  may_be_too_small = max(request, 1) > extent.room
  if some_always_move or may_be_too_small { return false }
  if may_trim(@trimmers, extent, request) {
    @cut_short(block, min(least, block.size), request, @new_age(), edit heap)
    if above is some(hole) and may_trim(@joining_trimmers, extent, request) {
      @blur_hole(hole, edit heap)
    }
  }

  true
}

// Whether a block and any hole above it have these sizes in every candidate's own heap.
inline fn Outline.has_sure_room(self, block: Span, above: Span?, heap: Heap) -> Bool {
  touches_unsure_part = @unsure_at(block.end(), heap) is not none
  may_end_later = @terms.slack_after(above else block) > 0
  not touches_unsure_part and not may_end_later
}

// Returns false if the block doesn't stay.
inline fn Outline.follow_plan(
  edit self,
  block: Span,
  above: Span?,
  plan: Plan,
  edit heap: Heap,
) -> Bool {
  match plan {
    :leave => return false
    :keep => {}
    :trim(kept, spare) => {
      for part in [kept, spare] { heap.cover(part) }
      @free(spare, edit heap)
    }
    :grow(taken, leftover) => {
      @use_hole(above else panic("a block only grows into a hole"), taken, leftover, edit heap)
      heap.cover(block.joined_with(taken))
    }
  }

  true
}

inline fn may_trim(trimmers: [Candidate], extent: Extent, request: Number) -> Bool {
  trimmers.any(rules => rules.block_size(request) + rules.split <= extent.longest)
}

// Leaves it unsure how much more than `size` bytes a block has, though it has room for the request.
fn Outline.cut_short(
  edit self,
  block: Span,
  size: Offset,
  request: Number,
  age: Size,
  edit heap: Heap,
) {
  @extents[block.start] = Extent { ..@extent_of(block), room: max(request, 1) }
  heap.cover(Span { ..block, size })
  @blur(Span { start: block.start + size, size: block.size - size }, age, edit heap)
}

fn Outline.blur_hole(edit self, hole: Span, edit heap: Heap) {
  heap.withdraw(hole)
  @blur(hole, @forget(hole), edit heap)
}

// Makes some bytes unsure, since a hole of this age may be among them.
fn Outline.blur(edit self, span: Span, age: Size, edit heap: Heap) {
  var part = span
  if @unsure_before(span.start, heap) is some(below) { part = part.joined_with(below) }
  if @unsure_at(span.end(), heap) is some(above) {
    _ = @unsure_parts.swap_remove(above.start)
    part = part.joined_with(above)
  }

  @bounds.ages.widen(age, age + 1)
  @note_unsure(part)
  if part.size == 0 { return }
  heap.cover(part)
  for edge in [part.start, part.end()] { @note_seam(edge, heap) }
}

// A part may be empty at the heap's end, where it stands for what the longer heaps have beyond it.
fn Outline.note_unsure(edit self, part: Span) {
  if part.size > 0 { @unsure_parts.add(part.start) }
  size = part.size + @terms.slack_after(part)
  @bounds.largest = max(@bounds.largest, size)
  @bounds.start = min(@bounds.start, part.start)
  @bounds.end = max(@bounds.end, part.start + size)
}

fn Outline.note_seam(edit self, at: Offset, heap: Heap) {
  if @terms.setup.may_sweep and @is_seam(at, heap) { @seams.push(at) }
}

// The offset needn't still be a part's start.
fn Outline.is_seam(self, at: Offset, heap: Heap) -> Bool {
  (@hole_ages.has(at) or @unsure_parts.has(at))
    and (heap.hole_before(at) else @unsure_before(at, heap)) is not none
}

fn Outline.unsure_at(self, start: Offset, heap: Heap) -> Span? {
  if @unsure_parts.has(start) { heap.used_block_at(start) } else { none }
}

fn Outline.unsure_before(self, end: Offset, heap: Heap) -> Span? {
  @unsure_at((try heap.block_before(end)).start, heap)
}

// Returns the sure hole that may be just above a block.
fn Outline.hole_in_reach(self, block: Span, heap: Heap) -> Span? {
  end = (@unsure_at(block.end(), heap) else block).end()
  if block.start + @extent_of(block).longest >= end { heap.hole_at(end) } else { none }
}

fn Outline.extent_of(self, block: Span) -> Extent {
  @extents.get(block.start) else Extent {
    room: block.size - @terms.rules.header,
    longest: block.size + @terms.slack_after(block),
  }
}

fn Outline.new_age(edit self) -> Size { replace(edit @next_age, @next_age + 1) }

fn Outline.age_of(self, hole: Span) -> Size {
  @hole_ages.get(hole.start) else panic("every sure hole has an age")
}

// Returns the hole's age.
fn Outline.forget(edit self, hole: Span) -> Size {
  @hole_ages.swap_remove(hole.start) else panic("every sure hole has an age")
}
