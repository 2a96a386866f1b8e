// A summary of a cohort's rules, from which it's quick to see that they all agree about a call.
import ./bundle { Bundle }
import ./candidate {
  Arena, Candidate, End, Merge, Number, Offset, Resize, Span, Threshold, rounds_alike,
}
import ./heap { Setup }
import ./policies { Policies }

// Whether the candidates differ in each of these rules.
pub data Disputes { carve: Bool, joins_below: Bool, joins_above: Bool }

pub data Terms {
  setup: Setup,
  first_address: Int,  // What the block at offset 0 is given.
  heap_size: Offset,   // The shortest.
  slack: Offset,       // How much longer the longest is.

  // These do what all the candidates do, wherever they agree. They have the largest of the headers,
  // of the alignments and of the thresholds, and the first of the ways of resizing.
  rules: Candidate,
  disputes: Disputes,
  lowest_split: Threshold,
  last_resize: Resize,

  // The least that any candidate's header and alignment add up to.
  overhead_limit: Int,
}

// Whether the summary is true of this candidate. The shortcuts below hold for any that it covers.
pub spec fn Terms.covers(self, candidate: Candidate) -> Bool {
  candidate.header <= @rules.header
    and candidate.alignment <= @rules.alignment
    and @lowest_split <= candidate.split <= @rules.split
    and Int(@rules.resize) <= Int(candidate.resize) <= Int(@last_resize)
    and @overhead_limit <= candidate.header + candidate.alignment
    and @setup.smallest_block <= candidate.block_size(1)
    and @setup.searches.has(candidate.search)
    and (@setup.may_sweep or candidate.merge is not :deferred)
    and (@disputes.carve or candidate.carve == @rules.carve)
    and (@disputes.joins_below or candidate.merge.joins_below == @rules.merge.joins_below)
    and (@disputes.joins_above or candidate.merge.joins_above == @rules.merge.joins_above)
}

pub fn Terms.of(bundles: [Bundle], arena: Arena) -> Terms {
  claim every bundle in bundles {
    every candidate: Candidate {
      if bundle.has(candidate) { result.covers(candidate) }
    }
  }

  claim every bundle in bundles {
    0 <= bundle.heap_size(arena) - result.heap_size <= result.slack
  }

  first = bundles[0].example()
  var rules = copy first, policies = Policies.empty(), lowest_split = first.split
  var shortest = arena.size, longest: Offset = 0, resizes = bundles[0].resizes
  var smallest_block = Int.max_value(), overhead_limit = Int.max_value()
  for at, bundle in bundles {
    invariant rules.carve == first.carve and rules.merge == first.merge
    invariant every other in bundles[..at] {
      other.header <= rules.header
        and other.alignment <= rules.alignment
        and lowest_split <= other.lowest_split
        and other.highest_split <= rules.split
        and overhead_limit <= other.header + other.alignment
        and smallest_block <= other.example().block_size(1)
        and shortest <= other.heap_size(arena) <= longest
    }

    invariant every other in bundles[..at] {
      every candidate: Candidate {
        if other.has(candidate) { policies.has(candidate.search, candidate.merge) }
      }
    }

    invariant every other in bundles[..at] {
      every resize: Resize {
        if other.resizes.has(resize) { resizes.has(resize) }
      }
    }

    policies = policies.union(bundle.policies)
    resizes = resizes.union(bundle.resizes)
    rules.header = max(rules.header, bundle.header)
    rules.alignment = max(rules.alignment, bundle.alignment)
    rules.split = max(rules.split, bundle.highest_split)
    lowest_split = min(lowest_split, bundle.lowest_split)
    smallest_block = min(smallest_block, bundle.example().block_size(1))
    overhead_limit = min(overhead_limit, bundle.header + bundle.alignment)
    heap_size = bundle.heap_size(arena)
    (shortest, longest) = (min(shortest, heap_size), max(longest, heap_size))
  }

  rules.resize = resizes.first()
  merges = Merge.all.filter(merge => not policies.with_merge(merge).is_empty())
  Terms {
    setup: Setup {
      searches: policies.searches(),
      granule: rules.alignment,
      smallest_block,
      max_size: arena.size,
      may_sweep: merges.has(:deferred),
    },
    first_address: bundles[0].first_address(arena) else 0,
    heap_size: shortest,
    slack: longest - shortest,
    rules,
    disputes: Disputes {
      carve: bundles.any(bundle => bundle.carve != first.carve),
      joins_below: merges.any(merge => merge.joins_below != first.merge.joins_below),
      joins_above: merges.any(merge => merge.joins_above != first.merge.joins_above),
    },
    lowest_split,
    last_resize: resizes.last(),
    overhead_limit,
  }
}

// Returns how much longer a span may be in a candidate's own heap.
pub inline fn Terms.slack_after(self, span: Span) -> Offset {
  if span.end() == @heap_size { @slack } else { 0 }
}

pub inline fn Terms.agrees_on_size(self, request: Number) -> Bool {
  claim every candidate: Candidate {
    if result and @covers(candidate) { candidate.block_size(request) == @rules.block_size(request) }
  } by {
    rounds_alike(candidate, @rules, request)
  }

  @rules.block_size(request) - max(request, 1) < @overhead_limit
}

// No candidate could put this request in a smaller hole.
pub inline fn Terms.least_size(self, request: Number) -> Int {
  claim every candidate: Candidate {
    if @covers(candidate) { result <= candidate.block_size(request) }
  }

  if @agrees_on_size(request) {
    @rules.block_size(request)
  } else {
    max(request, @setup.smallest_block)
  }
}

// Whether every candidate starts the block and the leftover where `rules` do, even if its own hole
// is up to `slack` bytes longer.
pub inline fn Terms.agrees_on_division(self, hole: Span, size: Offset, slack: Offset) -> Bool {
  claim every candidate: Candidate, own: Span {
    if result and @covers(candidate) and 0 < size <= hole.size and own.extends(hole, slack) {
      starts(candidate.divide(own, size)) == starts(@rules.divide(hole, size))
    }
  }

  if hole.size - size < @rules.split { return hole.size + slack - size < @lowest_split }
  not @disputes.carve and (slack == 0 or @rules.carve is :low)
}

// Whether every candidate would resize this block as `rules` do. A later way of resizing or a lower
// threshold only ever does more, so it's enough that the two extremes agree.
pub inline fn Terms.agrees_on_plan(self, block: Span, above: Span?, size: Int) -> Bool {
  claim every candidate: Candidate {
    if result and @covers(candidate) {
      candidate.plan_resize(block, above, size) == @rules.plan_resize(block, above, size)
    }
  }

  boldest = Candidate { ..@rules, resize: @last_resize, split: @lowest_split }
  boldest.plan_resize(block, above, size) == @rules.plan_resize(block, above, size)
}

pub inline fn Terms.may_join_below(self) -> Bool {
  claim every candidate: Candidate {
    if @covers(candidate) and candidate.merge.joins_below { result }
  }

  @rules.merge.joins_below or @disputes.joins_below
}

pub inline fn Terms.may_join_above(self) -> Bool {
  claim every candidate: Candidate {
    if @covers(candidate) and candidate.merge.joins_above { result }
  }

  @rules.merge.joins_above or @disputes.joins_above
}

// Whether only some of the candidates may join a freed block to one of these holes.
pub inline fn Terms.disputes_joining(self, below: Span?, above: Span?) -> Bool {
  claim every candidate: Candidate {
    if not result and @covers(candidate) {
      (below is none or candidate.merge.joins_below == @rules.merge.joins_below)
        and (above is none or candidate.merge.joins_above == @rules.merge.joins_above)
    }
  }

  (@disputes.joins_below and below is not none) or (@disputes.joins_above and above is not none)
}

// Where a block starts, and its leftover.
pub spec fn starts(parts: (Span, Span?)) -> (Offset, Offset?) { (parts.0.start, parts.1?.start) }

// Returns the end at which every candidate carves, if each also joins a block that's freed there to
// the hole that it came from.
pub fn Terms.stack_end(self) -> End? {
  claim every candidate: Candidate {
    if result is some(end) and @covers(candidate) {
      candidate.carve == end
        and if end is :low {
          candidate.merge.joins_above
        } else {
          candidate.merge.joins_below and @slack == 0
        }
    }
  }

  if @disputes.carve { return none }
  match @rules.carve {
    :low if @rules.merge.joins_above and not @disputes.joins_above => :low
    :high if @rules.merge.joins_below and not @disputes.joins_below and @slack == 0 => :high
    else => none
  }
}
