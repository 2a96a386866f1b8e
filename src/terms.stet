// A summary of a cohort's rules, from which it's quick to see that they all agree about a call.
import ./bundle { Bundle }
import ./candidate { Arena, Candidate, Merge, Offset, Threshold }
import ./heap { Setup }
import ./policies { Policies }

// Whether the candidates differ in each of these rules.
pub data Disputes { carve: Bool, joins_below: Bool, joins_above: Bool }

pub data Terms {
  setup: Setup,
  first_address: Int,  // What the block at offset 0 is given.
  heap_size: Offset,   // The shortest.
  slack: Offset,       // How much longer the longest is.

  // These do what all the candidates do, wherever they agree. They have the largest of the headers,
  // of the alignments and of the thresholds.
  rules: Candidate,
  disputes: Disputes,
  lowest_split: Threshold,

  // A candidate adds at least its header to a request, and less than its header plus its alignment.
  // So if `rules` add less than this, every candidate comes to the same size.
  overhead_limit: Int,
}

pub fn Terms.of(bundles: [Bundle], arena: Arena) -> Terms {
  first = bundles[0].example()
  var rules = copy first, policies = Policies.empty(), lowest_split = first.split
  var shortest = arena.size, longest: Offset = 0
  var smallest_block = Int.max_value(), overhead_limit = Int.max_value()
  for bundle in bundles {
    policies = policies.union(bundle.policies)
    rules.header = max(rules.header, bundle.header)
    rules.alignment = max(rules.alignment, bundle.alignment)
    rules.split = max(rules.split, bundle.highest_split)
    lowest_split = min(lowest_split, bundle.lowest_split)
    smallest_block = min(smallest_block, bundle.example().block_size(1))
    overhead_limit = min(overhead_limit, bundle.header + bundle.alignment)
    heap_size = bundle.heap_size(arena)
    (shortest, longest) = (min(shortest, heap_size), max(longest, heap_size))
  }

  merges = Merge.all.filter(merge => not policies.with_merge(merge).is_empty())
  Terms {
    setup: Setup {
      searches: policies.searches(),
      granule: rules.alignment,
      smallest_block,
      max_size: arena.size,
      may_sweep: merges.has(:deferred),
    },
    first_address: bundles[0].first_address(arena) else 0,
    heap_size: shortest,
    slack: longest - shortest,
    rules,
    disputes: Disputes {
      carve: bundles.any(bundle => bundle.carve != first.carve),
      joins_below: merges.any(merge => merge.joins_below != first.merge.joins_below),
      joins_above: merges.any(merge => merge.joins_above != first.merge.joins_above),
    },
    lowest_split,
    overhead_limit,
  }
}
