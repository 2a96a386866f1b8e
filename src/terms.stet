// A summary of a cohort's rules.
import ./bundle { Bundle }
import ./candidate { Arena, Offset }
import ./heap { Setup }
import ./policies { Policies }

pub data Terms {
  setup: Setup,
  first_address: Int,  // What the block at offset 0 is given.
  heap_size: Offset,   // The shortest.
}

pub fn Terms.of(bundles: [Bundle], arena: Arena) -> Terms {
  var policies = Policies.empty(), heap_size = arena.size
  var setup = Setup { smallest_block: bundles[0].example().block_size(1), max_size: arena.size }
  for bundle in bundles {
    policies = policies.union(bundle.policies)
    heap_size = min(heap_size, bundle.heap_size(arena))
    setup.granule = max(setup.granule, bundle.alignment)
    setup.smallest_block = min(setup.smallest_block, bundle.example().block_size(1))
  }

  setup.searches = policies.searches()
  setup.may_sweep = not policies.with_merge(:deferred).is_empty()
  Terms { setup, first_address: bundles[0].first_address(arena) else 0, heap_size }
}
