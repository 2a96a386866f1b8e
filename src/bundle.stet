// A compact set of candidates, which the search divides as their decisions come to differ.
import ./candidate { Alignment, Arena, Candidate, End, Header, Offset, Threshold }
import ./policies { Policies }

// Every combination of these policies and thresholds, which go up in steps of the alignment.
pub data Bundle {
  header: Header,
  alignment: Alignment,
  carve: End,
  policies: Policies,
  lowest_split: Threshold,
  highest_split: Threshold,
}

pub fn Bundle.example(self) -> Candidate {
  (search, merge) = @policies.first()
  Candidate {
    header: @header,
    alignment: @alignment,
    search,
    split: @lowest_split,
    carve: @carve,
    merge,
  }
}

// Returns none if the arena has no room for a block.
pub fn Bundle.first_address(self, arena: Arena) -> Int? {
  @example().first_hole(arena).map(hole => arena.base + hole.start + @header)
}

pub fn Bundle.heap_size(self, arena: Arena) -> Offset { @example().first_hole(arena)?.size else 0 }

// Returns the candidates that have one of these policies, or none if there aren't any.
pub fn Bundle.with_policies(self, policies: Policies) -> Bundle? {
  common = @policies.intersection(policies)
  if common.is_empty() { none } else { Bundle { ..self, policies: common } }
}

// The limits have to be multiples of the alignment.
pub fn Bundle.with_splits(self, lowest: Int, highest: Int) -> Bundle? {
  (lowest_split, highest_split) = (max(@lowest_split, lowest), min(@highest_split, highest))
  if lowest_split > highest_split { none } else { Bundle { ..self, lowest_split, highest_split } }
}

// Candidates, arranged so that it's quick to find which of a bundle's are among them.
pub type BundleSet { by_shape: Map<(Header, Alignment, End), List<Bundle>> }

pub fn BundleSet.of(bundles: [Bundle]) -> BundleSet {
  BundleSet {
    by_shape: bundles.group_by(bundle => (bundle.header, bundle.alignment, bundle.carve)),
  }
}

pub fn BundleSet.intersection(self, bundle: Bundle) -> List<Bundle> {
  alike = @by_shape.get((bundle.header, bundle.alignment, bundle.carve)) else return []
  alike.filter_map(other => {
    (try bundle.with_policies(other.policies)).with_splits(other.lowest_split, other.highest_split)
  })
}
