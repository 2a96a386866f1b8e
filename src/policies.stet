// Small sets of a candidate's rules. A policy is a search together with a way of merging.
import ./candidate { Merge, Resize, Search }

pub data Searches { bits: u8 }

// There's a byte of searches for each way of merging.
pub type Policies { bits: u64 }
  claim @bits & ~(every_merge * every_search) == 0

pub type Resizes { bits: u8 }
  claim @bits <= every_resize

const every_resize: u8 = 0x0f
const every_merge: u64 = 0x01_0101_0101
const every_search: u64 = 0x7f

pub inline fn Searches.only(search: Search) -> Searches { Searches { bits: u8(1) << Int(search) } }

pub inline fn Searches.has(self, search: Search) -> Bool { @bits & Searches.only(search).bits != 0 }

pub inline fn Searches.first(self) -> Search { Search.all[@bits.trailing_zeros()] }

// Returns none if there are several.
pub fn Searches.sole(self) -> Search? {
  if @bits.count_ones() == 1 { @first() } else { none }
}

pub fn Resizes.all() -> Resizes {
  claim every resize: Resize { result.has(resize) }

  Resizes { bits: every_resize }
}

pub fn Resizes.only(kept: Resize) -> Resizes {
  claim every resize: Resize { result.has(resize) == (resize == kept) }

  Resizes { bits: u8(1) << Int(kept) }
}

pub fn Resizes.is_empty(self) -> Bool {
  claim if result {
    every resize: Resize { not @has(resize) }
  }

  @bits == 0
}

pub fn Resizes.has(self, resize: Resize) -> Bool { (@bits >> Int(resize)) & 1 == 1 }

pub fn Resizes.first(self) -> Resize {
  claim @has(result)
  claim every resize: Resize {
    if @has(resize) { Int(result) <= Int(resize) }
  }

  Resize.all[@bits.trailing_zeros()]
}

pub fn Resizes.last(self) -> Resize {
  claim every resize: Resize {
    if @has(resize) { Int(resize) <= Int(result) }
  }

  Resize.all[@bits.bit_width() - 1]
}

pub fn Resizes.union(self, other: Resizes) -> Resizes {
  claim every resize: Resize { result.has(resize) == (@has(resize) or other.has(resize)) }

  Resizes { bits: @bits | other.bits }
}

pub fn Resizes.without(self, other: Resizes) -> Resizes {
  claim every resize: Resize {
    result.has(resize) == (@has(resize) and not other.has(resize))
  }

  Resizes { bits: @bits & ~other.bits }
}

pub fn Resizes.intersection(self, other: Resizes) -> Resizes {
  claim every resize: Resize { result.has(resize) == (@has(resize) and other.has(resize)) }

  Resizes { bits: @bits & other.bits }
}

pub fn Policies.all() -> Policies {
  claim every search: Search, merge: Merge { result.has(search, merge) }

  Policies { bits: every_merge * every_search }
}

pub fn Policies.empty() -> Policies {
  claim every search: Search, merge: Merge { not result.has(search, merge) }

  Policies { bits: 0 }
}

pub fn Policies.joining_above() -> Policies {
  claim every search: Search, merge: Merge { result.has(search, merge) == merge.joins_above }

  Policies.all().with_merge(:above).union(Policies.all().with_merge(:both))
}

pub fn Policies.is_empty(self) -> Bool {
  claim if result {
    every search: Search, merge: Merge { not @has(search, merge) }
  }

  @bits == 0
}

pub fn Policies.has(self, search: Search, merge: Merge) -> Bool {
  (@bits >> (8 * Int(merge) + Int(search))) & 1 == 1
}

pub fn Policies.first(self) -> (Search, Merge) {
  claim @has(result.0, result.1)

  bit = @bits.trailing_zeros()
  (Search.all[bit % 8], Merge.all[bit / 8])
}

pub fn Policies.with_search(self, kept: Search) -> Policies {
  claim every search: Search, merge: Merge {
    result.has(search, merge) == (@has(search, merge) and search == kept)
  }

  Policies { bits: @bits & (every_merge << Int(kept)) }
}

pub fn Policies.with_merge(self, kept: Merge) -> Policies {
  claim every search: Search, merge: Merge {
    result.has(search, merge) == (@has(search, merge) and merge == kept)
  }

  Policies { bits: @bits & (every_search << (8 * Int(kept))) }
}

pub fn Policies.union(self, other: Policies) -> Policies {
  claim every search: Search, merge: Merge {
    result.has(search, merge) == (@has(search, merge) or other.has(search, merge))
  }

  Policies { bits: @bits | other.bits }
}

pub fn Policies.without(self, other: Policies) -> Policies {
  claim every search: Search, merge: Merge {
    result.has(search, merge) == (@has(search, merge) and not other.has(search, merge))
  }

  Policies { bits: @bits & ~other.bits }
}

pub fn Policies.intersection(self, other: Policies) -> Policies {
  claim every search: Search, merge: Merge {
    result.has(search, merge) == (@has(search, merge) and other.has(search, merge))
  }

  Policies { bits: @bits & other.bits }
}

pub fn Policies.searches(self) -> Searches {
  claim every search: Search, merge: Merge {
    if @has(search, merge) { result.has(search) }
  }

  var bits = u8(0)
  for byte in @bits.le_bytes() { bits |= byte }
  Searches { bits }
}
