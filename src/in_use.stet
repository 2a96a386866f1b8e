// The addresses that a log shows to be in use. One may be here twice, since a log may give an
// address twice. That isn't a bad line, but the place where the longest match ends.
//
// It's a hash table whose buckets are vectors. Adding and removing are then the same step, which
// finds one value in a bucket and puts another in its place, with no branch on the kind of call.
import hint
import cpu/simd512
import ./calls { freeing, refused }

const bucket_size = 8
const max_load = 3

// Adding a refusal's "address" changes nothing.
const vacant = refused

pub type InUse {
  buckets: List<[Int; bucket_size]>,  // There's a power of two of them.
  overflow: Map<Int, Size> = Map(),   // How often each address found its bucket full.
  count: Int = 0,
}

pub fn InUse.new(bucket_count: Size = 4) -> InUse {
  InUse { buckets: List.filled(bucket_count, [vacant; bucket_size]) }
}

// Returns the position of the first call that frees an address that isn't in use, and stops there.
pub simd fn InUse.follow(edit self, requests: [Int], addresses: [Int]) -> Size? {
  require requests.size == addresses.size

  simd512.enable()
  while @count > max_load * @buckets.size { @grow() }
  for at in 0..requests.size {
    address = addresses[at]
    is_free = requests[at] == freeing
    before = if is_free { address } else { vacant }
    if @exchange(address, before, before ^ address ^ vacant) { continue }
    hint.cold_path()
    if not is_free { @add_overflow(address) } else if not @remove_overflow(address) { return at }
  }

  @count += addresses.count(address => address != refused)
    - 2 * requests.count(request => request == freeing)
  none
}

// Replaces one value in an address's bucket. Returns false if it isn't there.
inline fn InUse.exchange(edit self, address: Int, before: Int, after: Int) -> Bool {
  hash = u64.wrap(address) *% 0x9e37_79b9_7f4a_7c15
  edit bucket = @buckets[Int(hash.mul_high(u64(@buckets.size)))]
  var found: u8 = 0
  for k in 0..bucket_size {
    found |= if bucket[k] == before { u8(1) << k } else { 0 }
  }

  // Storing the whole vector lets the next call's load start before this lane is known.
  lane = found.trailing_zeros()
  for k in 0..bucket_size {
    bucket[k] = if k == lane { after } else { bucket[k] }
  }

  found != 0
}

fn InUse.add_overflow(edit self, address: Int) { @overflow.get_or_insert(address, 0) += 1 }

fn InUse.remove_overflow(edit self, address: Int) -> Bool {
  count = @overflow.swap_remove(address) else return false
  if count > 1 { @overflow[address] = count - 1 }
  true
}

simd fn InUse.grow(edit self) {
  simd512.enable()
  smaller = replace(edit self, InUse { ..InUse.new(2 * @buckets.size), count: @count })
  for bucket in smaller.buckets {
    for address in bucket {
      if address != vacant { @add(address) }
    }
  }

  for address, count in smaller.overflow {
    for _ in 0..count { @add(address) }
  }
}

inline fn InUse.add(edit self, address: Int) {
  if not @exchange(address, vacant, address) { @add_overflow(address) }
}
