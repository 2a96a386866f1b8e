// The addresses that a log shows to be in use. One may be here twice, since a log may give an
// address twice. That isn't a bad line, but the place where the longest match ends.
//
// They start in a map. Once there have been enough calls to pay for it, they move to a bitmap of
// the arena, and the map keeps only those that are repeated, misaligned or outside.
import ./calls { free_mask, freeing, refused }
import ./candidate { Answer, Arena, Shift }

// This many are enough to show how the addresses are aligned.
const min_calls_for_bitmap = 200
const bits_per_call = 4096

const any_request = 1

pub type InUse {
  pub readonly arena: Arena,
  counts: Map<Int, Size> = Map(),
  early_calls: Size = 0,  // How many came before the bitmap.
  shift: Shift = 12,      // The bitmap has a bit for each multiple of this power of two.
  words: List<u64> = [],
}

pub fn InUse.new(arena: Arena) -> InUse { InUse { arena } }

// Takes requests and frees. Returns the position of the first that frees an address that isn't in
// use, and stops there.
pub fn InUse.follow(edit self, requests: [Int], addresses: [Int]) -> Size? {
  require requests.size == addresses.size

  var at: Size = 0
  loop {
    at += flip_bits(edit @words, @origin(), @shift, requests[at..], addresses[at..])
    if at == requests.size { return none }
    if not @count(addresses[at], is_free: requests[at] == freeing) { return at }
    if @words.is_empty() { @consider_bitmap(addresses[at]) }
    at += 1
  }
}

// Returns false if the block isn't in use. Only addresses matter here, so a resize is a free and
// then a request that's given the block's new address, or its old one after a refusal.
pub fn InUse.resize(edit self, address: Int, answer: Answer) -> Bool {
  @follow([freeing, any_request], [address, answer else address]) is none
}

// Returns the address of the first bit.
fn InUse.origin(self) -> Int { (@arena.base >> @shift) << @shift }

// Stops at the first call that the bitmap can't take, and returns its position. There's no branch
// on the kind of call, since it couldn't be predicted.
fn flip_bits(
  edit words: [u64],
  origin: Int,
  shift: Shift,
  requests: [Int],
  addresses: [Int],
) -> Size {
  require requests.size == addresses.size

  for at, address in addresses {
    // A misaligned address's low bits are rotated to the top, which puts it out of range.
    is_given = u64(Int(address != refused))
    index = u64.wrap(address -% origin).rotate_right(shift) *% is_given
    if index >> 6 >= u64(words.size) { return at }
    edit word = words[Int(index >> 6)]
    bit = is_given << Int(index & 63)
    expected = free_mask(requests[at])  // Only a free expects its bit to be set.
    if (word ^ expected) & bit != 0 { return at }
    word ^= bit
  }

  requests.size
}

// Returns false if it frees an address that the map doesn't have.
fn InUse.count(edit self, address: Int, is_free: Bool) -> Bool {
  if is_free {
    count = @counts.swap_remove(address) else return false
    if count > 1 { @counts[address] = count - 1 }
  } else if address != refused {
    @counts.get_or_insert(address, 0) += 1
  }

  true
}

fn InUse.consider_bitmap(edit self, latest: Int) {
  if latest != refused { @shift = min(@shift, latest.trailing_zeros()) }
  @early_calls += 1
  bit_count = (@arena.size >> @shift) + 2
  if @early_calls < max(min_calls_for_bitmap, bit_count / bits_per_call) { return }

  @words = List.filled(bit_count.ceil_div(64), u64(0))
  for address, count in replace(edit @counts, Map()) {
    left = count - flip_bits(edit @words, @origin(), @shift, [any_request], [address])
    if left > 0 { @counts[address] = left }
  }
}
