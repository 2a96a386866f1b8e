// The hot loops of a replay. They make the calls for which it's plain that a whole cohort makes the
// same move, and gives the logged answer. At any other call they stop, with the heap as it was
// before that call, and leave it to a vote.
import cpu/simd512
import ./calls { Calls, Fate, freeing, refused, resizing }
import ./candidate { Answer, Candidate, End, Number, Offset, Span }
import ./heap { Heap }
import ./policies { Searches }
import ./region { Block }
import ./terms { Terms, starts }

// How many calls ahead a block's tags are fetched into the cache.
const lookahead = 24

// Returns the position of the first step that it didn't make.
pub fn make_calls(terms: Terms, calls: Calls, from: Size, edit heap: Heap) -> Size {
  var at = from
  loop {
    at += follow_stack(terms, calls.requests[at..], calls.addresses[at..], edit heap)
    at += follow_any(terms, calls.requests[at..], calls.addresses[at..], edit heap)
    if at == calls.size() { return at }
    :resize(address, request, logged) = calls.step(at) else return at
    fate = try_resize(terms, address, request, logged, edit heap) else return at
    at += fate.steps_done
  }
}

// Resizes the block if it stays. If it moves, the next steps do that.
fn try_resize(
  terms: Terms,
  address: Int,
  request: Number,
  logged: Answer,
  edit heap: Heap,
) -> Fate? {
  require heap.size == terms.heap_size

  // Each candidate has the same plan for the block, which only stays if the log says so. Neither it
  // nor the hole above it is longer in any candidate's own heap.
  spec found = (old heap).used_block_at(address - terms.first_address)
  spec hole = (old heap).hole_at(found.end())
  spec plan = terms.rules.plan_resize(found, hole, terms.rules.block_size(request))
  claim if result is some(fate) {
    (if plan is :leave { fate is :moves } else { fate is :stays and logged == address })
      and (terms.slack == 0 or (hole else found).end() != (old heap).size)
      and every candidate: Candidate {
        if terms.covers(candidate) {
          candidate.plan_resize(found, hole, candidate.block_size(request)) == plan
            and if plan is :trim(_, _) and hole is not none {
              candidate.merge.joins_above == terms.rules.merge.joins_above
            }
        }
      }
  }

  block = heap.used_block_at(address - terms.first_address)
  (above, size) = (heap.hole_at(block.end()), terms.rules.block_size(request))
  if terms.slack_after(above else block) > 0 { return none }
  if not terms.agrees_on_size(request) or not terms.agrees_on_plan(block, above, size) {
    return none
  }

  match terms.rules.plan_resize(block, above, size) {
    :leave => return :moves
    :trim(_, _) if terms.disputes.joins_above and above is not none => return none
    else => if logged != address { return none }
  }

  heap.resize_in_place(block.start, size, terms.rules)
  :stays
}

// Usually one search is left, so each has its own copy of the loop.
simd fn follow_any(terms: Terms, requests: [Int], addresses: [Int], edit heap: Heap) -> Size {
  require requests.size == addresses.size, heap.size == terms.heap_size

  simd512.enable()
  match terms.setup.searches.sole() {
    some(:first) => follow(Searches.only(:first), terms, requests, addresses, edit heap)
    some(:last) => follow(Searches.only(:last), terms, requests, addresses, edit heap)
    some(:next) => follow(Searches.only(:next), terms, requests, addresses, edit heap)
    some(:best) => follow(Searches.only(:best), terms, requests, addresses, edit heap)
    some(:worst) => follow(Searches.only(:worst), terms, requests, addresses, edit heap)
    some(:newest) => follow(Searches.only(:newest), terms, requests, addresses, edit heap)
    some(:oldest) => follow(Searches.only(:oldest), terms, requests, addresses, edit heap)
    none => follow(terms.setup.searches, terms, requests, addresses, edit heap)
  }
}

inline fn follow(
  searches: Searches,
  terms: Terms,
  requests: [Int],
  addresses: [Int],
  edit heap: Heap,
) -> Size {
  proved require heap.size == terms.heap_size

  for at, request in requests {
    if at + lookahead < addresses.size {
      start = addresses[at + lookahead] - terms.first_address
      heap.prefetch(searches, start)
      heap.prefetch(searches, start + requests[at + lookahead])
    }

    address = addresses[at]
    is_made = if request == freeing {
      try_free(searches, terms, address - terms.first_address, edit heap)
    } else {
      request != resizing and try_request(searches, terms, request, address, edit heap)
    }

    if not is_made { return at }
  }

  requests.size
}

inline fn try_free(searches: Searches, terms: Terms, start: Offset, edit heap: Heap) -> Bool {
  // The block joins just the holes that each candidate's own way of merging would join.
  claim before Heap.free(found, _, freed, merge) {
    every candidate: Candidate {
      if terms.covers(candidate) {
        (candidate.merge.joins_below == merge.joins_below or found.hole_before(freed) is none)
          and (candidate.merge.joins_above == merge.joins_above or found.hole_after(freed) is none)
      }
    }
  }

  if terms.disputes.joins_below and heap.hole_before(start) is not none { return false }
  if terms.disputes.joins_above and heap.hole_after(start) is not none { return false }

  heap.free(searches, start, terms.rules.merge)
  true
}

inline fn try_request(
  searches: Searches,
  terms: Terms,
  request: Number,
  address: Int,
  edit heap: Heap,
) -> Bool {
  proved require heap.size == terms.heap_size
  claim heap.size == old heap.size

  // Each candidate would put the block at the logged address, and leave the same leftover, even if
  // this is the last hole and its own heap is longer.
  claim before Heap.allocate(found, _, chosen, given, rest) {
    terms.first_address + given.start == address and every candidate: Candidate, own: Span {
      if terms.covers(candidate)
          and own.extends(chosen, if chosen.end() == found.size { terms.slack } else { 0 }) {
        candidate.block_size(request) <= chosen.size
          and starts(candidate.divide(own, candidate.block_size(request))) == starts((given, rest))
      }
    }
  }

  if address == refused {
    return heap.surely_refuses(searches, terms.least_size(request), terms.slack)
  }

  (start, size) = (address - terms.first_address, terms.rules.block_size(request))
  if not terms.agrees_on_size(request) or start < 0 or size > heap.size - start { return false }
  hole = heap.agreed_hole(searches, Span { start, size }, terms.rules.carve) else return false
  if terms.slack > 0 and heap.slack_could_matter(searches, hole, size, terms.slack) { return false }

  (block, leftover) = terms.rules.divide(hole, size)
  slack = terms.slack_after(hole)
  if not terms.agrees_on_division(hole, size, slack) or block.start != start { return false }
  heap.allocate(searches, hole, block, leftover)
  true
}

// If a game frees its newest block first, the heap may never have more than one hole. Then there's
// nothing to search, and a call only moves the edge between that hole and the blocks in use.
fn follow_stack(terms: Terms, requests: [Int], addresses: [Int], edit heap: Heap) -> Size {
  require requests.size == addresses.size

  match terms.stack_end() else return 0 {
    :low => move_edge(:low, terms, requests, addresses, edit heap)
    :high => move_edge(:high, terms, requests, addresses, edit heap)
  }
}

// Requests and frees take the same path, since a branch between them couldn't be predicted. So a
// block is marked as in use even when it's freed, which does no harm once it's inside the hole.
inline fn move_edge(
  carve: End,
  terms: Terms,
  requests: [Int],
  addresses: [Int],
  edit heap: Heap,
) -> Size {
  var count: Size = 0
  (heap_size, rules) = (heap.size, terms.rules)

  // A free takes the place of a request that needs no padding, which is the likeliest to be agreed.
  unpadded = rules.block_size(1) - rules.header
  furthest_edge = if carve is :low { heap_size - rules.split } else { Int(rules.split) }
  heap.use_as_stack(carve, (edit region, edit edge) => {
    while count < requests.size and requests[count] != resizing {
      is_free = requests[count] == freeing
      request = if is_free { unpadded } else { max(requests[count], 1) }
      wanted = rules.block_size(request)
      if not terms.agrees_on_size(request) { break }

      start = addresses[count] - terms.first_address
      tagged = region.guess_block_at(start) else break
      end = start + (if is_free { tagged.size } else { wanted })
      (before, after) = if is_free == (carve is :high) { (start, end) } else { (end, start) }
      if before != edge { break }
      if (if carve is :low { after > furthest_edge } else { after < furthest_edge }) { break }

      region.mark(Block { span: Span { start, size: end - start }, is_free: false })
      edge = after
      count += 1
    }

    requests[..count].any(request => request != freeing)
  })

  count
}
