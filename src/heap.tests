import random
import ./candidate { Answer, Arena, Candidate, Number, Resize }
import ./solo { Solo }
import ./model { Model, random_candidate }

const max_offset = (1 << 32) - 1

const plain = Candidate {
  header: 0,
  alignment: 1,
  search: :first,
  split: 1,
  carve: :low,
  merge: :off,
  resize: :move,
}

// Returns a full heap, whose blocks have these sizes, after freeing these addresses in turn.
fn heap_with(candidate: Candidate, sizes: [Number], freed: [Int]) -> Solo {
  var heap = Solo.new(candidate, Arena { base: 0, size: sizes.sum() })
  for size in sizes { _ = heap.allocate(size) }
  for address in freed { heap.free(address) }
  heap
}

test "each search picks its own hole" {
  (search, expected) =
    each((Search.first, 0), (:last, 140), (:best, 20), (:worst, 30), (:newest, 90), (:oldest, 120))
  sizes: List<Number> = [20, 10, 60, 30, 20, 25]
  var heap = heap_with(Candidate { ..plain, search }, sizes, [120, 0, 20, 30, 140, 90])
  expect heap.allocate(10) == expected
}

test "next fit goes on from where it stopped, and wraps around" {
  var heap = heap_with(Candidate { ..plain, search: :next }, [10, 30], [0, 10])
  expect heap.allocate(20) == 10
  expect heap.allocate(10) == 30
  expect heap.allocate(10) == 0
}

test "each way of merging leaves its own holes" {
  (merge, small, large) = each<(Merge, Answer, Answer)>(
    (:off, none, none),
    (:below, 0, none),
    (:above, 10, none),
    (:both, 0, 0),
    (:deferred, 0, 0),
  )

  var heap = heap_with(Candidate { ..plain, merge }, [10, 10, 10], [0, 20, 10])
  var other = copy heap
  expect heap.allocate(20) == small
  expect other.allocate(30) == large
}

test "a sweep doesn't take the tag of a hole that a block has grown over for a hole" {
  var heap = heap_with(Candidate { ..plain, merge: :deferred, resize: :grow }, [10, 10, 10], [10])
  expect heap.resize(0, 20) == 0
  expect heap.allocate(10) is none
}

test "a sweep joins a hole that's made where a block had grown over another" {
  var heap = heap_with(Candidate { ..plain, merge: :deferred, resize: :grow }, [10, 10, 10], [20])
  expect heap.allocate(20) is none
  heap.free(10)
  expect heap.resize(0, 20) == 0 and heap.resize(0, 10) == 0
  expect heap.allocate(20) == 10
}

test "the largest request is refused, and the largest arena can be filled" {
  arena = Arena { base: (1 << 62) - max_offset, size: max_offset }
  var heap = Solo.new(Candidate { ..plain, search: each(Search.all), merge: :both }, arena)
  expect heap.allocate((1 << 62) - 1) is none
  expect heap.allocate(max_offset) == arena.base
  heap.free(arena.base)
  expect heap.allocate(1) == arena.base
}

// One heap is restarted for each run, so every run but the first begins on the bytes of another.
test "agrees with the model, and never hands out bytes that are in use or outside the arena" {
  var rng = random.new(each(0..10)), heap = Solo.new(plain, Arena { base: 0, size: 0 })
  (resize, resize_chance) = (each(Resize.all), each(0.0, 0.5))
  for search in Search.all {
    for merge in Merge.all {
      candidate = Candidate { ..random_candidate(edit rng, 20, 32, 40), search, merge, resize }
      arena = Arena { base: rng.below(100), size: rng.below(3000) }
      heap.restart(candidate, arena)
      var model = Model.new(candidate, arena), live = List<(Int, Int)>()
      for _ in 0..200 {
        if rng.chance(0.01) { heap.heap.load(heap.heap.setup, heap.heap.save()) }
        if not live.is_empty() and rng.chance(0.45) {
          (address, _) = live.swap_remove(rng.below(live.size))
          heap.free(address)
          model.free(address)
          continue
        }

        request = rng.below(if rng.chance(0.8) { 40 } else { 400 })
        var answer: Answer = none
        if not live.is_empty() and rng.chance(resize_chance) {
          at = rng.below(live.size)
          (resized, start) = (live[at].0, live[at].0 - heap.first_address)
          before = heap.heap.used_block_at(start)
          answer = heap.resize(resized, request)
          expect answer == model.resize(resized, request)
          if answer is none {
            expect heap.heap.used_block_at(start) == before
          } else {
            _ = live.swap_remove(at)
          }
        } else {
          answer = heap.allocate(request)
          expect answer == model.allocate(request)
        }

        address = answer else continue
        end = address + request
        block = heap.heap.used_block_at(address - heap.first_address)
        expect block.size >= candidate.header + request
        expect address % candidate.alignment == 0
        expect arena.base <= address - candidate.header and end <= arena.base + arena.size
        expect live.all(
          other => end + candidate.header <= other.0 or other.1 + candidate.header <= address
        )
        live.push((address, end))
      }
    }
  }
}

fn Heap.tagged_holes(self) -> List<Span> {
  var holes = List<Span>(), at: Offset = 0
  while at < @size {
    block = @region.block_at(at)
    at = block.span.end()
    expect at <= @size and @region.block_before(at) == block
    if block.is_free { holes.push(block.span) }
  }

  holes
}

fn Heap.expect_real_holes(edit self, rules: Candidate, size: Offset) {
  (holes, searches) = (@tagged_holes(), @setup.searches)
  var indexed = List<Span>()
  if uses_ages(searches) {
    @by_age.each_hole((hole, _) => indexed.push(hole))
    expect indexed == holes
  } else if @uses_addresses(searches) {
    @by_address.each_hole(hole => indexed.push(hole))
    expect indexed == holes.filter(hole => hole.size >= rules.block_size(1))
  }

  fitting = holes.filter(hole => hole.size >= size)
  found = @find_hole(rules.search, size)
  expect if found is some(hole) { fitting.has(hole) } else { fitting.is_empty() }

  // Wherever a log says that the block went, no stale tag passes for the search's hole.
  for start in 0..@size - size + 1 {
    if @agreed_hole(searches, Span { start, size }, rules.carve) is some(hole) {
      expect hole == found
    }
  }
}

// The claims on `allocate`, `free`, `trim` and `grow` take this for granted.
test "the indexes hold only real holes, and a search finds nothing else" {
  (search, merge, carve) = (each(Search.all), each(Merge.all), each(End.all))
  resize_chance = each(0.0, 0.5)
  var rng = random.new(Int(search) * 100 + Int(merge) * 10 + Int(carve))
  var solo = Solo.new(plain, Arena { base: 0, size: 0 })
  for alignment in [64, 1, 16, 8] {
    rules = Candidate {
      header: rng.below(2 * alignment),
      alignment,
      search,
      split: alignment * rng.between(1, 3),
      carve,
      merge,
      resize: :grow,
    }

    solo.restart(rules, Arena { base: rng.below(100), size: 500 + rng.below(40 * alignment) })
    var live = List<Int>()
    for _ in 0..200 {
      if not live.is_empty() and rng.chance(0.45) {
        solo.free(live.swap_remove(rng.below(live.size)))
      } else if not live.is_empty() and rng.chance(resize_chance) {
        edit address = live[rng.below(live.size)]
        address = solo.resize(address, rng.below(120)) else address
      } else if solo.allocate(rng.below(60)) is some(address) {
        live.push(address)
      }

      solo.heap.expect_real_holes(rules, rules.block_size(rng.below(60)))
    }
  }
}

test "a choice or a refusal that slack is said not to change is the same on each longer heap" {
  rules = Candidate { ..plain, search: each(Search.all) }
  (last_size, freed) = (each(1..16), each([0, 13], [13, 0]))
  var heap = heap_with(rules, [12, 1, last_size], freed).heap
  heap.load(Setup { ..heap.setup, max_size: 64 }, Layout { ..heap.save(), rover: each(0, 13) })
  searches = heap.setup.searches
  for size in 1..20 {
    for slack in 1..8 {
      found = heap.find_hole(rules.search, size)
      is_settled = if found is some(hole) {
        not heap.slack_could_matter(searches, hole, size, slack)
      } else {
        heap.surely_refuses(searches, size, slack)
      }

      if not is_settled { continue }
      var longer = copy heap
      for extra in 1..=slack {
        longer.move_end(heap.size + extra)
        expect longer.find_hole(rules.search, size)?.start == found?.start
      }
    }
  }
}

test "next fit starts to use an index once its searches grow long" {
  freed = List.filled_by(100, at => 2 * at)
  var solo = heap_with(
    Candidate { ..plain, search: :next },
    List.filled(200, Number(1)) + [Number(9)],
    freed,
  )
  expect solo.heap.walks_tags
  for _ in 0..100 {
    solo.free(200)
    expect solo.allocate(9) == 200
  }

  expect not solo.heap.walks_tags and solo.allocate(1) == 0
}
