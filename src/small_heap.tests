import random
import ./candidate { Merge, Resize, Search }
import ./model { Model, random_candidate }

test "agrees with the model" {
  var rng = random.new(each(0..10))
  (resize, resize_chance) = (each(Resize.all), each(0.0, 0.4))
  for search in Search.all {
    for merge in Merge.all {
      candidate = Candidate { ..random_candidate(edit rng, 20, 32, 40), search, merge, resize }
      arena = Arena { base: rng.below(100), size: rng.below(1000) }
      var heap = SmallHeap.new(candidate, arena), model = Model.new(candidate, arena)
      var live = List<Span>()
      for _ in 0..60 {
        if not live.is_empty() and rng.chance(0.45) {
          block = live.swap_remove(rng.below(live.size))
          heap.free(block)
          model.free(heap.address_of(block))
          continue
        }

        request = rng.below(if rng.chance(0.8) { 40 } else { 400 })
        if not live.is_empty() and rng.chance(resize_chance) {
          edit block = live[rng.below(live.size)]
          resized = heap.resize(block, request)
          expect resized.map(found => heap.address_of(found))
            == model.resize(heap.address_of(block), request)
          block = resized else block
          continue
        }

        given = heap.allocate(request)
        expect given.map(block => heap.address_of(block)) == model.allocate(request)
        if given is some(block) { live.push(block) }
      }
    }
  }
}
