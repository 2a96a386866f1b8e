import ./model { random_candidate }

const plain = Candidate {
  header: 4,
  alignment: 4,
  search: :first,
  split: 4,
  carve: :low,
  merge: :off,
  resize: :move,
}

const arena = Arena { base: 0, size: 64 }

test "freeing a request that was refused does nothing" {
  var runner = Runner.new(plain, arena)
  script = Script {
    arena,
    steps: [:allocate(99), :allocate(8), :free(0), :allocate(8), :free(1), :allocate(8)],
  }

  runner.run(script, plain)
  expect runner.answers == [none, 4, none, 16, none, 4]
  expect runner.heap.free_sizes() == [40]
}

test "dropping a step keeps each free with its request" {
  script = Script { arena, steps: [:allocate(1), :free(0), :allocate(2), :free(2)] }
  expect script.without(0).steps == [:allocate(2), :free(0)]
  expect script.without(1).steps == [:allocate(1), :allocate(2), :free(1)]
}

test "a resize follows its block as it moves, and does nothing if the request was refused" {
  var runner = Runner.new(plain, arena)
  script = Script {
    arena,
    steps: [
      :allocate(99),
      :allocate(8),
      :resize(0, 1),
      :resize(1, 12),
      :resize(1, 99),
      :free(1),
      :allocate(12),
    ],
  }

  runner.run(script, plain)
  expect runner.answers == [none, 4, none, 16, none, none, 16]
}

test "dropping a step keeps each resize with its request" {
  script = Script { arena, steps: [:allocate(1), :resize(0, 5), :allocate(2), :resize(2, 6)] }
  expect script.without(0).steps == [:allocate(2), :resize(0, 6)]
  expect script.without(1).steps == [:allocate(1), :allocate(2), :resize(1, 6)]
}

test "a made-up script frees and resizes only earlier requests, and none once it's freed" (
  seed: u32,
  size: u8,
  may_resize: Bool,
) {
  var rng = random.new(seed), script = Script { arena: Arena { base: 3, size }, steps: [] }
  var runner = Runner.new(plain, arena)
  script.grow_to(6, may_resize, random_candidate(edit rng, 8, 8, 32), edit runner, edit rng)
  script = script.without(rng.below(6))
  script.grow_to(12, may_resize, random_candidate(edit rng, 8, 8, 32), edit runner, edit rng)
  expect script.steps.size == 12
  for at, step in script.steps {
    if step is :resize(_, request) { expect may_resize and request > 0 }
    if step is :free(earlier) | :resize(earlier, _) {
      expect earlier < at and script.steps[earlier] is :allocate(_)
      expect not script.steps[..at].has(:free(earlier))
    }
  }
}
