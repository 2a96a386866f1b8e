// A compact set of candidates, which the search divides as their decisions come to differ.
import ./candidate { Alignment, Answer, Arena, Candidate, End, Header, Offset, Threshold }
import ./policies { Policies, Resizes }

// Every combination of these policies, ways of resizing and thresholds. The thresholds go up in
// steps of the alignment.
pub data Bundle {
  header: Header,
  alignment: Alignment,
  carve: End,
  policies: Policies,
  resizes: Resizes = Resizes.all(),
  lowest_split: Threshold,
  highest_split: Threshold,
}
  where not policies.is_empty() and not resizes.is_empty() and lowest_split <= highest_split,
    lowest_split % alignment == 0 and highest_split % alignment == 0

pub spec fn Bundle.has(self, candidate: Candidate) -> Bool {
  candidate.header == @header
    and candidate.alignment == @alignment
    and candidate.carve == @carve
    and @policies.has(candidate.search, candidate.merge)
    and @resizes.has(candidate.resize)
    and @lowest_split <= candidate.split <= @highest_split
    and candidate.split % candidate.alignment == 0
}

// How many of the bundles have this candidate. Claims count, so that a candidate can't be doubled.
pub spec fn copies(bundles: [Bundle], candidate: Candidate) -> Int {
  bundles.count(bundle => bundle.has(candidate))
}

// The same, of the bundles that gave this answer.
pub spec fn copies_giving(
  answers: [(Bundle, Answer)],
  candidate: Candidate,
  answer: Answer,
) -> Int {
  answers.count(given => given.0.has(candidate) and given.1 == answer)
}

pub fn Bundle.example(self) -> Candidate {
  claim @has(result)

  (search, merge) = @policies.first()
  Candidate {
    header: @header,
    alignment: @alignment,
    search,
    split: @lowest_split,
    carve: @carve,
    merge,
    resize: @resizes.first(),
  }
}

// Returns none if the arena has no room for a block.
pub fn Bundle.first_address(self, arena: Arena) -> Int? {
  @example().first_hole(arena).map(hole => arena.base + hole.start + @header)
}

pub fn Bundle.heap_size(self, arena: Arena) -> Offset {
  claim every candidate: Candidate {
    if @has(candidate) { result == (candidate.first_hole(arena)?.size else 0) }
  }

  @example().first_hole(arena)?.size else 0
}

// Returns the candidates that have one of these policies, or none if there aren't any.
pub fn Bundle.with_policies(self, policies: Policies) -> Bundle? {
  claim every candidate: Candidate {
    (result is some(part) and part.has(candidate))
      == (@has(candidate) and policies.has(candidate.search, candidate.merge))
  }

  common = @policies.intersection(policies)
  if common.is_empty() { none } else { Bundle { ..self, policies: common } }
}

pub fn Bundle.with_resizes(self, resizes: Resizes) -> Bundle? {
  claim every candidate: Candidate {
    (result is some(part) and part.has(candidate))
      == (@has(candidate) and resizes.has(candidate.resize))
  }

  common = @resizes.intersection(resizes)
  if common.is_empty() { none } else { Bundle { ..self, resizes: common } }
}

// The limits have to be multiples of the alignment.
pub fn Bundle.with_splits(self, lowest: Int, highest: Int) -> Bundle? {
  claim every candidate: Candidate {
    (result is some(part) and part.has(candidate))
      == (@has(candidate) and lowest <= candidate.split <= highest)
  }

  (lowest_split, highest_split) = (max(@lowest_split, lowest), min(@highest_split, highest))
  if lowest_split > highest_split { none } else { Bundle { ..self, lowest_split, highest_split } }
}

// Adds the candidates that the other bundle doesn't have to `rest`.
fn Bundle.add_without(self, other: Bundle, edit rest: List<Bundle>) {
  claim every candidate: Candidate {
    copies(rest, candidate)
      == copies(old rest, candidate) + Int(@has(candidate) and not other.has(candidate))
  }

  if (other.header, other.alignment, other.carve) != (@header, @alignment, @carve) {
    return rest.push(self)
  }

  same_policies = @with_policies(other.policies) else return rest.push(self)
  alike = same_policies.with_resizes(other.resizes) else return rest.push(self)
  if alike.with_splits(other.lowest_split, other.highest_split) is none { return rest.push(self) }

  add_part(@with_policies(@policies.without(other.policies)), edit rest)
  add_part(same_policies.with_resizes(@resizes.without(other.resizes)), edit rest)
  prove every candidate: Candidate {
    if alike.has(candidate) {
      (candidate.split >= other.lowest_split or candidate.split <= other.lowest_split - @alignment)
        and (candidate.split <= other.highest_split
          or candidate.split >= other.highest_split + @alignment)
    }
  }

  add_part(alike.with_splits(0, other.lowest_split - @alignment), edit rest)
  add_part(alike.with_splits(other.highest_split + @alignment, @highest_split), edit rest)
}

fn add_part(part: Bundle?, edit bundles: List<Bundle>) {
  claim every candidate: Candidate {
    copies(bundles, candidate)
      == copies(old bundles, candidate) + Int(part is some(bundle) and bundle.has(candidate))
  }

  if part is some(bundle) { bundles.push(bundle) }
}

// Candidates, arranged so that it's quick to find which of a bundle's are among them.
pub type BundleSet { by_shape: Map<(Header, Alignment, End), List<Bundle>> }
  claim every shape, alike in @by_shape {
    every bundle in alike { shape == (bundle.header, bundle.alignment, bundle.carve) }
  }

pub spec fn BundleSet.copies(self, candidate: Candidate) -> Int {
  alike = @by_shape.get((candidate.header, candidate.alignment, candidate.carve)) else return 0
  copies(alike, candidate)
}

pub fn BundleSet.of(bundles: [Bundle]) -> BundleSet {
  claim every candidate: Candidate { result.copies(candidate) == copies(bundles, candidate) }

  BundleSet {
    by_shape: bundles.group_by(bundle => (bundle.header, bundle.alignment, bundle.carve)),
  }
}

pub fn BundleSet.intersection(self, bundle: Bundle) -> List<Bundle> {
  claim every candidate: Candidate {
    copies(result, candidate) == if bundle.has(candidate) { @copies(candidate) } else { 0 }
  }

  alike = @by_shape.get((bundle.header, bundle.alignment, bundle.carve)) else return []
  var common = List<Bundle>()
  for at, other in alike {
    invariant every candidate: Candidate {
      copies(common, candidate)
        == if bundle.has(candidate) { copies(alike[..at], candidate) } else { 0 }
    }

    same_policies = bundle.with_policies(other.policies) else continue
    narrowed = same_policies.with_resizes(other.resizes) else continue
    common.push(narrowed.with_splits(other.lowest_split, other.highest_split) else continue)
  }

  common
}

// Returns the candidates that are both here and in these bundles.
pub fn BundleSet.common_with(self, bundles: [Bundle]) -> List<Bundle> {
  claim every candidate: Candidate {
    copies(result, candidate) == @copies(candidate) * copies(bundles, candidate)
  }

  var common = List<Bundle>()
  for at, bundle in bundles {
    invariant every candidate: Candidate {
      copies(common, candidate) == @copies(candidate) * copies(bundles[..at], candidate)
    }

    common.append(@intersection(bundle))
  }

  common
}

// The same, for bundles that each keep their answer.
pub fn BundleSet.common_answers(self, answers: [(Bundle, Answer)]) -> List<(Bundle, Answer)> {
  claim every candidate: Candidate, answer: Answer {
    copies_giving(result, candidate, answer)
      == @copies(candidate) * copies_giving(answers, candidate, answer)
  }

  var common = List<(Bundle, Answer)>()
  for (bundle, given) in answers {
    spec before = common
    parts = @intersection(bundle)
    for j, part in parts {
      invariant every candidate: Candidate, answer: Answer {
        copies_giving(common, candidate, answer)
          == copies_giving(before, candidate, answer)
            + if answer == given { copies(parts[..j], candidate) } else { 0 }
      }

      common.push((part, given))
    }
  }

  common
}

// Returns the bundle's candidates that aren't here.
pub fn BundleSet.missing_from(self, bundle: Bundle) -> List<Bundle> {
  claim every candidate: Candidate {
    copies(result, candidate) == Int(bundle.has(candidate) and @copies(candidate) == 0)
  }

  var missing: List<Bundle> = [bundle]
  alike = @by_shape.get((bundle.header, bundle.alignment, bundle.carve)) else return missing
  for at, other in alike {
    invariant every candidate: Candidate {
      copies(missing, candidate)
        == Int(bundle.has(candidate) and copies(alike[..at], candidate) == 0)
    }

    missing = all_without(missing, other)
  }

  missing
}

fn all_without(bundles: [Bundle], other: Bundle) -> List<Bundle> {
  claim every candidate: Candidate {
    copies(result, candidate) == if other.has(candidate) { 0 } else { copies(bundles, candidate) }
  }

  var rest = List<Bundle>()
  for bundle in bundles { bundle.add_without(other, edit rest) }

  rest
}

pub fn BundleSet.overlaps(self, bundle: Bundle) -> Bool {
  claim result == any candidate: Candidate { bundle.has(candidate) and @copies(candidate) > 0 }

  common = @intersection(bundle)
  prove if common.size > 0 { copies(common, common[0].example()) > 0 }
  not common.is_empty()
}
