// Says which candidates to try, and finds the ones that get furthest through all of the files.
import ./bundle { Bundle, BundleSet, copies, copies_giving }
import ./candidate { Alignment, Answer, Candidate, End, Header, Merge, Resize, Search, Threshold }
import ./policies { Policies, Resizes }
import ./replay { Dropouts, Mismatch }
import ./trial { Outcome }

// The candidates to try: every header up to the limit, every power of two as the alignment, and
// every multiple of the alignment as the threshold. A leftover is always such a multiple, so the
// thresholds between two of them act like the higher one.
pub data Limits { header: Header, alignment: Alignment, split: Threshold }

// Candidates that differ only in their thresholds, which go up in steps of the alignment.
pub data Family { lowest: Candidate, highest_split: Threshold }
  where lowest.split <= highest_split,
    lowest.split % lowest.alignment == 0,
    highest_split % lowest.alignment == 0

// What a family gave at its first mismatch. It's none for a survivor.
pub data Finalist { family: Family, answer: Answer }

pub data Findings {
  matched: Size = 0,  // How many calls the finalists reproduce. If it's all, they're survivors.
  finalists: List<Finalist> = [],
}

pub data LongestMatch {
  file_name: Text,
  mismatch: Mismatch,
  matched: Size,                    // This counts the calls in earlier files too.
  answers: List<(Bundle, Answer)>,  // The candidates that got this far, with what each gave.
}

// What the files show when they're taken together.
pub type Evidence {
  pub readonly call_count: Size = 0,
  pub readonly has_resizes: Bool = false,
  pub readonly survivors: List<Bundle>,
  pub readonly longest_match: LongestMatch? = none,
}
  claim (@longest_match is none) == not @survivors.is_empty()

pub fn Limits.alignments(self) -> List<Alignment> {
  claim every power, alignment in result { alignment == 1 << power }
  claim 1 << result.size == 2 * @alignment

  List.filled_by(u64(@alignment).bit_width(), power => Alignment(1 << power))
}

fn Limits.highest_split(self, alignment: Alignment) -> Threshold { @split.round_up(alignment) }

// Every way of resizing is always tried, since a resize may be on the last file's last line. If
// there's none, they all fare alike, and the report has `move` stand for them.
fn is_listed(resize: Resize, has_resizes: Bool) -> Bool { has_resizes or resize is :move }

pub fn Limits.candidate_count(self, has_resizes: Bool) -> Int {
  resizes = Resize.all.count(resize => is_listed(resize, has_resizes))
  thresholds = @alignments().sum(alignment => @highest_split(alignment) / alignment)
  thresholds * (@header + 1) * Search.all.size * End.all.size * Merge.all.size * resizes
}

pub fn Family.size(self) -> Int { (@highest_split - @lowest.split) / @lowest.alignment + 1 }

pub fn member_count(families: [Family]) -> Int { families.sum(family => family.size()) }

pub fn Family.member(self, index: Int) -> Candidate {
  require 0 <= index < @size()

  Candidate { ..@lowest, split: @lowest.split + index * @lowest.alignment }
}

pub fn Family.has(self, candidate: Candidate) -> Bool {
  candidate == Candidate { ..@lowest, split: candidate.split }
    and @lowest.split <= candidate.split <= @highest_split
    and (candidate.split - @lowest.split) % @lowest.alignment == 0
}

// The candidates that README.md promises to try.
pub spec fn Limits.has(self, candidate: Candidate) -> Bool {
  candidate.header <= @header
    and candidate.alignment <= @alignment
    and candidate.split % candidate.alignment == 0
    and candidate.split - candidate.alignment < @split
}

pub fn Limits.bundles(self) -> List<Bundle> {
  claim every candidate: Candidate { copies(result, candidate) == Int(@has(candidate)) }
  claim not result.is_empty()

  var bundles = List<Bundle>()
  for alignment in @alignments() {
    (lowest_split, highest_split) = (alignment, @highest_split(alignment))
    for header in 0..@header + 1 {
      invariant every candidate: Candidate {
        copies(bundles, candidate)
          == Int(@has(candidate) and (candidate.alignment, candidate.header) < (alignment, header))
      }

      for carve in End.all {
        bundles.push(Bundle {
          header,
          alignment,
          carve,
          policies: Policies.all(),
          resizes: Resizes.all(),
          lowest_split,
          highest_split,
        })
      }
    }
  }

  bundles
}

pub fn Evidence.new(limits: Limits) -> Evidence {
  claim every candidate: Candidate {
    copies(result.survivors, candidate) == Int(limits.has(candidate))
  }

  Evidence { survivors: limits.bundles() }
}

// Adds the next file, which has to have been tried on at least the survivors so far.
pub fn Evidence.add(edit self, outcome: Outcome) {
  // The survivors are those that survived before, and survive this file.
  claim every candidate: Candidate {
    copies(@survivors, candidate)
      == copies(old @survivors, candidate) * copies(outcome.survivors, candidate)
  }

  claim @has_resizes == (old @has_resizes or outcome.has_resizes)

  // The longest match ends in the file that rules out the last of them, and counts the earlier
  // calls.
  claim @call_count == old @call_count + outcome.call_count
  claim if (old @survivors).is_empty() {
    @longest_match == old @longest_match
  } else if @survivors.is_empty() {
    @longest_match is some(longest)
      and is_longest(longest, old @survivors, outcome)
      and longest.matched == old @call_count + longest.mismatch.matched
  }

  if not @survivors.is_empty() {
    left = BundleSet.of(@survivors).common_with(outcome.survivors)
    if left.is_empty() {
      @longest_match = find_longest_match(@survivors, @call_count, outcome)
    }

    @survivors = left
  }

  @call_count += outcome.call_count
  @has_resizes = @has_resizes or outcome.has_resizes
}

pub fn Evidence.findings(self) -> Findings {
  claim result.matched == (@longest_match?.matched else @call_count)
  claim every candidate: Candidate, answer: Answer {
    result.copies_giving(candidate, answer)
      == if not @has_resizes and candidate.resize is not :move {
        0
      } else if @longest_match is some(longest) {
        copies_giving(longest.answers, candidate, answer)
      } else if answer is none {
        copies(@survivors, candidate)
      } else {
        0
      }
  }

  if @longest_match is some(longest) {
    return Findings.of(longest.matched, longest.answers, @has_resizes)
  }

  Findings.of(@call_count, @survivors.map(bundle => (bundle, none)), @has_resizes)
}

// Whether this is the furthest that any of the earlier survivors got in the file.
spec fn is_longest(longest: LongestMatch, earlier: [Bundle], outcome: Outcome) -> Bool {
  last = longest.mismatch
  longest.file_name == outcome.file_name
    // One of them got this far, and none got further.
    and (any group in outcome.dropouts { group.mismatch == last and has_any_of(group, earlier) })
    and (every group in outcome.dropouts {
      if has_any_of(group, earlier) { group.mismatch.matched <= last.matched }
    })
    // It lists just those that did, each with what it gave.
    and (every candidate: Candidate, answer: Answer {
      copies_giving(longest.answers, candidate, answer)
        == copies(earlier, candidate)
          * copies_dropped_at(last.matched, outcome.dropouts, candidate, answer)
    })
}

spec fn has_any_of(group: Dropouts, bundles: [Bundle]) -> Bool {
  any given in group.answers {
    any candidate: Candidate { given.0.has(candidate) and copies(bundles, candidate) > 0 }
  }
}

spec fn copies_dropped_at(
  matched: Size,
  dropouts: [Dropouts],
  candidate: Candidate,
  answer: Answer,
) -> Int {
  dropouts.sum(group => if group.mismatch.matched == matched {
    copies_giving(group.answers, candidate, answer)
  } else {
    0
  })
}

fn find_longest_match(earlier: [Bundle], earlier_calls: Size, outcome: Outcome) -> LongestMatch {
  claim is_longest(result, earlier, outcome)
  claim result.matched == earlier_calls + result.mismatch.matched

  kept = BundleSet.of(earlier)
  var furthest: Mismatch? = none
  for at, group in outcome.dropouts {
    invariant if furthest is some(found) {
      any other in outcome.dropouts { other.mismatch == found and has_any_of(other, earlier) }
    }

    invariant every other in outcome.dropouts[..at] {
      if has_any_of(other, earlier) {
        furthest is some(found) and other.mismatch.matched <= found.matched
      }
    }

    if furthest is some(found) and group.mismatch.matched <= found.matched { continue }
    is_kept = group.answers.any(given => kept.overlaps(given.0))
    if is_kept { furthest = group.mismatch }
  }

  last = furthest else panic("the earlier survivors all dropped out")
  LongestMatch {
    file_name: outcome.file_name,
    mismatch: last,
    matched: earlier_calls + last.matched,
    answers: answers_at(last.matched, outcome.dropouts, kept),
  }
}

// Returns those of the kept candidates that dropped out after this many calls, with what each gave.
fn answers_at(matched: Size, dropouts: [Dropouts], kept: BundleSet) -> List<(Bundle, Answer)> {
  claim every candidate: Candidate, answer: Answer {
    copies_giving(result, candidate, answer)
      == kept.copies(candidate) * copies_dropped_at(matched, dropouts, candidate, answer)
  }

  var answers = List<(Bundle, Answer)>()
  for i, group in dropouts {
    invariant every candidate: Candidate, answer: Answer {
      copies_giving(answers, candidate, answer)
        == kept.copies(candidate) * copies_dropped_at(matched, dropouts[..i], candidate, answer)
    }

    if group.mismatch.matched == matched { answers.append(kept.common_answers(group.answers)) }
  }

  answers
}

// How many of the finalists have this candidate, with this answer.
pub spec fn Findings.copies_giving(self, candidate: Candidate, answer: Answer) -> Int {
  @finalists.count(finalist => finalist.family.has(candidate) and finalist.answer == answer)
}

// The order is fixed, however the candidates came to be bundled, since the experiment depends on
// it.
fn Findings.of(matched: Size, answers: [(Bundle, Answer)], has_resizes: Bool) -> Findings {
  claim result.matched == matched
  claim every candidate: Candidate, answer: Answer {
    result.copies_giving(candidate, answer)
      == if is_listed(candidate.resize, has_resizes) {
        copies_giving(answers, candidate, answer)
      } else {
        0
      }
  }

  ordered =
    answers.sorted_by(((bundle, _)) => (bundle.alignment, bundle.header, bundle.lowest_split))
  var findings = Findings { matched }
  for i, order in Search.all {
    invariant findings.lists_up_to(ordered, has_resizes, (i, 0, 0, 0))

    for j, carve in End.all {
      invariant findings.lists_up_to(ordered, has_resizes, (i, j, 0, 0))

      for k, merge in Merge.all {
        for m, resize in Resize.all {
          invariant findings.lists_up_to(ordered, has_resizes, (i, j, k, m))

          if is_listed(resize, has_resizes) {
            findings.add_families(ordered, order, carve, merge, resize)
          }
        }
      }
    }
  }

  findings
}

// Whether it has just the listed candidates whose search, carving end and ways of merging and
// resizing come before these.
spec fn Findings.lists_up_to(
  self,
  answers: [(Bundle, Answer)],
  has_resizes: Bool,
  next: (Int, Int, Int, Int),
) -> Bool {
  every candidate: Candidate, answer: Answer {
    @copies_giving(candidate, answer)
      == if is_listed(candidate.resize, has_resizes)
          and (
            Int(candidate.search),
            Int(candidate.carve),
            Int(candidate.merge),
            Int(candidate.resize),
          ) < next {
            copies_giving(answers, candidate, answer)
          } else {
            0
          }
  }
}

// Adds the candidates that have these four rules.
fn Findings.add_families(
  edit self,
  answers: [(Bundle, Answer)],
  order: Search,
  carve: End,
  merge: Merge,
  resize: Resize,
) {
  claim every candidate: Candidate, answer: Answer {
    @copies_giving(candidate, answer)
      == (old self).copies_giving(candidate, answer)
        + if (candidate.search, candidate.carve, candidate.merge, candidate.resize)
            == (order, carve, merge, resize) {
              copies_giving(answers, candidate, answer)
            } else {
              0
            }
  }

  for (bundle, given) in answers {
    if bundle.carve != carve or not bundle.policies.has(order, merge) { continue }
    if not bundle.resizes.has(resize) { continue }
    @add(Finalist { family: Family.of(bundle, order, merge, resize), answer: given })
  }
}

fn Family.of(bundle: Bundle, order: Search, merge: Merge, resize: Resize) -> Family {
  proved require bundle.policies.has(order, merge), bundle.resizes.has(resize)
  claim every candidate: Candidate {
    result.has(candidate)
      == (bundle.has(candidate)
        and (candidate.search, candidate.merge, candidate.resize) == (order, merge, resize))
  }

  Family {
    lowest: Candidate { ..bundle.example(), search: order, merge, resize },
    highest_split: bundle.highest_split,
  }
}

fn Findings.add(edit self, finalist: Finalist) {
  claim every candidate: Candidate, answer: Answer {
    @copies_giving(candidate, answer)
      == (old self).copies_giving(candidate, answer)
        + Int(finalist.family.has(candidate) and finalist.answer == answer)
  }

  if edit @finalists.last() is some(last) and finalist.continues(last) {
    last.family.highest_split = finalist.family.highest_split
  } else {
    @finalists.push(finalist)
  }
}

// Whether this one's thresholds carry on from the other's, and the two are otherwise the same.
fn Finalist.continues(self, other: Finalist) -> Bool {
  claim if result {
    every candidate: Candidate {
      Int(Family { ..other.family, highest_split: @family.highest_split }.has(candidate))
        == Int(other.family.has(candidate)) + Int(@family.has(candidate))
    }
  }

  lowest = @family.lowest
  @answer == other.answer
    and lowest.split == other.family.highest_split + lowest.alignment
    and lowest == Candidate { ..other.family.lowest, split: lowest.split }
}
