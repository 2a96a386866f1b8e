// Replays the logs under every candidate, and keeps the ones that get furthest.
import parallel
import ./candidate { Alignment, Answer, Arena, Candidate, End, Header, Merge, Search, Threshold }
import ./solo { Solo }
import ./logs { Logs }
import ./parser { Event }

// The candidates to try: every header up to the limit, every power of two as the alignment, and
// every multiple of the alignment as the threshold. A leftover is always such a multiple, so the
// thresholds between two of them act like the higher one.
pub data Limits { header: Header, alignment: Alignment, split: Threshold }

// Candidates that differ only in their thresholds, which go up in steps of the alignment.
pub data Family { lowest: Candidate, highest_split: Threshold }

// What a family gave at its first mismatch. It's none for a survivor.
pub data Finalist { family: Family, answer: Answer }

pub data Findings {
  matched: Size = 0,  // How many events the finalists reproduce. If it's all, they're survivors.
  finalists: List<Finalist> = [],
}

data Replay { matched: Size, answer: Answer, smallest_leftover: Int }

pub fn Limits.alignments(self) -> List<Alignment> {
  List.filled_by(u64(@alignment).bit_width(), power => Alignment(1 << power))
}

fn Limits.highest_split(self, alignment: Alignment) -> Threshold { @split.round_up(alignment) }

pub fn Limits.candidate_count(self) -> Int {
  thresholds = @alignments().sum(alignment => @highest_split(alignment) / alignment)
  thresholds * (@header + 1) * policies().size
}

pub fn Family.size(self) -> Int { (@highest_split - @lowest.split) / @lowest.alignment + 1 }

pub fn member_count(families: [Family]) -> Int { families.sum(family => family.size()) }

pub fn Family.member(self, index: Int) -> Candidate {
  require 0 <= index < @size()

  Candidate { ..@lowest, split: @lowest.split + index * @lowest.alignment }
}

pub fn Family.has(self, candidate: Candidate) -> Bool {
  candidate == Candidate { ..@lowest, split: candidate.split }
    and @lowest.split <= candidate.split <= @highest_split
    and (candidate.split - @lowest.split) % @lowest.alignment == 0
}

pub fn search(logs: Logs, limits: Limits) -> Findings {
  // Candidates that last long tend to share a header and an alignment, so dividing the work by the
  // other rules spreads them over the cores.
  parts = parallel.map(policies(), policy => search_policy(logs, limits, policy))
  var findings = Findings {}
  for part in parts {
    for finalist in part.finalists { findings.consider(part.matched, finalist) }
  }

  findings
}

// Returns a candidate for each combination of the rules that aren't numbers.
fn policies() -> List<Candidate> {
  var all = List<Candidate>()
  for order in Search.all {
    for carve in End.all {
      for merge in Merge.all {
        all.push(Candidate { header: 0, alignment: 1, search: order, split: 1, carve, merge })
      }
    }
  }

  all
}

fn search_policy(logs: Logs, limits: Limits, policy: Candidate) -> Findings {
  var findings = Findings {}, heap = Solo.new(policy, Arena { base: 0, size: 0 })
  for alignment in limits.alignments() {
    limit = limits.highest_split(alignment)
    for header in 0..=limits.header {
      var split: Int = alignment
      while split <= limit {
        lowest = Candidate { ..policy, header, alignment, split }
        outcome = replay(logs.events, lowest, edit heap)

        // Thresholds up to the smallest leftover would repeat this replay exactly.
        family = Family { lowest, highest_split: min(outcome.smallest_leftover, limit) }
        findings.consider(outcome.matched, Finalist { family, answer: outcome.answer })
        split = family.highest_split + alignment
      }
    }
  }

  findings
}

// Stops at the first mismatch.
fn replay(events: [Event], candidate: Candidate, edit heap: Solo) -> Replay {
  var smallest_leftover = Int.max_value()
  for index, event in events {
    match event {
      :start(arena) => heap.restart(candidate, arena)
      :free(address) => heap.free(address)
      :allocate(request, logged) => {
        (answer, leftover) = heap.allocate_with_leftover(request)
        smallest_leftover = min(smallest_leftover, leftover else smallest_leftover)
        if answer != logged { return Replay { matched: index, answer, smallest_leftover } }
      }
    }
  }

  Replay { matched: events.size, answer: none, smallest_leftover }
}

fn Findings.consider(edit self, matched: Size, finalist: Finalist) {
  // The longest match so far is kept, and a shorter one changes nothing.
  claim @matched == max(old @matched, matched)
  claim if matched < old @matched { self == old self }

  if matched < @matched { return }
  if matched > @matched { self = Findings { matched } }
  if edit @finalists.last() is some(last) and finalist.continues(last) {
    last.family.highest_split = finalist.family.highest_split
  } else {
    @finalists.push(finalist)
  }
}

// Whether this one's thresholds carry on from the other's, and the two are otherwise the same.
fn Finalist.continues(self, other: Finalist) -> Bool {
  lowest = @family.lowest
  @answer == other.answer
    and lowest.split == other.family.highest_split + lowest.alignment
    and lowest == Candidate { ..other.family.lowest, split: lowest.split }
}
