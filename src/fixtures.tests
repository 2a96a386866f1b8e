// Builds the values that several modules' tests start from.
import ./bundle { Bundle }
import ./candidate { Candidate }
import ./parser { BadLine, Zero }
import ./policies { Policies, Resizes }
import ./search { Family }
import ./trial { Outcome, Trial }

// Tries the candidates on a whole log at once.
pub fn outcome_of(name: Str, log: [u8], candidates: [Bundle], zero: Zero? = none) -> Outcome
    fails BadLine {
  var trial = Trial.new(name, candidates, zero)
  trial.add_lines(log)
  trial.finish().0
}

pub fn family_of(candidate: Candidate) -> Family {
  Family { lowest: candidate, highest_split: candidate.split }
}

pub fn bundle_of(candidate: Candidate) -> Bundle {
  Bundle {
    header: candidate.header,
    alignment: candidate.alignment,
    carve: candidate.carve,
    policies: Policies.all().with_search(candidate.search).with_merge(candidate.merge),
    resizes: Resizes.only(candidate.resize),
    lowest_split: candidate.split,
    highest_split: candidate.split,
  }
}
