// Looks for a short script whose results differ among the survivors. A random search proposes one,
// and `confirm` decides whether it may be suggested.
import parallel
import random { Rng }
import ./candidate { Answer, Arena, Candidate }
import ./script { Runner, Script }
import ./search { Family, member_count }

const max_steps = 12

// Scripts are scored on this many survivors, since there can be millions.
const max_panel_size = 32
const panel_count = 10
const families_per_panel = (max_panel_size - 1) / 2
const max_end_families = 1000
const tries_per_panel = 3000
const tries_per_pass = 16

pub data Forecast { candidate: Candidate, answers: List<Answer> }

// There's a forecast for each different result that was seen.
pub data Experiment { script: Script, forecasts: List<Forecast> }

data Try { script: Script, rng_after: Rng }

data Scorer {
  panel: List<Candidate>,
  runner: Runner,
  results: List<Answer> = [],  // Each different result of a script, one after another.
  counts: List<Int> = [],      // How many candidates gave each.
}

// Returns none if it finds no difference. The same survivors always get the same experiment.
pub fn suggest(survivors: [Family], arenas: [Arena], may_resize: Bool) -> Experiment? {
  require not arenas.is_empty()

  // At least two survivors are named, and running the script gives a different result for each.
  claim if result is some(experiment) { tells_apart(experiment, survivors) }

  if member_count(survivors) < 2 { return none }
  var rng = random.new(1)
  for _ in 0..panel_count {
    panel = choose_panel(survivors, edit rng)
    if confirm(best_script(panel, arenas, may_resize, edit rng), panel, survivors)
        is some(experiment) {
      return experiment
    }
  }

  for panel in end_panels(survivors, edit rng) {
    if confirm(best_script(panel, arenas, may_resize, edit rng), panel, survivors)
        is some(experiment) {
      return experiment
    }
  }

  none
}

spec fn tells_apart(experiment: Experiment, survivors: [Family]) -> Bool {
  forecasts = experiment.forecasts
  forecasts.size >= 2
    and (every forecast in forecasts { is_survivor(forecast.candidate, survivors) })
    and (every forecast in forecasts {
      forecast.answers == predict(experiment.script, forecast.candidate)
    })
    and (every i in 0..forecasts.size {
      every j in 0..i { forecasts[i].answers != forecasts[j].answers }
    })
}

fn confirm(take script: Script, panel: [Candidate], survivors: [Family]) -> Experiment? {
  claim if result is some(experiment) { tells_apart(experiment, survivors) }

  var forecasts = List<Forecast>()
  for candidate in panel {
    invariant every forecast in forecasts { is_survivor(forecast.candidate, survivors) }
    invariant every forecast in forecasts {
      forecast.answers == predict(script, forecast.candidate)
    }

    if not is_survivor(candidate, survivors) { panic("a panel holds only survivors") }
    answers = predict(script, candidate)
    if forecasts.all(forecast => forecast.answers != answers) {
      forecasts.push(Forecast { candidate, answers })
    }
  }

  if forecasts.size < 2 { return none }
  Experiment { script, forecasts }
}

fn is_survivor(candidate: Candidate, survivors: [Family]) -> Bool {
  survivors.any(family => family.has(candidate))
}

fn predict(script: Script, candidate: Candidate) -> List<Answer> {
  var runner = Runner.new(candidate, script.arena)
  runner.run(script, candidate)
  runner.answers
}

// Returns all the survivors if they're few, and otherwise a sample.
fn choose_panel(survivors: [Family], edit rng: Rng) -> List<Candidate> {
  if member_count(survivors) <= max_panel_size {
    return survivors.flat_map(family => List.filled_by(family.size(), at => family.member(at)))
  }

  var panel = Set<Candidate>()
  while panel.size < max_panel_size {
    family = survivors[rng.below(survivors.size)]
    panel.add(family.member(rng.below(family.size())))
  }

  panel.keys()
}

// A sample can miss a few survivors that differ from all the rest. So these panels have each
// family's lowest and highest thresholds, if there aren't too many. One survivor is on them all, in
// case each panel agrees within itself.
fn end_panels(survivors: [Family], edit rng: Rng) -> List<List<Candidate>> {
  families = rng.sample(survivors, min(survivors.size, max_end_families))
  families.chunks(families_per_panel).map(group => {
    [survivors[0].lowest]
      + group.flat_map(family => [family.lowest, family.member(family.size() - 1)])
  })
}

// Returns the script that left the fewest ties in the panel, and of those the shortest.
//
// Each try depends on the best so far, which seldom changes. So a round of tries is made up ahead
// and scored on all cores, and those that follow a better one are made up again.
fn best_script(panel: [Candidate], arenas: [Arena], may_resize: Bool, edit rng: Rng) -> Script {
  var best = Script { arena: arenas[0], steps: [] }
  var scorer = Scorer { panel, runner: Runner.new(panel[0], arenas[0]) }
  var fewest_ties = scorer.count_ties(best), tried = 0
  while tried < tries_per_panel {
    // Once there are no ties, only a shorter script can be better.
    size = if fewest_ties == 0 { best.steps.size - 1 } else { max_steps }
    var round = List<Try>()
    for _ in 0..min(tried / 4 + 1, tries_per_panel - tried) {
      // Half of the tries start afresh, and half build on the start of the best so far.
      var script = Script { arena: arenas[rng.below(arenas.size)], steps: [] }
      script.steps.reserve(max_steps)
      if not best.steps.is_empty() and rng.chance(0.5) {
        script.arena = best.arena
        script.steps.extend(best.steps[..1 + rng.below(best.steps.size)])
      }

      script.grow_to(size, may_resize, panel[rng.below(panel.size)], edit scorer.runner, edit rng)
      round.push(Try { script, rng_after: rng })
    }

    at = scorer.find_better(round, fewest_ties, best.steps.size) else {
      tried += round.size
      continue
    }

    (tried, rng) = (tried + at + 1, round[at].rng_after)
    best = shorten(round[at].script, scorer.count_ties(round[at].script), edit scorer)
    fewest_ties = scorer.count_ties(best)
    scorer.put_ties_first(best)
  }

  best
}

// Returns the position of the first try that beats a script with this many ties and steps.
fn Scorer.find_better(self, round: [Try], fewest_ties: Int, size: Int) -> Size? {
  verdicts = parallel.map(round.chunks(tries_per_pass).list(), tries => {
    var scorer = copy self
    tries.map(attempt => {
      ties = scorer.count_ties(attempt.script, enough: max(fewest_ties - 1, 0))
      ties < fewest_ties or (ties == 0 and attempt.script.steps.size < size)
    })
  })

  verdicts.flatten().find(true)
}

// Candidates that tie on the best script are likely to on a poor one. With those first, and the
// largest group of them at the front, a poor script shows itself sooner.
fn Scorer.put_ties_first(edit self, best: Script) {
  groups = @panel.group_by(candidate => predict(best, candidate)).values()
  @panel = groups.sorted_by(group => -group.size).flatten()
}

// Drops steps for as long as that leaves no more ties than this.
fn shorten(take script: Script, ties: Int, edit scorer: Scorer) -> Script {
  for at in reverse 0..script.steps.size {
    shorter = script.without(at)
    if scorer.count_ties(shorter, enough: ties) <= ties {
      return shorten(shorter, ties, edit scorer)
    }
  }

  script
}

// Counts the pairs of candidates that get the same results, but stops once there are more than
// `enough`. Most scripts are poor, and show it after a few candidates.
fn Scorer.count_ties(edit self, script: Script, enough: Int = Int.max_value()) -> Int {
  size = script.steps.size
  @results.clear()
  @counts.clear()
  var ties = 0
  for candidate in @panel {
    @runner.run(script, candidate)
    var at = 0
    while at < @counts.size and @results[at * size..(at + 1) * size] != @runner.answers { at += 1 }
    if at == @counts.size {
      @results.extend(@runner.answers)
      @counts.push(0)
    }

    ties += @counts[at]
    @counts[at] += 1
    if ties > enough { break }
  }

  ties
}
