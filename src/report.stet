// Puts what the search found into words.
import unicode
import ./candidate { Answer }
import ./experiment { Experiment, Forecast }
import ./listing
import ./replay { Mismatch }
import ./search { Evidence, Family, Limits, LongestMatch, member_count }

// A bad first address leaves every candidate tied, each with its own wrong answer.
const max_mismatch_rows = 20

// There's a column for each, and no more would fit in a terminal.
const forecast_labels = ["A", "B", "C", "D"]

pub const no_experiment = """
  No experiment was found that tells them apart. They may act alike on a heap like those logged.

  """

const resize_advice = """
  `step N` means the block that step N's alloc gave, wherever it has moved since. If a realloc is
  refused, the block stays where it was. If an alloc is refused, skip its reallocs, which are shown
  as `skipped`, and its free.
  """

pub fn survivors(evidence: Evidence, limits: Limits, families: [Family]) -> Text {
  (call_count, has_resizes) = (evidence.call_count, evidence.has_resizes)
  count = member_count(families)
  verb = if count == 1 { "reproduces" } else { "reproduce" }
  """
    {count.with_commas()} of {candidates_text(limits, has_resizes)} {verb} the {calls_text(call_count)} logged.

    {unicode.format_table([listing.headings(has_resizes)] + listing.rows(families, has_resizes), [])}
    """
}

pub fn longest_match(evidence: Evidence, limits: Limits, longest: LongestMatch) -> Text {
  (call_count, has_resizes) = (evidence.call_count, evidence.has_resizes)
  (findings, mismatch) = (evidence.findings(), longest.mismatch)
  var rows = List<List<Text>>()
  for answer, group in findings.finalists.group_by(finalist => finalist.answer) {
    for row in listing.rows(group.map(finalist => finalist.family), has_resizes) {
      rows.push(row + [answer_text(answer)])
    }
  }

  shown = [listing.headings(has_resizes) + ["gives"]] + rows.first_items(max_mismatch_rows)
  count = findings.finalists.sum(finalist => finalist.family.size())
  var text = """
    None of {candidates_text(limits, has_resizes)} reproduces the {calls_text(call_count)} logged.
    The longest match is {calls_text(findings.matched)}, by {count.with_noun("candidate")}. It ends at
    {longest.file_name}:{mismatch.line_number}: {call_text(mismatch)} -> {answer_text(mismatch.logged)}

    {unicode.format_table(shown, [])}
    """
  if rows.size > max_mismatch_rows {
    text.add("and {(rows.size - max_mismatch_rows).with_noun("more row")}\n")
  }

  text
}

pub fn experiment(suggested: Experiment, has_resizes: Bool) -> Text {
  script = suggested.script
  forecasts = suggested.forecasts.first_items(forecast_labels.size)
  labels = forecast_labels[..forecasts.size].map(label => Text(label))

  var steps: List<List<Text>> = [["step", "call"] + labels]
  for at, step in script.steps {
    steps.push(match step {
      :allocate(request) => ["{at + 1}", "alloc {request}"] + answers_at(at, forecasts)
      :free(earlier) => ["{at + 1}", "free step {earlier + 1}"]
      :resize(earlier, request) =>
        ["{at + 1}", "realloc step {earlier + 1} to {request}"] + resizes_at(at, earlier, forecasts)
    })
  }

  var legend: List<List<Text>> = [[""] + listing.headings(has_resizes)]
  for at, forecast in forecasts {
    legend.push([labels[at]] + listing.cells(forecast.candidate, has_resizes))
  }

  advice = if script.steps.any(step => step is :resize(_, _)) {
    resize_advice
  } else {
    "If a request is refused, skip its free."
  }

  """
    To tell them apart, restart the console with `heap 0x{script.arena.base.hex(1)} {script.arena.size}` and log these calls.
    {advice} Here's what {forecasts.size} of the survivors would give:

    {unicode.format_table(steps, [])}
    {unicode.format_table(legend, [])}
    """
}

fn answers_at(step: Int, forecasts: [Forecast]) -> List<Text> {
  forecasts.map(forecast => answer_text(forecast.answers[step]))
}

fn resizes_at(step: Int, allocation: Int, forecasts: [Forecast]) -> List<Text> {
  forecasts.map(forecast => {
    if forecast.answers[allocation] is none {
      "skipped"
    } else {
      answer_text(forecast.answers[step])
    }
  })
}

fn call_text(mismatch: Mismatch) -> Text {
  address = mismatch.resized else return "alloc {mismatch.request}"
  "realloc 0x{address.hex(1)} {mismatch.request}"
}

fn candidates_text(limits: Limits, has_resizes: Bool) -> Text {
  limits.candidate_count(has_resizes).with_noun("candidate")
}

fn calls_text(count: Size) -> Text { count.with_noun("call") }

fn answer_text(answer: Answer) -> Text {
  if answer is some(address) { "0x{address.hex(1)}" } else { "refused" }
}
