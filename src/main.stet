// guess-allocator [LOG...]
//
// Reads the logs, searches the candidates, and prints the report.
import cli
import cores
import io
import system
import ./candidate { Alignment, Header, Threshold }
import ./experiment
import ./files { Input, examine }
import ./parser { Zero }
import ./report
import ./search { Limits, member_count }

// Infers a console's heap rules from logs of its allocator. Reads standard input if there's no LOG.
data Options {
  logs: List<cli.File>,
  max_header: Header = 64,         // try headers of up to N bytes
  max_alignment: Alignment = 256,  // try alignments of up to N bytes, a power of two
  max_split: Threshold = 256,      // try split thresholds of up to N bytes
  zero: Zero?,                     // what 0 means in a heap that begins at 0
}

Options is cli.Cli { logs as "LOG", zero as "--zero" }

// Each case holds the message for the user.
type Failure = bad_input(Text) | write_failed(Text)

fn print(text: Str) {
  io.with_stdout(add => add(text)) catch e {
    fail Failure.write_failed("the output is incomplete: {e}")
  }
}

// Returns whether any candidate survives.
fn run(options: Options) -> Bool {
  limits = Limits {
    header: options.max_header,
    alignment: options.max_alignment,
    split: options.max_split,
  }

  var inputs = options.logs.map(file => Input { name: file.text(), path: file.path() })
  if inputs.is_empty() { inputs.push(Input { name: "stdin", path: none }) }
  summary = examine(inputs, limits, options.zero, cores.count()) catch bad {
    fail Failure.bad_input(bad.message)
  }

  evidence = summary.evidence
  if evidence.longest_match is some(longest) {
    print(report.longest_match(evidence, limits, longest))
    return false
  }

  survivors = evidence.findings().finalists.map(finalist => finalist.family)
  print(report.survivors(evidence, limits, survivors))
  if experiment.suggest(survivors, summary.arenas, evidence.has_resizes) is some(suggested) {
    print("\n{report.experiment(suggested, evidence.has_resizes)}")
  } else if member_count(survivors) > 1 {
    print("\n{report.no_experiment}")
  }

  true
}

fn report_error(exit_code: u8, message: Str) -> u8 {
  io.report(exit_code, "guess-allocator: {system.unquoted_line(message)}")
}

fn main() -> u8 {
  options = cli.read<Options>("guess-allocator") catch e { return cli.report(e) }
  has_survivors = run(options) catch failure {
    return match failure {
      :bad_input(message) => report_error(2, message)
      :write_failed(message) => report_error(3, message)
    }
  }

  if has_survivors { 0 } else { 1 }
}
