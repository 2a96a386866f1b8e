// guess-allocator [LOG...]
//
// Reads the logs, searches the candidates, and prints the report.
import cli
import io
import system
import ./candidate { Alignment, Header, Threshold }
import ./experiment
import ./logs { Logs }
import ./parser { BadLine }
import ./report
import ./search { Limits, member_count, search }

// Infers a console's heap rules from logs of its allocator. Reads standard input if there's no LOG.
data Options {
  logs: List<cli.File>,
  max_header: Header = 64,         // try headers of up to N bytes
  max_alignment: Alignment = 256,  // try alignments of up to N bytes, a power of two
  max_split: Threshold = 256,      // try split thresholds of up to N bytes
}

Options is cli.Cli { logs as "LOG" }

// Each case holds the message for the user.
type Failure = bad_input(Text) | write_failed(Text)

fn read_log(edit logs: Logs, file: cli.File?) {
  name = file?.text() else "stdin"
  contents = io.reader_or_stdin(file?.path()).read_all() catch e { fail Failure.bad_input("{e}") }
  logs.add_file(name, contents) catch BadLine { line_number, problem } {
    fail Failure.bad_input("{name}:{line_number}: {problem.message}")
  }
}

fn print(text: Str) {
  io.with_stdout(add => add(text)) catch e {
    fail Failure.write_failed("the output is incomplete: {e}")
  }
}

// Returns whether any candidate survives.
fn run(options: Options) -> Bool {
  var logs = Logs.new()
  if options.logs.is_empty() { read_log(edit logs, none) }
  for file in options.logs { read_log(edit logs, file) }

  limits = Limits {
    header: options.max_header,
    alignment: options.max_alignment,
    split: options.max_split,
  }

  findings = search(logs, limits)
  if findings.matched < logs.events.size {
    print(report.longest_match(logs, limits, findings))
    return false
  }

  survivors = findings.finalists.map(finalist => finalist.family)
  print(report.survivors(logs, limits, survivors))
  if experiment.suggest(survivors, logs.arenas()) is some(suggested) {
    print("\n{report.experiment(suggested)}")
  } else if member_count(survivors) > 1 {
    print("\n{report.no_experiment}")
  }

  true
}

fn report_error(exit_code: u8, message: Str) -> u8 {
  io.report(exit_code, "guess-allocator: {system.unquoted_line(message)}")
}

fn main() -> u8 {
  options = cli.read<Options>("guess-allocator") catch e { return cli.report(e) }
  has_survivors = run(options) catch failure {
    return match failure {
      :bad_input(message) => report_error(2, message)
      :write_failed(message) => report_error(3, message)
    }
  }

  if has_survivors { 0 } else { 1 }
}
