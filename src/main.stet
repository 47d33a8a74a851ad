// The command that drives the library. README.md lists its exit codes.
import cli
import duties { Depot, Effort, default_rounds, plan, report_text }
import io
import json
import system

// Cuts a depot's tram workings into driver duties, and prints their cards.
data Options {
  file: cli.FileOrDash,           // the depot's day, in JSON, or - for standard input
  json: Bool,                     // print JSON instead of text
  rounds: Size = default_rounds,  // rounds of swapping: more may find a better roster
  seed: Int = 0,                  // another seed tries other swaps
}

Options is cli.Cli { file as "FILE" }

fn read_depot(file: cli.FileOrDash) -> Depot {
  Depot.from_json(io.reader_or_stdin(file.path()).read_all())
}

fn report_error(exit_code: u8, message: Str) -> u8 {
  io.report(exit_code, "duties: {system.unquoted_line(message)}")
}

fn main() -> u8 {
  options = cli.read<Options>("duties") catch e { return cli.report(e) }
  effort = Effort { rounds: options.rounds, seed: options.seed }
  report = plan(read_depot(options.file), effort) catch e { return report_error(2, "{e}") }
  output = if options.json { json.pretty(json.encode(report)) + "\n" } else { report_text(report) }
  io.with_stdout(add => add(output)) catch e {
    return report_error(3, "the output is incomplete: {e}")
  }

  if report.uncovered.is_empty() { 0 } else { 1 }
}
