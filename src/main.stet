// The command that drives the library. README.md lists its exit codes.
import cli
import duties { Depot, Effort, GivenProblem, Report, default_rounds, plan, report_text }
import io
import json
import system

// Cuts a depot's tram workings into driver duties, and prints their cards.
data Options {
  file: cli.FileOrDash,           // the depot's day, in JSON, or - for standard input
  keep: cli.FileOrDash?,          // duties to keep, as --json prints them, or - for standard input
  json: Bool,                     // print JSON instead of text
  rounds: Size = default_rounds,  // rounds of swapping: more may find a better roster
  seed: Int = 0,                  // another seed tries other swaps
}
  where file.path() is not none or keep is none or keep?.path() is not none,
    "the kept duties and the depot's day can't both come from standard input"

Options is cli.Cli { file as "FILE", keep as "--keep FILE" }

type KeepError { reason: Text }

KeepError is Shown {
  fn text(self) -> Text { "the kept duties can't be used: {@reason}" }
}

fn read_input(file: cli.FileOrDash) -> List<u8> { io.reader_or_stdin(file.path()).read_all() }

fn make_report(options: Options) -> Report {
  depot = Depot.from_json(read_input(options.file))
  effort = Effort { rounds: options.rounds, seed: options.seed }
  file = options.keep else return plan(depot, effort)
  cards = duties.read_cards(read_input(file)) catch e { fail KeepError { reason: "{e}" } }
  duties.plan_around(depot, cards, effort) catch GivenProblem(e) {
    fail KeepError { reason: "{e}" }
  }
}

fn report_error(exit_code: u8, message: Str) -> u8 {
  io.report(exit_code, "duties: {system.unquoted_line(message)}")
}

// Returns the exit code, which is 3 if any of the output was lost.
fn print(output: Str, exit_code: u8) -> u8 {
  io.with_stdout(add => add(output)) catch e {
    return report_error(3, "the output is incomplete: {e}")
  }

  exit_code
}

fn exit_code_for(report: Report) -> u8 {
  if not report.uncovered.is_empty() { return 1 }
  if report.dropped is some(dropped) and not dropped.is_empty() { 4 } else { 0 }
}

// std/cli adds this to any option that takes a dash, but no file here is written.
fn help_text(lines: [LogLine]) -> Text {
  lines.map(line => "{line}\n").join("").replace(" (- for standard input or output)", "")
}

fn main() -> u8 {
  options = cli.read<Options>("duties", prints_help: false) catch e {
    return if e.reason is :help { print(help_text(e.help), 0) } else { cli.report(e) }
  }

  report = make_report(options) catch e { return report_error(2, "{e}") }
  output = if options.json { json.pretty(json.encode(report)) + "\n" } else { report_text(report) }
  print(output, exit_code_for(report))
}
