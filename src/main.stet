// understudy [--trace] [--worst N] [SCRIPT]
//
// Exits with 0 if the list and the wheel agree, 1 at a mismatch, and 4 if they agree but the wheel
// went over budget. Any other code is a failure, and README.md says what each can mean.
import cli
import io
import runtime
import system
import tasks
import ./compare
import ./differences { agreed, compare_pending }
import ./legacy
import ./progress { Progress }
import ./report
import ./results { Outcome }
import ./script { Script }
import ./unstarted
import ./unused_budgets

type WorstCount = Int where 1 <= it <= 1000

// Runs a script of timers on the old sorted list and on the timing wheel, and compares them.
data Options {
  file: cli.FileOrDash?,  // read from standard input if there's none
  trace: Bool,            // print each firing
  worst: WorstCount?,     // show each side's N costliest ticks
}

Options is cli.Cli {
  file as "SCRIPT", trace as "-t --trace", worst as "--worst N"
}

type Failure { exit_code: u8, message: Text }

fn read_script(file: cli.FileOrDash?) -> Script {
  claim if succeeds { script.have_timers_below(result.lines, result.names.size) }

  bytes = io.reader_or_stdin(file?.path()).read_all() catch e {
    fail Failure { exit_code: 2, message: "{e}" }
  }

  text = bytes.utf8() else fail Failure { exit_code: 2, message: "the script isn't UTF-8" }
  script.parse(text) catch e {
    fail Failure { exit_code: 2, message: "line {e.line_number}: {e.problem.message}" }
  }
}

// This is only a warning, since a recording may cancel a timer from before it began.
fn warn_of_unstarted(parsed: Script) {
  for mention in unstarted.find(parsed.lines) {
    name = parsed.names[mention.timer]
    io.print_error("understudy: line {mention.line_number}: warning: nothing starts {name}")
  }
}

fn warn_of_unused_budgets(parsed: Script) {
  for line_number in unused_budgets.find(parsed.lines) {
    io.print_error("understudy: line {line_number}: warning: this budget judges no tick")
  }
}

fn exit_code_for(outcome: Outcome) -> u8 {
  claim result
    == if outcome.verdict is not :agree(_) { 1 } else if outcome.keeps_to_budget() { 0 } else { 4 }

  if outcome.verdict is not :agree(_) { return 1 }
  if outcome.tallies is some(tallies) and tallies.wheel.over_count > 0 { 4 } else { 0 }
}

// Returns the exit code.
fn run(options: Options) -> u8 {
  claim if succeeds {
    if agreed never failed and compare_pending returned :agree(_) {
      result == 0 or result == 4
    } else {
      result == 1
    }
  }

  // If they agree, the code is 0 just when every tick of the wheel's kept to its budget.
  claim if succeeds and result != 1 {
    any compare.run returned outcome { (result == 0) == outcome.keeps_to_budget() }
  }

  parsed = read_script(options.file)
  warn_of_unstarted(parsed)
  warn_of_unused_budgets(parsed)

  var exit_code: u8 = 1
  io.with_stdout(print => {
    outcome = compare.run(parsed, max_worst: options.worst else 0, (at, timer) => {
      if options.trace {
        print(report.firing_line(at, parsed.names[timer]))

        // The next call into C may never return. If the line is lost, the next print fails.
        _ = Stdout.flush()
      }
    })

    print(report.summary(outcome, parsed.names))
    if outcome.tallies is some(tallies) {
      if options.worst is not none { print(report.worst_ticks(tallies)) }
      if parsed.has_budget_line() { print(report.over_budget(tallies)) }
    }

    exit_code = exit_code_for(outcome)
  }) catch e {
    fail Failure { exit_code: 3, message: "the output is incomplete: {e}" }
  }

  exit_code
}

// A panic ends only the run, so that it can be reported.
fn run_isolated(options: Options) -> u8 {
  tasks.isolated(() => run(options)) catch tasks.StopReport(stop) { fail failure_of(stop) }
}

// The runtime has already logged where in the program's source it stopped.
fn failure_of(stop: tasks.StopReport) -> Failure {
  if stop.reason is :panic and runtime.last_stop() is some(details) and legacy.caused(details) {
    Failure { exit_code: 101, message: "the C module failed {report.place_text(Progress.place())}" }
  } else {
    Failure { exit_code: if stop.reason is :memory { 102 } else { 101 }, message: "{stop}" }
  }
}

fn main() -> u8 {
  options = cli.read<Options>("understudy") catch e { return cli.report(e) }
  run_isolated(options) catch failure {
    return io.report(failure.exit_code, "understudy: {system.unquoted_line(failure.message)}")
  }
}
