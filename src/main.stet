// one-digit PLAN EVENTS [--trace]
//
// Plays timed key presses against a dial plan, and prints what happened to each call.
import cli
import io
import system
import ./calls
import ./events { Events }
import ./memo { Memo }
import ./plan_parser
import ./plans { Plan }
import ./report
import ./source
import ./surveys

// Plays the calls, line changes and surveys in EVENTS (- for standard input) against the dial PLAN.
data Options {
  plan: cli.File,
  events: cli.FileOrDash,
  trace: Bool,  // show the patterns that remain possible after each key
}

Options is cli.Cli { plan as "PLAN", events as "EVENTS" }

type Failure { exit_code: u8, message: Text }

// Reads a file, or standard input if there's no path.
fn read_text(name: Str, path: Path?) -> Text {
  bytes = io.reader_or_stdin(path).read_all() catch e {
    fail Failure { exit_code: 2, message: "{e}" }
  }

  bytes.into_text() else fail Failure { exit_code: 1, message: "{name} isn't UTF-8 text" }
}

fn mistake_in(name: Str, mistake: source.Mistake) -> Failure {
  Failure { exit_code: 1, message: "{name}:{mistake.line_number}: {mistake.message}" }
}

// Plays the calls and the surveys, and passes the whole report to `add` a piece at a time.
fn write_report<E>(plan: Plan, given: Events, is_trace: Bool, add: fn([u8]) fails E) {
  var summary = report.Summary(), memo = Memo(plan)
  for session in given.sessions {
    call = calls.play(plan, given.lines, session, edit memo)
    add(report.story(plan, session, call, is_trace) + "\n")
    summary.add(session, call)
  }

  has_summary = not given.sessions.is_empty() or given.surveys.is_empty()
  if has_summary { add(summary.text()) }
  for index, survey in given.surveys {
    if has_summary or index > 0 { add("\n") }
    add(report.survey_text(plan, survey, surveys.run(plan, given.lines, survey)))
  }
}

fn run(options: Options) {
  plan_text = read_text(options.plan.text(), options.plan.path())
  plan = plan_parser.parse(plan_text) catch e { fail mistake_in(options.plan.text(), e) }
  events_text = read_text(options.events.text(), options.events.path())
  given = events.parse(events_text, plan) catch e { fail mistake_in(options.events.text(), e) }
  io.with_stdout(add => write_report(plan, given, options.trace, add)) catch e {
    fail Failure { exit_code: 3, message: "the output is incomplete: {e}" }
  }
}

fn main() -> u8 {
  options = cli.read<Options>("one-digit") catch e { return cli.report(e) }
  run(options) catch failure {
    return io.report(failure.exit_code, "one-digit: {system.unquoted_line(failure.message)}")
  }

  0
}
