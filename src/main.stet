// departure-review POLICY PLAN [--at TIME] [--all] [--departures HOURS]
//
// The command that drives the library: reads the two files and the clock, and prints the report.
import cli
import io
import json
import system
import time
import ./departures { Departures, SearchHours }
import ./plan { Plan }
import ./policy { Policy }
import ./report
import ./review { Review }

// Tests a travel plan against the camp's policy. Exits with 0 if it passes, and 1 if it doesn't.
data Options {
  policy: cli.File,
  plan: cli.File,
  at: time.Timestamp?,       // review as if at this time, such as 2027-05-14T08:00:00Z, and not now
  all: Bool,                 // list the scenarios that pass too
  departures: SearchHours?,  // list the departures that pass in this many hours from the review
}

Options is cli.Cli {
  policy as "POLICY", plan as "PLAN", at as "--at TIME", departures as "--departures HOURS"
}

type BadInput { message: Text }

fn load<T: Owned>(file: cli.File, parse: fn([u8]) -> T fails json.Error) -> T {
  source = io.read(file.path()) catch e { fail BadInput { message: "{e}" } }
  parse(source) catch e { fail BadInput { message: "{file.text()}: {e}" } }
}

fn run_review(options: Options) -> Review {
  policy = load(options.policy, Policy.from_json)
  plan = load(options.plan, Plan.from_json)
  Review(policy, plan, options.at?.moment() else Clock.now())
}

// Prints the message on standard error, with any control characters escaped, and returns the code.
fn report_error(exit_code: u8, message: Str) -> u8 {
  io.report(exit_code, "departure-review: {system.unquoted_line(message)}")
}

fn main() -> u8 {
  options = cli.read<Options>("departure-review") catch e { return cli.report(e) }
  review = run_review(options) catch e { return report_error(2, e.message) }
  text = if options.departures is some(hours) {
    report.render_with_departures(Departures(review, hours), lists_all: options.all)
  } else {
    report.render(review, lists_all: options.all)
  }

  io.write_stdout(text) catch e { return report_error(3, "the report is incomplete: {e}") }

  if review.meets_policy() { 0 } else { 1 }
}
