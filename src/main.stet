// pension PLAN EVENTS --as-of DATE [--json]
//
// A small command that drives the library in pension/.
import cli
import io
import system
import time { Date }
import ./inputs
import ./pension/histories { History }
import ./pension/statements
import ./reports

// Replays workers' hires, hours and rehires into pension participation and vesting.
data Options {
  plan: cli.File,    // the plan's rules, in JSON
  events: cli.File,  // CSV with the columns worker, date, event and hours
  as_of: Date,       // replay through the end of this day
  json: Bool,        // print a line of JSON for each worker
}

Options is cli.Cli { plan as "PLAN", events as "EVENTS", as_of as "--as-of DATE" }

const exit_worker_refused: u8 = 1
const exit_bad_file: u8 = 2
const exit_output_lost: u8 = 3

fn report_error(exit_code: u8, message: Str) -> u8 {
  io.report(exit_code, "pension: {system.unquoted_line(message)}")
}

fn main() -> u8 {
  options = cli.read<Options>("pension") catch e { return cli.report(e) }
  plan = inputs.parse_plan(io.read_text(options.plan.path())) catch e {
    return report_error(exit_bad_file, "can't read the plan: {e}")
  }

  by_worker = inputs.parse_events(io.read_text(options.events.path())) catch e {
    return report_error(exit_bad_file, "can't read the events: {e}")
  }

  // A mistake in one worker's history doesn't hold up the other workers' statements.
  var exit_code: u8 = 0
  for worker, events in by_worker {
    statement = statements.replay(plan, History.new(events), options.as_of) catch e {
      exit_code = report_error(exit_worker_refused, "{worker}: {e}")
      continue
    }

    report = if options.json {
      reports.as_json(worker, plan, statement)
    } else {
      reports.as_text(worker, plan, statement)
    }

    io.write_stdout(report) catch e {
      return report_error(exit_output_lost, "the output is incomplete: {e}")
    }
  }

  exit_code
}
