// foulant [--plan DAYS [--recent N]] [LOG]
//
// Exits with 1 for a mistake in the log, 2 for a wrong option or a log that can't be read, and 3 if
// the output was lost.
import cli
import io
import system
import ./pace { RecentDates, default_recent }
import ./plan { PlanDays, plan }
import ./replay { replay }
import ./report { plan_report, report }
import ./trends { replay_trends }

// Replays a season's log, and prints each vessel's estimated deposit and which vessels are due.
data Options {
  log: cli.FileOrDash?,  // the log, which is standard input if it's left out
  plan: PlanDays?,       // also say when each vessel will be due, up to DAYS ahead
  recent: RecentDates?,  // take each vessel's pace from its last N fed dates, in place of 14
} where plan is not none or recent is none, "--recent needs --plan"

Options is cli.Cli { log as "LOG", plan as "--plan DAYS", recent as "--recent N" }

fn report_error(exit_code: u8, message: Str) -> u8 {
  io.report(exit_code, "foulant: {system.unquoted_line(message)}")
}

fn output_for(log: [u8], days: PlanDays?, recent: RecentDates) -> Text {
  ahead = days else return report(replay(log))
  trends = replay_trends(log, recent)
  "{report(trends.season)}\n{plan_report(plan(trends, ahead))}"
}

fn main() -> u8 {
  options = cli.read<Options>("foulant", reject_repeats: true) catch e { return cli.report(e) }
  log = io.reader_or_stdin(options.log?.path()).read_all() catch e { return report_error(2, "{e}") }
  output = output_for(log, options.plan, options.recent else default_recent) catch e {
    return report_error(1, "{e}")
  }

  io.write_stdout(output) catch e { return report_error(3, "the output was lost: {e}") }
  0
}
