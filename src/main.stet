// foulant [LOG]
//
// Exits with 1 for a mistake in the log, 2 for a wrong option or a log that can't be read, and 3 if
// the output was lost.
import cli
import io
import system
import ./report { report }
import ./season { replay }

// Replays a season's log, and prints each vessel's estimated deposit and which vessels are due.
data Options {
  log: cli.FileOrDash?,  // the log, which is standard input if it's left out
}

Options is cli.Cli { log as "LOG" }

fn report_error(exit_code: u8, message: Str) -> u8 {
  io.report(exit_code, "foulant: {system.unquoted_line(message)}")
}

fn main() -> u8 {
  options = cli.read<Options>("foulant") catch e { return cli.report(e) }
  log = io.reader_or_stdin(options.log?.path()).read_all() catch e { return report_error(2, "{e}") }
  season = replay(log) catch e { return report_error(1, "{e}") }
  io.write_stdout(report(season)) catch e { return report_error(3, "the output was lost: {e}") }
  0
}
