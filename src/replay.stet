// Replays a season's log.

must not panic

import ./entry { Entry }
import ./history { is_reading_plain, may_follow, train_after }
import ./ledger { Ledger }
import ./lines { lines_of, read_line }
import ./problem { LogError, Problem }
import ./reading { check_reading }
import ./season { Season, total_is_known }

// The entries on these lines, in order.
pub spec fn entries_on(lines: [[u8]]) -> [Entry] {
  last = lines.last() else return []
  earlier = entries_on(lines[..lines.size - 1])
  if read_line(last) returns parsed and parsed.entry is some(entry) {
    earlier + [entry]
  } else {
    earlier
  }
}

// Whether the line at this index can be read, and may follow those above it.
pub spec fn is_valid(lines: [[u8]], at: Int) -> Bool {
  0 <= at < lines.size
    and read_line(lines[at]) returns parsed
    and is_reading_plain(parsed, train_after(entries_on(lines[..at])))
    and if parsed.entry is some(entry) { may_follow(entries_on(lines[..at]), entry) } else { true }
}

// Stops at the first mistake, since every estimate after a skipped event would be wrong.
pub fn replay(log: [u8]) -> Season {
  spec lines = lines_of(log)

  // Each entry is applied once, in the log's order.
  claim if succeeds { result.results_from(entries_on(lines)) }

  // A log is refused exactly when it has a mistake, and the first one's line is named.
  claim if succeeds {
    every at in 0..lines.size { read_line(lines[at]) returns _ and is_valid(lines, at) }
  }

  claim if fails LogError { line_number, .. } {
    1 <= line_number <= lines.size
      and not is_valid(lines, line_number - 1)
      and every at in 0..line_number - 1 { is_valid(lines, at) }
  }

  // A log that a power cut has left partly zeroed never passes for a whole one.
  claim if log.has(0) { fails }

  // A word of a day's analysis, a flow or a limit never ends up as a vessel.
  claim if succeeds {
    every name in result.ledger.vessels.keys() { not name.has('=') }
  }

  var season = Season { ledger: Ledger() }
  for index, line in lines_of(log) {
    invariant season.results_from(entries_on(lines[..index]))
    invariant every at in 0..index { read_line(lines[at]) returns _ and is_valid(lines, at) }
    invariant every name in season.ledger.vessels.keys() { not name.has('=') }

    proof total_is_known(season, entries_on(lines[..index]))
    _ = apply_line(edit season, line) catch problem {
      fail LogError { line_number: index + 1, problem }
    }
  }

  season
}

// Returns the entry that it applied, or none if the line has none.
pub fn apply_line(edit season: Season, line: [u8]) -> Entry? {
  // The report's date never goes backward.
  claim if old season.last_date is some(was) { season.last_date is some(now) and was <= now }

  parsed = read_line(line)

  // A cleaning takes a fraction of what's there by then, so the order of events matters.
  if parsed.entry is some(:event(date, _))
      and season.last_date is some(previous)
      and date < previous {
    fail Problem.out_of_order(date, previous)
  }

  check_reading(parsed, season.ledger)
  entry = try parsed.entry
  season.apply(entry) catch refusal { fail Problem.refused(refusal) }
  entry
}
