// Replays a season's log.

must not panic

import ./entry { Entry }
import ./history { is_reading_plain, may_follow, train_after }
import ./ledger { Ledger }
import ./lines { lines_of, read_line }
import ./problem { LogError, Problem }
import ./reading { check_reading }
import ./season { Season, total_is_known }

// The entries on these lines, in order.
pub spec fn entries_on(lines: [[u8]]) -> [Entry] {
  claim result.size <= lines.size

  last = lines.last() else return []
  earlier = entries_on(lines[..lines.size - 1])
  if read_line(last) returns parsed and parsed.entry is some(entry) {
    earlier + [entry]
  } else {
    earlier
  }
}

// Whether the line at this index can be read, and may follow those above it. `returns _` also
// tells a proof that `read_line` comes to an end, which `returns parsed` alone would only suppose.
pub spec fn is_valid(lines: [[u8]], at: Int) -> Bool {
  0 <= at < lines.size
    and read_line(lines[at]) returns _
    and if read_line(lines[at]) returns parsed {
      is_reading_plain(parsed, train_after(entries_on(lines[..at])))
        and if parsed.entry is some(entry) { may_follow(entries_on(lines[..at]), entry) }
    }
}

// Whether the first `count` lines are all valid.
pub spec fn are_valid(lines: [[u8]], count: Int) -> Bool {
  every at in 0..count { is_valid(lines, at) }
}

pub spec fn is_first_mistake(lines: [[u8]], line_number: Int) -> Bool {
  1 <= line_number <= lines.size
    and are_valid(lines, line_number - 1)
    and not is_valid(lines, line_number - 1)
}

pub fn replay(log: [u8]) -> Season {
  spec lines = lines_of(log)

  // Each entry is applied once, in the log's order.
  claim if succeeds { result.results_from(entries_on(lines)) }

  // A log is refused exactly when it has a mistake, and the first one's line is named.
  claim if succeeds { are_valid(lines, lines.size) }
  claim if fails LogError { line_number, .. } { is_first_mistake(lines, line_number) }

  // A log that a power cut has left partly zeroed never passes for a whole one.
  claim if log.has(0) { fails }

  // A word of a day's analysis, a flow or a limit never ends up as a vessel.
  claim if succeeds {
    every name in result.ledger.vessels.keys() { not name.has('=') }
  }

  var cursor = Cursor(log)
  while not cursor.is_at_end() {
    invariant identical(cursor.lines, lines) and cursor.is_sound()
    decreases lines.size - cursor.lines_done

    _ = cursor.step()
  }

  cursor.into_season()
}

// A replay that's under way, for a caller that needs to see the season after each line.
pub type Cursor {
  pub readonly lines: List<[u8]>,
  pub readonly lines_done: Size,
  pub readonly season: Season,
  pub readonly entries: ProofOnly<List<Entry>> = proof_only([]),
}

// Whether the lines so far were valid, and the season is what they come to. This isn't a claim on
// the type, since a `vessels` line that's refused may have added some of its names.
pub spec fn Cursor.is_sound(self) -> Bool {
  @lines_done <= @lines.size
    and are_valid(@lines, @lines_done)
    and identical(@entries, entries_on(@lines[..@lines_done]))
    and @season.results_from(@entries)
    and every name in @season.ledger.vessels.keys() { not name.has('=') }
}

pub fn Cursor.new(log: [u8]) -> Cursor {
  Cursor { lines: lines_of(log), lines_done: 0, season: Season { ledger: Ledger() } }
}

pub fn Cursor.is_at_end(self) -> Bool { @lines_done >= @lines.size }

// Applies the next line, and returns its entry if it has one. The caller has to stop at a mistake,
// since every estimate after a skipped event would be wrong.
//
// This, `apply_line`, `read_line` and `parse_line` are inline so that an entry isn't moved up
// through each of them, which costs a few percent on a log of short lines.
pub inline fn Cursor.step(edit self) -> Entry? {
  spec before = old self

  require not @is_at_end()
  claim identical(@lines, before.lines) and @lines_done == before.lines_done + 1
  claim if before.is_sound() and fails LogError { line_number, .. } {
    is_first_mistake(@lines, line_number)
  }

  claim if before.is_sound() and succeeds {
    @is_sound()
      and if result is some(entry) {
        may_follow(before.entries, entry) and identical(@entries, before.entries + [entry])
      } else {
        identical(@entries, before.entries) and identical(@season, before.season)
      }
  }

  proof total_is_known(@season, @entries)
  line = @lines[@lines_done]
  @lines_done += 1
  applied = apply_line(edit @season, line) catch problem {
    fail LogError { line_number: @lines_done, problem }
  }

  entry = try applied
  @entries = proof_only(@entries + [entry])
  entry
}

pub fn Cursor.into_season(take self) -> Season { @season }

// Returns the entry that it applied, or none if the line has none.
inline fn apply_line(edit season: Season, line: [u8]) -> Entry? {
  // The report's date never goes backward.
  claim if old season.last_date is some(was) { season.last_date is some(now) and was <= now }

  parsed = read_line(line)

  // A cleaning takes a fraction of what's there by then, so the order of events matters.
  if parsed.entry is some(:event(date, _))
      and season.last_date is some(previous)
      and date < previous {
    fail Problem.out_of_order(date, previous)
  }

  check_reading(parsed, season.ledger)
  entry = try parsed.entry
  season.apply(entry) catch refusal { fail Problem.refused(refusal) }
  entry
}
