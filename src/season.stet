// Replays a season's log.

must not panic

import time { Date }
import ./deposit { Kind }
import ./due { Limit, Limits, Measure }
import ./entry { Entry, Event }
import ./history {
  are_new, date_after, fits, limit_after, limit_after_entry, mass_after, mass_after_event,
  may_follow, names_only, train_after,
}
import ./ledger { Ledger }
import ./lines { lines_of, read_line }
import ./problem { LogError, Problem }
import ./wording { first_vessel_is_misread, lacks_reading, words_of }

// Where a log ends up. `limits` is none if no limit is left, and `last_date` if it had no events.
pub data Season { ledger: Ledger, limits: Limits? = none, last_date: Date? = none }

// The entries on these lines, in order.
internal spec fn entries_on(lines: [[u8]]) -> [Entry] {
  last = lines.last() else return []
  earlier = entries_on(lines[..lines.size - 1])
  if read_line(last) returns some(entry) { earlier + [entry] } else { earlier }
}

// Whether the line at this index can be read, and its entry may follow those above it.
internal spec fn is_valid(lines: [[u8]], at: Int) -> Bool {
  0 <= at < lines.size
    and read_line(lines[at]) returns parsed
    and if parsed is some(entry) { may_follow(entries_on(lines[..at]), entry) } else { true }
}

spec fn Season.limit_on(self, measure: Measure) -> Limit? {
  if @limits is some(limits) { limits.on(measure) } else { none }
}

// Whether this is the season that the entries should come to.
internal spec fn Season.results_from(self, entries: [Entry]) -> Bool {
  @ledger.vessels.keys() == train_after(entries)
    and (every measure: Measure { @limit_on(measure) == limit_after(entries, measure) })
    and (@limits is none) == (every measure: Measure { limit_after(entries, measure) is none })
    and @last_date == date_after(entries)
    and every name: Text {
      every kind: Kind { @ledger.held(name, kind) == mass_after(entries, name, kind) }
    }
}

// The train's recorded total is what the entries leave in its vessels.
internal proof fn total_is_known(season: Season, entries: [Entry]) {
  require season.results_from(entries)

  claim every kind: Kind {
    season.ledger.total.mass(kind)
      == train_after(entries).sum(name => mass_after(entries, name, kind))
  }
}

// The entries leave nothing about a season open.
internal proof fn entries_settle_season(one: Season, other: Season, entries: [Entry]) {
  require one.results_from(entries), other.results_from(entries)

  claim one == other

  total_is_known(one, entries)
  total_is_known(other, entries)
  prove one.limit_on(:scale) == other.limit_on(:scale)
    and one.limit_on(:silt) == other.limit_on(:silt)
    and one.limit_on(:biofilm) == other.limit_on(:biofilm)
    and one.limit_on(:combined) == other.limit_on(:combined)
  prove one.ledger.total.covers(other.ledger.total) and other.ledger.total.covers(one.ledger.total)
  prove every name: Text {
    one.ledger.held(name, :scale) == other.ledger.held(name, :scale)
      and one.ledger.held(name, :silt) == other.ledger.held(name, :silt)
      and one.ledger.held(name, :biofilm) == other.ledger.held(name, :biofilm)
  }

  prove every name: Text {
    one.ledger.vessels.get(name) == other.ledger.vessels.get(name)
  }
}

// Stops at the first mistake, since every estimate after a skipped event would be wrong.
pub fn replay(log: [u8]) -> Season {
  spec lines = lines_of(log)

  // Each entry is applied once, in the log's order.
  claim if succeeds { result.results_from(entries_on(lines)) }

  // A log is refused exactly when it has a mistake, and the first one's line is named.
  claim if succeeds {
    every at in 0..lines.size { read_line(lines[at]) returns _ and is_valid(lines, at) }
  }

  claim if fails LogError { line_number, .. } {
    1 <= line_number <= lines.size
      and not is_valid(lines, line_number - 1)
      and every at in 0..line_number - 1 { is_valid(lines, at) }
  }

  // A log that a power cut has left partly zeroed never passes for a whole one.
  claim if log.has(0) { fails }

  // A word of a day's analysis, a flow or a limit never ends up as a vessel.
  claim if succeeds {
    every name in result.ledger.vessels.keys() { not name.has('=') }
  }

  var season = Season { ledger: Ledger() }
  for index, line in lines_of(log) {
    invariant season.results_from(entries_on(lines[..index]))
    invariant every at in 0..index { read_line(lines[at]) returns _ and is_valid(lines, at) }
    invariant every name in season.ledger.vessels.keys() { not name.has('=') }

    proof total_is_known(season, entries_on(lines[..index]))
    _ = season.apply_line(line) catch problem { fail LogError { line_number: index + 1, problem } }
  }

  season
}

// Whether `slips` is the same as `lines` up to this index, where a line has lost its reading.
spec fn is_slip_at(lines: [[u8]], slips: [[u8]], at: Int) -> Bool {
  0 <= at < min(lines.size, slips.size)
    and slips[..at] == lines[..at]
    and lines[at].utf8() is some(line)
    and slips[at].utf8() is some(slip)
    and lacks_reading(words_of(slip), words_of(line))
}

// A forgotten reading never passes for another flow, whatever the vessels are called.
pub proof fn forgotten_reading_is_refused(log: [u8], slipped: [u8], at: Int) {
  require is_slip_at(lines_of(log), lines_of(slipped), at)

  claim if replay(log) returns _ { not (replay(slipped) returns _) }

  slip_is_invalid(lines_of(log), lines_of(slipped), at)
}

proof fn slip_is_invalid(lines: [[u8]], slips: [[u8]], at: Int) {
  require is_slip_at(lines, slips, at)

  claim not (is_valid(lines, at) and is_valid(slips, at))

  if lines[at].utf8() is some(line)
      and slips[at].utf8() is some(slip)
      and read_line(lines[at]) returns some(meant)
      and read_line(slips[at]) returns some(misread) {
    first_vessel_is_misread(words_of(line), meant, words_of(slip), misread)
  }
}

// Returns the entry that it applied, or none if the line has none.
internal fn Season.apply_line(edit self, line: [u8]) -> Entry? {
  // The report's date never goes backward.
  claim if old @last_date is some(was) { @last_date is some(now) and was <= now }

  parsed = read_line(line) catch problem {
    // In `shared 101`, what was left out may be the reading, and not the vessel.
    if problem is :syntax(:only_reading(word)) { @check_reading(word) }
    fail problem
  }

  entry = try parsed

  // A cleaning takes a fraction of what's there by then, so the order of events matters.
  if entry is :event(date, _) and @last_date is some(previous) and date < previous {
    fail Problem.out_of_order(date, previous)
  }

  // No vessel is named twice, so a word that the line goes on to name can only be the reading.
  if entry is :event(_, :day(day, some(reading))) and not day.flows.has(reading) {
    @check_reading(reading)
  }

  @apply(entry) catch refusal { fail Problem.refused(refusal) }
  entry
}

// If a reading is left out, a vessel that has a number for its name would be read in its place.
fn Season.check_reading(self, word: Str) {
  if @ledger.vessels.has(word) { fail Problem.reading_or_name(word) }
}

pub spec fn Season.is_due(self, name: Text) -> Bool {
  @limits is some(limits)
    and @ledger.vessels.get(name) is some(deposit)
    and not limits.allow(deposit)
}

// The limits that this vessel has reached.
internal fn Season.reached_by(self, name: Str) -> List<Measure> {
  limits = @limits else return []
  deposit = @ledger.vessels.get(name) else return []
  limits.reached_by(deposit)
}

// Whether the entry cleans or swaps this vessel, or raises or removes a limit that it has reached.
spec fn Season.may_relieve(self, entry: Entry, name: Text) -> Bool {
  match entry {
    :limits(changes) => any measure, limit in changes {
      @limits is some(limits)
        and @ledger.vessels.get(name) is some(deposit)
        and limits.reached_by(deposit).has(measure)
        and limits.on(measure) is some(was)
        and if limit is some(now) { now > was } else { true }
    }
    :event(_, :clean(cleaning)) => cleaning.vessels.has(name)
    :event(_, :swap(swapped)) => name == swapped
    else => false
  }
}

fn Season.apply(edit self, entry: Entry) {
  spec before = old self
  spec train = before.ledger.vessels.keys()

  claim succeeds == match entry {
    :vessels(names) => are_new(names, train)
    :limits(_) => true
    :event(_, event) => can_record(before.ledger, event)
  }

  // An event that's refused changes nothing.
  claim if fails and entry is :event(_, _) { identical(self, before) }

  // Only a line that names a limit changes it, and only an event changes the date or a deposit.
  claim every measure: Measure {
    @limit_on(measure) == limit_after_entry(entry, measure, before.limit_on(measure))
  }

  claim if entry is :limits(_) { @limits != Limits {} } else { @limits == before.limits }
  claim if succeeds {
    @last_date == if entry is :event(date, _) { date } else { before.last_date }
  }

  claim if succeeds {
    @ledger.vessels.keys() == if entry is :vessels(names) { train + names } else { train }
  }

  claim if succeeds {
    every name: Text {
      every kind: Kind {
        @ledger.held(name, kind)
          == if entry is :event(_, event) {
            mass_after_event(event, name, kind, before.ledger.held(name, kind))
          } else {
            before.ledger.held(name, kind)
          }
      }
    }
  }

  // A fouled vessel is never forgotten: once it's due, it stays due until something is done about
  // it.
  claim if succeeds {
    every name: Text {
      if before.is_due(name) and not before.may_relieve(entry, name) { @is_due(name) }
    }
  }

  match entry {
    :vessels(names) => for at, name in names {
      invariant @ledger.vessels.keys() == train + names[..at]

      // Every name so far was new.
      invariant are_new(names[..at], train)

      // Adding them changed no deposit.
      invariant every each: Text {
        every kind: Kind { @ledger.held(each, kind) == before.ledger.held(each, kind) }
      }

      @ledger.add_vessel(name)
    }
    :limits(changes) => {
      limits = (@limits else Limits {}).changed_by(changes)
      @limits = if limits == Limits {} { none } else { limits }
    }
    :event(date, event) => {
      record(edit @ledger, event)
      @last_date = date
    }
  }
}

spec fn can_record(ledger: Ledger, event: Event) -> Bool {
  names_only(event, ledger.vessels.keys())
    and every kind: Kind { fits(event, kind, ledger.total.mass(kind)) }
}

fn record(edit ledger: Ledger, event: Event) {
  spec before = old ledger

  claim succeeds == can_record(before, event)
  claim if fails { identical(ledger, before) }
  claim ledger.vessels.keys() == before.vessels.keys()
  claim if succeeds {
    every name: Text {
      every kind: Kind {
        ledger.held(name, kind) == mass_after_event(event, name, kind, before.held(name, kind))
      }
    }
  }

  _ = match event {
    :day(day, _) => ledger.record_day(day)
    :clean(cleaning) => ledger.clean(cleaning)
    :swap(name) => ledger.swap_vessel(name)
  }
}
