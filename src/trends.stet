// Replays a log, and keeps what a plan needs to know of each vessel's past.
//
// That's kept apart from a Season, so that a replay with no plan doesn't pay for it.

must not panic

import time { Date }
import ./entry { Entry }
import ./filtration { Day }
import ./ledger { Ledger }
import ./pace { Feedings, RecentDates }
import ./season { LogError, Season, lines_of }

// Each vessel that's due, with the date since which it has been due without a break.
pub type DueSince = Map<Text, Date>

// `feedings` leaves out the vessels that were never fed.
pub data Trends { season: Season, due_since: DueSince, feedings: Map<Text, Feedings> }

pub fn replay_trends(log: [u8], recent: RecentDates) -> Trends {
  var season = Season { ledger: Ledger() }
  var due_since = DueSince(), feedings = Map<Text, Feedings>()
  for index, line in lines_of(log) {
    applied = season.apply_line(line) catch problem {
      fail LogError { line_number: index + 1, problem }
    }

    entry = applied else continue
    update_runs(edit due_since, season, entry)
    if entry is :event(date, :day(day)) { add_day(edit feedings, date, day, recent) }
  }

  Trends { season, due_since, feedings }
}

// `season` has just had `entry` applied. An event can only affect the vessels that it names.
fn update_runs(edit due_since: DueSince, season: Season, entry: Entry) {
  // Until the first event, every vessel is clean.
  date = season.last_date else return
  match entry {
    :vessels(_) => {}
    :limits(_) => for name, _ in season.ledger.vessels {
      update_run(edit due_since, season, name, date)
    }
    :event(_, :day(day)) => for name, _ in day.flows {
      update_run(edit due_since, season, name, date)
    }
    :event(_, :clean(cleaning)) => for name in cleaning.vessels {
      update_run(edit due_since, season, name, date)
    }
    :event(_, :swap(name)) => update_run(edit due_since, season, name, date)
  }
}

fn update_run(edit due_since: DueSince, season: Season, name: Str, date: Date) {
  if season.reached_by(name).is_empty() {
    _ = due_since.swap_remove(name)
  } else if not due_since.has(name) {
    due_since[name] = date
  }
}

// The ledger has accepted `day`, so it can be split.
fn add_day(edit feedings: Map<Text, Feedings>, date: Date, day: Day, recent: RecentDates) {
  split = day.split() else never
  for name, flow in day.flows {
    if flow > 0 {
      feedings.get_or_insert(name, Feedings(recent)).add(date, split.shares[name])
    }
  }
}
