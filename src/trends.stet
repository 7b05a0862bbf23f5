// Replays a log, and keeps what a plan needs to know of each vessel's past.
//
// That's kept apart from a Season, so that a replay with no plan doesn't pay for it.

part proofs/trends

must not panic

import time { Date }
import ./deposit { Kind }
import ./entry { Entry }
import ./filtration { Day }
import ./lines { lines_of }
import ./pace { Feedings, RecentDates, most_lines }
import ./plan_rules { Share, due_since_after, shares_after, shares_in }
import ./problem { LogError }
import ./replay { Cursor, are_valid, entries_on, is_first_mistake }
import ./season { Season }

// Each vessel that's due, with the date since which it has been due without a break.
pub type DueSince = Map<Text, Date>

// What `entries` come to. `feedings` leaves out the vessels that were never fed.
pub type Trends {
  pub readonly season: Season,
  pub readonly due_since: DueSince,
  pub readonly feedings: Map<Text, Feedings>,
  pub readonly recent: ProofOnly<RecentDates>,
  pub readonly entries: ProofOnly<List<Entry>>,
}
  claim @season.results_from(@entries)
  claim is_due_since_of(@due_since, @season, @entries)
  claim are_feedings_of(@feedings, @entries, @recent)

spec fn is_due_since_of(due_since: DueSince, season: Season, entries: [Entry]) -> Bool {
  every name: Text {
    due_since.get(name) == due_since_after(entries, name)
      and due_since.has(name) == season.is_due(name)
      and if due_since.get(name) is some(date) { season.last_date is some(last) and date <= last }
  }
}

spec fn shares_of(feedings: Map<Text, Feedings>, name: Text) -> [Share] {
  if feedings.get(name) is some(fed) { fed.shares } else { [] }
}

spec fn are_feedings_of(feedings: Map<Text, Feedings>, entries: [Entry], recent: Int) -> Bool {
  (every name: Text { shares_of(feedings, name) == shares_after(entries, name) })
    and every _, fed in feedings { fed.recent == recent }
}

pub fn replay_trends(log: [u8], recent: RecentDates) -> Trends {
  spec lines = lines_of(log)

  claim if succeeds {
    identical(result.entries, entries_on(lines)) and result.recent == recent
  }

  // A log is refused just where `replay` refuses it.
  claim if succeeds { are_valid(lines, lines.size) }
  claim if fails LogError { line_number, .. } { is_first_mistake(lines, line_number) }

  var cursor = Cursor(log)
  var due_since = DueSince(), feedings = Map<Text, Feedings>()
  while not cursor.is_at_end() {
    invariant identical(cursor.lines, lines) and cursor.is_sound()
    invariant is_due_since_of(due_since, cursor.season, cursor.entries)
    invariant are_feedings_of(feedings, cursor.entries, recent)
    invariant cursor.season.last_date is not none or every name: Text {
      every kind: Kind { cursor.season.ledger.held(name, kind) == 0 }
    }

    invariant every name: Text {
      every share in shares_of(feedings, name) {
        cursor.season.last_date is some(last) and share.date <= last
      }
    }

    decreases lines.size - cursor.lines_done

    spec before = cursor
    entry = cursor.step() else continue
    proof others_are_unaffected(before.season, before.entries, entry, cursor.season)
    proof due_is_known(cursor.season, cursor.entries)
    update_due_since(edit due_since, cursor.season, entry)
    if entry is :event(date, :day(day)) { add_day(edit feedings, date, day, recent) }
  }

  entries = cursor.entries
  Trends { season: cursor.into_season(), due_since, feedings, recent: proof_only(recent), entries }
}

// Whether the entry could change whether this vessel is due.
spec fn may_affect(entry: Entry, season: Season, name: Text) -> Bool {
  match entry {
    :vessels(_) => false
    :limits(_) => season.ledger.vessels.has(name)
    :event(_, :day(day)) => day.flows.has(name)
    :event(_, :clean(cleaning)) => cleaning.vessels.has(name)
    :event(_, :swap(swapped)) => name == swapped
  }
}

// The date since which a vessel is due in this season, if it was `since` before the last entry.
spec fn due_since_now(since: Date?, season: Season, name: Text) -> Date? {
  if season.is_due(name) { since else season.last_date } else { none }
}

// `season` has just had `entry` applied. An event can only affect the vessels that it names.
fn update_due_since(edit due_since: DueSince, season: Season, entry: Entry) {
  claim every name: Text {
    due_since.get(name)
      == if season.last_date is not none and may_affect(entry, season, name) {
        due_since_now((old due_since).get(name), season, name)
      } else {
        (old due_since).get(name)
      }
  }

  // Until the first event, every vessel is clean.
  date = season.last_date else return
  match entry {
    :vessels(_) => {}
    :limits(_) => for name, _ in season.ledger.vessels {
      recheck_vessel(edit due_since, season, name, date)
    }
    :event(_, :day(day)) => for name, _ in day.flows {
      recheck_vessel(edit due_since, season, name, date)
    }
    :event(_, :clean(cleaning)) => for name in cleaning.vessels {
      recheck_vessel(edit due_since, season, name, date)
    }
    :event(_, :swap(name)) => recheck_vessel(edit due_since, season, name, date)
  }
}

fn recheck_vessel(edit due_since: DueSince, season: Season, name: Str, date: Date) {
  if season.reached_by(name).is_empty() {
    _ = due_since.swap_remove(name)
  } else if not due_since.has(name) {
    due_since[name] = date
  }
}

// The ledger has accepted `day`, so it can be split.
fn add_day(edit feedings: Map<Text, Feedings>, date: Date, day: Day, recent: RecentDates) {
  proved require day.can_be_counted()
  proved require every _, fed in feedings { fed.recent == recent }
  proved require every name: Text {
    shares_of(feedings, name).size < most_lines
      and every share in shares_of(feedings, name) { share.date <= date }
  }

  claim every _, fed in feedings { fed.recent == recent }
  claim every name: Text {
    shares_of(feedings, name)
      == shares_of(old feedings, name) + shares_in(:event(date, :day(day)), name)
  }

  split = day.split() else never
  for name, flow in day.flows {
    invariant every _, fed in feedings { fed.recent == recent }
    invariant every each: Text {
      shares_of(feedings, each)
        == shares_of(old feedings, each)
          + if _rest.has(each) { [] } else { shares_in(:event(date, :day(day)), each) }
    }

    if flow > 0 {
      feedings.get_or_insert(name, Feedings(recent)).add(date, split.shares[name])
    }
  }
}
