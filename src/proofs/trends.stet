part of trends

import ../plan_rules { is_due_after }
import ../replay { replay }
import ../season { entries_settle_season }

// Asking for a plan changes neither which logs are accepted, nor what the report is made from.
pub proof fn trends_change_nothing(log: [u8], recent: RecentDates) {
  claim if replay(log) returns _ { not (replay_trends(log, recent) fails _) }
  claim if replay_trends(log, recent) returns _ { not (replay(log) fails _) }
  claim if replay_trends(log, recent) fails planned and replay(log) fails plain {
    planned.line_number == plain.line_number
  }

  claim if replay_trends(log, recent) returns trends and replay(log) returns season {
    trends.season == season and trends.season.ledger.vessels.keys() == season.ledger.vessels.keys()
  }

  if replay_trends(log, recent) returns trends and replay(log) returns season {
    entries_settle_season(trends.season, season, trends.entries)
  }
}

// A season calls a vessel due exactly when its entries do.
proof fn due_is_known(season: Season, entries: [Entry]) {
  require season.results_from(entries)

  claim every name: Text { season.is_due(name) == is_due_after(entries, name) }
}

// A vessel that's due has been so since some date, which is no later than the last event's.
pub proof fn due_since_is_known(trends: Trends, name: Text) {
  spec since = due_since_after(trends.entries, name)

  claim is_due_after(trends.entries, name) == (since is not none)
  claim if since is some(date) { trends.season.last_date is some(last) and date <= last }
}

// Whether a vessel is due changes only with an entry that may affect it.
proof fn others_are_unaffected(before: Season, entries: [Entry], entry: Entry, after: Season) {
  require before.results_from(entries), after.results_from(entries + [entry])

  claim every name: Text {
    may_affect(entry, after, name) or after.is_due(name) == before.is_due(name)
  }

  due_is_known(before, entries)
  due_is_known(after, entries + [entry])
}
