// What a log's entries should come to. Only claims use this, so it says each rule in the plainest
// way, and calls none of the code that replays a log.

import time { Date }
import ./deposit { Kind }
import ./due { Limit, Measure }
import ./entry { Entry, Event, Line }

// What should be left in a vessel after this event, if it held `mass` milligrams of one kind.
pub spec fn mass_after_event(event: Event, name: Text, kind: Kind, mass: Int) -> Int {
  match event {
    :day(day) => mass + day.share(name, kind)
    :clean(cleaning) => if cleaning.vessels.has(name) { cleaning.leaves(kind, mass) } else { mass }
    :swap(swapped) => if name == swapped { 0 } else { mass }
  }
}

// Whether a train with these vessels has every one that the event names.
pub spec fn names_only(event: Event, names: [Text]) -> Bool {
  match event {
    :day(day) => every name, _ in day.flows { names.has(name) }
    :clean(cleaning) => every name in cleaning.vessels { names.has(name) }
    :swap(name) => names.has(name)
  }
}

// Whether a `shared` line plainly has both a reading and vessels, in a train that has `names`. Any
// other line passes.
pub spec fn is_reading_plain(line: Line, names: [Text]) -> Bool {
  reading = line.reading else return true
  entry = line.entry else return false
  not names.has(reading) or (entry is :event(_, :day(day)) and day.flows.has(reading))
}

// Whether the event's numbers fit in an Int, in a train that holds `total` milligrams of one kind.
pub spec fn fits(event: Event, kind: Kind, total: Int) -> Bool {
  if event is :day(day) {
    day.can_be_counted() and total + day.estimate(kind) <= Int.max_value()
  } else {
    true
  }
}

// Whether each of the `added` vessels is new to a train that has `names`, and is added just once.
pub spec fn are_new(added: [Text], names: [Text]) -> Bool {
  every at, name in added { not names.has(name) and not added[..at].has(name) }
}

spec fn all_but_last(entries: [Entry]) -> [Entry] { entries[..max(entries.size - 1, 0)] }

// The vessels, in the order in which they were added.
pub spec fn train_after(entries: [Entry]) -> [Text] {
  last = entries.last() else return []
  train = train_after(all_but_last(entries))
  if last is :vessels(added) { train + added } else { train }
}

// The milligrams of one kind in a vessel, which starts clean.
pub spec fn mass_after(entries: [Entry], name: Text, kind: Kind) -> Int {
  last = entries.last() else return 0
  mass = mass_after(all_but_last(entries), name, kind)
  if last is :event(_, event) { mass_after_event(event, name, kind, mass) } else { mass }
}

// A limit stays in force until an entry names that same limit.
pub spec fn limit_after_entry(entry: Entry, measure: Measure, limit: Limit?) -> Limit? {
  if entry is :limits(changes) and changes.has(measure) { changes[measure] } else { limit }
}

// The limit that's in force on one measure, which starts with none.
pub spec fn limit_after(entries: [Entry], measure: Measure) -> Limit? {
  last = try entries.last()
  limit_after_entry(last, measure, limit_after(all_but_last(entries), measure))
}

// The last event's date.
pub spec fn date_after(entries: [Entry]) -> Date? {
  last = try entries.last()
  if last is :event(date, _) { date } else { date_after(all_but_last(entries)) }
}

// Whether `next` is a valid entry to come after these.
pub spec fn may_follow(entries: [Entry], next: Entry) -> Bool {
  train = train_after(entries)
  match next {
    :vessels(added) => are_new(added, train)
    :limits(_) => true
    :event(date, event) => not (date_after(entries) is some(previous) and date < previous)
      and names_only(event, train)
      and every kind: Kind {
        fits(event, kind, train.sum(name => mass_after(entries, name, kind)))
      }
  }
}
