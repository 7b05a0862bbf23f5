// What a plan should say of a vessel. Only claims use this, so it says each rule in the plainest
// way, and calls none of the code that makes a plan.

import time { Date }
import ./deposit { Kind }
import ./due { Measure }
import ./entry { Entry }
import ./history { date_after, limit_after, mass_after }
import ./plan { Forecast }

// What a limit is compared with, given the milligrams of each kind.
pub spec fn measured(measure: Measure, scale: Int, silt: Int, biofilm: Int) -> Int {
  match measure {
    :scale => scale
    :silt => silt
    :biofilm => biofilm
    :combined => scale + silt + biofilm
  }
}

pub spec fn held_after(entries: [Entry], name: Text, measure: Measure) -> Int {
  measured(
    measure,
    mass_after(entries, name, :scale),
    mass_after(entries, name, :silt),
    mass_after(entries, name, :biofilm),
  )
}

pub spec fn has_reached(entries: [Entry], name: Text, measure: Measure) -> Bool {
  limit_after(entries, measure) is some(limit) and held_after(entries, name, measure) >= limit
}

pub spec fn is_due_after(entries: [Entry], name: Text) -> Bool {
  any measure: Measure { has_reached(entries, name, measure) }
}

// The date of the entry after which a vessel has been due without a break. An entry with no date of
// its own takes that of the last event above it.
pub spec fn due_since_after(entries: [Entry], name: Text) -> Date? {
  if entries.is_empty() or not is_due_after(entries, name) { return none }
  due_since_after(entries[..entries.size - 1], name) else date_after(entries)
}

// What one `day` line gave a vessel that it fed.
pub spec data Share { date: Date, scale: Int, silt: Int, biofilm: Int }

pub spec fn Share.mass(self, kind: Kind) -> Int {
  match kind {
    :scale => @scale
    :silt => @silt
    :biofilm => @biofilm
  }
}

// The entry's share, if it's a `day` line that gives the vessel a flow above 0.
pub spec fn shares_in(entry: Entry, name: Text) -> [Share] {
  :event(date, :day(day)) = entry else return []
  if not (day.flows.get(name) is some(flow) and flow > 0) { return [] }
  [
    Share {
      date,
      scale: day.share(name, :scale),
      silt: day.share(name, :silt),
      biofilm: day.share(name, :biofilm),
    },
  ]
}

pub spec fn shares_after(entries: [Entry], name: Text) -> [Share] {
  claim result.size <= entries.size

  last = entries.last() else return []
  shares_after(entries[..entries.size - 1], name) + shares_in(last, name)
}

// The dates on which a vessel was fed, once each.
pub spec fn fed_dates(shares: [Share]) -> [Date] {
  claim result.is_empty() == shares.is_empty()

  last = shares.last() else return []
  dates = fed_dates(shares[..shares.size - 1])
  if dates.has(last.date) { dates } else { dates + [last.date] }
}

// The last `recent` of those dates, or all of them if there are fewer.
pub spec fn recent_dates(shares: [Share], recent: Int) -> [Date] {
  dates = fed_dates(shares)
  dates[max(dates.size - max(recent, 0), 0)..]
}

pub spec fn gain_on(shares: [Share], date: Date, kind: Kind) -> Int {
  shares.sum(share => if share.date == date { share.mass(kind) } else { 0 })
}

// A vessel's pace is this, divided by the number of its recent dates.
pub spec fn recent_gain(shares: [Share], recent: Int, kind: Kind) -> Int {
  recent_dates(shares, recent).sum(date => gain_on(shares, date, kind))
}

// Whether a vessel that gains its pace for this many more days will have reached this limit. Both
// sides are multiplied by the number of dates, so nothing is rounded.
pub spec fn will_reach(
  entries: [Entry],
  name: Text,
  recent: Int,
  measure: Measure,
  days: Int,
) -> Bool {
  shares = shares_after(entries, name)
  dates = recent_dates(shares, recent).size
  gain = measured(
    measure,
    recent_gain(shares, recent, :scale),
    recent_gain(shares, recent, :silt),
    recent_gain(shares, recent, :biofilm),
  )
  limit_after(entries, measure) is some(limit)
    and held_after(entries, name, measure) * dates + gain * days >= limit * dates
}

// Whether this is the right forecast for a vessel, in a plan from `as_of` to `end`.
pub spec fn is_right(
  forecast: Forecast,
  entries: [Entry],
  name: Text,
  recent: Int,
  as_of: Date,
  end: Date,
) -> Bool {
  is_fed = not shares_after(entries, name).is_empty()
  since = due_since_after(entries, name)
  match forecast {
    :due_since(date, reached) => since == date
      and every measure: Measure { reached.has(measure) == has_reached(entries, name, measure) }
    :due_on(date, reached) => {
      days = date.day_number() - as_of.day_number()
      since is none
        and is_fed
        and as_of < date <= end
        and not reached.is_empty()
        and is_clear_for(days - 1, entries, name, recent)
        and every measure: Measure {
          reached.has(measure) == will_reach(entries, name, recent, measure, days)
        }
    }
    :not_due => since is none
      and is_fed
      and is_clear_for(end.day_number() - as_of.day_number(), entries, name, recent)
    :never_fed => since is none and not is_fed
  }
}

// Whether a vessel reaches no limit on any of the next `days`.
spec fn is_clear_for(days: Int, entries: [Entry], name: Text, recent: Int) -> Bool {
  every measure: Measure {
    every day in 0..=days { not will_reach(entries, name, recent, measure, day) }
  }
}
