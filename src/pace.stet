// How fast a vessel has been fouling.

must not panic

import time { Date }
import ./deposit { Deposit }

// How many of the dates on which a vessel was fed go into its pace.
pub type RecentDates = Int where 1 <= it <= 365

pub const default_recent: RecentDates = 14

// Milligrams that a vessel gained. With swaps in between, that can be more than a Deposit holds.
pub data Gain { scale: i128 = 0, silt: i128 = 0, biofilm: i128 = 0 }

pub fn Gain.combined(self) -> i128 { @scale + @silt + @biofilm }

fn Gain.plus(self, other: Gain) -> Gain {
  Gain { scale: @scale + other.scale, silt: @silt + other.silt, biofilm: @biofilm + other.biofilm }
}

// `gain` divided by `dates`. It's kept as a fraction, so that it's never rounded.
pub data Pace { gain: Gain, dates: RecentDates }

data Feeding { date: Date, gain: Gain }

// The last `recent` dates on which a vessel was fed, oldest first.
pub type Feedings { recent: RecentDates, dates: Deque<Feeding> }

pub fn Feedings.new(recent: RecentDates) -> Feedings { Feedings { recent, dates: Deque() } }

// Adds the vessel's share of a `day` line that fed it.
pub fn Feedings.add(edit self, date: Date, share: Deposit) {
  gain = Gain { scale: share.scale, silt: share.silt, biofilm: share.biofilm }
  if edit @dates.last() is some(last) and last.date == date {
    last.gain = last.gain.plus(gain)
    return
  }

  if @dates.size == @recent { @dates.pop_front() }
  @dates.push_back(Feeding { date, gain })
}

pub fn Feedings.last_date(self) -> Date? { @dates.last()?.date }

// Returns none for a vessel that was never fed.
pub fn Feedings.pace(self) -> Pace? {
  if @dates.is_empty() { return none }

  var gain = Gain {}
  for feeding in @dates { gain = gain.plus(feeding.gain) }
  Pace { gain, dates: @dates.size }
}
