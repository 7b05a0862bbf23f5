// How fast a vessel has been fouling.

part proofs/pace

must not panic

import time { Date }
import ./deposit { Deposit, Kind }
import ./plan_rules { Share, fed_dates, gain_on, recent_dates, recent_gain }

// How many of the dates on which a vessel was fed go into its pace.
pub type RecentDates = Int where 1 <= it <= 365

pub const default_recent: RecentDates = 14

// No list is longer than this, so no log has more lines.
pub const most_lines = 1 << 48

// With swaps in between, a vessel can gain more than a Deposit holds. But a line adds under 2^63 mg
// of a kind, and a date has at most `most_lines` of them.
const most_gained_on_a_date: i128 = i128(most_lines) << 63

// This is never reached, since a pace has under 2^9 dates.
const most_gained: i128 = most_gained_on_a_date << 9

pub type Gained = i128 where 0 <= it <= most_gained

pub data Gain { scale: Gained = 0, silt: Gained = 0, biofilm: Gained = 0 }

pub spec fn Gain.mass(self, kind: Kind) -> Int {
  match kind {
    :scale => @scale
    :silt => @silt
    :biofilm => @biofilm
  }
}

pub fn Gain.combined(self) -> i128 { @scale + @silt + @biofilm }

fn Gain.plus(self, other: Gain) -> Gain {
  proved require max(@scale + other.scale, max(@silt + other.silt, @biofilm + other.biofilm))
    <= most_gained

  Gain { scale: @scale + other.scale, silt: @silt + other.silt, biofilm: @biofilm + other.biofilm }
}

// `gain` divided by `dates`. It's kept as a fraction, so that it's never rounded.
pub data Pace { gain: Gain, dates: RecentDates }

// A date on which a vessel was fed, and all that it gained on that date.
data Feeding { date: Date, gain: Gain }

// `latest` has a vessel's last `recent` feedings, oldest first. `shares` is all that was added.
pub type Feedings {
  pub readonly recent: RecentDates,
  latest: Deque<Feeding>,
  pub readonly shares: ProofOnly<List<Share>> = proof_only([]),
}
  claim @shares.size <= most_lines
  claim are_in_date_order(@shares)
  claim masses_fit(@shares)
  claim summarizes(@latest.items(), @shares, @recent)

spec fn are_in_date_order(shares: [Share]) -> Bool {
  last = shares.last() else return true
  earlier = shares[..shares.size - 1]
  are_in_date_order(earlier) and every share in earlier { share.date <= last.date }
}

// Whether each share is one that a Deposit could hold.
spec fn masses_fit(shares: [Share]) -> Bool {
  every share in shares {
    every kind: Kind { 0 <= share.mass(kind) <= Int.max_value() }
  }
}

spec fn summarizes(feedings: [Feeding], shares: [Share], recent: Int) -> Bool {
  dates = recent_dates(shares, recent)
  feedings.size == dates.size and every at, feeding in feedings {
    feeding.date == dates[at] and every kind: Kind {
      feeding.gain.mass(kind) == gain_on(shares, feeding.date, kind)
    }
  }
}

pub fn Feedings.new(recent: RecentDates) -> Feedings {
  claim result.recent == recent and result.shares.is_empty()

  Feedings { recent, latest: Deque() }
}

// Adds the vessel's share of a `day` line that fed it.
pub fn Feedings.add(edit self, date: Date, share: Deposit) {
  proved require @shares.size < most_lines and every earlier in @shares { earlier.date <= date }
  claim @recent == old @recent
  claim @shares
    == old @shares + [Share { date, scale: share.scale, silt: share.silt, biofilm: share.biofilm }]

  proof dates_rise(@shares)
  proof gain_is_bounded(@shares, date)
  @shares = proof_only(
    @shares + [Share { date, scale: share.scale, silt: share.silt, biofilm: share.biofilm }]
  )

  gain = Gain { scale: share.scale, silt: share.silt, biofilm: share.biofilm }
  if edit @latest.last() is some(last) and last.date == date {
    last.gain = last.gain.plus(gain)
    return
  }

  if @latest.size == @recent { @latest.pop_front() }
  @latest.push_back(Feeding { date, gain })
}

pub fn Feedings.last_fed(self) -> Date? {
  claim result == @shares.last()?.date

  proof dates_rise(@shares)
  @latest.last()?.date
}

// Returns none for a vessel that was never fed.
pub fn Feedings.pace(self) -> Pace? {
  claim (result is none) == @shares.is_empty()
  claim if result is some(pace) {
    pace.dates == recent_dates(@shares, @recent).size
      and every kind: Kind { pace.gain.mass(kind) == recent_gain(@shares, @recent, kind) }
  }

  if @latest.is_empty() { return none }

  var gain = Gain {}
  for at, feeding in @latest {
    invariant every kind: Kind {
      gain.mass(kind)
          == recent_dates(@shares, @recent)[..at].sum(date => gain_on(@shares, date, kind))
        and gain.mass(kind) <= at * most_gained_on_a_date
    }

    proof gain_is_bounded(@shares, feeding.date)
    gain = gain.plus(feeding.gain)
  }

  Pace { gain, dates: @latest.size }
}
