part of pace

// No date's gain is more than all the lines could add, and a date with no line has none.
proof fn gain_is_bounded(shares: [Share], date: Date) {
  require masses_fit(shares)
  decreases shares.size
  claim every kind: Kind {
    0 <= gain_on(shares, date, kind) <= shares.size * Int.max_value()
  }

  claim if not fed_dates(shares).has(date) {
    every kind: Kind { gain_on(shares, date, kind) == 0 }
  }

  if shares.size > 0 { gain_is_bounded(shares[..shares.size - 1], date) }
}

// The dates rise, up to that of the last line.
proof fn dates_rise(shares: [Share]) {
  require are_in_date_order(shares)
  decreases shares.size

  spec dates = fed_dates(shares)
  claim if shares.last() is some(last) {
    dates.last() == last.date and every at in 0..dates.size - 1 { dates[at] < last.date }
  }

  if shares.size > 0 { dates_rise(shares[..shares.size - 1]) }
}
