import time { Date }
import ./deposit { Deposit }
import ./due { Limits }
import ./helpers { message_of, sample }
import ./model { DaysLater, Model, Step }

test "events are applied in the log's order, and each limit's last value holds" {
  season = replay(sample)
  expect season.ledger.vessels.values()
    == [Deposit { scale: 750, silt: 750, biofilm: 300 }, Deposit { scale: 1 }, Deposit { scale: 2 }]
  expect season.limits == Limits { silt: 700 }
  expect season.last_date == Date.of(2027, 1, 3)
}

test "a vessel that's due is still due after another is added" {
  season = replay(sample + "\nvessels D")
  limits = season.limits else panic("the sample sets limits")
  expect limits.due_vessels(season.ledger).keys() == ["A"]
}

const events: List<Text> = [
  "day scale=1 silt=1 biofilm=1 flows A=1",
  "clean acid 50% scale A",
  "swap A",
]

test "each kind of event sets the date, and no event may come before it" {
  log = "vessels A\n2027-01-01 swap A\n2027-02-01 {each(events)}\n"
    + each("", "vessels B", "limits silt=1")
  expect replay(log).last_date == Date.of(2027, 2, 1)
  expect message_of("{log}\n2027-01-31 {each(events)}")
    == "line 5: 2027-01-31 is earlier than the event before it, on 2027-02-01"
}

test "shares are rounded in the order in which the day lists its flows" {
  // Each flow leaves half a milligram, so the one that's listed first gets the whole of it.
  day = "vessels A B\n2027-01-01 day scale=0.5 silt=0 biofilm=0 flows"
  one = Deposit { scale: 1 }
  expect replay("{day} A=0.001 B=0.001").ledger.vessels.values() == [one, Deposit {}]
  expect replay("{day} B=0.001 A=0.001").ledger.vessels.values() == [Deposit {}, one]
}

test "a mistake is reported with its line" {
  expect message_of("# note\n\nvessels") == "line 3: expected at least one vessel"
  expect message_of("vessels A\nvessels A") == `line 2: there's already a vessel called "A"`
  expect message_of("vessels A\n2027-01-01 swap a") == `line 2: there's no vessel called "a"`
  expect message_of("vessels A\n2027-01-02 swap A\n2027-01-01 swap A")
    == "line 3: 2027-01-01 is earlier than the event before it, on 2027-01-02"
  expect message_of("vessels A\n2027-01-01 day scale=1e9 silt=0 biofilm=0 flows A=1e9")
    == "line 2: the day's flow or the train's deposit is too large to count"
  expect message_of(['\n', 0xff]) == "line 2: the line isn't UTF-8"
}

test "a damaged log is either replayed or refused at one of its lines" (position: u16, byte: u8?) {
  var log = copy sample.bytes
  at = Int(position) % log.size
  if byte is some(new_byte) { log[at] = new_byte } else { log.truncate(at) }
  _ = replay(log) catch e {
    expect 1 <= e.line_number <= log.split('\n').count()
    return
  }
}

test "a season stops at its first mistake" (steps: List<(Step, DaysLater)>) {
  var model = Model {}
  for (step, days_later) in steps {
    for date in [model.date_in(days_later), model.date_in(-1 - days_later)] {
      if not step.can_be_written() { continue }
      mistake = model.mistake(step, date) else continue
      expect message_of(model.log + step.line(date) + "a later mistake\n")
        == "line {model.log.count("\n") + 1}: {mistake}"
    }

    model.advance(step, days_later)
  }
}
