import ./model { DaysLater, Step, log_of }
import ./pace { Gain, Pace }
import ./report { report }

// Each cubic meter leaves 1 mg of scale and 1 of silt.
const feed = "day scale=0.001 silt=0.001 biofilm=0 flows"

// A has been due since January 2.
const fouled = "vessels A B\nlimits scale=10\n2027-01-01 {feed} A=9\n2027-01-02 {feed} A=11 B=5\n"

// The day of January since which each vessel has been due, with `more` added to the log.
fn due_since_with(more: Str) -> Text {
  due_since = replay_trends(fouled + more, 14).due_since
  due_since.map((name, date) => "{name} {date.day}").sorted().join(", ")
}

test "a vessel is due since the line that made it due" {
  expect due_since_with("") == "A 2"
  expect due_since_with("2027-01-05 {feed} A=1 B=5\nvessels C") == "A 2, B 5"
}

test "a cleaning that leaves a vessel due is no break" {
  expect due_since_with("2027-01-03 clean biocide 50% scale A") == "A 2"
}

test "a cleaning or a swap can be a break, even if the vessel is due again on that date" {
  relief = "2027-01-03 {each("clean biocide 55% scale A", "swap A")}\n"
  expect due_since_with(relief) == ""
  expect due_since_with("{relief}2027-01-03 {feed} A=10") == "A 3"
}

test "a limits line makes a vessel due or no longer due, as of the last event" {
  later = "2027-01-04 clean acid 0% scale A\n"
  expect due_since_with("{later}limits silt=5\n2027-01-09 {feed} B=1") == "A 2, B 4"

  lifted = "{later}limits scale={each("21", "none")}\n"
  expect due_since_with(lifted) == ""
  expect due_since_with("{lifted}limits scale=10") == "A 4"
}

test "passing from one limit to another is no break" {
  expect due_since_with("2027-01-04 swap B\nlimits scale=none silt=20") == "A 2"
}

test "only a flow above 0 feeds a vessel, and a cleaning or a swap leaves its pace alone" {
  more = "vessels C\n2027-01-03 {feed} A=0 B=0.001 C=0\n"
    + each("", "2027-01-04 swap A", "2027-01-04 clean acid 50% scale A B")
  feedings = replay_trends(fouled + more, 14).feedings
  expect feedings["A"].pace() == Pace { gain: Gain { scale: 20, silt: 20 }, dates: 2 }
  expect feedings["A"].last_fed() == Date.of(2027, 1, 2)
  expect feedings["B"].pace() == Pace { gain: Gain { scale: 5, silt: 5 }, dates: 2 }
  expect not feedings.has("C")
}

test "a plan accepts and refuses the same damaged logs as a replay" (
  steps: List<(Step, DaysLater)>,
  position: u16,
  byte: u8,
) {
  var log = copy "{log_of(steps)}\n".bytes
  log[Int(position) % log.size] = byte
  plain = report(replay(log)) catch e { "{e}" }
  planned = report(replay_trends(log, 14).season) catch e { "{e}" }
  expect planned == plain
}
