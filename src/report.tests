// Writes a generated season as a log, replays it, and compares the report with a plain model's.
// The model follows README.md and NOTES.md, and calls nothing of the library's.
import time { Date }
import ./helpers { error_of, message_of }
import ./pace { RecentDates }
import ./plan { PlanDays, plan }
import ./replay { replay }
import ./trends { replay_trends }

type Index = Int where 0 <= it <= 2  // Of a kind or a chemistry.
type Vessel = Int where 0 <= it <= 4
type Liters = Int where 0 <= it <= 500_000
type NanogramsPerLiter = Int where 0 <= it <= 2_000_000
type Hundredths = Int where 0 <= it <= 10_000  // Of a percent.
type SmallLimit = Int where 1 <= it <= 1_000_000
type DaysLater = Int where 0 <= it <= 400

type Setting = unnamed | set(SmallLimit) | removed  // What a line says of one limit.

// A list of vessels is in any order, and its repeats are dropped.
type Step =
  | day(feed: [NanogramsPerLiter; 3], flows: List<(Vessel, Liters)>)
  | shared_day(feed: [NanogramsPerLiter; 3], reading: Liters, vessels: List<Vessel>)
  | clean(chemistry: Index, percent: Hundredths, kinds: [Bool; 3], vessels: List<Vessel>)
  | swap(vessel: Vessel)
  | add(vessels: List<Vessel>)
  | limits([Setting; 4])

// The last name is also how a reading of 0 is written.
const vessel_names: List<Text> = ["B", "A10", "b", "A2", "0e-3"]
const kind_names: List<Text> = ["scale", "silt", "biofilm"]
const measure_names: List<Text> = ["scale", "silt", "biofilm", "combined"]
const chemistry_names: List<Text> = ["acid", "alkaline", "biocide"]  // In their targets' order.

fn Step.is_event(self) -> Bool {
  self is :day(_, _) | :shared_day(_, _, _) | :clean(_, _, _, _) | :swap(_)
}

// The vessels that the step names, once each and in its order.
fn Step.named(self) -> List<Vessel> {
  match self {
    :day(_, flows) => Map.of_pairs(flows).keys()
    :shared_day(_, _, vessels) | :clean(_, _, _, vessels) | :add(vessels) => Set.of(vessels).keys()
    :swap(vessel) => [vessel]
    :limits(_) => []
  }
}

// The liters that the step feeds to each vessel, in its order. Of a shared reading, each vessel in
// turn takes an equal part of what's left, rounded up.
fn Step.liters(self) -> Map<Vessel, Liters> {
  if self is :day(_, flows) { return Map.of_pairs(flows) }

  var parts = Map<Vessel, Liters>()
  if self is :shared_day(_, reading, _) {
    for at, vessel in @named() {
      parts[vessel] = (reading - parts.values().sum()).ceil_div(@named().size - at)
    }
  }

  parts
}

// Whether a line can say this step, since none of a line's lists may be empty.
fn Step.can_be_written(self) -> Bool {
  match self {
    :limits(settings) => settings.any(setting => setting != :unnamed)
    :clean(_, _, kinds, vessels) => kinds.has(true) and not vessels.is_empty()
    :day(_, _) | :shared_day(_, _, _) | :swap(_) | :add(_) => not @named().is_empty()
  }
}

// Writes an odd number with a point, and an even one with an exponent.
fn decimal(units: Int, places: Int) -> Text {
  one = Int(10).pow(places)
  if units % 2 == 0 {
    "{units}e-{places}"
  } else {
    "{units / one}.{(units % one).zero_pad(places)}"
  }
}

fn Setting.word(self, name: Str) -> Text? {
  match self {
    :unnamed => none
    :set(limit) => "{name}={limit}"
    :removed => "{name}=none"
  }
}

fn analysis(feed: [NanogramsPerLiter; 3]) -> Text {
  [0, 1, 2].map(i => "{kind_names[i]}={decimal(feed[i], 6)}").join(" ")
}

fn Step.line(self, date: Date) -> Text {
  names = @named().map(vessel => vessel_names[vessel]).join(" ")
  match self {
    :day(feed, flows) => {
      volumes = Map.of_pairs(flows).map((v, liters) => "{vessel_names[v]}={decimal(liters, 3)}")
      "{date} day {analysis(feed)} flows {volumes.join(" ")}\n"
    }
    :shared_day(feed, reading, _) => {
      "{date} day {analysis(feed)} shared {decimal(reading, 3)} {names}\n"
    }
    :clean(chemistry, percent, kinds, _) => {
      what = [0, 1, 2].filter(i => kinds[i]).map(i => kind_names[i]).join(",")
      "{date} clean {chemistry_names[chemistry]} {decimal(percent, 2)}% {what} {names}\n"
    }
    :swap(_) => "{date} swap {names}\n"
    :add(_) => "vessels {names}\n"
    :limits(settings) => {
      pairs = [0, 1, 2, 3].filter_map(i => settings[i].word(measure_names[i]))
      "limits {pairs.join(" ")}\n"
    }
  }
}

fn rounded(nanograms: Int) -> Int { (nanograms + 500_000) / 1_000_000 }

// What a vessel holds of a kind after a step.
fn mass_after(step: Step, vessel: Vessel, kind: Int, mass: Int) -> Int {
  at = step.named().find(vessel) else return mass
  match step {
    :day(feed, _) | :shared_day(feed, _, _) => {
      liters = step.liters().values()
      mass + rounded(feed[kind] * liters[..at + 1].sum()) - rounded(feed[kind] * liters[..at].sum())
    }
    :clean(chemistry, percent, kinds, _) => {
      if not kinds[kind] { return mass }
      left = mass - mass * percent / 10_000
      if kind == chemistry { left - left * percent / 10_000 } else { left }
    }
    :swap(_) | :add(_) | :limits(_) => 0
  }
}

// What one day line gave a vessel.
data Share { vessel: Vessel, date: Date, liters: Liters, gain: List<Int> }

// A log that has no mistakes, and what it should come to.
data Model {
  log: Text = "",
  train: List<Vessel> = [],
  masses: [[Int; 3]; 5] = [[0; 3]; 5],
  limits: [SmallLimit?; 4] = [none; 4],
  date: Date? = none,
  shares: List<Share> = [],
  due_since: [Date?; 5] = [none; 5],
}

// The step's reading, if it's written like a vessel of the train that the step doesn't name.
fn Model.doubtful_reading(self, step: Step) -> Text? {
  :shared_day(_, reading, named) = step else return none
  vessel = try @train.first_where(each => vessel_names[each] == decimal(reading, 3))
  if named.has(vessel) { none } else { vessel_names[vessel] }
}

fn Model.write(edit self, step: Step, date: Date) {
  if not step.can_be_written() {
    @log += "# nothing happened\n"
    return
  }

  @log += if @doubtful_reading(step) is some(word) {
    step.line(date).replace("shared {word}", "shared 0{word}")
  } else {
    step.line(date)
  }

  if step is :add(_) { @train += step.named() }
  if step is :limits(settings) {
    for i, setting in settings {
      if setting is :set(limit) { @limits[i] = limit }
      if setting is :removed { @limits[i] = none }
    }
  }

  if step.is_event() { @date = date }
  for vessel in step.named() {
    for kind in 0..3 {
      @masses[vessel][kind] = mass_after(step, vessel, kind, @masses[vessel][kind])
    }
  }

  for vessel, liters in step.liters() {
    gain = [0, 1, 2].map(kind => mass_after(step, vessel, kind, 0))
    @shares.push(Share { vessel, date, liters, gain })
  }

  for vessel in @train {
    is_due = not @limits_reached(@masses[vessel], 1).is_empty()
    @due_since[vessel] = if is_due { @due_since[vessel] else @date } else { none }
  }
}

// The names of the limits that these masses have reached, once they're divided by `divisor`.
fn Model.limits_reached(self, kinds: [Int], divisor: Int) -> Text {
  masses = [kinds[0], kinds[1], kinds[2], kinds.sum()]
  reached = [0, 1, 2, 3].filter(i => @limits[i] is some(limit) and masses[i] >= limit * divisor)
  reached.map(i => measure_names[i]).join(", ")
}

// Writes a step after adding the vessels that it needs, so that no generated step is wasted.
fn Model.advance(edit self, step: Step, days_later: DaysLater) {
  date = @date_in(days_later)
  @write(:add(step.named().filter(vessel => not @train.has(vessel))), date)
  if step is not :add(_) { @write(step, date) }
}

fn Model.date_in(self, days: Int) -> Date {
  (@date else Date.of(2026, 12, 30))?.plus_days(days) else panic("a season is short")
}

// The report, with one space between words.
fn Model.report(self) -> List<Text> {
  as_of = if @date is some(date) { "as of {date}" } else { "before any event" }
  var rows: List<Text> = [
    "Estimated deposits in mg, {as_of}",
    "",
    "vessel scale silt biofilm combined",
  ]
  var due = List<Text>(), totals = [0; 4]
  for vessel in @train {
    name = vessel_names[vessel]
    [scale, silt, biofilm] = @masses[vessel]
    masses = [scale, silt, biofilm, scale + silt + biofilm]
    for i, mass in masses { totals[i] += mass }
    rows.push("{name} {masses[0]} {masses[1]} {masses[2]} {masses[3]}")

    reached = @limits_reached(@masses[vessel], 1)
    if not reached.is_empty() { due.push("{name} {reached}") }
  }

  rows.push("whole train {totals[0]} {totals[1]} {totals[2]} {totals[3]}")
  rows.push("")
  rows.push(
    if @limits.all(limit => limit is none) {
      "The log sets no limits, so it can't say which vessels are due."
    } else if due.is_empty() {
      "No vessel is due for cleaning."
    } else {
      "Due for cleaning, with the limits reached:"
    }
  )
  rows + due
}

test "a season's report matches a plain model's after each step" (steps: List<(Step, DaysLater)>) {
  var model = Model {}
  for (step, days_later) in steps {
    model.advance(step, days_later)
    printed = report(replay(model.log))
    expect printed.lines().map(line => line.words().list().join(" ")) == model.report()
  }
}

fn Model.fed_dates(self, vessel: Vessel) -> List<Date> {
  var dates = List<Date>()
  for share in @shares {
    if share.vessel == vessel and share.liters > 0 { dates.push_unique(share.date) }
  }

  dates
}

// The number of the line's form, and its words. The days ahead are tried one at a time.
fn Model.forecast(self, vessel: Vessel, days: PlanDays, recent: RecentDates) -> (Int, Text) {
  held = @masses[vessel]
  if @due_since[vessel] is some(date) { return (1, "due since {date}: {@limits_reached(held, 1)}") }

  dates = @fed_dates(vessel).last_items(recent)
  if dates.is_empty() { return (4, "never fed, so no forecast") }

  shares = @shares.filter(share => share.vessel == vessel and dates.has(share.date))
  gains = [0, 1, 2].map(kind => shares.sum(share => share.gain[kind]))
  for day in 1..=days {
    masses = [0, 1, 2].map(kind => held[kind] * dates.size + gains[kind] * day)
    reached = @limits_reached(masses, dates.size)
    if not reached.is_empty() { return (2, "due on {@date_in(day)}: {reached}") }
  }

  (3, "not due by {@date_in(days)}")
}

// The plan, with one space between words.
fn Model.plan(self, days: PlanDays, recent: RecentDates) -> List<Text> {
  if @date is none or @limits.all(limit => limit is none) {
    return ["A plan needs a limit and an event."]
  }

  var lines = List<(Int, Text, Int, Text)>()
  for position, vessel in @train {
    (form, forecast) = @forecast(vessel, days, recent)
    var line = "{vessel_names[vessel]} {forecast}"
    if @fed_dates(vessel).last() is some(date) and date != @date { line += " (last fed {date})" }

    // Lines of one form have the same words before their first date, and dates sort as text.
    lines.push((form, forecast.cut(':').0, position, line))
  }

  var rows: List<Text> = ["Plan to {@date_in(days)}, if each vessel runs every day:"]
  for (_, _, _, line) in lines.sorted() { rows.push(line) }
  rows
}

type FewDays = Int where 1 <= it <= 60
type FewDates = Int where 1 <= it <= 4

fn expect_plans_match(steps: [(Step, DaysLater)], days: PlanDays, recent: RecentDates) {
  var model = Model {}
  for (step, days_later) in steps {
    model.advance(step, days_later)
    trends = replay_trends(model.log, recent)
    printed = plan_report(plan(trends, days))
    expect printed.lines().map(line => line.words().list().join(" ")) == model.plan(days, recent)
    expect report(trends.season) == report(replay(model.log))
  }
}

test "a season's plan matches a plain model's after each step" (
  steps: List<(Step, DaysLater)>,
  days: FewDays,
  recent: FewDates,
) {
  expect_plans_match(steps, days, recent)
}

type Digit = Int where 0 <= it <= 9

// Most generated seasons are far from their limits, and seldom feed a vessel twice on a date. In
// this one, each step comes with a day that leaves a few milligrams, on the same date or the next.
test "a busy season's plan matches the model's too" (
  rounds: List<([Digit; 4], Bool, Step?)>,
  recent: FewDates,
) {
  var steps: List<(Step, DaysLater)> = [(:limits([:set(30), :set(20), :unnamed, :set(55)]), 0)]
  for (liters, is_next_date, other) in rounds {
    flows: List<(Vessel, Liters)> = [(0, liters[0]), (1, liters[1]), (2, liters[2]), (3, liters[3])]
    steps.push((:day([1_000_000, 650_000, 200_000], flows), if is_next_date { 1 } else { 0 }))
    if other is some(step) { steps.push((step, 0)) }
  }

  expect_plans_match(steps, 10, recent)
}

// The date since which or on which each vessel is due, for those that have one.
fn due_dates(log: Str, recent: RecentDates) -> Map<Text, Date> {
  var dates = Map<Text, Date>()
  planned = plan(replay_trends(log, recent), 3650) else return dates
  for vessel in planned.vessels {
    if vessel.forecast is :due_since(date, _) | :due_on(date, _) { dates[vessel.name] = date }
  }

  dates
}

test "logging a cleaning or a swap never brings a due date forward" (
  steps: List<(Step, DaysLater)>,
  recent: FewDates,
) {
  var model = Model {}
  for (step, days_later) in steps {
    before = due_dates(model.log, recent)
    model.advance(step, days_later)
    if step is not :clean(_, _, _, _) | :swap(_) { continue }

    for name, date in due_dates(model.log, recent) {
      expect before.get(name) is some(was) and was <= date
    }
  }
}

// Why the step can't be the log's next line, if it can't.
fn Model.mistake(self, step: Step, date: Date) -> Text? {
  if step.is_event() and @date is some(previous) and date < previous {
    return "{date} is earlier than the event before it, on {previous}"
  }

  if @doubtful_reading(step) is some(word) {
    advice = "a true reading can be written another way, such as 600.0 for 600"
    return "\"{word}\" names a vessel, so the reading may be missing; {advice}"
  }

  if step is :add(_) {
    vessel = try step.named().first_where(each => @train.has(each))
    return "there's already a vessel called \"{vessel_names[vessel]}\""
  }

  vessel = try step.named().first_where(each => not @train.has(each))
  "there's no vessel called \"{vessel_names[vessel]}\""
}

test "a season stops at its first mistake" (steps: List<(Step, DaysLater)>) {
  var model = Model {}
  for (step, days_later) in steps {
    for date in [model.date_in(days_later), model.date_in(-1 - days_later)] {
      if not step.can_be_written() { continue }
      mistake = model.mistake(step, date) else continue
      expect message_of(model.log + step.line(date) + "a later mistake\n")
        == "line {model.log.count("\n") + 1}: {mistake}"
    }

    model.advance(step, days_later)
  }
}

// Each character that Unicode counts as white space, from its own tables and not the log reader's.
const white_space: List<Char> = List
  .filled_by(0x10000, code => u32(code))
  .filter_map(code => Char.of(code))
  .filter(c => c.is_space())

// Whether this white space leaves a gap in a line. The rest of it starts a new line.
fn is_gap(c: Char) -> Bool { c == '\t' or unicode.category(c) == :space_separator }

fn log_of(steps: [(Step, DaysLater)]) -> Text {
  var model = Model {}
  for (step, days_later) in steps { model.advance(step, days_later) }
  model.log
}

test "a line break that isn't a line feed is refused, and never hides what follows it" (
  above: List<(Step, DaysLater)>,
  hidden: Step,
) {
  if not hidden.can_be_written() { return }

  log = log_of(above)
  line_number = log.count("\n") + 1
  next_line = hidden.line(Model {}.date_in(0))
  for line_break in white_space.filter(c => c != '\n' and not is_gap(c)) {
    for line in ["#", "# note", "vessels C", "limits silt=1 # note "] {
      expect error_of("{log}{line}{line_break}{next_line}").line_number == line_number
    }
  }
}

test "a day or a limit that's joined onto any other line is refused, and never lost" (
  above: List<(Step, DaysLater)>,
  joined: Step,
) {
  if not joined.can_be_written() or joined is :clean(_, _, _, _) | :swap(_) | :add(_) { return }

  // A comment would take the rest of its line.
  log = "vessels C\n{log_of(above).replace("# nothing happened\n", "")}"
  next_line = joined.line(Model {}.date_in(0))
  var upper = ""
  for index, line in log.lines() {
    for gap in ["", " "] {
      expect error_of("{upper}{line}{gap}{next_line}").line_number == index + 1
    }

    upper += "{line}\n"
  }
}

test "a season reads the same with any kind of space" (steps: List<(Step, DaysLater)>) {
  log = log_of(steps).replace("\n", " # a note\n")
  expected = replay(log)
  for gap in white_space.filter(is_gap) { expect replay(log.replace(" ", "{gap}")) == expected }
}

test "a comment changes nothing, unless it could be a name and is refused" (
  above: List<(Step, DaysLater)>,
  text: Text,
) {
  log = log_of(above).trim_suffix("\n")
  expected = replay(log)
  note = unicode.words(text.replace("\u{0}", " ")).join(" ")  // No line break or zero byte.
  for start in [" ", "#", "w", "/", ":", "\u{662}", "\u{ff12}"] {
    expect replay("{log} #{start}{note} #2") == expected
  }

  for digit in 0..=9 {
    expect replay("{log}\n #{digit}{note}") == expected
    if log.is_empty() or log.ends_with("# nothing happened") { continue }
    expect error_of("{log} #{digit}{note}").line_number == log.count("\n") + 1
  }
}

test "a stretch of zero bytes is refused at the line where it starts" (
  steps: List<(Step, DaysLater)>,
  position: u16,
  length: u8,
) {
  // A stretch may also start in the middle of a character, or run to the log's end.
  var log = copy "\u{feff}{log_of(steps).replace("\n", " # 25 °C\r\n")}".bytes
  start = Int(position) % log.size
  for at in start..min(start + 1 + length, log.size) { log[at] = 0 }

  line_number = log[..start].count(byte => byte == '\n') + 1
  expect message_of(log)
    == "line {line_number}: the line has a zero byte in it, so the log may be damaged"
}

test "a plan accepts and refuses the same damaged logs as a replay" (
  steps: List<(Step, DaysLater)>,
  position: u16,
  byte: u8,
) {
  var log = copy "{log_of(steps)}\n".bytes
  log[Int(position) % log.size] = byte
  plain = report(replay(log)) catch e { "{e}" }
  planned = report(replay_trends(log, 14).season) catch e { "{e}" }
  expect planned == plain
}
