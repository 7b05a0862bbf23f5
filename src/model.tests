// A plain model of a season, for generated tests. It writes each step as a line of a log, and works
// out the report, the plan or the mistake that the log should give.
//
// It follows README.md and NOTES.md, and calls nothing of the library's, even where the two look
// alike. Otherwise one slip would change both.
import time { Date }

pub type Index = Int where 0 <= it <= 2  // Of a kind or a chemistry.
pub type Vessel = Int where 0 <= it <= 4
pub type Liters = Int where 0 <= it <= 500_000
pub type NanogramsPerLiter = Int where 0 <= it <= 2_000_000
pub type Hundredths = Int where 0 <= it <= 10_000  // Of a percent.
pub type SmallLimit = Int where 1 <= it <= 1_000_000
pub type DaysLater = Int where 0 <= it <= 400

pub type Setting = unnamed | set(SmallLimit) | removed  // What a line says of one limit.

// A list of vessels is in any order, and its repeats are dropped.
pub type Step =
  | day(feed: [NanogramsPerLiter; 3], flows: List<(Vessel, Liters)>)
  | shared_day(feed: [NanogramsPerLiter; 3], reading: Liters, vessels: List<Vessel>)
  | clean(chemistry: Index, percent: Hundredths, kinds: [Bool; 3], vessels: List<Vessel>)
  | swap(vessel: Vessel)
  | add(vessels: List<Vessel>)
  | limits([Setting; 4])

// The last name is also how a reading of 0 is written.
const vessel_names: List<Text> = ["B", "A10", "b", "A2", "0e-3"]
const kind_names: List<Text> = ["scale", "silt", "biofilm"]
const measure_names: List<Text> = ["scale", "silt", "biofilm", "combined"]
const chemistry_names: List<Text> = ["acid", "alkaline", "biocide"]  // In their targets' order.

fn Step.is_event(self) -> Bool {
  self is :day(_, _) | :shared_day(_, _, _) | :clean(_, _, _, _) | :swap(_)
}

// The vessels that the step names, once each and in its order.
fn Step.named(self) -> List<Vessel> {
  match self {
    :day(_, flows) => Map.of_pairs(flows).keys()
    :shared_day(_, _, vessels) | :clean(_, _, _, vessels) | :add(vessels) => Set.of(vessels).keys()
    :swap(vessel) => [vessel]
    :limits(_) => []
  }
}

// The liters that the step feeds to each vessel, in its order. Of a shared reading, each vessel in
// turn takes an equal part of what's left, rounded up.
fn Step.liters(self) -> Map<Vessel, Liters> {
  if self is :day(_, flows) { return Map.of_pairs(flows) }

  var parts = Map<Vessel, Liters>()
  if self is :shared_day(_, reading, _) {
    for at, vessel in @named() {
      parts[vessel] = (reading - parts.values().sum()).ceil_div(@named().size - at)
    }
  }

  parts
}

// Whether a line can say this step, since none of a line's lists may be empty.
pub fn Step.can_be_written(self) -> Bool {
  match self {
    :limits(settings) => settings.any(setting => setting != :unnamed)
    :clean(_, _, kinds, vessels) => kinds.has(true) and not vessels.is_empty()
    :day(_, _) | :shared_day(_, _, _) | :swap(_) | :add(_) => not @named().is_empty()
  }
}

// Writes an odd number with a point, and an even one with an exponent.
fn decimal(units: Int, places: Int) -> Text {
  one = Int(10).pow(places)
  if units % 2 == 0 {
    "{units}e-{places}"
  } else {
    "{units / one}.{(units % one).zero_pad(places)}"
  }
}

fn Setting.word(self, name: Str) -> Text? {
  match self {
    :unnamed => none
    :set(limit) => "{name}={limit}"
    :removed => "{name}=none"
  }
}

fn analysis(feed: [NanogramsPerLiter; 3]) -> Text {
  [0, 1, 2].map(i => "{kind_names[i]}={decimal(feed[i], 6)}").join(" ")
}

pub fn Step.line(self, date: Date) -> Text {
  names = @named().map(vessel => vessel_names[vessel]).join(" ")
  match self {
    :day(feed, flows) => {
      volumes = Map.of_pairs(flows).map((v, liters) => "{vessel_names[v]}={decimal(liters, 3)}")
      "{date} day {analysis(feed)} flows {volumes.join(" ")}\n"
    }
    :shared_day(feed, reading, _) => {
      "{date} day {analysis(feed)} shared {decimal(reading, 3)} {names}\n"
    }
    :clean(chemistry, percent, kinds, _) => {
      what = [0, 1, 2].filter(i => kinds[i]).map(i => kind_names[i]).join(",")
      "{date} clean {chemistry_names[chemistry]} {decimal(percent, 2)}% {what} {names}\n"
    }
    :swap(_) => "{date} swap {names}\n"
    :add(_) => "vessels {names}\n"
    :limits(settings) => {
      pairs = [0, 1, 2, 3].filter_map(i => settings[i].word(measure_names[i]))
      "limits {pairs.join(" ")}\n"
    }
  }
}

fn rounded(nanograms: Int) -> Int { (nanograms + 500_000) / 1_000_000 }

// What a vessel holds of a kind after a step.
fn mass_after(step: Step, vessel: Vessel, kind: Int, mass: Int) -> Int {
  at = step.named().find(vessel) else return mass
  match step {
    :day(feed, _) | :shared_day(feed, _, _) => {
      liters = step.liters().values()
      mass + rounded(feed[kind] * liters[..at + 1].sum()) - rounded(feed[kind] * liters[..at].sum())
    }
    :clean(chemistry, percent, kinds, _) => {
      if not kinds[kind] { return mass }
      left = mass - mass * percent / 10_000
      if kind == chemistry { left - left * percent / 10_000 } else { left }
    }
    :swap(_) | :add(_) | :limits(_) => 0
  }
}

// What one day line gave a vessel.
pub data Share { vessel: Vessel, date: Date, liters: Liters, gain: List<Int> }

// A log that has no mistakes, and what it should come to.
pub data Model {
  log: Text = "",
  train: List<Vessel> = [],
  masses: [[Int; 3]; 5] = [[0; 3]; 5],
  limits: [SmallLimit?; 4] = [none; 4],
  date: Date? = none,
  shares: List<Share> = [],
  due_since: [Date?; 5] = [none; 5],
}

// The step's reading, if it's written like a vessel of the train that the step doesn't name.
fn Model.doubtful_reading(self, step: Step) -> Text? {
  :shared_day(_, reading, named) = step else return none
  vessel = try @train.first_where(each => vessel_names[each] == decimal(reading, 3))
  if named.has(vessel) { none } else { vessel_names[vessel] }
}

fn Model.write(edit self, step: Step, date: Date) {
  if not step.can_be_written() {
    @log += "# nothing happened\n"
    return
  }

  @log += if @doubtful_reading(step) is some(word) {
    step.line(date).replace("shared {word}", "shared 0{word}")
  } else {
    step.line(date)
  }

  if step is :add(_) { @train += step.named() }
  if step is :limits(settings) {
    for i, setting in settings {
      if setting is :set(limit) { @limits[i] = limit }
      if setting is :removed { @limits[i] = none }
    }
  }

  if step.is_event() { @date = date }
  for vessel in step.named() {
    for kind in 0..3 {
      @masses[vessel][kind] = mass_after(step, vessel, kind, @masses[vessel][kind])
    }
  }

  for vessel, liters in step.liters() {
    gain = [0, 1, 2].map(kind => mass_after(step, vessel, kind, 0))
    @shares.push(Share { vessel, date, liters, gain })
  }

  for vessel in @train {
    is_due = not @limits_reached(@masses[vessel], 1).is_empty()
    @due_since[vessel] = if is_due { @due_since[vessel] else @date } else { none }
  }
}

// The names of the limits that these masses have reached, once they're divided by `divisor`.
fn Model.limits_reached(self, kinds: [Int], divisor: Int) -> Text {
  masses = [kinds[0], kinds[1], kinds[2], kinds.sum()]
  reached = [0, 1, 2, 3].filter(i => @limits[i] is some(limit) and masses[i] >= limit * divisor)
  reached.map(i => measure_names[i]).join(", ")
}

// Writes a step after adding the vessels that it needs, so that no generated step is wasted.
pub fn Model.advance(edit self, step: Step, days_later: DaysLater) {
  date = @date_in(days_later)
  @write(:add(step.named().filter(vessel => not @train.has(vessel))), date)
  if step is not :add(_) { @write(step, date) }
}

pub fn Model.date_in(self, days: Int) -> Date {
  (@date else Date.of(2026, 12, 30))?.plus_days(days) else panic("a season is short")
}

// The report, with one space between words.
pub fn Model.report(self) -> List<Text> {
  as_of = if @date is some(date) { "as of {date}" } else { "before any event" }
  var rows: List<Text> = [
    "Estimated deposits in mg, {as_of}",
    "",
    "vessel scale silt biofilm combined",
  ]
  var due = List<Text>(), totals = [0; 4]
  for vessel in @train {
    name = vessel_names[vessel]
    [scale, silt, biofilm] = @masses[vessel]
    masses = [scale, silt, biofilm, scale + silt + biofilm]
    for i, mass in masses { totals[i] += mass }
    rows.push("{name} {masses[0]} {masses[1]} {masses[2]} {masses[3]}")

    reached = @limits_reached(@masses[vessel], 1)
    if not reached.is_empty() { due.push("{name} {reached}") }
  }

  rows.push("whole train {totals[0]} {totals[1]} {totals[2]} {totals[3]}")
  rows.push("")
  rows.push(
    if @limits.all(limit => limit is none) {
      "The log sets no limits, so it can't say which vessels are due."
    } else if due.is_empty() {
      "No vessel is due for cleaning."
    } else {
      "Due for cleaning, with the limits reached:"
    }
  )
  rows + due
}

fn Model.fed_dates(self, vessel: Vessel) -> List<Date> {
  var dates = List<Date>()
  for share in @shares {
    if share.vessel == vessel and share.liters > 0 { dates.push_unique(share.date) }
  }

  dates
}

// The number of the line's form, and its words. The days ahead are tried one at a time.
fn Model.forecast(self, vessel: Vessel, days: Int, recent: Size) -> (Int, Text) {
  held = @masses[vessel]
  if @due_since[vessel] is some(date) { return (1, "due since {date}: {@limits_reached(held, 1)}") }

  dates = @fed_dates(vessel).last_items(recent)
  if dates.is_empty() { return (4, "never fed, so no forecast") }

  shares = @shares.filter(share => share.vessel == vessel and dates.has(share.date))
  gains = [0, 1, 2].map(kind => shares.sum(share => share.gain[kind]))
  for day in 1..=days {
    masses = [0, 1, 2].map(kind => held[kind] * dates.size + gains[kind] * day)
    reached = @limits_reached(masses, dates.size)
    if not reached.is_empty() { return (2, "due on {@date_in(day)}: {reached}") }
  }

  (3, "not due by {@date_in(days)}")
}

// The plan, with one space between words.
pub fn Model.plan(self, days: Int, recent: Size) -> List<Text> {
  if @date is none or @limits.all(limit => limit is none) {
    return ["A plan needs a limit and an event."]
  }

  var lines = List<(Int, Text, Int, Text)>()
  for position, vessel in @train {
    (form, forecast) = @forecast(vessel, days, recent)
    var line = "{vessel_names[vessel]} {forecast}"
    if @fed_dates(vessel).last() is some(date) and date != @date { line += " (last fed {date})" }

    // Lines of one form have the same words before their first date, and dates sort as text.
    lines.push((form, forecast.cut(':').0, position, line))
  }

  var rows: List<Text> = ["Plan to {@date_in(days)}, if each vessel runs every day:"]
  for (_, _, _, line) in lines.sorted() { rows.push(line) }
  rows
}

// Why the step can't be the log's next line, if it can't.
pub fn Model.mistake(self, step: Step, date: Date) -> Text? {
  if step.is_event() and @date is some(previous) and date < previous {
    return "{date} is earlier than the event before it, on {previous}"
  }

  if @doubtful_reading(step) is some(word) {
    advice = "a true reading can be written another way, such as 600.0 for 600"
    return "\"{word}\" names a vessel, so the reading may be missing; {advice}"
  }

  if step is :add(_) {
    vessel = try step.named().first_where(each => @train.has(each))
    return "there's already a vessel called \"{vessel_names[vessel]}\""
  }

  vessel = try step.named().first_where(each => not @train.has(each))
  "there's no vessel called \"{vessel_names[vessel]}\""
}

pub fn log_of(steps: [(Step, DaysLater)]) -> Text {
  var model = Model {}
  for (step, days_later) in steps { model.advance(step, days_later) }
  model.log
}

// Text as the model gives it, with one space between words.
pub fn plain_lines(printed: Str) -> List<Text> {
  printed.lines().map(line => line.words().list().join(" "))
}
