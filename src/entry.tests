import ./helpers { error_of, is_gap, white_space }
import ./model { DaysLater, Model, Step, log_of }
import ./replay { replay }

fn entry_of(line: Str) -> Entry? { parse_line(line).entry }

fn event_of(words: Str) -> Event {
  some(:event(_, event)) = entry_of("2027-01-31 {words}") else panic("that's an event")
  event
}

fn reading_of(words: Str) -> Text? {
  line = "2027-01-31 {words}"
  reading = try parse_line(line).reading
  reading
}

fn changes_of(words: Str) -> List<(Measure, Limit?)> {
  some(:limits(changes)) = entry_of("limits {words}") else panic("that's a limits line")
  changes.map((measure, limit) => (measure, limit))
}

fn mistake_in(line: Str) -> Text {
  _ = parse_line(line) catch e { return "{e}" }
  "no error"
}

test "blank lines and comments hold no entry" {
  expect parse_line(each("", " \t\r", "# a note", "  #note")) == Line {}
}

test "a comment starts at a word, so a name may have a # inside it" {
  expect entry_of("vessels PV#1\tPV#2 # the first stage\r") == :vessels(["PV#1", "PV#2"])
}

test "a name can't hold =, though a comment may" {
  name = each("=", "=A", "A=", "A=1=2")
  expect mistake_in("vessels A {name} B=1")
    == "found \"{name}\", but a name can't hold =, so two lines may have been joined"
  expect entry_of("vessels A # {name}") == :vessels(["A"])
}

test "a no-break space separates words, and is never part of a name" {
  expect entry_of("vessels A1 A2\u{a0}# first stage") == :vessels(["A1", "A2"])
  expect entry_of("vessels A1\u{a0}A2") == :vessels(["A1", "A2"])
  expect mistake_in("vessels A1 A1\u{a0}") == `"A1" is given twice`
}

test "limits" {
  expect changes_of("silt=2") == [(:silt, 2)]
  expect changes_of("combined=4 biofilm=3 scale=1") == [(:combined, 4), (:biofilm, 3), (:scale, 1)]
  expect changes_of("scale=none silt=4000") == [(:scale, none), (:silt, 4000)]
}

test "a day" {
  flows: List<(Text, Flow)> = [("A", 210), ("B", 0.125)]
  expect event_of("day silt=0.000002 scale=1.5 biofilm=0 flows A=210 B=0.125")
    == :day(Day { feed: Feed { scale: 1.5, silt: 0.000002 }, flows: Map.of_pairs(flows) })
}

const analysis = "scale=0.04 silt=0.02 biofilm=0.01"

test "a shared day is read as the flows line that lists its parts, in the same order" {
  (metered, listed) = each(
    ("600 A1 A2 A3", "A1=200 A2=200 A3=200"),
    ("180.5000 B # second stage", "B=180.5"),
    ("100 C A B", "C=33.334 A=33.333 B=33.333"),
    ("0 A B", "A=0 B=0"),
    ("20 flows shared", "flows=10 shared=10"),
    // Only a `vessels` line refuses = in a name. Here A=1 is read as a name and not as a flow, so
    // that a replay will refuse the line, since no log can have added that vessel.
    ("2 2 A=1", "2=1 A=1=1"),
  )
  :day(day) = event_of("day {analysis} shared {metered}") else panic("it's a day")
  :day(expected) = event_of("day {analysis} flows {listed}") else panic("it's a day")
  expect day == expected and day.flows.keys() == expected.flows.keys()
  expect reading_of("day {analysis} shared {metered}") == metered.cut(' ').0
  expect reading_of("day {analysis} flows {listed}") is none
}

test "a shared line that ends at its reading has no entry" {
  expect parse_line("2027-01-31 day {analysis} shared 600") == Line { reading: "600" }
}

test "a cleaning" {
  :clean(cleaning) = event_of("clean biocide 62.25% silt,biofilm B A") else panic("it's a cleaning")
  expect cleaning.chemistry == :biocide and cleaning.fraction == 0.6225
  expect cleaning.kinds.keys() == [:silt, :biofilm]
  expect cleaning.vessels.keys() == ["B", "A"]
}

test "zeros past a number's last decimal place are allowed" {
  expect event_of("day scale=1.0000000 silt=0 biofilm=0 flows A=2.5000")
    == event_of("day scale=1 silt=0 biofilm=0 flows A=2.5")
}

test "a swap" { expect event_of("swap A") == :swap("A") }

test "mistakes in the train's setup" {
  expect mistake_in("vessels") == "expected at least one vessel"
  expect mistake_in("vessels A B A") == `"A" is given twice`
  expect mistake_in("limits") == "expected a limit such as scale=60000"
  expect mistake_in("limits rust=1")
    == `expected scale, silt, biofilm or combined, but found "rust"`
  expect mistake_in("limits silt={each("1", "none")} silt={each("2", "none")}")
    == `"silt" is given twice`

  bad = each("0", "-1", "None", "NONE", "")
  expect mistake_in("limits silt={bad}")
    == "expected whole milligrams, 1 or more, or none, but found \"{bad}\""
}

test "mistakes in an event's start" {
  expect mistake_in("2027-02-30 swap A")
    == `expected vessels, limits or a date such as 2027-01-31, but found "2027-02-30"`
  expect mistake_in("2027-01-31") == "expected day, clean or swap"
  expect mistake_in("2027-01-31 wash") == `expected day, clean or swap, but found "wash"`
  expect mistake_in("2027-01-31 swap A B") == "expected one vessel to swap"
}

test "mistakes in a day" {
  day = "2027-01-31 day scale=1 silt=1"
  expect mistake_in("{day} biofilm=1 {each("A=1", "600 A", "Shared 600 A", "# shared 600 A")}")
    == "expected the word flows or shared after the feed analysis"
  expect mistake_in("{day} flows A=1") == "expected biofilm in the feed analysis"
  expect mistake_in("{day} biofilm=1 rust=1 flows A=1")
    == `expected scale, silt or biofilm, but found "rust"`
  expect mistake_in("{day} biofilm=1 flows A") == `expected a flow such as A1=210, but found "A"`
  expect mistake_in("{day} biofilm=1 flows A=1 A=2") == `"A" is given twice`

  bad = each("-1", "0.0000001", "1e30", "1,5", "nan", "")
  expect mistake_in("{day} biofilm={bad} flows A=1")
    == "expected mg per liter, 0 or more, with up to 6 decimals, but found \"{bad}\""
  expect mistake_in("{day} biofilm=1 flows A={bad}")
    == "expected cubic meters, 0 or more, with up to 3 decimals, but found \"{bad}\""
}

test "mistakes in a shared day" {
  day = "2027-01-31 day {analysis}"
  expect mistake_in("{day} shared") == "expected a shared flow such as 600 A1 A2"
  expect mistake_in("{day} shared {each("600", "0")} A B A") == `"A" is given twice`
  expect mistake_in("2027-01-31 day scale=1 silt=1 shared 600 A")
    == "expected biofilm in the feed analysis"

  bad = each("-1", "0.0001", "1e30", "1,5", "nan", "A1", "A1=200", "flows")
  expect mistake_in("{day} shared {bad}{each("", " A2")}")
    == "expected cubic meters, 0 or more, with up to 3 decimals, but found \"{bad}\""
}

test "a day can't change its form partway" {
  day = "2027-01-31 day {analysis}"
  expect mistake_in("{day} flows A=1 shared 600 B")
    == `expected a flow such as A1=210, but found "shared"`
  expect mistake_in("{day} A=1 shared 600 B") == `expected scale, silt or biofilm, but found "A"`
}

test "mistakes in a cleaning" {
  clean = "2027-01-31 clean"
  expect mistake_in("{clean} acid 5%") == "expected a cleaning such as acid 60% scale,silt A1 A2"
  expect mistake_in("{clean} soap 5% silt A")
    == `expected acid, alkaline or biocide, but found "soap"`
  expect mistake_in("{clean} acid 5% silt, A") == `expected scale, silt or biofilm, but found ""`
  expect mistake_in("{clean} acid 5% silt,silt A") == `"silt" is given twice`
  expect mistake_in("{clean} acid 5% silt A B A") == `"A" is given twice`
  expect mistake_in("{clean} acid 5% silt") == "expected at least one vessel"

  bad = each("100.01%", "-1%", "0.5", "0.001%", "%")
  expect mistake_in("{clean} acid {bad} silt A")
    == "expected 0% to 100%, with up to 2 decimals, but found \"{bad}\""
}

test "a day or a limit that's joined onto any other line is refused, and never lost" (
  above: List<(Step, DaysLater)>,
  joined: Step,
) {
  if not joined.can_be_written() or joined is :clean(_, _, _, _) | :swap(_) | :add(_) { return }

  // A comment would take the rest of its line.
  log = "vessels C\n{log_of(above).replace("# nothing happened\n", "")}"
  next_line = joined.line(Model {}.date_in(0))
  var upper = ""
  for index, line in log.lines() {
    for gap in ["", " "] {
      expect error_of("{upper}{line}{gap}{next_line}").line_number == index + 1
    }

    upper += "{line}\n"
  }
}

test "a season reads the same with any kind of space" (steps: List<(Step, DaysLater)>) {
  log = log_of(steps).replace("\n", " # a note\n")
  expected = replay(log)
  for gap in white_space.filter(is_gap) { expect replay(log.replace(" ", "{gap}")) == expected }
}

test "a comment changes nothing, unless it could be a name and is refused" (
  above: List<(Step, DaysLater)>,
  text: Text,
) {
  log = log_of(above).trim_suffix("\n")
  expected = replay(log)
  note = unicode.words(text.replace("\u{0}", " ")).join(" ")  // No line break or zero byte.
  for start in [" ", "#", "w", "/", ":", "\u{662}", "\u{ff12}"] {
    expect replay("{log} #{start}{note} #2") == expected
  }

  for digit in 0..=9 {
    expect replay("{log}\n #{digit}{note}") == expected
    if log.is_empty() or log.ends_with("# nothing happened") { continue }
    expect error_of("{log} #{digit}{note}").line_number == log.count("\n") + 1
  }
}
