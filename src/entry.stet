// Reads one line of a season's log. README.md describes the format.

part proofs/entry

must not panic

import time { Date }
import unicode
import ./cleaning { Chemistry, Cleaning, Fraction, Ratio }
import ./deposit { Kind }
import ./due { Limit, LimitChanges, Measure }
import ./filtration { Concentration, CubicMeters, Day, Feed, Flow, MilligramsPerLiter, equal_parts }
import ./wording {
  after_shared, name_in, says_cleaning, says_day, says_event, says_feed, says_flows, says_limits,
  says_line, says_names, says_shared, value_in, words_of,
}

pub type Event = day(Day) | clean(Cleaning) | swap(Text)
pub type Entry = vessels(List<Text>) | limits(LimitChanges) | event(Date, Event)

// What a line says. A blank line or a comment has neither part. `reading` is the word after
// `shared`, for reading.stet to check against the train, and a line that ends there has no entry.
pub data Line { entry: Entry? = none, reading: Str? = none }

pub type SyntaxError =
  | expected(what: Text, found: Text?)  // `found` is none if the line left it out.
  | repeated(Text)
  | only_reading(Text)     // A `shared` line that ends at this word, where a vessel should follow.
  | name_or_comment(Text)  // A word such as #2, which could be meant as either.
  | equals_in_name(Text)   // A word such as scale=0.04 on a `vessels` line.

SyntaxError is Shown {
  fn text(self) -> Text {
    match self {
      :expected(what, some(found)) => "expected {what}, but found \"{found}\""
      :expected(what, none) => "expected {what}"
      :repeated(word) => "\"{word}\" is given twice"
      :only_reading(_) => "expected at least one vessel"
      :name_or_comment(word) => {
        advice = "a name can't start with #, and a comment here needs a space after the #"
        "found \"{word}\", but {advice}"
      }
      :equals_in_name(word) => {
        "found \"{word}\", but a name can't hold =, so two lines may have been joined"
      }
    }
  }
}

pub type Percent = Decimal(2)  // Its units are the same as a Ratio's.

claim Percent.units(10_000) == 100

pub inline fn parse_line(line: Str) -> Line {
  // No line is skipped unless it's empty, and no line is read as something that it doesn't say.
  claim if succeeds { says_line(words_of(line), result) }

  // A word that could start a comment is never read as a name.
  claim if succeeds {
    every word in words_of(line) { not word.starts_with("#") }
  }

  words = unicode.words(line)
  comment_at = words.find_where(word => word.starts_with("#")) else words.size
  if comment_at == 0 { return Line {} }

  // If this was meant as a vessel, it would be lost with the rest of the line.
  if words.get(comment_at) is some(word) and word.get(1) is some('0'..='9') {
    fail SyntaxError.name_or_comment(word)
  }

  (first, rest) = (words[0], words[1..comment_at])
  match first {
    "vessels" => Line { entry: :vessels(parse_vessels(rest)) }
    "limits" => Line { entry: :limits(parse_limits(rest)) }
    else => {
      date = Date.parse(first)
        else fail SyntaxError.expected("vessels, limits or a date such as 2027-01-31", first)
      parse_event(date, rest)
    }
  }
}

// Every day and limit holds an =, so one whose line was joined onto this one can't pass for names.
fn parse_vessels(words: [Str]) -> List<Text> {
  if words.first_where(word => word.has('=')) is some(word) {
    fail SyntaxError.equals_in_name(word)
  }

  parse_names(words).keys()
}

fn parse_event(date: Date, words: [Str]) -> Line {
  claim if succeeds { result.reading == after_shared(words).first() }
  claim if succeeds {
    if result.entry is some(entry) {
      entry is :event(on, event) and on == date and says_event(words, event)
    } else {
      after_shared(words).size == 1
    }
  }

  match words {
    ["day", ..] => parse_day(date, words[1..])
    ["clean", ..] => Line { entry: :event(date, :clean(parse_cleaning(words[1..]))) }
    ["swap", name] => Line { entry: :event(date, :swap(name)) }
    ["swap", ..] => fail SyntaxError.expected("one vessel to swap", none)
    [other, ..] => fail SyntaxError.expected("day, clean or swap", other)
    [] => fail SyntaxError.expected("day, clean or swap", none)
  }
}

// A name that's given twice is refused, since it's probably a slip for another vessel's.
fn parse_names(words: [Str]) -> Set<Text> {
  claim if succeeds { not words.is_empty() and says_names(words, result.keys()) }

  if words.is_empty() { fail SyntaxError.expected("at least one vessel", none) }

  var names = Set<Text>()
  for word in words {
    if names.has(word) { fail SyntaxError.repeated(word) }
    names.add(word)
  }

  names
}

// Reads one or more words such as A1=210.
fn parse_pairs(words: [Str], form: Str) -> Map<Text, Text> {
  claim if succeeds {
    result.size == words.size and every at, pair in result.entry_list() {
      pair.key.bytes == name_in(words[at]) and pair.value.bytes == value_in(words[at])
    }
  }

  claim if succeeds {
    every word in words { word.has('=') }
  }

  if words.is_empty() { fail SyntaxError.expected(form, none) }

  var pairs = Map<Text, Text>()
  for word in words {
    (name, some(value)) = word.cut_last('=') else fail SyntaxError.expected(form, word)
    if pairs.has(name) { fail SyntaxError.repeated(name) }
    pairs[name] = value
  }

  pairs
}

fn parse_kind(word: Str) -> Kind {
  Kind.from_name(word) else fail SyntaxError.expected("scale, silt or biofilm", word)
}

// scale=60000 combined=100000 silt=none
fn parse_limits(words: [Str]) -> LimitChanges {
  claim if succeeds { says_limits(words, result) }

  var changes = LimitChanges()
  for name, value in parse_pairs(words, "a limit such as scale=60000") {
    measure = Measure.from_name(name)
      else fail SyntaxError.expected("scale, silt, biofilm or combined", name)
    changes[measure] = parse_limit(value)
  }

  changes
}

fn parse_limit(text: Str) -> Limit? {
  if text == "none" { return none }
  some(
    read_limit(text) else fail SyntaxError.expected("whole milligrams, 1 or more, or none", text)
  )
}

// scale=0.04 silt=0.02 biofilm=0.01 flows A1=210 A2=198.5
// scale=0.04 silt=0.02 biofilm=0.01 shared 408.5 A1 A2
fn parse_day(date: Date, words: [Str]) -> Line {
  claim if succeeds and result.entry is some(entry) {
    entry is :event(_, :day(day)) and says_day(words, day)
  }

  // Only the first of these words chooses the form, since a later one is a vessel's name.
  form_at = words.find_where(word => word == "flows" or word == "shared")
    else fail SyntaxError.expected("the word flows or shared after the feed analysis", none)
  feed = parse_feed(words[..form_at])
  rest = words[form_at + 1..]
  if words[form_at] == "flows" {
    return Line { entry: :event(date, :day(Day { feed, flows: parse_flows(rest) })) }
  }

  flows = parse_shared(rest) else return Line { reading: rest[0] }
  Line { entry: :event(date, :day(Day { feed, flows })), reading: rest[0] }
}

fn parse_flows(words: [Str]) -> Map<Text, Flow> {
  claim if succeeds { says_flows(words, result) }

  pairs = parse_pairs(words, "a flow such as A1=210")
  var flows = Map<Text, Flow>()
  for name, value in pairs {
    invariant flows.size + _rest.size() == pairs.size
    invariant every at, entry in flows.entry_list() {
      entry.key == pairs.entry_list()[at].key
        and CubicMeters.read(pairs.entry_list()[at].value) == entry.value
    }

    flows[name] = parse_flow(value)
  }

  flows
}

// 600 A1 A2 A3
//
// Returns none if no vessel follows the reading.
fn parse_shared(words: [Str]) -> Map<Text, Flow>? {
  claim if succeeds {
    if result is some(flows) { says_shared(words, flows) } else { words.size == 1 }
  }

  [reading, ..] = words else fail SyntaxError.expected("a shared flow such as 600 A1 A2", none)
  whole = parse_flow(reading)
  if words.size == 1 { return none }
  equal_parts(whole, parse_names(words[1..]))
}

fn parse_flow(text: Str) -> Flow {
  read_flow(text)
    else fail SyntaxError.expected("cubic meters, 0 or more, with up to 3 decimals", text)
}

// Every kind is required, so that one that was forgotten isn't counted as 0.
fn parse_feed(words: [Str]) -> Feed {
  claim if succeeds { says_feed(words, result) }
  claim if succeeds {
    every word in words { word.has('=') }
  }

  pairs = parse_pairs(words, "a feed analysis such as scale=0.04")
  for name, _ in pairs { _ = parse_kind(name) }

  Feed {
    scale: parse_concentration(pairs, :scale),
    silt: parse_concentration(pairs, :silt),
    biofilm: parse_concentration(pairs, :biofilm),
  }
}

fn parse_concentration(pairs: Map<Text, Text>, kind: Kind) -> Concentration {
  value =
    pairs.get(kind.name) else fail SyntaxError.expected("{kind.name} in the feed analysis", none)
  read_concentration(value)
    else fail SyntaxError.expected("mg per liter, 0 or more, with up to 6 decimals", value)
}

// acid 60% scale,silt A1 A2
fn parse_cleaning(words: [Str]) -> Cleaning {
  claim if succeeds { says_cleaning(words, result) }

  [chemistry_name, percent, kind_names, ..] =
    words else fail SyntaxError.expected("a cleaning such as acid 60% scale,silt A1 A2", none)
  chemistry = Chemistry.from_name(chemistry_name)
    else fail SyntaxError.expected("acid, alkaline or biocide", chemistry_name)
  fraction = read_percent(percent)
    else fail SyntaxError.expected("0% to 100%, with up to 2 decimals", percent)

  var kinds = Set<Kind>()
  for name in kind_names.split(',') {
    kind = parse_kind(name)
    if kinds.has(kind) { fail SyntaxError.repeated(name) }
    kinds.add(kind)
  }

  Cleaning { chemistry, fraction, kinds, vessels: parse_names(words[3..]) }
}

fn read_limit(text: Str) -> Limit? { Limit.of(try text.to_int()) }
fn read_flow(text: Str) -> Flow? { Flow.of(try CubicMeters.read(text)) }

fn read_concentration(text: Str) -> Concentration? {
  Concentration.of(try MilligramsPerLiter.read(text))
}

fn read_percent(text: Str) -> Fraction? {
  percent = try Percent.read(try text.strip_suffix("%"))
  Fraction.of(Ratio.units(percent.units))
}
