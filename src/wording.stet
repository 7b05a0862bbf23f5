// What the words of a log's line mean, as README.md describes them. Only claims use this, and it
// calls none of the parser's code.

import time { Date }
import unicode
import ./cleaning { Cleaning }
import ./deposit { Kind }
import ./due { LimitChanges, Measure }
import ./entry { Entry, Event, Percent }
import ./filtration { Concentration, CubicMeters, Day, Feed, Flow, MilligramsPerLiter }

// The two sides of a word such as A1=210.
pub spec fn name_in(word: Str) -> [u8] { word.bytes.cut_last('=').0 }
pub spec fn value_in(word: Str) -> [u8] { word.bytes.cut_last('=').1 else [] }

spec fn says_concentration(words: [Str], name: Str, concentration: Concentration) -> Bool {
  any word in words {
    name_in(word) == name.bytes
      and value_in(word).utf8() is some(value)
      and MilligramsPerLiter.read(value) == concentration
  }
}

pub spec fn says_feed(words: [Str], feed: Feed) -> Bool {
  says_concentration(words, "scale", feed.scale)
    and says_concentration(words, "silt", feed.silt)
    and says_concentration(words, "biofilm", feed.biofilm)
}

// There's one flow for each word, in the words' order, since that's the order of rounding.
pub spec fn says_flows(words: [Str], flows: Map<Text, Flow>) -> Bool {
  flows.size == words.size and every at, entry in flows.entry_list() {
    name_in(words[at]) == entry.key.bytes
      and value_in(words[at]).utf8() is some(value)
      and CubicMeters.read(value) == entry.value
  }
}

// A reading, and then the vessels in the order of their flows. Each has an equal part in whole
// liters, and the liters that are left over go to the first vessels.
pub spec fn says_shared(words: [Str], flows: Map<Text, Flow>) -> Bool {
  words.size > 1
    and CubicMeters.read(words[0]) is some(reading)
    and reading >= 0
    and says_names(words[1..], flows.keys())
    and every at, entry in flows.entry_list() {
      entry.value.units
        == reading.units / flows.size + if at < reading.units % flows.size { 1 } else { 0 }
    }
}

// What an operator counts on when a day's flows come from these words after `shared`.
pub proof fn sharing_is_fair(words: [Str], day: Day) {
  require says_shared(words, day.flows)

  // No liter is lost or made up, so the day's estimate is that of the meter's reading.
  claim CubicMeters.read(words[0]) is some(reading) and day.liters() == reading.units

  // No vessel gets over a liter more than another.
  claim every _, one in day.flows {
    every _, other in day.flows { one.units <= other.units + 1 }
  }

  // A vessel that isn't named isn't fed, and gains nothing.
  claim every name: Text {
    words[1..].has(name)
      or (not day.flows.has(name) and every kind: Kind { day.share(name, kind) == 0 })
  }

  if CubicMeters.read(words[0]) is some(reading) {
    (least, left_over) = (reading.units / day.flows.size, reading.units % day.flows.size)
    parts_add_up(day.flows, least, left_over, day.flows.size)
  }
}

// The sum of the first `count` flows, when the first `left_over` of them have one more liter.
proof fn parts_add_up(flows: Map<Text, Flow>, least: Int, left_over: Int, count: Int) {
  require 0 <= count <= flows.size, left_over >= 0
  require every at, entry in flows.entry_list() {
    entry.value.units == least + if at < left_over { 1 } else { 0 }
  }

  decreases count
  claim flows.entry_list()[..count].sum(entry => entry.value.units)
    == count * least + min(count, left_over)

  if count > 0 { parts_add_up(flows, least, left_over, count - 1) }
}

// Where a day's analysis ends, which is at the first word that isn't a pair such as scale=0.04.
spec fn analysis_end(words: [Str]) -> Int? { words.find_where(word => not word.has('=')) }

// The word that follows the analysis chooses the form.
pub spec fn says_day(words: [Str], day: Day, reading: Text?) -> Bool {
  analysis_end(words) is some(at)
    and says_feed(words[..at], day.feed)
    and if words[at] == "flows" {
      says_flows(words[at + 1..], day.flows) and reading is none
    } else {
      words[at] == "shared"
        and says_shared(words[at + 1..], day.flows)
        and reading is some(word)
        and word == words[at + 1]
    }
}

// Whether `line` is a `day` line with a shared flow, and `slip` is that line without its reading.
pub spec fn lacks_reading(slip: [Str], line: [Str]) -> Bool {
  line.size > 2
    and line[0] != "vessels"
    and line[0] != "limits"
    and line[1] == "day"
    and analysis_end(line[2..]) is some(at)
    and line[2 + at] == "shared"
    and line.size > 3 + at
    and slip == line[..3 + at] + line[4 + at..]
}

// If a line that has lost its reading can still be read, its first vessel is taken for the reading.
pub proof fn first_vessel_is_misread(line: [Str], meant: Entry, slip: [Str], misread: Entry) {
  require lacks_reading(slip, line), says_entry(line, meant), says_entry(slip, misread)

  claim meant is :event(_, :day(meant_day, _))
    and misread is :event(_, :day(day, some(reading)))
    and meant_day.flows.has(reading)
    and not day.flows.has(reading)

  if analysis_end(line[2..]) is some(at) {
    prove slip[0] == line[0] and slip[1] == "day" and slip[2 + at] == "shared"
    prove every i in 0..=at { slip[2..][i] == line[2..][i] }
    prove analysis_end(slip[2..]) == at
    if meant is :event(_, :day(meant_day, _)) and misread is :event(_, :day(day, some(reading))) {
      prove says_shared(line[3 + at..], meant_day.flows)
      prove says_shared(slip[3 + at..], day.flows)
      prove reading == meant_day.flows.keys()[0]
      prove every i, name in day.flows.keys() { name == meant_day.flows.keys()[i + 1] }
    }
  }
}

pub spec fn says_names(words: [Str], names: [Text]) -> Bool {
  names.size == words.size and every at, name in names { name == words[at] }
}

// A limit is changed exactly if a word names it, and is removed only by the value `none`.
spec fn says_limit(words: [Str], name: Str, changes: LimitChanges, measure: Measure) -> Bool {
  if changes.has(measure) {
    any word in words {
      name_in(word) == name.bytes and match changes[measure] {
        some(most) => parsed_int(value_in(word)) == most
        none => value_in(word) == "none".bytes
      }
    }
  } else {
    every word in words { name_in(word) != name.bytes }
  }
}

pub spec fn says_limits(words: [Str], changes: LimitChanges) -> Bool {
  says_limit(words, "scale", changes, :scale)
    and says_limit(words, "silt", changes, :silt)
    and says_limit(words, "biofilm", changes, :biofilm)
    and says_limit(words, "combined", changes, :combined)
}

pub spec fn says_cleaning(words: [Str], cleaning: Cleaning) -> Bool {
  words.size > 3
    and words[0] == cleaning.chemistry.name
    and words[1].bytes.strip_suffix("%") is some(digits)
    and digits.utf8() is some(number)
    and Percent.read(number) is some(percent)
    and percent.units == cleaning.fraction.units
    and (every kind: Kind {
      cleaning.kinds.has(kind) == words[2].bytes.parts(',').has(kind.name.bytes)
    })
    and says_names(words[3..], cleaning.vessels.keys())
}

pub spec fn says_event(words: [Str], event: Event) -> Bool {
  words.size > 0 and match event {
    :day(day, reading) => words[0] == "day" and says_day(words[1..], day, reading)
    :clean(cleaning) => words[0] == "clean" and says_cleaning(words[1..], cleaning)
    :swap(name) => words[0] == "swap" and says_names(words[1..], [name])
  }
}

pub spec fn says_entry(words: [Str], entry: Entry) -> Bool {
  words.size > 0 and match entry {
    :vessels(names) => words[0] == "vessels"
      and says_names(words[1..], names)
      and every name in names { not name.has('=') }
    :limits(changes) => words[0] == "limits" and says_limits(words[1..], changes)
    :event(date, event) => Date.parse(words[0]) == date and says_event(words[1..], event)
  }
}

// Whether this word can only be the start of a comment. One such as #2 could also be a name.
spec fn is_plainly_comment(word: Str) -> Bool {
  word.starts_with("#") and not (word.size > 1 and '0' <= word[1] <= '9')
}

// A line's words, up to what's plainly a comment. A line never starts with a name.
pub spec fn words_of(line: Str) -> [Str] {
  words = unicode.words(line)
  if words.size > 0 and words[0].starts_with("#") { return [] }
  words[..words.find_where(is_plainly_comment) else words.size]
}
