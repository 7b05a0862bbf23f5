// What the words of a log's line mean, as README.md describes them. Only claims use this, and it
// calls none of the parser's code.

import time { Date }
import unicode
import ./cleaning { Cleaning }
import ./deposit { Kind }
import ./due { LimitChanges, Measure }
import ./entry { Entry, Event, Line, Percent }
import ./filtration { Concentration, CubicMeters, Day, Feed, Flow, MilligramsPerLiter }

// The two sides of a word such as A1=210.
pub spec fn name_in(word: Str) -> [u8] { word.bytes.cut_last('=').0 }
pub spec fn value_in(word: Str) -> [u8] { word.bytes.cut_last('=').1 else [] }

spec fn says_concentration(words: [Str], name: Str, concentration: Concentration) -> Bool {
  any word in words {
    name_in(word) == name.bytes
      and value_in(word).utf8() is some(value)
      and MilligramsPerLiter.read(value) == concentration
  }
}

pub spec fn says_feed(words: [Str], feed: Feed) -> Bool {
  says_concentration(words, "scale", feed.scale)
    and says_concentration(words, "silt", feed.silt)
    and says_concentration(words, "biofilm", feed.biofilm)
}

// There's one flow for each word, in the words' order, since that's the order of rounding.
pub spec fn says_flows(words: [Str], flows: Map<Text, Flow>) -> Bool {
  flows.size == words.size and every at, entry in flows.entry_list() {
    name_in(words[at]) == entry.key.bytes
      and value_in(words[at]).utf8() is some(value)
      and CubicMeters.read(value) == entry.value
  }
}

// A reading, and then the vessels in the order of their flows. Each has an equal part in whole
// liters, and the liters that are left over go to the first vessels.
pub spec fn says_shared(words: [Str], flows: Map<Text, Flow>) -> Bool {
  words.size > 1
    and CubicMeters.read(words[0]) is some(reading)
    and reading >= 0
    and says_names(words[1..], flows.keys())
    and every at, entry in flows.entry_list() {
      entry.value.units
        == reading.units / flows.size + if at < reading.units % flows.size { 1 } else { 0 }
    }
}

// Where a day's analysis ends, which is at the first word that isn't a pair such as scale=0.04.
pub spec fn analysis_end(words: [Str]) -> Int? { words.find_where(word => not word.has('=')) }

// The word that follows the analysis chooses the form.
pub spec fn says_day(words: [Str], day: Day) -> Bool {
  analysis_end(words) is some(at)
    and says_feed(words[..at], day.feed)
    and if words[at] == "flows" {
      says_flows(words[at + 1..], day.flows)
    } else {
      words[at] == "shared" and says_shared(words[at + 1..], day.flows)
    }
}

// An event's words after `shared`, or no words if it isn't a day in that form.
pub spec fn after_shared(words: [Str]) -> [Str] {
  if words.size == 0 or words[0] != "day" { return [] }
  at = analysis_end(words[1..]) else return []
  if words[1 + at] == "shared" { words[2 + at..] } else { [] }
}

pub spec fn says_names(words: [Str], names: [Text]) -> Bool {
  names.size == words.size and every at, name in names { name == words[at] }
}

// A limit is changed exactly if a word names it, and is removed only by the value `none`.
spec fn says_limit(words: [Str], name: Str, changes: LimitChanges, measure: Measure) -> Bool {
  if changes.has(measure) {
    any word in words {
      name_in(word) == name.bytes and match changes[measure] {
        some(most) => parsed_int(value_in(word)) == most
        none => value_in(word) == "none".bytes
      }
    }
  } else {
    every word in words { name_in(word) != name.bytes }
  }
}

pub spec fn says_limits(words: [Str], changes: LimitChanges) -> Bool {
  says_limit(words, "scale", changes, :scale)
    and says_limit(words, "silt", changes, :silt)
    and says_limit(words, "biofilm", changes, :biofilm)
    and says_limit(words, "combined", changes, :combined)
}

pub spec fn says_cleaning(words: [Str], cleaning: Cleaning) -> Bool {
  words.size > 3
    and words[0] == cleaning.chemistry.name
    and words[1].bytes.strip_suffix("%") is some(digits)
    and digits.utf8() is some(number)
    and Percent.read(number) is some(percent)
    and percent.units == cleaning.fraction.units
    and (every kind: Kind {
      cleaning.kinds.has(kind) == words[2].bytes.parts(',').has(kind.name.bytes)
    })
    and says_names(words[3..], cleaning.vessels.keys())
}

pub spec fn says_event(words: [Str], event: Event) -> Bool {
  words.size > 0 and match event {
    :day(day) => words[0] == "day" and says_day(words[1..], day)
    :clean(cleaning) => words[0] == "clean" and says_cleaning(words[1..], cleaning)
    :swap(name) => words[0] == "swap" and says_names(words[1..], [name])
  }
}

pub spec fn says_entry(words: [Str], entry: Entry) -> Bool {
  words.size > 0 and match entry {
    :vessels(names) => words[0] == "vessels"
      and says_names(words[1..], names)
      and every name in names { not name.has('=') }
    :limits(changes) => words[0] == "limits" and says_limits(words[1..], changes)
    :event(date, event) => Date.parse(words[0]) == date and says_event(words[1..], event)
  }
}

// A line has no entry only if it has no words, or ends at the word after `shared`.
pub spec fn says_line(words: [Str], line: Line) -> Bool {
  is_event = words.size > 0 and words[0] != "vessels" and words[0] != "limits"
  shared = if is_event { after_shared(words[1..]) } else { [] }
  line.reading == shared.first()
    and if line.entry is some(entry) {
      says_entry(words, entry)
    } else {
      words.is_empty() or shared.size == 1
    }
}

// Whether this word can only be the start of a comment. One such as #2 could also be a name.
spec fn is_plainly_comment(word: Str) -> Bool {
  word.starts_with("#") and not (word.size > 1 and '0' <= word[1] <= '9')
}

// A line's words, up to what's plainly a comment. A line never starts with a name.
pub spec fn words_of(line: Str) -> [Str] {
  words = unicode.words(line)
  if words.size > 0 and words[0].starts_with("#") { return [] }
  words[..words.find_where(is_plainly_comment) else words.size]
}
