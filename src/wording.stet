// What the words of a log's line mean, as README.md describes them. Only claims use this, and it
// calls none of the parser's code.

import ./filtration { Concentration, CubicMeters, Day, Feed, Flow, MilligramsPerLiter }

// The two sides of a word such as A1=210.
pub spec fn name_in(word: Str) -> [u8] { word.cut_last('=').0 }
pub spec fn value_in(word: Str) -> [u8] { word.cut_last('=').1 else [] }

spec fn says_concentration(words: [Str], name: Str, concentration: Concentration) -> Bool {
  any word in words {
    name_in(word) == name.bytes
      and value_in(word).utf8() is some(value)
      and MilligramsPerLiter.read(value) == concentration
  }
}

pub spec fn says_feed(words: [Str], feed: Feed) -> Bool {
  says_concentration(words, "scale", feed.scale)
    and says_concentration(words, "silt", feed.silt)
    and says_concentration(words, "biofilm", feed.biofilm)
}

// There's one flow for each word, in the words' order, since that's the order of rounding.
pub spec fn says_flows(words: [Str], flows: Map<Text, Flow>) -> Bool {
  flows.size == words.size and every at, entry in flows.entry_list() {
    name_in(words[at]) == entry.key.bytes
      and value_in(words[at]).utf8() is some(value)
      and CubicMeters.read(value) == entry.value
  }
}

pub spec fn says_day(words: [Str], day: Day) -> Bool {
  words.find("flows") is some(at)
    and says_feed(words[..at], day.feed)
    and says_flows(words[at + 1..], day.flows)
}
