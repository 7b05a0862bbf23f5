// Helpers that several modules' tests share.
import unicode
import ./filtration { Day, Feed, Flow }
import ./problem { LogError }
import ./replay { replay }

pub fn day_of(feed: Feed, take flows: List<(Text, Flow)>) -> Day {
  Day { feed, flows: Map.of_pairs(flows) }
}

// Why the log is refused. The test fails if it isn't.
pub fn error_of(log: [u8]) -> LogError {
  _ = replay(log) catch e { return e }
  panic("the log was accepted")
}

pub fn message_of(log: [u8]) -> Text { "{error_of(log)}" }

// A log with each kind of line.
pub const sample = """
  vessels A B  # the first stage
  limits scale=1 silt=1

  2027-01-01 day scale=1 silt=0.5 biofilm=0.1 flows A=3 B=1
  2027-01-01 clean acid 50% scale,silt A
  vessels C
  2027-01-03 swap B
  2027-01-03 day scale=0.001 silt=0 biofilm=0 flows B=1 C=2
  limits scale=none silt=700
  """

// Each character that Unicode counts as white space, from its own tables and not the log reader's.
pub const white_space: List<Char> = List
  .filled_by(0x10000, code => u32(code))
  .filter_map(code => Char.of(code))
  .filter(c => c.is_space())

// Whether this white space leaves a gap in a line. The rest of it starts a new line.
pub fn is_gap(c: Char) -> Bool { c == '\t' or unicode.category(c) == :space_separator }
