// Helpers that several modules' tests share.
import ./filtration { Day, Feed, Flow }
import ./problem { LogError }
import ./replay { replay }

pub fn day_of(feed: Feed, take flows: List<(Text, Flow)>) -> Day {
  Day { feed, flows: Map.of_pairs(flows) }
}

// Why the log is refused. The test fails if it isn't.
pub fn error_of(log: [u8]) -> LogError {
  _ = replay(log) catch e { return e }
  panic("the log was accepted")
}

pub fn message_of(log: [u8]) -> Text { "{error_of(log)}" }
