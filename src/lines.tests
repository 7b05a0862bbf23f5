import ./helpers { error_of, is_gap, message_of, sample, white_space }
import ./model { DaysLater, Model, Step, log_of }
import ./problem { LogError }
import ./replay { replay }

test "a log that was saved on Windows reads the same" {
  expect replay("\u{feff}" + sample.replace("\n", "\r\n")) == replay(sample)
}

test "a line that ends in a bare carriage return can't hide the next one" {
  day = "2027-01-01 day scale=1 silt=1 biofilm=0 flows A=1"
  expect message_of("vessels A\nlimits silt=1\n{each("# note", "vessels B")}\r{day}\n")
    == "line 3: the line has the line break U+000D inside it, where a line feed should be"
  expect replay(sample.replace("\n", each("\r\r\n", "\n\r"))) == replay(sample)
}

test "a comment that ends in a word processor's line break can't hide the next line" {
  day = "2027-01-01 day scale=1 silt=1 biofilm=0 flows A=1"
  log = "vessels A\nlimits silt=1\n# note{each("\u{b}", "\u{2028}")}{day}\n"
  expect replay(log) fails LogError { line_number: 3, .. }
}

test "a line break that isn't a line feed is refused, and never hides what follows it" (
  above: List<(Step, DaysLater)>,
  hidden: Step,
) {
  if not hidden.can_be_written() { return }

  log = log_of(above)
  line_number = log.count("\n") + 1
  next_line = hidden.line(Model {}.date_in(0))
  for line_break in white_space.filter(c => c != '\n' and not is_gap(c)) {
    for line in ["#", "# note", "vessels C", "limits silt=1 # note "] {
      expect error_of("{log}{line}{line_break}{next_line}").line_number == line_number
    }
  }
}

test "a stretch of zero bytes is refused at the line where it starts" (
  steps: List<(Step, DaysLater)>,
  position: u16,
  length: u8,
) {
  // A stretch may also start in the middle of a character, or run to the log's end.
  var log = copy "\u{feff}{log_of(steps).replace("\n", " # 25 °C\r\n")}".bytes
  start = Int(position) % log.size
  for at in start..min(start + 1 + length, log.size) { log[at] = 0 }

  line_number = log[..start].count(byte => byte == '\n') + 1
  expect message_of(log)
    == "line {line_number}: the line has a zero byte in it, so the log may be damaged"
}
