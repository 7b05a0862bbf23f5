part of reading

import ../lines { lines_of, read_line }
import ../replay { is_valid, replay }
import ../wording { analysis_end, says_line, says_shared, words_of }

// Whether `line` is a `day` line with a shared flow, and `slip` is that line without its reading.
spec fn lacks_reading(slip: [Str], line: [Str]) -> Bool {
  line.size > 2
    and line[0] != "vessels"
    and line[0] != "limits"
    and line[1] == "day"
    and analysis_end(line[2..]) is some(at)
    and line[2 + at] == "shared"
    and line.size > 3 + at
    and slip == line[..3 + at] + line[4 + at..]
}

// Whether `slips` is the same as `lines` up to this index, where a line has lost its reading.
spec fn is_slip_at(lines: [[u8]], slips: [[u8]], at: Int) -> Bool {
  0 <= at < min(lines.size, slips.size)
    and slips[..at] == lines[..at]
    and lines[at].utf8() is some(line)
    and slips[at].utf8() is some(slip)
    and lacks_reading(words_of(slip), words_of(line))
}

// A forgotten reading never passes for another flow, whatever the vessels are called.
pub proof fn forgotten_reading_is_refused(log: [u8], slipped: [u8], at: Int) {
  require is_slip_at(lines_of(log), lines_of(slipped), at)

  claim if replay(log) returns _ { not (replay(slipped) returns _) }

  slip_is_invalid(lines_of(log), lines_of(slipped), at)
}

proof fn slip_is_invalid(lines: [[u8]], slips: [[u8]], at: Int) {
  require is_slip_at(lines, slips, at)

  claim not (is_valid(lines, at) and is_valid(slips, at))

  if lines[at].utf8() is some(line)
      and slips[at].utf8() is some(slip)
      and read_line(lines[at]) returns meant
      and read_line(slips[at]) returns misread {
    first_vessel_is_misread(words_of(line), meant, words_of(slip), misread)
  }
}

// If a line that has lost its reading can still be read, its first vessel is taken for the reading.
proof fn first_vessel_is_misread(line: [Str], meant: Line, slip: [Str], misread: Line) {
  require lacks_reading(slip, line), says_line(line, meant), says_line(slip, misread)

  claim meant.reading is not none
  claim if meant.entry is some(entry) {
    entry is :event(_, :day(meant_day))
      and misread.reading is some(reading)
      and meant_day.flows.has(reading)
      and not (misread.entry is some(:event(_, :day(day))) and day.flows.has(reading))
  }

  if analysis_end(line[2..]) is some(at) {
    prove slip[0] == line[0] and slip[1] == "day" and slip[2 + at] == "shared"
    prove analysis_end(slip[2..]) == at
    if meant.entry is some(:event(_, :day(meant_day))) {
      prove says_shared(line[3 + at..], meant_day.flows)
      prove misread.reading is some(reading) and reading == meant_day.flows.keys()[0]
      if misread.entry is some(:event(_, :day(day))) {
        prove says_shared(slip[3 + at..], day.flows)
        prove every i, name in day.flows.keys() { name == meant_day.flows.keys()[i + 1] }
      }
    }
  }
}
