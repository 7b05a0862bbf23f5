part of replay

import ../wording { first_vessel_is_misread, lacks_reading, words_of }

// Whether `slips` is the same as `lines` up to this index, where a line has lost its reading.
spec fn is_slip_at(lines: [[u8]], slips: [[u8]], at: Int) -> Bool {
  0 <= at < min(lines.size, slips.size)
    and slips[..at] == lines[..at]
    and lines[at].utf8() is some(line)
    and slips[at].utf8() is some(slip)
    and lacks_reading(words_of(slip), words_of(line))
}

// A forgotten reading never passes for another flow, whatever the vessels are called.
pub proof fn forgotten_reading_is_refused(log: [u8], slipped: [u8], at: Int) {
  require is_slip_at(lines_of(log), lines_of(slipped), at)

  claim if replay(log) returns _ { not (replay(slipped) returns _) }

  slip_is_invalid(lines_of(log), lines_of(slipped), at)
}

proof fn slip_is_invalid(lines: [[u8]], slips: [[u8]], at: Int) {
  require is_slip_at(lines, slips, at)

  claim not (is_valid(lines, at) and is_valid(slips, at))

  if lines[at].utf8() is some(line)
      and slips[at].utf8() is some(slip)
      and read_line(lines[at]) returns some(meant)
      and read_line(slips[at]) returns some(misread) {
    first_vessel_is_misread(words_of(line), meant, words_of(slip), misread)
  }
}
