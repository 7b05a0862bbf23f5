// Splits a log's bytes into lines, and refuses a line that's damaged.

part proofs/lines

must not panic

import unicode
import ./entry { Line, parse_line }
import ./problem { Problem }

const byte_order_mark = "\u{feff}"

pub fn lines_of(log: [u8]) -> List<[u8]> {
  claim result == (log.strip_prefix("\u{feff}") else log).parts('\n')
  claim if log.has(0) {
    any line in result { line.has(0) }
  }

  proof zero_is_on_a_line(log.strip_prefix(byte_order_mark) else log)
  (log.strip_prefix(byte_order_mark) else log).split('\n').list()
}

// Unicode's line breaks: line feed, vertical tab, form feed, carriage return, next line, and the
// line and paragraph separators.
fn is_line_break(c: Char) -> Bool { c is '\n'..='\r' | '\u{85}' | '\u{2028}' | '\u{2029}' }

pub inline fn read_line(line: [u8]) -> Line {
  claim if succeeds {
    line.utf8() is some(text) and identical(result, parse_line(text))
  }

  claim if line.has(0) { fails }

  // A power cut can leave zeros in place of events. They may start in the middle of a character, so
  // this comes before the test for UTF-8.
  if line.has(0) { fail Problem.zero_byte }

  text = line.utf8() else fail Problem.not_utf8

  // An editor may show what follows it as a new line, which would be lost in a comment or a list.
  if unicode.trim(text).chars.first_where(is_line_break) is some(c) {
    fail Problem.stray_line_break(c)
  }

  parse_line(text) catch error { fail Problem.syntax(error) }
}
