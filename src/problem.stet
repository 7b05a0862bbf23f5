// Why a log was refused, and how that's worded.

must not panic

import time { Date }
import ./entry { SyntaxError }
import ./ledger { Refusal }

pub type Problem =
  | zero_byte
  | not_utf8
  | stray_line_break(Char)
  | syntax(SyntaxError)
  | out_of_order(date: Date, previous: Date)
  | reading_or_name(Text)  // The word after `shared` could be meant as either.
  | refused(Refusal)

Problem is Shown {
  fn text(self) -> Text {
    match self {
      :zero_byte => "the line has a zero byte in it, so the log may be damaged"
      :not_utf8 => "the line isn't UTF-8"
      :stray_line_break(c) => {
        code = Int(c).hex(4).upper_ascii()
        "the line has the line break U+{code} inside it, where a line feed should be"
      }
      :syntax(error) => "{error}"
      :out_of_order(date, previous) => "{date} is earlier than the event before it, on {previous}"
      :reading_or_name(word) => {
        advice = "a true reading can be written another way, such as 600.0 for 600"
        "\"{word}\" names a vessel, so the reading may be missing; {advice}"
      }
      :refused(refusal) => "{refusal}"
    }
  }
}

pub data LogError { line_number: Int, problem: Problem }

LogError is Shown {
  fn text(self) -> Text { "line {@line_number}: {@problem}" }
}
