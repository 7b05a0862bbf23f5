import ./helpers { message_of }
import ./problem { LogError }
import ./replay { replay }

// Most of these could be a name or a reading, and four are the same number.
const numerals: List<Text> = ["1", "1.0", "01", "1E0", "2.1", "0", "A"]

type Numeral = Int where 0 <= it <= 6

const shared_day = "2027-01-01 day scale=1 silt=0 biofilm=0 shared"

test "taking the reading out of a shared line that's accepted gets the log refused there" (
  fed: List<Numeral>,
  idle: List<Numeral>,
) {
  if fed.is_empty() { return }

  names = Set.of(fed).map(at => numerals[at]).join(" ")
  train = Set.of(idle + fed).map(at => numerals[at]).join(" ")
  for reading in numerals + ["600"] {
    _ = replay("vessels {train}\n{shared_day} {reading} {names}") catch _ { continue }
    expect replay("vessels {train}\n{shared_day} {names}") fails LogError { line_number: 2, .. }
  }
}

test "a shared line with two mistakes is refused for the one that's checked first" {
  (words, message) = each(
    ("1", `"1" names a vessel, so the reading may be missing`),
    ("600", "expected at least one vessel"),
    ("1 2", "2027-01-01 is earlier than the event before it"),
    ("1 2 2", `"2" is given twice`),
  )
  expect message_of("vessels 1 2\n2027-01-02 swap 1\n{shared_day} {words}")
    .starts_with("line 3: {message}")
  expect message_of("vessels 1 2\n{shared_day} 1 Z").starts_with(`line 2: "1" names a vessel`)
  expect message_of("vessels 1 2\n2027-01-01 day scale=1 silt=0 shared 1")
    == "line 2: expected biofilm in the feed analysis"
}

test "a true reading with no vessel after it is refused" {
  expect replay("vessels A\n{shared_day} 600") fails LogError {
    line_number: 2,
    problem: :syntax(:only_reading("600")),
  }

  expect message_of("vessels A\n{shared_day} 600") == "line 2: expected at least one vessel"
}
