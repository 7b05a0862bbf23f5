// Refuses a `shared` line that may have lost its reading.
//
// If the reading is left out, a vessel that has a number for its name is read in its place. The
// line alone can't show that, so the word is checked against the train.

part proofs/reading

must not panic

import ./entry { Line }
import ./history { is_reading_plain }
import ./ledger { Ledger }
import ./problem { Problem }

pub fn check_reading(line: Line, ledger: Ledger) {
  claim succeeds == is_reading_plain(line, ledger.vessels.keys())

  reading = line.reading else return

  // No vessel is named twice, so a word that the line goes on to name can only be the reading.
  if ledger.vessels.has(reading)
      and not (line.entry is some(:event(_, :day(day))) and day.flows.has(reading)) {
    fail Problem.reading_or_name(reading)
  }

  // The word is a true reading, so if it's the line's last, it's the vessels that are missing.
  if line.entry is none { fail Problem.syntax(:only_reading(reading)) }
}
