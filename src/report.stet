// What the command prints at the end of a season.

import unicode
import ./deposit { Deposit }
import ./season { Season }

pub fn report(season: Season) -> Text {
  as_of = if season.last_date is some(date) { "as of {date}" } else { "before any event" }
  "Estimated deposits in mg, {as_of}\n\n{estimates(season)}\n{due_list(season)}"
}

fn estimates(season: Season) -> Text {
  var rows: List<List<Text>> = [["vessel", "scale", "silt", "biofilm", "combined"]]
  for name, deposit in season.ledger.vessels { rows.push(row(name, deposit)) }

  // This has a space in it, so it can't be taken for a vessel in the log.
  rows.push(row("whole train", season.ledger.total))
  unicode.format_table(rows, [:left, :right, :right, :right, :right])
}

fn row(label: Str, deposit: Deposit) -> List<Text> {
  [label, "{deposit.scale}", "{deposit.silt}", "{deposit.biofilm}", "{deposit.combined()}"]
}

fn due_list(season: Season) -> Text {
  limits =
    season.limits else return "The log sets no limits, so it can't say which vessels are due.\n"
  due = limits.due_vessels(season.ledger)
  if due.is_empty() { return "No vessel is due for cleaning.\n" }

  var rows = List<List<Text>>()
  for name, reached in due {
    rows.push([name, reached.map(measure => measure.name).join(", ")])
  }

  "Due for cleaning, with the limits reached:\n{unicode.format_table(rows, [])}"
}
