// What the command prints at the end of a season.

import unicode
import ./deposit { Deposit }
import ./due { Limits, Measure }
import ./ledger { Ledger }
import ./plan { Plan, VesselPlan }
import ./season { Season }

pub fn report(season: Season) -> Text {
  as_of = if season.last_date is some(date) { "as of {date}" } else { "before any event" }
  estimates =
    unicode.format_table(estimate_rows(season.ledger), [:left, :right, :right, :right, :right])
  "Estimated deposits in mg, {as_of}\n\n{estimates}\n{due_list(season)}"
}

fn estimate_rows(ledger: Ledger) -> List<List<Text>> {
  // Between the heading and the total, each vessel has its own row, in the train's order.
  claim result.size == ledger.vessels.size + 2
  claim every at, vessel in ledger.vessels.entry_list() {
    shows(result[at + 1], vessel.key, vessel.value)
  }

  claim shows(result[result.size - 1], "whole train", ledger.total)

  var rows: List<List<Text>> = [["vessel", "scale", "silt", "biofilm", "combined"]]
  for name, deposit in ledger.vessels { rows.push(row(name, deposit)) }

  // This has a space in it, so it can't be taken for a vessel in the log.
  rows.push(row("whole train", ledger.total))
  rows
}

spec fn shows(cells: [Text], label: Str, deposit: Deposit) -> Bool {
  cells.size == 5
    and cells[0] == label
    and cells[1].bytes == signed_decimal(deposit.scale)
    and cells[2].bytes == signed_decimal(deposit.silt)
    and cells[3].bytes == signed_decimal(deposit.biofilm)
    and cells[4].bytes == signed_decimal(deposit.scale + deposit.silt + deposit.biofilm)
}

fn row(label: Str, deposit: Deposit) -> List<Text> {
  claim shows(result, label, deposit)

  [label, "{deposit.scale}", "{deposit.silt}", "{deposit.biofilm}", "{deposit.combined()}"]
}

fn due_list(season: Season) -> Text {
  // The all-clear is given only when there are limits, and no vessel has reached one.
  claim (result == "No vessel is due for cleaning.\n")
    == (season.limits is not none and every name: Text { not season.is_due(name) })

  limits =
    season.limits else return "The log sets no limits, so it can't say which vessels are due.\n"
  rows = due_rows(limits, season.ledger)
  if rows.is_empty() { return "No vessel is due for cleaning.\n" }
  "Due for cleaning, with the limits reached:\n{unicode.format_table(rows, [])}"
}

fn due_rows(limits: Limits, ledger: Ledger) -> List<List<Text>> {
  spec due = ledger.vessels.keys().filter(name => not limits.allow(ledger.vessels[name]))

  // Each vessel that has reached a limit has a row, and no other does.
  claim result.size == due.size and every at, cells in result { cells.first() == due[at] }

  var rows = List<List<Text>>()
  for name, reached in limits.due_vessels(ledger) { rows.push([name, limit_names(reached)]) }

  rows
}

fn limit_names(reached: [Measure]) -> Text { reached.map(measure => measure.name).join(", ") }

pub fn plan_report(planned: Plan?) -> Text {
  plan = planned else return "A plan needs a limit and an event.\n"
  rows: List<List<Text>> = plan.vessels.map(vessel => [vessel.name, outlook(vessel, plan)])
  "Plan to {plan.end}, if each vessel runs every day:\n{unicode.format_table(rows, [])}"
}

fn outlook(vessel: VesselPlan, plan: Plan) -> Text {
  forecast = match vessel.forecast {
    :due_since(date, reached) => "due since {date}: {limit_names(reached)}"
    :due_on(date, reached) => "due on {date}: {limit_names(reached)}"
    :not_due => "not due by {plan.end}"
    :never_fed => "never fed, so no forecast"
  }

  if vessel.last_fed is some(date) and date < plan.as_of {
    "{forecast} (last fed {date})"
  } else {
    forecast
  }
}
