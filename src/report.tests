// Writes a generated season as a log, replays it, and compares the report with a plain model's.
// The model follows README.md and NOTES.md, and calls nothing of the library's.
import ./season { replay }

type Index = Int where 0 <= it <= 2  // Of a vessel, a kind or a chemistry.
type Liters = Int where 0 <= it <= 500_000
type NanogramsPerLiter = Int where 0 <= it <= 2_000_000
type Percent = Int where 0 <= it <= 100
type SmallLimit = Int where 1 <= it <= 1_000_000

type Step =
  | day(feed: [NanogramsPerLiter; 3], flows: [Liters; 3])
  | clean(chemistry: Index, percent: Percent, kinds: [Bool; 3], vessels: [Bool; 3])
  | swap(vessel: Index)

const vessel_names: List<Text> = ["A", "B", "C"]
const kind_names: List<Text> = ["scale", "silt", "biofilm"]
const chemistry_names: List<Text> = ["acid", "alkaline", "biocide"]  // In their targets' order.

fn chosen(names: [Text], is_chosen: [Bool; 3]) -> List<Text> {
  [0, 1, 2].filter(i => is_chosen[i]).map(i => names[i])
}

fn log_line(step: Step) -> Text {
  match step {
    :day(feed, flows) => {
      analysis = [0, 1, 2].map(i => "{kind_names[i]}={feed[i]}e-6").join(" ")
      volumes = [0, 1, 2].map(i => "{vessel_names[i]}={flows[i]}e-3").join(" ")
      "2027-01-01 day {analysis} flows {volumes}\n"
    }
    :clean(chemistry, percent, kinds, vessels) => {
      if not kinds.has(true) or not vessels.has(true) { return "# nothing was cleaned\n" }
      what = chosen(kind_names, kinds).join(",")
      which = chosen(vessel_names, vessels).join(" ")
      "2027-01-01 clean {chemistry_names[chemistry]} {percent}% {what} {which}\n"
    }
    :swap(vessel) => "2027-01-01 swap {vessel_names[vessel]}\n"
  }
}

fn rounded(nanograms: Int) -> Int { (nanograms + 500_000) / 1_000_000 }

// What a vessel holds of a kind after a step.
fn mass_after(step: Step, vessel: Int, kind: Int, mass: Int) -> Int {
  match step {
    :day(feed, flows) => {
      earlier = rounded(feed[kind] * flows[..vessel].sum())
      mass + rounded(feed[kind] * flows[..vessel + 1].sum()) - earlier
    }
    :clean(chemistry, percent, kinds, vessels) => {
      if not kinds[kind] or not vessels[vessel] { return mass }
      left = mass - mass * percent / 100
      if kind == chemistry { left - left * percent / 100 } else { left }
    }
    :swap(swapped) => if vessel == swapped { 0 } else { mass }
  }
}

fn model_mass(steps: [Step], vessel: Int, kind: Int) -> Int {
  var mass = 0
  for step in steps { mass = mass_after(step, vessel, kind, mass) }
  mass
}

// The report from the first vessel's row on, with one space between words.
fn model_report(steps: [Step], limits: [SmallLimit; 4]) -> List<Text> {
  var rows = List<Text>(), due = List<Text>(), totals = [0; 4]
  for vessel, name in vessel_names {
    var masses = [0, 1, 2].map(kind => model_mass(steps, vessel, kind))
    masses.push(masses.sum())
    for i, mass in masses { totals[i] += mass }
    rows.push("{name} {masses[0]} {masses[1]} {masses[2]} {masses[3]}")

    reached = [0, 1, 2, 3].filter(i => masses[i] >= limits[i])
    reasons = reached.map(i => if i == 3 { "combined" } else { kind_names[i] }).join(", ")
    if not reached.is_empty() { due.push("{name} {reasons}") }
  }

  rows.push("whole train {totals[0]} {totals[1]} {totals[2]} {totals[3]}")
  rows.push("")
  rows.push(
    if due.is_empty() {
      "No vessel is due for cleaning."
    } else {
      "Due for cleaning, with the limits reached:"
    }
  )
  rows + due
}

test "a season's report matches a plain model's" (steps: List<Step>, limits: [SmallLimit; 4]) {
  var log = "vessels A B C\n"
  log += "limits scale={limits[0]} silt={limits[1]} biofilm={limits[2]} combined={limits[3]}\n"
  for step in steps { log += log_line(step) }

  printed = report(replay(log))
  lines = printed.lines().map(line => line.words().list().join(" "))
  expect lines[3..] == model_report(steps, limits)
}
