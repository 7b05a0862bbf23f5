# Foulant Deposit Ledger

A library that estimates how many milligrams of scale, silt and biofilm have built up in each pressure vessel of a reverse-osmosis train, and a command that replays a season's log and says which vessels are due for cleaning, and when the others will be. NOTES.md has the choices behind the estimates.

## The command

Build it with `stet release -o out/foulant`. It reads the log that you name, or standard input.

    $ out/foulant examples/season.log
    Estimated deposits in mg, as of 2027-01-07

    vessel       scale   silt  biofilm  combined
    A1           11584   8440     7375     27399
    A2           25220  13610     6708     45538
    A3            8800   4400     3300     16500
    whole train  45604  26450    17383     89437

    Due for cleaning, with the limits reached:
    A2  scale, combined

A mistake in the log stops it with the line's number, no estimates and exit code 1. It exits with 2 if an option is wrong or the log can't be read, and 3 if the output is lost.

## The plan

`--plan DAYS`, from 1 to 3650, adds a plan for that many days after the report's date. It needs a limit and an event.

    $ out/foulant --plan 30 examples/season.log
    ...
    Plan to 2027-02-06, if each vessel runs every day:
    A2  due since 2027-01-07: scale, combined
    A1  due on 2027-01-08: scale
    A3  due on 2027-01-09: scale, combined

| Line | Meaning |
|-|-|
| `due since DATE: LIMITS` | It has been due without a break since that date, and has reached those limits now. A cleaning that leaves it due is no break. |
| `due on DATE: LIMITS` | That's the first day on which its pace takes it to a limit, with all that it reaches on that day. |
| `not due by DATE` | Its pace takes it to no limit by the plan's end. |
| `never fed, so no forecast` | No `day` line has given it a flow above 0. |

A line ends with `(last fed DATE)` if that was before the report's date.

A vessel's pace is what it gained on the last 14 dates on which it was fed, or on all of them if there are fewer, divided by their number. `--recent N`, from 1 to 365, changes the 14. Several `day` lines on one date count as one date, and cleanings and swaps leave the pace alone.

**A forecast is early for a plant that rests on some days,** since it adds the pace on every calendar day. **It's late if fouling speeds up.** A date with only a trickle of flow counts fully toward a pace, and so puts a forecast off too.

## The log

| Line | Meaning |
|-|-|
| `vessels A1 A2 A3` | Adds clean vessels. A name is one word, with no `=` in it. |
| `limits scale=20000 combined=45000` | A vessel is due once it holds this many mg. Give any of `scale`, `silt`, `biofilm` and `combined`. A limit that the line doesn't name stays as it was. |
| `limits scale=none` | Removes that limit, if it's set. |
| `2027-01-04 day scale=0.04 silt=0.02 biofilm=0.01 flows A1=210 A2=180.5` | A filtration day: the mg of each kind that a liter of feed leaves behind (up to 6 decimals), and the cubic meters fed to each vessel (up to 3). A vessel that's left out was offline. |
| `2027-01-04 day scale=0.04 silt=0.02 biofilm=0.01 shared 600 A1 A2 A3` | The same, with one reading in cubic meters for all the vessels that follow it. Each gets an equal part, to the liter, so this counts as `flows A1=200 A2=200 A3=200`. Any liters that are left over go to the first vessels, one each. Both forms may be mixed, even on one date. |
| `2027-01-06 clean acid 60% scale,silt A1 A2` | Removes that fraction (up to 2 decimals) of those kinds from those vessels. The chemistry's target loses the fraction twice over, here 84%. `acid` targets scale, `alkaline` silt, and `biocide` biofilm. |
| `2027-01-06 swap A3` | Puts a new vessel in A3's place, under the same name. |

Dates can't go backward. A word that starts with `#` begins a comment, so a name can't start with one, though `PV#2` is fine. If that word has a digit straight after its `#`, as `#2` does, and isn't the line's first, it could be meant as a name, and the line is refused. Write `# 2` for a comment.

A `vessels` line is refused if any of its names holds `=`, since a `day` or `limits` line may have been joined onto it. A comment may hold one.

A `shared` line is refused if its reading is, letter for letter, the name of a vessel that's in the train by then, unless the line goes on to name that vessel. With vessels 101, 102 and 103, `shared 101 102 103` may have lost its reading. If 101 is the true reading, write it another way, as in `shared 101.0 102 103`. `shared 101 101 102 103` is fine as it is.

A line that holds a zero byte is refused, even in a comment, since a power cut can leave zeros where events were.

Watch for these, which give no error:
- **A log that's cut off, or appended to in the middle of a line, may be misread.** One that's cut off in `A3=220` is read as `A3=22`, a `shared` line that loses its last names gives their flow to the others, and an event that's appended to an unfinished comment is lost.
- **A line with no `=` that's joined onto a `vessels` line may go unnoticed.** The words of a cleaning or a swap become vessels.
- **A day or a cleaning that's pasted twice counts twice.** The extra cleaning can take a vessel off the due list.
- **A comment takes the rest of its line,** so `A1 #A2 A3` drops A3 too.
- **A limit applies to every vessel, wherever its line is,** and not just to those of the `vessels` line above it.
- **Mend a mistyped limit in place.** Putting it right on a later line can restart `due since`.
- **Rounding can move a vessel by up to 1 mg of each kind for each `day` line.** Two that each gain 0.4 mg a day end a year with 0 and 365 mg, and not 146 each. A `shared` line can also move it by up to what one liter leaves behind.

## The library

Add it to your project with `stet add DIR local/foulant`, where DIR is this folder. Then call `foulant.replay` on a log, or drive a ledger yourself:

```stet
import local/foulant { Cleaning, Day, Feed, Flow, Kind, Ledger, Limits }

fn main() {
  var ledger = Ledger()
  for name in ["A1", "A2"] { ledger.add_vessel(name) }

  flows: List<(Text, Flow)> = [("A1", 300), ("A2", 100)]
  added = ledger.record_day(Day { feed: Feed { scale: 0.04 }, flows: Map.of_pairs(flows) })
  Console.print("{added.scale} mg added")  // 16000

  vessels: Set<Text> = Set.of(["A1"])
  wash = Cleaning { chemistry: :acid, fraction: 0.5, kinds: Set.of(Kind.all), vessels }
  removed = ledger.clean(wash)
  Console.print("{removed.scale} mg removed")  // 9000

  due = Limits { scale: 4000 }.due_vessels(ledger)
  Console.print("due: {due.keys().join(", ")}")  // A2
}
```

**If a vessel is listed twice in `flows`, this example keeps only its last flow,** since `Map.of_pairs` drops the others.

`swap_vessel(name)` replaces a vessel, and `vessels` and `total` hold the estimates. `add_vessel` takes any name, even one that a log can't have.

`foulant.plan(log, 30)`, or `foulant.plan(log, 30, recent: 7)`, gives the command's plan as a `Plan`, or none if there's no limit or no event. Its `vessels` are in the printed order, each with a `name`, a `forecast` and `last_fed`.

## What's proved, and what's tested

Proved of the ledger, for every input:
- No vessel's deposit of any kind goes below zero.
- After every event, the vessels' deposits of each kind add up to the train's recorded total.
- A day adds exactly its estimate across all vessels. A vessel that was offline gains nothing.
- Each vessel gains what its own flow leaves behind, to within 1 mg of each kind. That's for one `day` line, so the rounding can add up over a season.
- A cleaning removes the stated fraction of the chosen kinds, rounded down, and never more than was there. If its chemistry's target is one of those kinds, that kind loses the fraction twice over. Other kinds, and vessels that it didn't name, don't change.
- A swap leaves that vessel clean, and the others as they were. Vessels stay in the order in which they were added.
- The ledger refuses an event only if it names an unknown vessel, or is a day whose liters or resulting milligrams won't fit in 64 bits. A refused event changes nothing.
- The vessels that are called due are exactly those that have reached a limit, in the train's order, each with just the limits that it has reached.

Proved of a replay, for every log, though it's only tested that a well-formed line can be read:
- A line that's accepted is read as what it says: its date, names, numbers, chemistry and kinds, and a day's flows in their order. Splitting it into words, and the value of a written number or date, are left to Stet's own library.
- Only blank lines and comments are skipped. A word such as `#2` never names a vessel, and starts a comment only if it's the line's first word.
- A `day` line's form is chosen by the word that follows its analysis, whatever its vessels are called.
- A `shared` line's parts add up to exactly its reading, and no two differ by more than a liter, with the larger ones first. A vessel that it doesn't name isn't fed by it, and gains nothing.
- The result is that of applying each line once, in the log's order. That covers the vessels, every milligram in each, each limit and the last event's date.
- A log is refused exactly when a line can't be read, adds a vessel that's already there, goes back in time, has a reading that names a vessel of the train which the line doesn't go on to name, or has an event that the ledger refuses. The error has the first such line's number.
- A log that holds a zero byte is always refused.
- Taking the reading out of any `shared` line of a log that's accepted gives a log that isn't.
- No vessel in a log that's accepted has `=` in its name.
- A limit stays in force until a later line names that same limit, and only `none` removes one.
- A vessel that's due stays due until it's cleaned or swapped, or a limit that it has reached is raised or removed.
- Neither the ledger nor the log's reader can panic.

Proved of the report, up to the point where its rows are laid out as text:
- Each vessel has a row with its own masses, and the last row has the train's total.
- The list of due vessels has every vessel that has reached a limit, and no other.
- It says "No vessel is due for cleaning." exactly when there are limits and no vessel has reached one.

Proved of a plan, for every log, up to the point where it's put into words:
- There's a plan exactly when the log has an event and leaves a limit in force. It ends the given number of days after the last event, or on 9999-12-31 if that's sooner.
- It has each vessel once, with the date on which it was last fed.
- It says `due since` of exactly the vessels that the report calls due, with the date since which each has been due without a break, and just the limits that it has reached now.
- A `due on` date is the first day on which the vessel's unrounded pace takes it to a limit, however large the masses, and comes with just the limits that are reached on that day.
- A vessel is `not due by` the end only if it was fed, and reaches no limit until after then.
- Adding a cleaning or a swap to the end of a log never makes a vessel's due date earlier, or gives a due date to one that had none.
- With a plan, a replay comes to the same vessels, masses, limits and date as without, or is refused at the same line.
- Making a plan can't panic.

Only tested:
- That a line with a repeat, a stray word or a line break inside it is refused.
- That a `day` or `limits` line that's joined onto a line with no comment is refused.
- That any kind of space separates words, and that a comment is accepted unless it starts like `#2`.
- Which reason an error gives, and its wording.
- Putting the report together: its headings, date and columns, and the names of the limits beside a due vessel.
- The order of a plan's vessels and of the limits beside each, its wording, and that 14 is the default for `--recent`.
- The command's reading of its options and its input, its printing and its exit codes.

The tests compare generated seasons' reports and plans with a plain model's after each step. Those have up to five vessels that are added at any time, one with a number for its name, changing dates, limits that are set and removed, flows in any order, shared readings, and mistakes. A script runs 3,650 days of 300 vessels through the built command, and compares every line of the report. It does the same for the longest plan, from 3,361 dates, and checks that 3,360 `shared` lines give the same report and plan as their parts do. No rule rests on a check at run time.
