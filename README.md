# Foulant Deposit Ledger

Scale, silt and biofilm build up in the pressure vessels of a reverse-osmosis train, and an operator can't weigh them. This program keeps an estimate instead, in milligrams of each kind for each vessel.

You keep a log of each day's flow, and of every cleaning. The program reads the log, and tells you what each vessel holds, which vessels are due for cleaning, and when the others will be. It's a command, and also a library for other Stet programs.

## Getting a report and a plan

First build the command, from this folder.

```sh
stet release -o out/foulant
```

Then write a log, which is a text file with one entry on each line. Save this one as `season.log`, or copy it from the folder `examples`.

```text
# Train 1, first stage
vessels A1 A2 A3
limits scale=20000 combined=45000

2027-01-04 day scale=0.04 silt=0.02 biofilm=0.01 flows A1=210 A2=200 A3=190
2027-01-05 day scale=0.05 silt=0.03 biofilm=0.01 flows A1=205 A2=200 A3=195
2027-01-06 clean acid 60% scale,silt A1
2027-01-06 swap A3
2027-01-07 day scale=0.04 silt=0.02 biofilm=0.015 flows A1=215 A2=180.5 A3=220
```

This train has three vessels. Each is due for cleaning once it holds 20,000 mg of scale, or 45,000 mg of all three kinds combined. A `day` line says how many milligrams a liter of feed leaves behind, and how many cubic meters went through each vessel. On January 6, A1 was cleaned with acid, and A3 was replaced.

To get the report, name the log.

```console
$ out/foulant season.log
Estimated deposits in mg, as of 2027-01-07

vessel       scale   silt  biofilm  combined
A1           11584   8440     7375     27399
A2           25220  13610     6708     45538
A3            8800   4400     3300     16500
whole train  45604  26450    17383     89437

Due for cleaning, with the limits reached:
A2  scale, combined
```

To get a plan too, add `--plan` and the number of days to look ahead. The command prints the same report, and then the plan, which is all that `tail` keeps here.

```console
$ out/foulant --plan 30 season.log | tail -n 4
Plan to 2027-02-06, if each vessel runs every day:
A2  due since 2027-01-07: scale, combined
A1  due on 2027-01-08: scale
A3  due on 2027-01-09: scale, combined
```

So A2 needs cleaning now, and at their recent pace, the other two will within two days.

If you name no log, the command reads standard input. A mistake in the log stops it with the line's number, no estimates and exit code 1. It exits with 2 if an option is wrong or the log can't be read, and with 3 if the output is lost.

## Writing a log

| Line | Meaning |
|-|-|
| `vessels A1 A2 A3` | This adds clean vessels. A name is one word, with no `=` in it. |
| `limits scale=20000 combined=45000` | A vessel is due once it holds this many mg. Give any of `scale`, `silt`, `biofilm` and `combined`. A limit that the line doesn't name stays as it was. |
| `limits scale=none` | This removes that limit, if it's set. |
| `2027-01-04 day scale=0.04 silt=0.02 biofilm=0.01 flows A1=210 A2=180.5` | This is a day of filtration. It starts with the feed analysis, which is the mg of each kind that a liter of feed leaves behind (up to 6 decimals). Then come the cubic meters that were fed to each vessel (up to 3 decimals). A vessel that's left out was offline. |
| `2027-01-04 day scale=0.04 silt=0.02 biofilm=0.01 shared 600 A1 A2 A3` | This is a day with one meter reading, in cubic meters, for all the vessels that follow it. Each gets an equal part, to the liter, so this counts as `flows A1=200 A2=200 A3=200`. Any liters that are left over go to the first vessels, one each. You may mix both forms, even on one date. |
| `2027-01-06 clean acid 60% scale,silt A1 A2` | This removes that fraction (up to 2 decimals) of those kinds from those vessels. If the chemistry's target is one of those kinds, it loses the fraction twice over, which here comes to 84%. `acid` targets scale, `alkaline` silt, and `biocide` biofilm. |
| `2027-01-06 swap A3` | This puts a new vessel in A3's place, under the same name. |

The lines that start with a date are called events, and their dates can't go backward.

A word that starts with `#` begins a comment, so a name can't start with one, though `PV#2` is fine. NOTES.md has the finer rules, such as how masses are rounded.

### Slips that are refused

- **A comment that starts like `#2` is refused,** with a digit straight after the `#`, unless it's the line's first word. It could be meant as a name, so write `# 2` for a comment.
- **A `vessels` line is refused if any of its names holds `=`,** since a `day` or `limits` line may have been joined onto it. A comment may hold one.
- **A `shared` line is refused if its reading may have been left out.** That's when the reading is, letter for letter, the name of a vessel that's in the train by then, and the line doesn't go on to name that vessel. With vessels 101, 102 and 103, `shared 101 102 103` is refused. If 101 is the true reading, write it another way, as in `shared 101.0 102 103`. `shared 101 101 102 103` is fine as it is.
- **A line that holds a zero byte is refused,** even in a comment, since a power cut can leave zeros where events were.

### Slips that give no error

- **A log that's cut off, or appended to in the middle of a line, may be misread.** One that's cut off in `A3=220` is read as `A3=22`, a `shared` line that loses its last names gives their flow to the others, and an event that's appended to an unfinished comment is lost.
- **A line with no `=` that's joined onto a `vessels` line may go unnoticed.** The words of a cleaning or a swap become vessels.
- **A day or a cleaning that's pasted twice counts twice.** The extra cleaning can take a vessel off the due list.
- **A comment takes the rest of its line,** so `A1 #A2 A3` drops A3 too.
- **A limit applies to every vessel, wherever its line is,** and not just to those of the `vessels` line above it.
- **Mend a mistyped limit in place.** Putting it right on a later line can restart `due since` in the plan.
- **Rounding can move a vessel by up to 1 mg of each kind for each `day` line.** Two that each gain 0.4 mg a day end a year with 0 and 365 mg, and not 146 each. A `shared` line can also move it by up to what one liter leaves behind.

## Reading a plan

`--plan DAYS` looks from 1 to 3650 days past the log's last event. It needs a log that has a limit and an event. Each vessel gets one of these forecasts.

| Forecast | Meaning |
|-|-|
| `due since DATE: LIMITS` | It has been due without a break since that date, and has reached those limits now. A cleaning that leaves it due is no break. |
| `due on DATE: LIMITS` | That's the first day on which its pace takes it to a limit, with all the limits that it reaches on that day. |
| `not due by DATE` | Its pace takes it to no limit by the plan's end. |
| `never fed, so no forecast` | No `day` line has given it a flow above 0. |

A line ends with `(last fed DATE)` if that was before the report's date.

A vessel's pace is what it gained on the last 14 dates on which it was fed, or on all of them if there are fewer, divided by their number. `--recent N`, from 1 to 365, changes the 14. Several `day` lines on one date count as one date, and cleanings and swaps leave the pace alone.

**A forecast is early for a plant that rests on some days,** since it adds the pace on every calendar day. **It's late if fouling speeds up.** A date with only a trickle of flow counts fully toward a pace, and so puts a forecast off too.

## Using the library

Add the library to your own project with `stet add DIR local/foulant`, where DIR is this folder. The program below keeps a ledger with no log. Save it as src/main.stet, and run it with `stet run src/main.stet`. Its comments show what it prints.

```stet
import local/foulant { Cleaning, Day, Feed, Flow, Kind, Ledger, Limits }

fn main() {
  var ledger = Ledger()
  for name in ["A1", "A2"] { ledger.add_vessel(name) }

  flows: List<(Text, Flow)> = [("A1", 300), ("A2", 100)]
  added = ledger.record_day(Day { feed: Feed { scale: 0.04 }, flows: Map.of_pairs(flows) })
  Console.print("{added.scale} mg added")  // 16000 mg added

  vessels: Set<Text> = Set.of(["A1"])
  wash = Cleaning { chemistry: :acid, fraction: 0.5, kinds: Set.of(Kind.all), vessels }
  removed = ledger.clean(wash)
  Console.print("{removed.scale} mg removed")  // 9000 mg removed

  due = Limits { scale: 4000 }.due_vessels(ledger)
  Console.print("due: {due.keys().join(", ")}")  // due: A2
}
```

**If a vessel is listed twice in `flows`, this example keeps only its last flow,** since `Map.of_pairs` drops the others.

A ledger's `vessels` and `total` hold the estimates, and `swap_vessel(name)` replaces a vessel. `add_vessel` takes any name, even one that a log can't have.

If you have a log's text, `foulant.replay(log)` gives a `Season`, which has its ledger, its limits and its last event's date. `foulant.plan(log, 30)`, or `foulant.plan(log, 30, recent: 7)`, gives the command's plan as a `Plan`, or none if there's no limit or no event. Its `vessels` are in the printed order, each with a `name`, a `forecast` and `last_fed`. Both calls fail with a `LogError` at the log's first mistake.

## What's proved, and what's only tested

Stet's compiler proves these promises for every log. They matter most to an operator.

1. **The books balance.** No deposit goes below zero, a day adds exactly its estimate, and after every event the vessels add up to the train's total.
2. **A cleaning does only what it says.** It never removes more than was there, and leaves the vessels that it didn't name alone.
3. **No line is skipped,** unless it's blank or a comment. Each is applied once and in order, or else the log is refused.
4. **No fouled vessel is left off the list.** The vessels that are called due are exactly those whose estimates have reached a limit.
5. **A `due on` date is never a day early or late** for the vessel's recent pace.

The proofs are about the arithmetic on your log, and can't say that it matches what's in a real vessel. They also end before the results are laid out as text and printed, which is only tested.

### All that's proved

Of the ledger, whether a log or your own program drives it:
- No vessel's deposit of any kind goes below zero.
- After every event, the vessels' deposits of each kind add up to the train's recorded total.
- A day adds exactly its estimate across all vessels. A vessel that was offline gains nothing.
- Each vessel gains what its own flow leaves behind, to within 1 mg of each kind. That's for one `day` line, so the rounding can add up over a season.
- A cleaning removes the stated fraction of the chosen kinds, rounded down, and never more than was there. If its chemistry's target is one of those kinds, that kind loses the fraction twice over. Other kinds, and vessels that it didn't name, don't change.
- A swap leaves that vessel clean, and the others as they were. Vessels stay in the order in which they were added.
- The ledger refuses an event only if it names an unknown vessel, or is a day whose liters or resulting milligrams won't fit in 64 bits. A refused event changes nothing.
- The vessels that are called due are exactly those that have reached a limit, in the train's order, each with just the limits that it has reached.

Of reading a log:
- A line that's accepted is read as what it says: its date, names, numbers, chemistry and kinds, and a day's flows in their order. Splitting it into words, and the value of a written number or date, are left to Stet's own library.
- Only blank lines and comments are skipped. A word such as `#2` never names a vessel, and starts a comment only if it's the line's first word.
- A `day` line's form is chosen by the word that follows its analysis, whatever its vessels are called.
- A `shared` line's parts add up to exactly its reading, and no two differ by more than a liter, with the larger ones first. A vessel that it doesn't name isn't fed by it, and gains nothing.
- The result is that of applying each line once, in the log's order. That covers the vessels, every milligram in each, each limit and the last event's date.
- A log is refused exactly when a line can't be read, adds a vessel that's already there, goes back in time, or has an event that the ledger refuses, or when a `shared` line names no vessel or may have lost its reading. The error has the first such line's number.
- A log that holds a zero byte is always refused.
- Taking the reading out of any `shared` line of a log that's accepted gives a log that isn't.
- No vessel in a log that's accepted has `=` in its name.
- A limit stays in force until a later line names that same limit, and only `none` removes one.
- A vessel that's due stays due until it's cleaned or swapped, or a limit that it has reached is raised or removed.

Of the report, up to the point where its rows are laid out as text:
- Each vessel has a row with its own masses, and the last row has the train's total.
- The list of due vessels has every vessel that has reached a limit, and no other.
- It says "No vessel is due for cleaning." exactly when there are limits and no vessel has reached one.

Of a plan, up to the point where it's put into words:
- There's a plan exactly when the log has an event and leaves a limit in force. It ends the given number of days after the last event, or on 9999-12-31 if that's sooner.
- It has each vessel once, with the date on which it was last fed.
- It says `due since` of exactly the vessels that the report calls due, with the date since which each has been due without a break, and just the limits that it has reached now.
- A `due on` date is the first day on which the vessel's unrounded pace takes it to a limit, however large the masses, and comes with just the limits that are reached on that day.
- A vessel is `not due by` the end only if it was fed, and reaches no limit until after then.
- Adding a cleaning or a swap to the end of a log never makes a vessel's due date earlier, or gives a due date to one that had none.
- With a plan, a log comes to the same vessels, masses, limits and date as without, or is refused at the same line.

Keeping a ledger, reading a log and making a plan can't panic, unless memory runs out. No rule rests on a check at run time.

### What's only tested

- A line that's well formed can be read.
- A line with a repeat, a stray word or a line break inside it is refused.
- A `day` or `limits` line that's joined onto a line with no comment is refused.
- Any kind of space separates words, and a comment is accepted unless it starts like `#2`.
- An error gives the right reason, in the right words.
- The report is put together rightly, with its headings, date and columns, and the names of the limits beside a due vessel.
- A plan's vessels, and the limits beside each, are in the right order and worded rightly, and 14 is the default for `--recent`.
- The command reads its options and its input, prints its results, and exits with the right code.

The tests write generated seasons as logs, and compare their reports and plans with a plain model's after each step. Those seasons have up to five vessels that are added at any time, one with a number for its name. They also have changing dates, limits that are set and removed, flows in any order, shared readings, and mistakes.

A script runs 3,650 days of 300 vessels through the built command, and compares every line of the report. It does the same for the longest plan, from 3,361 dates, and checks that 3,360 `shared` lines give the same report and plan as their parts do.

## Finding your way in the code

`stet prove --thorough` checks the proofs, and `stet test --thorough --scripts` runs the tests. foulant.stet is what other projects import, and the rest of the code is in src.

| Job | Files |
|-|-|
| Keeping the estimates | ledger, deposit, filtration, cleaning, due |
| Reading and replaying a log | replay, lines, entry, reading, season, problem |
| Making a plan | plan, trends, pace, projection |
| The command and what it prints | main, report |
| What the claims compare the code with | wording, history, plan_rules |
| Lemmas, and the promises that compare two calls | proofs/ |
| What the tests share | model.tests, helpers.tests |
