# Reviews

The owner has settled every question below. The slips in 1 and 9 are now refused, and the rest stay as they're described. README.md has today's rules and warnings.

## 2027-01-07: the whole program, after `shared` was added

**No bug was found.**

### What was tried
- 6,000 random logs, each compared line by line with a new model of the report and the plan. They mixed both forms of `day`, cleanings, swaps, limits within 1 mg of a deposit, masses near 64 bits, and vessels called `shared`, `flows`, `600` and `A=1`. All agreed, including the 97 that were refused as too large.
- About 120 cases by hand: odd numbers and dates, malformed `shared` lines, options, line endings, byte order marks, control characters in names, a linked log, a full disk, and the report piped back in.
- The library, from another project: README.md's example, refused days, and `replay` and `plan` of a `shared` log.
- Large logs. Ten years of 2,000 vessels, 876,000 `day` lines, and 200,000 vessels each took under 4 s with the longest plan. With `--plan`, 20,000 `limits` lines over 20,000 vessels took 20 s, but no plant has such a log.

### Questions for the owner, now settled
Each of these follows README.md or NOTES.md, and exits with 0, but could leave a fouled vessel off the list. Below, DAY stands for `2027-01-04 day scale=0.04 silt=0.02 biofilm=0.01`, and the log has `limits scale=8000` unless another is given.

1. **Should a forgotten reading be caught when vessels are named by numbers?** With vessels 101, 102 and 103, `DAY shared 600 101 102 103` makes all three due. `DAY shared 101 102 103` gives them 0, 2020 and 2020 mg of scale, and "No vessel is due for cleaning." The ticket wants a missing reading refused, but this is also a valid line for 101 cubic meters. Names such as `1.1` and `1E1` do the same, and README.md's warning doesn't suggest the second.
2. **Should a line that's the same as the one above it be refused?** After `DAY flows A1=1000`, the line `2027-01-05 clean acid 50% scale A1` leaves 10000 mg, and A1 is still due. Pasted twice, it leaves 2500 mg, and no vessel is due. README.md warns only of a day that's pasted twice, which errs toward cleaning too soon.
3. **Should a last line with no line feed get a warning?** `DAY shared 600 A1 A2 A3`, cut off after `A2`, gives 12000, 12000 and 0 mg in place of 8000 each, so A3 isn't due. `A3=220`, cut off at `A3=22`, gives 880 mg. A day that's appended to an unfinished `# note` is lost.
4. **Should `#` straight before a vessel's name be refused, as `#2` is?** Someone may write `DAY shared 600 A1 #A2 A3` to take A2 offline. That drops A3 too, and gives A1 all 24000 mg.
5. **Should a date with a trickle of flow count fully toward a pace?** With `limits scale=40000` and DAY's analysis, `A=200` on January 1 and `A=0` on January 2 give `due on 2027-01-06`. With `A=0.1` on January 2, it's `due on 2027-01-10`, so more flow gives a later date.
6. **Should a date far in the future be refused?** With `limits scale=20000` and 200 cubic meters shared by A and B on January 1, 2 and 3, A is `due on 2027-01-05`. Adding `2072-01-04 swap B`, a slip for 2027, makes that `due on 2072-01-06`.
7. **Should rounding be carried from day to day?** A year of `biofilm=0.000004 shared 200 A B` gives A 0 mg and B 365 mg, where each should have 146. With `limits biofilm=100`, A is `not due by 2037-12-28`. This matters only where a vessel gains a few mg a line or less.

The question that NOTES.md had, on who gets the liters that are left over, moves at most a liter a line, and did no harm in these trials.

## 2027-01-07: a second review, of what the first didn't try

**No bug was found.**

### What was tried
- The release build, made as README.md says, on 60,000 logs against a new model that reads the raw bytes. Most logs were damaged by a stray byte, a cut or a pasted stretch, and many numbers had exponents or long runs of zeros. Every report and plan agreed, and so did the line number of each of the 42,559 refusals.
- Older versions. The 9,828 of those logs that the program accepted before `shared` give the same report and plan today, and the same report as before `--plan` was added.
- What's left to Stet's own library: every Unicode character that's allowed in a name, every date from year 1 to 9999 in a log, and a `due on` date for each day of five centuries.
- A cleaning or a swap put into the middle of 4,169 logs, since the proof covers only one at the end. No due date came forward.
- Input that comes a byte at a time, from a named pipe or a terminal, or is stopped by a signal or a reset connection. Also a log that's replaced while it's read, a slow reader, and a limit on the output's size. No partial report exited with 0.
- The library, from another project: empty days and cleanings, odd names, a copied ledger, refused events, and adding a day to a replayed season.
- Speed: 100,000 tied vessels in a plan, 10 MB of zeros in a number, daily changes of limit for ten years, and two million library calls. Each took about a second or less.

### Questions for the owner, now settled
These go on from the seven above, with the same DAY, and give no error either.

8. **Should README.md warn that a limit applies to every vessel, wherever its line is?** After `vessels A`, `limits scale=8000` and `DAY flows A=300`, A is due. Someone who then adds a second stage, or pastes in another train's log, with `vessels B` and `limits scale=20000`, raises A's limit too, and gets "No vessel is due for cleaning."
9. **Should a `vessels` line that has another line joined to it be refused?** Any word is a name, so `vessels B DAY flows A=300` adds vessels called `2027-01-04`, `day`, `scale=0.04` and so on. The day is lost, and A isn't due. `vessels B limits scale=8000` loses its limit in the same way. The odd rows do show in the table.
10. **Should a mistyped limit that's put right on the next line restart `due since`?** With A due since 2027-01-04 and a last event on 2027-03-01, `limits scale=80000` and then `limits scale=8000` make it `due since 2027-03-01`. NOTES.md says so, but it hides eight weeks of waiting. Mending the wrong line in place avoids it.
11. **Should README.md's library example warn of a vessel that's listed twice?** It builds a day's flows with `Map.of_pairs`, which keeps only a name's last flow. `[("A1", 300), ("A1", 100), ("A2", 100)]` gives A1 4000 mg of scale, and the 300 cubic meters are lost. A log refuses the same slip, but the ledger never sees it.
