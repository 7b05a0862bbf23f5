# Reviews

## 2027-01-07: the whole program, after `shared` was added

**No bug was found.**

### What was tried
- 6,000 random logs, each compared line by line with a new model of the report and the plan. They mixed both forms of `day`, cleanings, swaps, limits within 1 mg of a deposit, masses near 64 bits, and vessels called `shared`, `flows`, `600` and `A=1`. All agreed, including the 97 that were refused as too large.
- About 120 cases by hand: odd numbers and dates, malformed `shared` lines, options, line endings, byte order marks, control characters in names, a linked log, a full disk, and the report piped back in.
- The library, from another project: README.md's example, refused days, and `replay` and `plan` of a `shared` log.
- Large logs. Ten years of 2,000 vessels, 876,000 `day` lines, and 200,000 vessels each took under 4 s with the longest plan. With `--plan`, 20,000 `limits` lines over 20,000 vessels took 20 s, but no plant has such a log.

### For the owner to decide
Each of these follows README.md or NOTES.md, and exits with 0, but could leave a fouled vessel off the list. Below, DAY stands for `2027-01-04 day scale=0.04 silt=0.02 biofilm=0.01`, and the log has `limits scale=8000` unless another is given.

1. **Should a forgotten reading be caught when vessels are named by numbers?** With vessels 101, 102 and 103, `DAY shared 600 101 102 103` makes all three due. `DAY shared 101 102 103` gives them 0, 2020 and 2020 mg of scale, and "No vessel is due for cleaning." The ticket wants a missing reading refused, but this is also a valid line for 101 cubic meters. Names such as `1.1` and `1E1` do the same, and README.md's warning doesn't suggest the second.
2. **Should a line that's the same as the one above it be refused?** After `DAY flows A1=1000`, the line `2027-01-05 clean acid 50% scale A1` leaves 10000 mg, and A1 is still due. Pasted twice, it leaves 2500 mg, and no vessel is due. README.md warns only of a day that's pasted twice, which errs toward cleaning too soon.
3. **Should a last line with no line feed get a warning?** `DAY shared 600 A1 A2 A3`, cut off after `A2`, gives 12000, 12000 and 0 mg in place of 8000 each, so A3 isn't due. `A3=220`, cut off at `A3=22`, gives 880 mg. A day that's appended to an unfinished `# note` is lost.
4. **Should `#` straight before a vessel's name be refused, as `#2` is?** Someone may write `DAY shared 600 A1 #A2 A3` to take A2 offline. That drops A3 too, and gives A1 all 24000 mg.
5. **Should a date with a trickle of flow count fully toward a pace?** With `limits scale=40000` and DAY's analysis, `A=200` on January 1 and `A=0` on January 2 give `due on 2027-01-06`. With `A=0.1` on January 2, it's `due on 2027-01-10`, so more flow gives a later date.
6. **Should a date far in the future be refused?** With `limits scale=20000` and 200 cubic meters shared by A and B on January 1, 2 and 3, A is `due on 2027-01-05`. Adding `2072-01-04 swap B`, a slip for 2027, makes that `due on 2072-01-06`.
7. **Should rounding be carried from day to day?** A year of `biofilm=0.000004 shared 200 A B` gives A 0 mg and B 365 mg, where each should have 146. With `limits biofilm=100`, A is `not due by 2037-12-28`. This matters only where a vessel gains a few mg a line or less.

The question at the top of NOTES.md, on who gets the liters that are left over, moves at most a liter a line, and did no harm in these trials.
