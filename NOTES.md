# Notes

## Open questions about the spec
- **How does a feed analysis become mass?** The spec gives no fouling model. Here the analysis says how many mg of each kind a liter of feed *leaves behind*, and the day's estimate is that times the flow. A lab's raw concentration has to be scaled by the part that sticks before it's logged.
- **How much more does a chemistry remove of its target?** The target is treated as if washed twice: the stated fraction goes, and then that fraction of what's left. So 60% takes 84% of the target, and no fraction can take more than all. Acid targets scale, alkaline silt, and biocide biofilm.
- **What if the target isn't one of the chosen kinds?** It's left alone, like any kind that wasn't chosen.
- **When is a vessel due?** When it has reached a limit that the operator gives, for one kind or for the three together. There are no default limits.
- **Must the log's last line end in a line feed?** It needn't, since some editors leave it out. So a log that's cut off in `A3=220` is read as `A3=22`, and an event that's appended to an unfinished comment or `vessels` line is lost. Requiring the line feed would catch the first, and warn of the second if the log is replayed before the append.
- **Should a `day` line that's repeated be refused?** It counts twice, even if it was pasted twice by mistake. Refusing it would also refuse a day that's split into equal halves.
- **Should a date far in the future be refused?** 2072 for 2027 is accepted, and heads the report, until the next event is refused for going backward. No mass depends on it. Refusing it needs the clock or a longest gap.
- **Which names may a vessel have?** Any word that doesn't start with `#`. Names that only look alike, such as one with a zero-width space, are different vessels. Allowing only some characters would catch the look-alikes.
- **Is a milligram a day fine enough?** Rounding isn't carried from day to day, so a vessel can drift by up to 1 mg of each kind for each `day` line. Two that each gain 0.4 mg a day end a year with 0 and 365 mg, and not 146 each. Keeping nanograms would end that.

## Rules that must always hold
1. No vessel's deposit of any kind ever goes below zero.
2. A cleaning never removes more than was there.
3. After every event, the vessels' deposits of each kind add up to the train's recorded total of that kind.
4. What a day adds across all vessels is exactly the day's estimate, and each vessel gets its share by flow.
5. A cleaning leaves the vessels that it didn't name unchanged.
6. An event that's refused changes nothing.
7. A vessel that has reached a limit is always called due, and no other is.
8. A replay applies every entry of the log once, as it's written and in order, or stops at the first mistake.
9. A vessel that's due stays due until it's cleaned or swapped, or a limit that it has reached is raised or removed.
10. A limit stays in force until a later line names that same limit.

## Other rules that a user would notice
- Masses are whole milligrams. A day's estimate is rounded to the nearest, with a half going up.
- A vessel's share of a day is the step in the rounded running total, taken in the order in which the day lists its flows. So listing them in another order can move a milligram between vessels.
- Each wash's removal is rounded down, so a deposit of a few milligrams may outlast any cleaning short of 100%.
- Every vessel starts clean. To carry deposits into a new season, keep adding to the same log.
- Events on one date apply in the log's order. Two `day` lines on one date both count, so that a day can be split around a cleaning.
- A `day` line has to give all three kinds, even those that are 0.
- A vessel, kind or limit that's given twice on a line is refused. So is a number with too many decimals (trailing zeros aside), which is never rounded.
- `vessels` and `limits` lines may come anywhere, but a vessel has to be added before an event names it.
- A line ends at a line feed, with or without a carriage return. Any other line break in the middle of a line is refused, since it could hide an event in a comment. Those are a carriage return, a vertical tab, a form feed, U+0085, U+2028 and U+2029.
- Any white space separates words, including a no-break space.
- With no limits, the report says that it can't tell which vessels are due.
- Vessels are reported in the order in which they were added, and their names are case-sensitive.
