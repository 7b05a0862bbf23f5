# Notes

## Rules that must always hold
1. No vessel's deposit of any kind ever goes below zero, and a cleaning never removes more than was there.
2. After every event, the vessels' deposits of each kind add up to the train's recorded total of that kind.
3. What a day adds across all vessels is exactly the day's estimate, and each vessel gets its share by flow.
4. A `shared` line divides exactly its reading among the vessels that it names, and no other gains anything from it. No two parts differ by more than a liter, and the spare liters go to the vessels that are named first. It counts like a `flows` line that lists those parts in the same order.
5. A cleaning leaves the vessels that it didn't name unchanged.
6. An event that's refused changes nothing.
7. A replay applies every entry of the log once, as it's written and in order, or stops at the first mistake.
8. Taking the reading out of a `shared` line that's accepted always gives a log that's refused.
9. No vessel in a log that's accepted has `=` in its name.
10. A limit stays in force until a later line names that same limit.
11. The report calls a vessel due, and the plan says `due since` of it, exactly when it has reached a limit.
12. A vessel that's due stays due until it's cleaned or swapped, or a limit that it has reached is raised or removed.
13. A `due on` date is never a day early or late for the vessel's pace, however large the masses.
14. Asking for a plan changes neither the report nor which logs are accepted.
15. Logging a cleaning or a swap never brings a vessel's due date forward.

## Other rules that a user would notice
- A lab's raw concentration has to be scaled by the part that sticks before it's logged as a feed analysis.
- Masses are whole milligrams. A day's estimate is rounded to the nearest, with a half going up.
- A vessel's share of a day is the step in the rounded running total, taken in the order in which the day lists its flows. So listing them in another order can move a milligram between vessels.
- A deposit of a few milligrams may outlast any cleaning short of 100%, since each wash's removal is rounded down.
- The only way to carry deposits into a new season is to keep adding to the same log.
- Events may share a date, so a day can be split around a cleaning.
- A date far in the future is accepted.
- A vessel whose part of a `shared` reading is 0 liters wasn't fed by that line, though it still has to be in the train. That's every vessel of `shared 0`, and C in `shared 0.002 A B C`.
- A `day` line has to give all three kinds, even those that are 0.
- A vessel, kind or limit that's given twice on a line is refused. So is a number with too many decimals (trailing zeros aside), which is never rounded.
- A concentration, a flow or a percentage may have an exponent, so a name such as `1E1` could pass for a reading too.
- `vessels` and `limits` lines may come anywhere, but a vessel has to be added before an event names it.
- A line ends at a line feed, with or without a carriage return, and the last line needn't have one. Any other line break in the middle of a line is refused, since it could hide an event in a comment. Those are a carriage return, a vertical tab, a form feed, U+0085, U+2028 and U+2029.
- A byte order mark at the log's start is ignored.
- Limits come from the log, with no defaults. With none set, or none left, the report says that it can't tell which vessels are due.
- A vessel may be called `shared` or `flows`.
- A limit of 0 is refused. `none` has to be in lower case, and counts as giving that limit.
- Vessels' names are case-sensitive. Names that only look alike, such as one with a zero-width space, are different vessels.
- In a plan, the vessels that are due now come first, then those that will be due, those that won't be by the plan's end, and those that were never fed. The first two groups go by date, and the train's order settles the rest.
- A date on which a vessel was fed counts toward its pace even if it gained nothing, and however long ago it was.
- A vessel may stay due by passing from one limit to another, so the limits beside `due since` needn't have been reached on that date.
- A `limits` line that makes a vessel due takes the date of the last event above it. One that leaves it under every limit is a break in its being due, even if the next line puts the limit back.
- An option that's given twice is refused.
