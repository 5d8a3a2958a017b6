# Notes

## Open questions about the spec
None.

## Rules that must always hold
1. No quantity is lost or made up: the quantities in all bars, including partial ones and the open one, equal the quantity accepted, however the target is changed. A call hands its bars over once, so that counts those which the caller has yet to read. A caller who follows README.md can account for every unit, even after stopping early.
2. A volume bar that a builder hands over holds exactly its target, even when one observation spans several bars, unless it's marked partial, and then it holds less. Its target is the builder's when it's handed over. A partial bar doesn't count as a finished volume bar.
3. An empty time bar is marked empty, and has no invented high or low.
4. A bar's open, high, low and close are the first, highest, lowest and last values that went into it, and its average is weighted by their quantities.
5. Time bars never overlap, and each observation is in the bar that covers its time. They have no gap within a window, or at all without a schedule.
6. A combined bar sums up the observations behind its finer bars. So `coarsen` of count or volume bars, and `coarsen_by_time` of time bars, give the bars that the same observations would have made at the coarser size, marks included, once both have handed them over. Volume bars only have a coarser size while their target is unchanged.
7. An observation, a bar or a change of target that's refused changes nothing.
8. After any sequence of calls, the bars that a coarsener has returned, and its open one, are those that the whole-list call gives for the bars that it accepted. That call is `coarsen` for a factor, and `coarsen_by_time` for periods, with the same schedule.
9. The quantities in those bars, including partial ones and the open one, equal the quantity of the bars that it accepted.
10. With a schedule, every bar and its observations lie within one window.
11. The number of bars that a call has left is exact, up to the largest Int, and asking for it doesn't get slower with a longer schedule.

## Other rules
- The value that breaks a range starts the next bar. So no bar is wider than its range, and none is made up to bridge a jump.
- A late observation is refused, even while its time bar is open. A caller whose feed is out of order has to sort it first.
- A wild time or quantity is accepted, and checking the feed is the caller's job. After a time far in the future, the good observations are all late. After a quantity near the largest Int, they're too large until the bar ends, which a count bar then does only with quantities of 0.
- A quantity may be 0, but not negative. Such an observation moves the open, high, low and close, and has no weight in the average.
- Without a schedule, periods count from the start of 1970 in UTC, unless they're given an origin. So periods of 7 days start on Thursdays, and those of 7 minutes at other times each day.
- A builder isn't saved or resumed, and nor is a coarsener. Bars have no saved format.
- A time series begins with the period of its first observation or its first `advance`. There are no empty bars before that. If that `advance` is outside the windows, it begins at the next opening.
- A time bar whose observations all have a quantity of 0 isn't empty.
- Periods have a fixed length, so only a schedule makes them follow calendar months or daylight saving.
- A count, volume or range bar starts at its first observation and ends at its last.
- An observation that's split is counted only in the bar where it begins, so the counts add up to the number of observations. A volume bar that holds only the excess has a count of 0.
- An observation that exactly fills a volume bar leaves nothing in the next, and no bar is open until another arrives.
- `advance` does nothing with a time before the open time bar's end. Under the other rules it does nothing unless it reaches a close. An observation from before the time that it was given can still join the open bar.
- `average()` rounds a tie to the even number, unless it's given another rounding.
- `float_average()` is right to 15 digits, and is never below the low or above the high, taken as floats.
- `coarsen` only counts bars. So its groups of time bars needn't line up with the clock, and its groups of range bars aren't the bars of any wider range.
- Bars that are combined may have gaps between them. A coarser bar sums up just the bars that it was given, and `coarsen_by_time` leaves out a period that has none.
- Coarsening accepts a period that it has only some bars of, since a series may begin in the middle of an hour.
- Bars of a single instant are taken in the order given, and aren't numbered. So a repeat is counted twice, and a swap changes the open and close.
- A coarsener refuses a bar exactly when the whole-list call would refuse the bars accepted so far followed by this one, and with the same problem. So a bar that starts before the last accepted one ends is late, even when no bar is open.
- A coarsener has no open bar before its first bar, or when the last bar that it accepted ended a group or reached the end of its period.
- A call's time and a coarsener's memory don't grow with the number of bars that it has taken.
- Without a schedule, a partial bar marks its group but doesn't end it.
- A schedule may have no windows, and then every observation and bar is refused as closed.
- With a schedule, a whole list that has a late bar is refused as late, even if an earlier bar is in no window.
- A coarsener has no clock. So a group or a period that a close cuts short stays open until a bar shows that, by reaching the close or being from a later window, or for a group, by being partial.
