# Notes

## Open questions about the spec
- **When is a range bar full?** SPEC.md doesn't say whether the value that breaks the range belongs to the old bar or the new one. Here it starts the new one, so no bar is ever wider than its range, and no bars are made up to bridge a jump.
- **What of an observation that arrives late?** It's refused, even if its time bar is still open. A caller whose feed is out of order has to sort it first. The alternative is to let it into an open time bar, and refuse it only once that bar is finished.
- **What of one wild observation?** It's accepted, and the builder may then refuse the good ones. After a time far in the future, they're all late. After a quantity near the largest Int, they're too large until the bar ends, which a count bar then does only with quantities of 0. The caller has to check its feed, or start a new builder. The alternative is for the caller to set limits on both.
- **May a quantity be zero?** Yes, since a bid or a reading may have no size. It moves the open, high, low and close, and has no weight in the average. A negative quantity isn't allowed.
- **Should coarsening refuse a period that it has only some bars of?** It doesn't, since a series may begin in the middle of an hour. So a caller who passes each batch of minutes by itself gets a finished hour that holds just the last batch, with no warning. README.md says how to avoid that. The alternative is a coarsener that keeps its open bar between calls, as a builder does.
- **Should combining notice every bar that's repeated or swapped?** It goes by times alone, so among bars of a single instant it can't: a repeat is counted twice, and a swap changes the open and close. One large observation makes equal volume bars, which have to be accepted. The alternative is to number the bars.
- **Should weeks start on Mondays?** Without an origin, periods are counted from the start of 1970 in UTC. So periods of 7 days start on Thursdays, and those of 7 minutes at other times each day. The alternative is to count from a Monday.
- **Does a builder have to survive a restart?** It can't be saved, or started from an open bar, so a caller has to add that bar's observations again. Bars have no saved format either, and one that's rebuilt from damaged data can panic.

## Rules that must always hold
1. No quantity is lost or made up: the quantities in all bars, including the open one, equal the quantity received.
2. A finished volume bar holds exactly its target, even when one observation spans several bars.
3. An empty time bar is marked empty, and has no invented high or low.
4. A bar's open, high, low and close are the first, highest, lowest and last values that went into it, and its average is weighted by their quantities.
5. Time bars follow each other with no gap or overlap, and each observation is in the bar that covers its time.
6. A combined bar sums up the observations behind its finer bars. So `coarsen` of count or volume bars, and `coarsen_by_time` of time bars, give the bars that the same observations would have made at the coarser size.
7. An observation that's refused changes nothing.

## Other rules
- A time series begins with the period of its first observation or its first `advance`. There are no empty bars before that.
- A time bar whose observations all have a quantity of 0 isn't empty.
- Periods have a fixed length, so they don't follow calendar months or daylight saving.
- A count, volume or range bar starts at its first observation and ends at its last.
- An observation that's split is counted only in the bar where it begins, so the counts add up to the number of observations. A volume bar that holds only the excess has a count of 0.
- An observation that exactly fills a volume bar leaves nothing in the next, and no bar is open until another arrives.
- `advance` does nothing under the other rules, or with a time before the open bar's end. An observation from before the time that it was given can still join the open bar.
- `average()` rounds a tie to the even number, unless it's given another rounding.
- `float_average()` is right to 15 digits, and is never below the low or above the high, taken as floats.
- `coarsen` only counts bars. So its groups of time bars needn't line up with the clock, and its groups of range bars aren't the bars of any wider range.
- Bars that are combined may have gaps between them. A coarser bar sums up just the bars that it was given, and `coarsen_by_time` leaves out a period that has none.
