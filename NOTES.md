# Notes

## Open questions about the spec
None.

## Rules that must always hold
1. No quantity is lost or made up: the quantities in all the bars of a builder or a coarsener, including partial ones and the open one, equal the quantity that it accepted, however the target is changed. A call hands its bars over once, so that counts those which the caller has yet to read. A caller who follows README.md can account for every unit, even after stopping early.
2. A volume bar that a builder hands over holds exactly its target, even when one observation spans several bars, unless it's marked partial, and then it holds less. Its target is the builder's when it's handed over. A partial bar doesn't count as a finished volume bar.
3. An empty time bar is marked empty, and has no invented high or low.
4. A bar's open, high, low and close are the first, highest, lowest and last values that went into it, and its average is weighted by their quantities.
5. Time bars never overlap, and each observation is in the bar that covers its time. They have no gap within a window, or at all without a schedule.
6. A combined bar sums up the observations behind its finer bars. So `coarsen` of count or volume bars, and `coarsen_by_time` of time bars, give the bars that the same observations would have made at the coarser size, marks included, once both have handed them over. Volume bars only have a coarser size while their target is unchanged.
7. An observation, a bar or a change of target that's refused changes nothing.
8. After any sequence of calls, a coarsener agrees with the whole-list call, which is `coarsen` for a factor and `coarsen_by_time` for periods, with the same schedule. The bars that it has returned, and its open one, are those that the call gives for the bars that it accepted. It refuses a bar exactly when the call would refuse those bars followed by this one, and with the same problem.
9. With a schedule, every bar and its observations lie within one window.
10. The number of bars that a call has left is exact, up to the largest Int, and asking for it doesn't get slower with a longer schedule.

## Other rules
- An observation with a quantity of 0 moves the open, high, low and close, and has no weight in the average. A time bar that has only such observations isn't empty.
- After a quantity near the largest Int, observations are too large until the bar ends, which a count bar then does only with quantities of 0.
- An observation that exactly fills a volume bar leaves nothing in the next, and no bar is open until another arrives.
- `float_average()` is right to 15 digits, and is never below the low or above the high, taken as floats.
- Periods have a fixed length, so only a schedule makes them follow calendar months or daylight saving.
- With a schedule, time bars begin with the period of the first call that's accepted. If that's an `advance` to a time outside the windows, they begin at the next opening.
- A schedule may have no windows, and then every observation and bar is refused as closed.
- With a schedule, a whole list that has a late bar is refused as late, even if an earlier bar is in no window.
- A builder isn't saved or resumed, and nor is a coarsener. Bars have no saved format.
