# Reviews

## 2027-01-07, at f85b4d1
No bug found.

### What was tried
All of it was done from a separate program, which added the package with `stet add` and was built with `stet build`.
- 40,000 random series, against a model written in Python for this review. They mixed `add`, `advance` and `set_target` under all four rules, with and without a schedule. They had ties, late calls, quantities of 0, windows that touch, times a microsecond from a boundary, and numbers at the ends of an Int and a Moment. Their bars were then combined, and coarsened twice over, by a coarsener and by the whole-list calls. Every bar (the first 30 of each call), refusal, `size()` and average agreed.
- 20 million observations through a builder and a coarsener, under each rule, with 1, 1,000 and 2 million windows. Each run took about a second, and kept its quantity. A million builders on the longest schedule took 0.3 s, and making and coarsening 5 million bars of one instant took 0.9 s.
- Building or editing a `Schedule` without its check, setting `builder.rule` directly, and forgetting the result of `set_target`. None of those compiles.

### For the owner to decide
The package does each of these as documented, but they could hurt a user.
1. **Lowering the target is often refused,** though the ticket allows any target. With a target of 100 and (1, 10, 60), `set_target(50)` fails as `:overfull(60)`. On a steady feed, going from the ticket's 60,000 to 10,000 was refused at 83% of 100,000 moments. This is the open question in NOTES.md.
2. **README.md's New York example throws away the bars that `add` returns,** with `_ = daily.add(trade)`. As written there are none. But in a copy with `Periods(1h)` and another trade of 500 at 10:00, each day's output began at 11:30, and the 500 was in no printed bar.
3. **One wrong time stops a builder for good.** After 1,799,227,800 s, a time with a digit too many, 17,992,278,010 s, returned 269,884,170 minute bars. The next good observation was late, since the series had reached the year 2540. One wrong quantity does much the same to count bars: after the largest Int, a quantity of 1 is `:too_large`.
4. **A bar of a single instant that's sent twice is counted twice.** `combine` of the same volume bar of 10, twice, holds 20, with no refusal.
5. **A period with bars missing looks complete.** Given only an hour's last minute, `coarsen_by_time` returns a finished hour with no mark.
6. **A day's last coarser bar can wait until the next window.** With windows of 0 to 100 and 200 to 300, a target of 10 and a factor of 3, (5, 1, 20) and then `advance` to 150 leave a group of 20 open in the coarsener. No call tells it that the window has closed.

Also noticed: with a factor and a schedule, a bar from 90 to 110 over a close at 100 is rightly refused, but the text says that it "crosses the start of a period", and there are no periods.

### What's called proved
README.md said that only a call which reaches a close returns a partial bar. In a scratch copy where the empty time bars in a gap were marked partial, with no schedule, all 163 claims were still proved, and 10 tests failed. So that part is only tested.

## 2027-01-07, at 8289dc4
No bug found. This review looked where the one above didn't, and left what's called proved alone.

### What was tried
All but the last was done from a separate program that added the package.
- 225,000 bars built by hand, as from saved data, in 9,000 series, against a new model in Python. They included bars that no builder makes, such as empty instants, partial marks anywhere, the largest count, and an observation at the bar's very end. After each bar, the coarsener and the whole-list call agreed with the model, by factor and by time, with and without a schedule, refusals included.
- 90,000 averages under all seven roundings, against exact fractions. All agreed, and `float_average()` was never off by more than 3 parts in 10^16.
- Those cases and 9,000 series of builder calls, in an optimized build, a development build and JavaScript, with numbers around 2^53 and at the ends of an Int. All three printed the same.
- Other ways to read a call's bars: `count`, `first`, `last`, `get`, `map`, `filter`, a copy that's half read, and `next` after the end. They agreed with `list()` and `size()`.
- 200 builders and coarseners that shared one schedule on four cores. They made as many bars as on one core, and kept their quantity.
- Two million builders, each with its own schedule, whose bars were dropped unread or half read. Memory stayed under 14 MB.
- Taking or editing `builder.open`, editing a schedule's windows in place, and forging a `Coarsener` or a `Finished`. None of those compiles. A target or a length of 0 panics in the caller, as documented.
- `stet release --scripts`, which the gate doesn't run. It passed.

### For the owner to decide
None of these breaks a written rule, but they could hurt a user. They're numbered on from the six above, which are still open. Times are seconds.

7. **Asking for weeks with a schedule gives days, with no warning.** With five daily windows and a trade of 10 in each, `Periods(7 * 24h)` gave five unmarked bars of 10, from a builder and from `coarsen_by_time`. That follows from keeping each bar within a window, but README.md shows that very length for weeks. Coarsening the days without the schedule gave one week of 50, which README.md doesn't suggest.
8. **Leaving a loop over a call's bars early loses the rest.** With a target of 100, (1, 10, 350) returns three bars. After a `break` at the first, the caller had 100, the open bar held 50, and 200 was gone. A failure in the loop's body, such as a save or a coarsener's refusal, leaves it in the same way. README.md's examples loop like this, and it doesn't warn of it.
9. **Volume bars can't reliably be coarsened by time.** A day of 7 a second, in bars of 1,000, went to a coarsener of hours. It refused 19 bars as `:crosses`, so a caller who carries on has hours that lack 19,000 of 604,800, and aren't marked.
10. **An open volume bar that's passed to a coarsener can be counted twice.** With a target of 100, pass on the open bar after (1, 1, 60), and then the bar that (2, 1, 40) finishes. The coarsener holds 160 of the 100 observed. README.md says not to do this, but only a time bar was refused for it.
11. **A bar that a close should have ended can still hold up a change of target.** The windows are 0 to 100 and 200 to 300, the target is 100, and (5, 1, 60) is added. In the night, without an `advance`, `set_target(50)` is refused as `:overfull(60)`. README.md's way round then hands over the 60 unmarked, where `advance` to 150 would have marked it partial. It doesn't say to advance first.
12. **With a schedule, `size()` goes through the windows that are left on every call.** So reading a long gap by `while bars.size() > 0` is quadratic. For the empty minutes of 250 trading days it took 0.06 s, for 2,500 days 5.6 s, and for 10,000 days 97 s, where `list()` took 0.13 s. Only the comment on `size()` gives that cost.
