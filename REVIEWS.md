# Reviews

## 2027-01-07, at f85b4d1
No bug found.

### What was tried
All of it was done from a separate program, which added the package with `stet add` and was built with `stet build`.
- 40,000 random series, against a model written in Python for this review. They mixed `add`, `advance` and `set_target` under all four rules, with and without a schedule. They had ties, late calls, quantities of 0, windows that touch, times a microsecond from a boundary, and numbers at the ends of an Int and a Moment. Their bars were then combined, and coarsened twice over, by a coarsener and by the whole-list calls. Every bar (the first 30 of each call), refusal, `size()` and average agreed.
- 20 million observations through a builder and a coarsener, under each rule, with 1, 1,000 and 2 million windows. Each run took about a second, and kept its quantity. A million builders on the longest schedule took 0.3 s, and making and coarsening 5 million bars of one instant took 0.9 s.
- Building or editing a `Schedule` without its check, setting `builder.rule` directly, and forgetting the result of `set_target`. None of those compiles.

### For the owner to decide
The package does each of these as documented, but they could hurt a user.
1. **Lowering the target is often refused,** though the ticket allows any target. With a target of 100 and (1, 10, 60), `set_target(50)` fails as `:overfull(60)`. On a steady feed, going from the ticket's 60,000 to 10,000 was refused at 83% of 100,000 moments. This is the open question in NOTES.md.
2. **README.md's New York example throws away the bars that `add` returns,** with `_ = daily.add(trade)`. As written there are none. But in a copy with `Periods(1h)` and another trade of 500 at 10:00, each day's output began at 11:30, and the 500 was in no printed bar.
3. **One wrong time stops a builder for good.** After 1,799,227,800 s, a time with a digit too many, 17,992,278,010 s, returned 269,884,170 minute bars. The next good observation was late, since the series had reached the year 2540. One wrong quantity does much the same to count bars: after the largest Int, a quantity of 1 is `:too_large`.
4. **A bar of a single instant that's sent twice is counted twice.** `combine` of the same volume bar of 10, twice, holds 20, with no refusal.
5. **A period with bars missing looks complete.** Given only an hour's last minute, `coarsen_by_time` returns a finished hour with no mark.
6. **A day's last coarser bar can wait until the next window.** With windows of 0 to 100 and 200 to 300, a target of 10 and a factor of 3, (5, 1, 20) and then `advance` to 150 leave a group of 20 open in the coarsener. No call tells it that the window has closed.

Also noticed: with a factor and a schedule, a bar from 90 to 110 over a close at 100 is rightly refused, but the text says that it "crosses the start of a period", and there are no periods.

### What's called proved
README.md said that only a call which reaches a close returns a partial bar. In a scratch copy where the empty time bars in a gap were marked partial, with no schedule, all 163 claims were still proved, and 10 tests failed. So that part is only tested.
