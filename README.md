# bars
Folds weighted observations, such as trades, bids or flow readings, into open, high, low and close bars. A bar ends by time, count, volume or range, and finished bars can be combined into coarser ones.

Add the package with `stet add PATH/TO/THIS/FOLDER local/bars`, and then:

```stet
import local/bars { Builder, Observation }

fn main() {
  var builder = Builder(:volume(100))
  for (second, value, quantity) in [(1, 10, 60), (2, 20, 170)] {
    for bar in builder.add(Observation { time: Moment.from_seconds(second), value, quantity }) {
      seen = bar.summary else continue  // Only a time bar can be empty.
      Console.print("{seen.open} to {seen.close}, average {seen.average() else panic("it holds 100")}")
    }
  }

  if builder.open is some(bar) { Console.print("{bar.quantity()} carried forward") }
}
```
```text
10 to 20, average 14
20 to 20, average 20
30 carried forward
```

demo/main.stet is a longer program, which makes each kind of bar.

## What ends a bar
| Rule | A bar ends |
|-|-|
| `:time(Periods(5m))` | With its period, once a later time is seen. It covers its start but not its end. A period with no observations has an empty bar. Periods are counted from the start of 1970 in UTC, or from a time of yours, as in `Periods(24h, origin)`. So weeks start on Thursdays, and `Periods(7 * 24h, Moment.epoch() + 4 * 24h)` starts them on Mondays. |
| `:count(50)` | With its 50th observation. |
| `:volume(1000)` | As soon as it holds a quantity of 1000. The rest of that observation goes into the bars that follow. |
| `:range(20)` | When a value would put its high and low more than 20 apart. That value starts the next bar. |

## Calls
| Call | What it does |
|-|-|
| `builder.add(observation)` | Returns the bars that the observation finished. Its value is any Int, and its quantity any Int from 0 up. Check a quantity from outside with `NonNegative.of(n)`, since a negative one panics. |
| `builder.advance(now)` | Returns the time bars that have ended by `now`. Call it from a timer, so that bars finish while nothing is observed. Pass the time less your feed's longest delay, or observations that are still on their way will be late. |
| `builder.open` | The bar that's being filled, if any. Read it when your data ends, or you'll miss the last stretch. |
| `coarsener.add(bar)` | Takes one finished bar, and returns the coarser bars that it finished, oldest first. `Coarsener(:factor(10))` groups bars as `coarsen` does, and `Coarsener(:time(Periods(1h)))` as `coarsen_by_time` does. With periods it can return two: the one that was open, and the new bar's own. |
| `coarsener.open` | The coarser bar that's being filled. There's none before the first bar, or after one that completed its group or reached the end of its period. |
| `combine(bars)` | Makes one bar of them all. |
| `coarsen(bars, 10)` | Makes one bar of each 10. It returns the `finished` ones, and an `open` one of any left over. |
| `coarsen_by_time(bars, Periods(1h))` | The same, with one bar for each hour that has any bars. |

`combine`, `coarsen` and `coarsen_by_time` take a whole list. They remember nothing between calls, and can't tell that bars are missing: given just an hour's last minute, `coarsen_by_time` returns a finished hour that holds only that minute. So if your bars come a few at a time, use a `Coarsener`, as below.

A `Bar` has a `start`, an `end` and a `summary`, which is none if it `is_empty()`. A `Summary` has the `open`, `high`, `low` and `close`, the `quantity`, the `count` of observations and the exact `weighted_sum`. Its `average()` is rounded to a whole number, and `float_average()` keeps the fraction. Both are none if the quantity is 0.

`add` and `advance` take constant time and memory, and the bars that they return are only made as you loop over them. A wild quantity or time can still finish billions, so if you don't trust your feed, look at the result's `size()` before you call its `list()`. A time far in the future also makes the observations after it late, so check such a feed's times before you add them.

A call that's refused fails with a `Problem`:

| Problem | Why |
|-|-|
| `:late(time)` | An observation is earlier than the one before it or than the start of the open time bar, or a bar starts before the one before it ends. For a coarsener that's the last bar that it accepted, even when no bar is open. Equal times are fine. |
| `:too_large` | One bar's quantity or count wouldn't fit in an Int. |
| `:time_out_of_range` | A period would start or end beyond a Moment's range, some 18,000 years from 1970. |
| `:crosses(time)` | A bar that was given to `coarsen_by_time`, or to a coarsener with periods, is in two of its periods. |

## Minutes and hours from one feed
```stet
import local/bars { Builder, Coarsener, Observation, Periods }

fn main() {
  var minutes = Builder(:time(Periods(1m))), hours = Coarsener(:time(Periods(1h)))
  for second in 0..=7200 {
    trade = Observation { time: Moment.from_seconds(second), value: 100 + second, quantity: 1 }
    for minute in minutes.add(trade) {
      for hour in hours.add(minute) {
        seen = hour.summary else continue
        Console.print("{seen.open} to {seen.close}, quantity {seen.quantity}")
      }
    }
  }
}
```
```text
100 to 3699, quantity 3600
3700 to 7299, quantity 3600
```

Pass on the bars that `advance` returns in the same way. `hours.open` holds only finished minutes, so what came after them is still in `minutes.open`. Don't pass on an open bar before your data has ended, since it would be taken for a finished one. A coarsener's `add` takes constant time and memory, however many bars it has taken.

## What's proved
For any sequence of calls to a builder, including refused ones (proved.stet and laws/):
- The quantities in all bars, including the open one, equal the quantity of the observations that were accepted.
- A bar's open, high, low and close are the first, highest, lowest and last values that went into it. Its times, count, quantity and weighted sum are those of the same observations.
- Time bars cover one period each, with no gap or overlap, from that of the first call that's accepted. Every accepted observation goes into the one that covers its time, and a bar is empty exactly when nothing was observed in its period.
- Count bars take the observations in order. A finished one has exactly its target, and the open one has fewer.
- Volume bars take the units of quantity in order, each at the value that it was observed with. A finished one holds exactly its target, and the open one holds less.
- Range bars take the observations in order. None is wider than the limit, and each ends only because the next value didn't fit.
- An observation is refused as late exactly when a later one was accepted, or `advance` has moved on to a later period.

For each call to a builder (builder.stet):
- An observation that isn't late is refused only if its bar's quantity or count wouldn't fit in an Int, or its period wouldn't fit in a Moment's range. `advance` is refused only for the second reason.
- A refusal leaves the builder as it was. So does an `advance` to a time before the open bar's end.
- `add` and `advance` never allocate.

For combining (combine.stet and laws/combining.stet):
- `combine` merges all the bars, `coarsen` each group of them, and `coarsen_by_time` those that start in each period. Their total quantity is kept.
- A merged bar is empty exactly when its bars all were. Otherwise it has the open, high, low, close, quantity and weighted sum of all the observations behind them, and the sum of their counts.
- A bar that starts before the one before it ends is refused, and `coarsen_by_time` also refuses one that isn't within one period in a Moment's range. Any others are accepted, if their total quantity and count fit in an Int. That includes bars of a single instant that you've swapped or repeated, since their times can't show it.
- The problem that a refusal names is one that the bars have, at the time that it gives.

For any sequence of calls to a coarsener, including refused ones (coarsener.stet and laws/coarsening.stet):
- The bars that it has returned, and its open one, are those that `coarsen` or `coarsen_by_time` gives for the bars that it accepted.
- The quantities in those bars, including the open one, equal the quantity of the bars that it accepted.
- It refuses a bar exactly when that call refuses the accepted bars followed by this one, and with the same problem.
- A refusal leaves it as it was, and `add` never allocates.

And:
- `average()` is the whole number nearest to `weighted_sum / quantity`, or the even one in a tie. Given another rounding, it rounds that way. It's always less than 1 away, and between the low and the high. It and `float_average()` are none exactly when the quantity is 0.
- Periods are counted from the origin that you give, or else from the start of 1970.
- Nothing in the package panics or overflows.

The proofs about a series read its bars with `next()`. Reading them with `for` or `list()` goes through Stet's own library, which they take on trust.

## What's only tested
- The value of `float_average()`, and that it's between the low and the high.
- That two ways of making a series give the same bars: coarsening time, count or volume bars against building them at the coarser size, and calling `advance` against waiting for later observations. What each way holds is proved, but no proof compares them.
- The text of each problem.
- That coarsening accepts bars whose total doesn't fit in an Int, as long as each coarser bar's does.
- That a call which finishes billions of bars returns at once.

Each rule is also compared with a plain model, on small series in good order (tests/model.tests), and on ones with late calls and numbers of any size (tests/hostile.tests, and tests/hostile_bars.tests for coarsening). test/readme.py runs the two programs on this page.

## What's checked at run time
If you build a `Bar` or a `Summary` yourself, such as from saved data, it's checked as it's built. It panics if its times are out of order, or its open, close or average isn't between its low and its high. A period, a count, a volume or a factor that isn't positive panics too, as does a negative range. `Positive.of(n)` checks a number from outside.
