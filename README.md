# bars
Folds weighted observations, such as trades, bids or flow readings, into open, high, low and close bars. A bar ends by time, count, volume or range, and finished bars can be combined into coarser ones.

Add the package with `stet add PATH/TO/THIS/FOLDER local/bars`, and then:

```stet
import local/bars { Builder, Observation }

fn main() {
  var builder = Builder(:volume(100))
  for (second, value, quantity) in [(1, 10, 60), (2, 20, 170)] {
    for bar in builder.add(Observation { time: Moment.from_seconds(second), value, quantity }) {
      seen = bar.summary else continue  // Only a time bar can be empty.
      Console.print("{seen.open} to {seen.close}, average {seen.average() else panic("it holds 100")}")
    }
  }

  if builder.open is some(bar) { Console.print("{bar.quantity()} carried forward") }
}
```
```text
10 to 20, average 14
20 to 20, average 20
30 carried forward
```

demo/main.stet is a longer program, which makes each kind of bar.

## What ends a bar
| Rule | A bar ends |
|-|-|
| `:time(Periods(5m))` | With its period, once a later time is seen. It covers its start but not its end. A period with no observations has an empty bar. Periods line up with the clock in UTC, or with a time of yours, as in `Periods(24h, origin)`. |
| `:count(50)` | With its 50th observation. |
| `:volume(1000)` | As soon as it holds a quantity of 1000. The rest of that observation goes into the bars that follow. |
| `:range(20)` | When a value would put its high and low more than 20 apart. That value starts the next bar. |

## Calls
| Call | What it does |
|-|-|
| `builder.add(observation)` | Returns the bars that the observation finished. Its value is any Int, and its quantity any Int from 0 up. Check a quantity from outside with `NonNegative.of(n)`, since a negative one panics. |
| `builder.advance(now)` | Returns the time bars that have ended by `now`. Call it from a timer, so that bars finish while nothing is observed. |
| `builder.open` | The bar that's being filled, if any. Read it when your data ends, or you'll miss the last stretch. |
| `combine(bars)` | Makes one bar of them all. |
| `coarsen(bars, 10)` | Makes one bar of each 10. It returns the `finished` ones, and an `open` one of any left over. |
| `coarsen_by_time(bars, Periods(1h))` | The same, with one bar for each hour that has any bars. |

A `Bar` has a `start`, an `end` and a `summary`, which is none if it `is_empty()`. A `Summary` has the `open`, `high`, `low` and `close`, the `quantity`, the `count` of observations and the exact `weighted_sum`. Its `average()` is rounded to a whole number, and `float_average()` keeps the fraction. Both are none if the quantity is 0.

`add` and `advance` take constant time and memory, and the bars that they return are only made as you loop over them. A wild quantity or time can still finish billions, so if you don't trust your feed, look at the result's `size()` before you call its `list()`. A time far in the future also makes the observations after it late, so check such a feed's times before you add them.

A call that's refused fails with a `Problem`:

| Problem | Why |
|-|-|
| `:late(time)` | An observation is earlier than the one before it or belongs to a finished time bar, or a bar starts before the one before it ends. Equal times are fine. |
| `:too_large` | One bar's quantity or count wouldn't fit in an Int. |
| `:time_out_of_range` | A period would start or end beyond a Moment's range, some 18,000 years from 1970. |
| `:crosses(time)` | A bar that was given to `coarsen_by_time` is in two of its periods. |

## What's proved
For any sequence of calls to a builder (proved.stet):
- The quantities in all bars, including the open one, equal the quantity of the observations that were accepted.
- A finished volume bar holds exactly its target, and the open one holds less.
- Time bars cover one period each, with no gap or overlap, and every accepted observation's time is in one of them.
- A time bar is empty exactly when nothing was observed in its period. Otherwise its high and low are the highest and lowest values that were.

For each call:
- A late observation is refused. Any other is accepted, unless it comes up against the limits of an Int or a Moment. A refusal leaves the builder as it was.
- When bars are combined or coarsened, their total quantity is kept. The result of `combine` is empty only if they all were, and otherwise has their highest high and lowest low.
- `average()` is between the low and the high, and less than 1 from `weighted_sum / quantity`.
- Nothing in the package panics or overflows.

## What's only tested
- A bar's open, close, times, count and weighted sum, the quantity of each single time bar, the high and low of the other kinds, and where count and range bars end. These are compared with plain models, on generated series.
- That coarsening time, count or volume bars gives the bars that the coarser rule would have made, and which bars it refuses.
- That `advance` finishes the same bars as later observations would have, and how averages are rounded.

If you build a `Bar` or a `Summary` yourself, such as from saved data, it's checked as it's built. One that contradicts itself, such as with a low above its high, panics. So does a period, a count, a volume or a factor that isn't positive, or a negative range. `Positive.of(n)` checks a number from outside.
