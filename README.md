# bars
Folds weighted observations, such as trades, bids or flow readings, into open, high, low and close bars. A bar ends by time, count, volume or range, and finished bars can be combined into coarser ones. A schedule keeps them within trading hours.

Add the package with `stet add PATH/TO/THIS/FOLDER local/bars`, and then:

```stet
import local/bars { Builder, Observation }

fn main() {
  var builder = Builder(:volume(100))
  for (second, value, quantity) in [(1, 10, 60), (2, 20, 170)] {
    for bar in builder.add(Observation { time: Moment.from_seconds(second), value, quantity }) {
      seen = bar.summary else continue  // Only a time bar can be empty.
      Console.print("{seen.open} to {seen.close}, average {seen.average() else panic("it holds 100")}")
    }
  }

  if builder.open is some(bar) { Console.print("{bar.quantity()} carried forward") }
}
```
```text
10 to 20, average 14
20 to 20, average 20
30 carried forward
```

**A call hands its bars over once, and those that are dropped unread are lost.** They're no longer in the builder, and no later call returns them. Leaving a `for` early drops the rest, whether by `break`, `return` or a failure in its body, and `_ = builder.add(…)` drops them all. That goes for every call of a builder or a coarsener. If you may have to stop, as when saving a bar fails, see Stopping early.

demo/main.stet is a longer program, which makes each kind of bar.

## What ends a bar
| Rule | A bar ends |
|-|-|
| `:time(Periods(5m))` | With its period, once a later time is seen. It covers its start but not its end. A period with no observations has an empty bar. Periods are counted from the start of 1970 in UTC, or from a time of yours, as in `Periods(24h, origin)`. So weeks start on Thursdays, and `Periods(7 * 24h, Moment.epoch() + 4 * 24h)` starts them on Mondays. |
| `:count(50)` | With its 50th observation. |
| `:volume(1000)` | As soon as it holds a quantity of 1000. The rest of that observation goes into the bars that follow. |
| `:range(20)` | When a value would put its high and low more than 20 apart. That value starts the next bar. |

## Calls
| Call | What it does |
|-|-|
| `builder.add(observation)` | Returns the bars that the observation finished. Its value is any Int, and its quantity any Int from 0 up. Check a quantity from outside with `NonNegative.of(n)`, since a negative one panics. |
| `builder.advance(now)` | Returns the time bars that have ended by `now`, or under another rule, the bar that a close has ended. Call it from a timer, so that bars finish while nothing is observed. Pass the time less your feed's longest delay, or observations that are still on their way will be late. |
| `builder.set_target(5000)` | Gives a builder of volume bars a new target, which `builder.rule` then reports. It returns the open bar if that holds exactly the new target, and it's refused if that holds more. With a schedule, call `advance` first. See Changing the volume target. |
| `builder.open` | The bar that's being filled, if any. Read it when your data ends, or you'll miss the last stretch. |
| `coarsener.add(bar)` | Takes one finished bar, and returns the coarser bars that it finished, oldest first. `Coarsener(:factor(10))` groups bars as `coarsen` does, and `Coarsener(:time(Periods(1h)))` as `coarsen_by_time` does. With periods or a schedule it can return two: the one that was open, and the new bar's own. |
| `coarsener.open` | The coarser bar that's being filled. There's none before the first bar, or after one that ended its group or reached the end of its period. |
| `combine(bars)` | Makes one bar of them all. |
| `coarsen(bars, 10)` | Makes one bar of each 10. It returns the `finished` ones, and an `open` one of any left over. |
| `coarsen_by_time(bars, Periods(1h))` | The same, with one bar for each hour that has any bars. |

`combine`, `coarsen` and `coarsen_by_time` take a whole list. They remember nothing between calls, and can't tell that bars are missing: given just an hour's last minute, `coarsen_by_time` returns a finished hour that holds only that minute. So if your bars come a few at a time, use a `Coarsener`, as below.

A `Bar` has a `start`, an `end`, a `summary`, which is none if it `is_empty()`, and the mark `is_partial`, which is explained under Trading hours. A `Summary` has the `open`, `high`, `low` and `close`, the `quantity`, the `count` of observations and the exact `weighted_sum`. Its `average()` is rounded to a whole number, and `float_average()` keeps the fraction. Both are none if the quantity is 0.

`add` and `advance` take constant memory, and without a schedule, constant time. The bars that they return are only made as you loop over them, and those that you drop unread are lost. To loop twice, you loop over a `copy`. A wild quantity or time can still finish billions, so if you don't trust your feed, look at the result's `size()` before you call its `list()`. A time far in the future also makes the observations after it late, so check such a feed's times before you add them.

`size()` is the number of bars left to read, and takes constant time, however long the schedule is. It stops at the largest Int, and one call can finish a bar more than that: with a schedule and a target of 1, a partial bar of quantity 0, and then the bars of an observation of the largest Int. The observation is accepted and every bar can be read, but `size()` is one too few until you've read the first.

A call that's refused fails with a `Problem`:

| Problem | Why |
|-|-|
| `:late(time)` | An observation is earlier than the one before it or than the start of the open time bar or a close that `advance` has reached, or a bar starts before the one before it ends. For a coarsener that's the last bar that it accepted, even when no bar is open. Equal times are fine. |
| `:too_large` | One bar's quantity or count wouldn't fit in an Int. |
| `:time_out_of_range` | A period would start or end beyond a Moment's range, some 18,000 years from 1970. With a schedule, none does. |
| `:crosses(time)` | A bar that was given to `coarsen_by_time`, or to a coarsener with periods, is in two of its periods. With a factor and a schedule, a bar runs past its window's close. An observation at that very time counts as past it. |
| `:closed(time)` | An observation, or the start of a bar, is in none of the schedule's windows, and isn't late. |
| `:bad_window(index)` | A window that was given to `Schedule` doesn't close after it opens, or opens before the previous one closes. This is the first such, counting from 0. |
| `:not_by_volume` | `set_target` was called on a builder of time, count or range bars. |
| `:overfull(held)` | `set_target` was given less than the open bar already holds, which is `held`. |

## Stopping early
A `for` uses up a call's result. To be able to stop, keep the result and read it with `next()`. It stays good through later calls. A bar that `next()` has returned is no longer in it, so look at each bar in a `copy` first, and only move on once that bar is saved:

```stet
import local/bars { Bar, Builder, Finished, Observation }

type SaveFailed {}

// This stands in for your database. Its second and third tries fail.
type Store { tries: Int = 0 }

fn Store.save(edit self, bar: Bar) {
  @tries += 1
  if [2, 3].has(@tries) { fail SaveFailed {} }
  average = bar.summary?.average() else panic("it holds 100")
  Console.print("saved quantity {bar.quantity()}, average {average}")
}

// Saves bars, oldest first. If a save fails, that bar and those after it stay in `unsaved`.
fn save_all(edit unsaved: Deque<Finished>, edit store: Store) {
  while edit unsaved.first() is some(bars) {
    while (copy bars).first() is some(bar) {
      store.save(bar) catch _ {
        Console.print("a save failed, with {bars.size()} bars left from its call")
        return
      }

      _ = bars.next()
    }

    unsaved.pop_front()
  }
}

fn main() {
  var builder = Builder(:volume(100)), unsaved = Deque<Finished>(), store = Store {}
  for (second, value, quantity) in [(1, 10, 350), (2, 20, 50)] {
    bars = builder.add(Observation { time: Moment.from_seconds(second), value, quantity })
    if bars.size() > 0 { unsaved.push_back(bars) }
    save_all(edit unsaved, edit store)
  }

  // With a real database, wait between these tries.
  while not unsaved.is_empty() { save_all(edit unsaved, edit store) }
  Console.print("still open: {builder.open?.quantity() else 0}")
}
```
```text
saved quantity 100, average 10
a save failed, with 2 bars left from its call
a save failed, with 2 bars left from its call
saved quantity 100, average 10
saved quantity 100, average 10
saved quantity 100, average 15
still open: 0
```

A copy is cheap, however many bars are left. The unread bars are only in memory, so they're lost if your program ends first.

## Changing the volume target
`set_target` takes any positive target, with or without a schedule. The open bar keeps what it holds and fills up to the new target, and so do the bars after it, in later windows too. A change has no time, so what's late or closed stays as it was. Bars that earlier calls returned are untouched, even if you haven't read them yet.

**With a schedule, `advance` to the present before each change.** Since a change has no time, it can't know that a window has closed. Until `advance` or `add` tells the builder so, that window's last bar is still open, and a change can be refused for it, or hand it over without its partial mark. If your feed lags, first add the observations from before the close, which `advance` would make late.

| The open bar holds | The change |
|-|-|
| Less than the new target, or there's none | Returns no bars. |
| Exactly the new target | Finishes that bar, and returns it. So loop over the result, as you do with `add`. |
| More than the new target | Is refused as `:overfull(held)`, and the old target stays. The bar would be too large, and it can't be cut, since it doesn't keep its observations. |

After `:overfull(held)`, you can wait until the open bar holds little enough. Or you can end that bar at once, at the size that it has, by making `held` the target first. `change_target` advances and then does that, here once while a window is open and once after its close:

```stet
import local/bars { Builder, Finished, Observation, Positive, Schedule, Window }

fn print(take finished: Finished) {
  for bar in take finished {
    Console.print("a {if bar.is_partial { "partial" } else { "full" }} bar of {bar.quantity()}")
  }
}

fn change_target(edit builder: Builder, target: Positive, now: Moment) {
  print(builder.advance(now))  // If a close has ended the open bar, this hands it over.
  print(builder.set_target(target) catch :overfull(held) {
    print(builder.set_target(held))
    builder.set_target(target)
  })
}

fn at(second: Int) -> Moment { Moment.from_seconds(second) }

fn main() {
  windows = [Window { open: at(0), close: at(100) }, Window { open: at(200), close: at(300) }]
  var builder = Builder(:volume(100), Schedule(windows))
  print(builder.add(Observation { time: at(1), value: 10, quantity: 80 }))
  change_target(edit builder, 70, at(50))
  print(builder.add(Observation { time: at(60), value: 20, quantity: 130 }))
  change_target(edit builder, 50, at(150))
  print(builder.add(Observation { time: at(210), value: 30, quantity: 70 }))
  Console.print("still open: {builder.open?.quantity() else 0}")
}
```
```text
a full bar of 80
a full bar of 70
a partial bar of 60
a full bar of 50
still open: 20
```

A bar doesn't record its target, and `coarsen` only counts bars. So bars of 10, 10 and 30 make one of 50, by a factor of 3.

## Minutes and hours from one feed
```stet
import local/bars { Builder, Coarsener, Observation, Periods }

fn main() {
  var minutes = Builder(:time(Periods(1m))), hours = Coarsener(:time(Periods(1h)))
  for second in 0..=7200 {
    trade = Observation { time: Moment.from_seconds(second), value: 100 + second, quantity: 1 }
    for minute in minutes.add(trade) {
      for hour in hours.add(minute) {
        seen = hour.summary else continue  // An empty hour has nothing to print.
        Console.print("{seen.open} to {seen.close}, quantity {seen.quantity}")
      }
    }
  }

  Console.print("still open: {(hours.open?.quantity() else 0) + (minutes.open?.quantity() else 0)}")
}
```
```text
100 to 3699, quantity 3600
3700 to 7299, quantity 3600
still open: 1
```

Pass on the bars that `advance` returns in the same way. If `hours.add` refuses a bar, this program ends with that problem. To carry on, you'd have to keep that bar and the unread ones, as in Stopping early. `hours.open` holds only finished minutes, so what came after them is still in `minutes.open`. Don't pass on an open bar before your data has ended, since it would be taken for a finished one. A coarsener's time for each `add`, and its memory, don't grow with the bars that it has taken.

## Trading hours
A `Schedule` is a list of windows in order, each of which covers its opening but not its close. They may touch, and differ in length. Pass one as the last argument of `Builder`, `Coarsener`, `coarsen` or `coarsen_by_time`, and every bar stays within one window. This program makes a bar for each weekday from 9:30 to 16:00 in New York, across a change of the clocks:

```stet
import local/bars { Builder, Finished, Observation, Periods, Schedule, Window }
import time { Date, TimeOfDay }
import tzdata
import zone { LocalTime, Zone }

fn when(city: Zone, date: Date, hour: time.Hour, minute: time.MinuteOrSecond) -> Moment {
  local = LocalTime { date, time: TimeOfDay { hour, minute, second: 0, ms: 0 } }
  :unique(moment) = city.to_moment(local) else panic("the clocks only change at night")
  moment
}

fn print(city: Zone, take finished: Finished) {
  for bar in take finished {
    hours = "{city.format("%a %H:%M", bar.start)} to {city.format("%H:%M %Z", bar.end)}"
    Console.print("{hours}, from {bar.start}, quantity {bar.quantity()}")
  }
}

fn main() {
  new_york = tzdata.load("America/New_York") else panic("it's in the database")

  // The clocks go forward on Sunday the 14th. Leave out a market's holidays here too.
  days = Date { year: 2027, month: 3, day: 11 }.through(Date { year: 2027, month: 3, day: 16 })
  windows = days
    .filter(day => day.weekday() <= 5)
    .map(day => Window { open: when(new_york, day, 9, 30), close: when(new_york, day, 16, 0) })

  var daily = Builder(:time(Periods(24h)), Schedule(windows))
  for day in days {
    trade = Observation { time: when(new_york, day, 12, 0), value: 100, quantity: day.day }
    print(new_york, daily.add(trade)) catch problem { Console.print("refused: {problem}") }
    print(new_york, daily.advance(when(new_york, day, 16, 0)))
  }
}
```
```text
Thu 09:30 to 16:00 EST, from 2027-03-11T14:30:00.000Z, quantity 11
Fri 09:30 to 16:00 EST, from 2027-03-12T14:30:00.000Z, quantity 12
refused: no window is open at 2027-03-13T17:00:00.000Z
refused: no window is open at 2027-03-14T16:00:00.000Z
Mon 09:30 to 16:00 EDT, from 2027-03-15T13:30:00.000Z, quantity 15
Tue 09:30 to 16:00 EDT, from 2027-03-16T13:30:00.000Z, quantity 16
```

| With a schedule | What's different |
|-|-|
| Time bars | They're counted from each window's opening, whatever origin the `Periods` have, and a window's last bar ends at its close. There are none between windows. Once the series has begun, a window with no observations has its empty bars. They're never partial. |
| Count, volume and range bars | Nothing is carried past a close. An observation in a later window first hands over the open bar, marked `is_partial`, and then starts afresh. A partial bar is one that the close ended before its rule did, so it isn't a finished volume bar, and holds less than one. |
| `advance` | It works under every rule. A time at or after a close hands over the rest of that window's bars, and makes anything before that close late. Outside the windows no bar is open. |
| Coarsening by time | The periods are a builder's, so a length of a day gives one bar for each window of a day or less. These bars are never partial. |
| Coarsening by a factor | A group also ends with a bar that's partial or reaches the close, or just before a bar from a later window. A group that ends with too few bars is partial. |

With or without a schedule, a bar that's made by a factor or by `combine` is partial if any of its bars is.

Everything after the last window is closed, so list windows as far ahead as your program will run. A long schedule doesn't slow the calls: their time grows only with the windows that they pass, however many bars those have. Builders share a schedule without copying it.

## What's proved
For any sequence of calls to a builder, including refused ones and changes of target, with or without a schedule (proved.stet and laws/):
- The quantities in all bars, including partial ones and the open one, equal the quantity of the observations that were accepted. That also holds if you stop anywhere in a call's bars, keep the rest, and read them after later calls.
- A bar sums up the observations that went into it: their first, highest, lowest and last values, their first and last times, and their count, quantity and weighted sum. An observation that's split is counted only in the bar where it begins. For volume bars with a schedule, this rule is only tested.
- Without a schedule, time bars cover one period each, with no gap or overlap, starting with the period of the first call that's accepted. Every accepted observation goes into the bar that covers its time, and a bar is empty exactly when nothing was observed in its period.
- Count bars take the observations in order. One that's handed over has exactly its target, unless it's partial. Partial bars and the open bar have fewer.
- A volume bar that's handed over holds exactly the target then in force, unless it's partial. Partial bars and the open bar hold less. The target in force is the last one that the builder accepted, and `builder.rule` reports it.
- Without a schedule, volume bars take the units of quantity in order, each at the value that it was observed with.
- Range bars take the observations in order. None is wider than the limit, and each that isn't partial ends only because the next value didn't fit.
- An observation is refused as late exactly when a later one was accepted, or `advance` has reached a close after it or, for time bars, a later period.

With a schedule, also (laws/schedule.stet):
- Every bar and its observations lie within one window.
- Each time bar is one period of a window, and isn't partial. They never overlap, and have no gap while a window is open.
- Once an accepted call has reached a close, no bar from before it is open, and any observation from before it is late.

For each call to a builder (builder.stet):
- An observation that isn't late is refused as closed exactly when it's in none of a schedule's windows. Otherwise it's refused only if its bar's quantity or count wouldn't fit in an Int, or, without a schedule, its period wouldn't fit in a Moment's range. `advance` is refused only for that last reason.
- A change of target is refused exactly when the builder isn't one of volume bars, or its open bar holds more than the new target. One that's accepted hands over the open bar, unaltered, if that holds exactly the new target. It changes nothing else but the target.
- A refusal leaves the builder as it was. So does an `advance` to a time before the open time bar's end, or under another rule, one that reaches no new close.
- A partial bar is only returned by a call that reaches a new close. For empty time bars without a schedule, it's only tested that they aren't partial.
- `add`, `advance` and `set_target` never allocate.

For combining without a schedule (combine.stet and laws/combining.stet):
- `combine` merges all the bars, `coarsen` each group of them, and `coarsen_by_time` those that start in each period. Their total quantity is kept.
- A merged bar is empty exactly when its bars all were. Otherwise it has the open, high, low, close, quantity and weighted sum of all the observations behind them, and the sum of their counts.
- A bar from `combine` or `coarsen` is partial exactly when one of its bars is.
- A bar that starts before the one before it ends is refused, and `coarsen_by_time` also refuses one that isn't within one period in a Moment's range. Any others are accepted, if their total quantity and count fit in an Int. That includes bars of a single instant that you've swapped or repeated, since their times can't show it.
- The problem that a refusal names is one that the bars have, at the time that it gives.

For any sequence of calls to a coarsener, including refused ones, with or without a schedule (coarsener.stet and laws/coarsening.stet):
- The bars that it has returned, and its open one, are those that `coarsen` or `coarsen_by_time` gives for the bars that it accepted. With a schedule, it's only tested that these sum up the observations behind them.
- The quantities in those bars, including partial ones and the open one, equal the quantity of the bars that it accepted.
- With a schedule, each of those bars and its observations lie within one window.
- It refuses a bar exactly when `coarsen` or `coarsen_by_time` refuses the accepted bars followed by this one, and with the same problem.
- A refusal leaves it as it was, and `add` never allocates.

And:
- `average()` is the whole number nearest to `weighted_sum / quantity`, or the even one in a tie. Given another rounding, it rounds that way. It's always less than 1 away, and between the low and the high. It and `float_average()` are none exactly when the quantity is 0.
- A list of windows is refused exactly when one doesn't close after it opens, or opens before the previous one closes, and the problem names the first.
- Without a schedule, periods are counted from the origin that you give, or else from the start of 1970.
- A result's `size()` is the number of bars that `next()` has yet to return, up to the largest Int.
- Nothing in the package panics or overflows. But your own code panics if it passes a bad value, such as a negative quantity: see What's checked at run time.

The proofs about a series read its bars with `next()`. Reading them with `for` or `list()` goes through Stet's own library, which they take on trust.

## What's only tested
Besides the three gaps that are named above:
- The value of `float_average()`, and that it's between the low and the high.
- That two ways of making a series give the same bars: coarsening time, count or volume bars against building them at the coarser size, marks included, and calling `advance` against waiting for later observations. No proof compares them.
- With a schedule, where a series of time bars begins.
- That bars which are read after a change of target are those that were returned before it.
- The text of each problem.
- That coarsening accepts bars whose total doesn't fit in an Int, as long as each coarser bar's does.
- That a call which finishes billions of bars returns at once, and that a long schedule doesn't slow a call, `size()` or `next()`. test/count_down.py times those two in a built program.

Each rule is also compared with a plain model, on small series in good order (tests/model.tests), and on ones with late calls and numbers of any size (tests/hostile.tests, and tests/hostile_bars.tests for coarsening, with and without a schedule). tests/scheduled_model.tests does that for a builder with a schedule, and tests/target_model.tests for one whose target changes. test/readme.py runs the programs on this page, as shown and with other trades, periods and failed saves, and checks that each accounts for all its quantity. It also compares the marks that `change_target` gives with a plain model.

## What's checked at run time
If you build a `Bar` or a `Summary` yourself, such as from saved data, it's checked as it's built. It panics if its times are out of order, or its open, close or average isn't between its low and its high. A period, a target or a factor that isn't positive panics too, even in `set_target`, as does a negative quantity or range. `Positive.of(n)` and `NonNegative.of(n)` check a number from outside.
