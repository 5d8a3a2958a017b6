# bars
This package turns a stream of observations, such as trades, bids or flow readings, into bars. An observation is a time, a whole-number value such as a price in cents, and a quantity. A bar sums up one stretch of them. It has their first, highest, lowest and last values, which are called its open, high, low and close, and their total quantity and weighted average. You choose whether a bar ends by time, count, volume or range. You can also combine bars into coarser ones, and keep them within trading hours.

You give each observation to a `Builder`, which returns the bars that it finished. The program below makes a bar of each 100 units, so its second trade is split over three bars. To try it, make a project with `stet new DIR tool empty`. In that folder, run `stet add PATH/TO/THIS/FOLDER local/bars`, save the program as src/main.stet, and run `stet run`.

```stet
import local/bars { Builder, Observation }

fn main() {
  var builder = Builder(:volume(100))
  for (second, value, quantity) in [(1, 10, 60), (2, 20, 170)] {
    for bar in builder.add(Observation { time: Moment.from_seconds(second), value, quantity }) {
      seen = bar.summary else continue  // Only a time bar can be empty.
      Console.print("{seen.open} to {seen.close}, average {seen.average() else panic("it holds 100")}")
    }
  }

  if builder.open is some(bar) { Console.print("{bar.quantity()} carried forward") }
}
```
```text
10 to 20, average 14
20 to 20, average 20
30 carried forward
```

The bar that's still being filled is `builder.open`. Read it when your data ends, or you'll miss the last stretch.

**A call hands its bars over once, and those that are dropped unread are lost.** Leaving a `for` early drops the rest, whether by `break`, `return` or a failure in its body, and `_ = builder.add(…)` drops them all. That goes for every call of a builder or a coarsener. If you may have to stop, as when saving a bar fails, see Stopping early.

demo/main.stet is a longer program, which makes each kind of bar.

## What ends a bar
| Rule | When the bar ends |
|-|-|
| `:time(Periods(5m))` | It ends with its period, once a later time is seen. It covers its start but not its end, and a period with no observations has an empty bar. |
| `:count(50)` | It ends with its 50th observation. |
| `:volume(1000)` | It ends as soon as it holds a quantity of 1000. The rest of that observation goes into the bars that follow. |
| `:range(20)` | It ends when a value would put its high and low more than 20 apart. That value starts the next bar. |

Observations have to come in order of time, though several may have the same time. A value can be any Int, and a quantity any Int from 0 up.

To finish time bars while nothing is observed, call `builder.advance(now)` from a timer. It returns those that have ended by `now`. Pass the time less your feed's longest delay, or observations that are still on their way will be late.

Periods are counted from the start of 1970 in UTC, or from a time of yours, as in `Periods(24h, origin)`. So weeks start on Thursdays, and `Periods(7 * 24h, Moment.epoch() + 4 * 24h)` starts them on Mondays.

## What a bar holds
A `Bar` has a `start`, an `end` and a `summary`, which is none if the bar `is_empty()`. A count, volume or range bar runs from its first observation to its last. The mark `is_partial` is explained under Trading hours.

A `Summary` has the `open`, `high`, `low` and `close`, the `quantity`, the `count` of observations and the exact `weighted_sum`. An observation that's split is counted only in the bar where it begins. `average()` is rounded to a whole number, and `float_average()` keeps the fraction. Both are none if the quantity is 0.

## Minutes and hours from one feed
A `Coarsener` takes finished bars one at a time, and returns the coarser bars that they finish, oldest first. `Coarsener(:factor(10))` makes one of each 10 bars, and `Coarsener(:time(Periods(1h)))` one for each hour that has any.

```stet
import local/bars { Builder, Coarsener, Observation, Periods }

fn main() {
  var minutes = Builder(:time(Periods(1m))), hours = Coarsener(:time(Periods(1h)))
  for second in 0..=7200 {
    trade = Observation { time: Moment.from_seconds(second), value: 100 + second, quantity: 1 }
    for minute in minutes.add(trade) {
      for hour in hours.add(minute) {
        seen = hour.summary else continue  // An empty hour has nothing to print.
        Console.print("{seen.open} to {seen.close}, quantity {seen.quantity}")
      }
    }
  }

  Console.print("still open: {(hours.open?.quantity() else 0) + (minutes.open?.quantity() else 0)}")
}
```
```text
100 to 3699, quantity 3600
3700 to 7299, quantity 3600
still open: 1
```

Pass on the bars that `advance` returns in the same way. `hours.open` is the hour that's being filled, and is none once a bar has finished it. It holds only finished minutes, so what came after them is still in `minutes.open`. Don't pass on an open bar before your data has ended, since it would be taken for a finished one. If `hours.add` refuses a bar, this program ends with that problem. To carry on, keep that bar and the unread ones, as in Stopping early.

If you already have a whole list of bars, `combine(bars)` makes one bar of them all. `coarsen(bars, 10)` and `coarsen_by_time(bars, Periods(1h))` group them as a coarsener does, and return the `finished` bars and an `open` one of any left over. These calls remember nothing, so use a coarsener for bars that come a few at a time.

## Trading hours
A `Schedule` is a list of windows in order, each of which covers its opening but not its close. They may touch, and differ in length. Pass one as the last argument of `Builder`, `Coarsener`, `coarsen` or `coarsen_by_time`, and every bar stays within one window. This program makes a bar for each weekday from 9:30 to 16:00 in New York, across a change of the clocks:

```stet
import local/bars { Builder, Finished, Observation, Periods, Schedule, Window }
import time { Date, TimeOfDay }
import tzdata
import zone { LocalTime, Zone }

fn when(city: Zone, date: Date, hour: time.Hour, minute: time.MinuteOrSecond) -> Moment {
  local = LocalTime { date, time: TimeOfDay { hour, minute, second: 0, ms: 0 } }
  :unique(moment) = city.to_moment(local) else panic("the clocks only change at night")
  moment
}

fn print(city: Zone, take finished: Finished) {
  for bar in take finished {
    hours = "{city.format("%a %H:%M", bar.start)} to {city.format("%H:%M %Z", bar.end)}"
    Console.print("{hours}, from {bar.start}, quantity {bar.quantity()}")
  }
}

fn main() {
  new_york = tzdata.load("America/New_York") else panic("it's in the database")

  // The clocks go forward on Sunday the 14th. Leave out a market's holidays here too.
  days = Date { year: 2027, month: 3, day: 11 }.through(Date { year: 2027, month: 3, day: 16 })
  windows = days
    .filter(day => day.weekday() <= 5)
    .map(day => Window { open: when(new_york, day, 9, 30), close: when(new_york, day, 16, 0) })

  var daily = Builder(:time(Periods(24h)), Schedule(windows))
  for day in days {
    trade = Observation { time: when(new_york, day, 12, 0), value: 100, quantity: day.day }
    print(new_york, daily.add(trade)) catch problem { Console.print("refused: {problem}") }
    print(new_york, daily.advance(when(new_york, day, 16, 0)))
  }
}
```
```text
Thu 09:30 to 16:00 EST, from 2027-03-11T14:30:00.000Z, quantity 11
Fri 09:30 to 16:00 EST, from 2027-03-12T14:30:00.000Z, quantity 12
refused: no window is open at 2027-03-13T17:00:00.000Z
refused: no window is open at 2027-03-14T16:00:00.000Z
Mon 09:30 to 16:00 EDT, from 2027-03-15T13:30:00.000Z, quantity 15
Tue 09:30 to 16:00 EDT, from 2027-03-16T13:30:00.000Z, quantity 16
```

A schedule changes these things:
- Periods are counted from each window's opening, whatever their origin, and a window's last one ends at its close. There are no time bars between windows. Once the series has begun, a window with no observations has its empty bars.
- A count, volume or range bar that a close ends before its rule does is marked `is_partial`, and nothing is carried past the close. A partial volume bar holds less than its target. Time bars are never partial, and nor are those from coarsening by time.
- `advance` works under every rule. A time at or after a close hands over the rest of that window's bars, as an observation in a later window does, and makes anything before that close late. Outside the windows no bar is open.
- With a factor, a group also ends with a bar that's partial or reaches the close, or just before a bar from a later window. It's then partial if it has too few bars. With or without a schedule, a bar that's made by a factor or by `combine` is partial if any of its bars is.

Everything after the last window is closed, so list windows as far ahead as your program will run. Builders share a schedule without copying it.

## Stopping early
A `for` uses up a call's result. To be able to stop, keep the result and read it with `next()`. It stays good through later calls, and its `size()` is the number of bars left. A bar that `next()` has returned is no longer in it, so look at each bar in a `copy` first, and only move on once that bar is saved:

```stet
import local/bars { Bar, Builder, Finished, Observation }

type SaveFailed {}

// This stands in for your database. Its second and third tries fail.
type Store { tries: Int = 0 }

fn Store.save(edit self, bar: Bar) {
  @tries += 1
  if [2, 3].has(@tries) { fail SaveFailed {} }
  average = bar.summary?.average() else panic("it holds 100")
  Console.print("saved quantity {bar.quantity()}, average {average}")
}

// Saves bars, oldest first. If a save fails, that bar and those after it stay in `unsaved`.
fn save_all(edit unsaved: Deque<Finished>, edit store: Store) {
  while edit unsaved.first() is some(bars) {
    while (copy bars).first() is some(bar) {
      store.save(bar) catch _ {
        Console.print("a save failed, with {bars.size()} bars left from its call")
        return
      }

      _ = bars.next()
    }

    unsaved.pop_front()
  }
}

fn main() {
  var builder = Builder(:volume(100)), unsaved = Deque<Finished>(), store = Store {}
  for (second, value, quantity) in [(1, 10, 350), (2, 20, 50)] {
    bars = builder.add(Observation { time: Moment.from_seconds(second), value, quantity })
    if bars.size() > 0 { unsaved.push_back(bars) }
    save_all(edit unsaved, edit store)
  }

  // With a real database, wait between these tries.
  while not unsaved.is_empty() { save_all(edit unsaved, edit store) }
  Console.print("still open: {builder.open?.quantity() else 0}")
}
```
```text
saved quantity 100, average 10
a save failed, with 2 bars left from its call
a save failed, with 2 bars left from its call
saved quantity 100, average 10
saved quantity 100, average 10
saved quantity 100, average 15
still open: 0
```

A copy is cheap, however many bars are left, and also lets you loop over them twice. The unread bars are only in memory, so they're lost if your program ends first.

## Changing the volume target
`builder.set_target(5000)` gives a builder of volume bars a new target, which `builder.rule` then reports. The open bar keeps what it holds and fills up to the new target, and so do the bars after it, in later windows too. Bars that earlier calls returned are untouched, even if you haven't read them yet.

If the open bar holds exactly the new target, the call finishes that bar and returns it, so loop over the result as you do with `add`. If it holds more, the call is refused as `:overfull(held)`, since a bar doesn't keep its observations and so can't be cut. You can then wait until the open bar holds little enough, or end it at once by making `held` the target first.

**With a schedule, `advance` to the present before each change.** A change has no time, so it can't know that a window has closed. It could be refused for that window's last bar, or hand it over without its partial mark. If your feed lags, first add the observations from before the close, which `advance` would make late.

Here `change_target` advances, and then ends an overfull bar. It's called once while a window is open, and once after its close:

```stet
import local/bars { Builder, Finished, Observation, Positive, Schedule, Window }

fn print(take finished: Finished) {
  for bar in take finished {
    Console.print("a {if bar.is_partial { "partial" } else { "full" }} bar of {bar.quantity()}")
  }
}

fn change_target(edit builder: Builder, target: Positive, now: Moment) {
  print(builder.advance(now))  // If a close has ended the open bar, this hands it over.
  print(builder.set_target(target) catch :overfull(held) {
    print(builder.set_target(held))
    builder.set_target(target)
  })
}

fn at(second: Int) -> Moment { Moment.from_seconds(second) }

fn main() {
  windows = [Window { open: at(0), close: at(100) }, Window { open: at(200), close: at(300) }]
  var builder = Builder(:volume(100), Schedule(windows))
  print(builder.add(Observation { time: at(1), value: 10, quantity: 80 }))
  change_target(edit builder, 70, at(50))
  print(builder.add(Observation { time: at(60), value: 20, quantity: 130 }))
  change_target(edit builder, 50, at(150))
  print(builder.add(Observation { time: at(210), value: 30, quantity: 70 }))
  Console.print("still open: {builder.open?.quantity() else 0}")
}
```
```text
a full bar of 80
a full bar of 70
a partial bar of 60
a full bar of 50
still open: 20
```

## Refusals
A call that's refused changes nothing, and fails with a `Problem`:

| Problem | Why |
|-|-|
| `:late(time)` | An observation is earlier than the one before it, the start of the open time bar, or a close that `advance` has reached. Or a bar starts before the last accepted one ends, even if no coarser bar is open. |
| `:closed(time)` | An observation, or the start of a bar, is in none of the schedule's windows, and isn't late. |
| `:crosses(time)` | A bar that's coarsened by time is in two periods, or one that's coarsened with a schedule runs past its window's close. An observation at that very time counts as past it. |
| `:overfull(held)` | `set_target` was given less than the open bar already holds. |
| `:not_by_volume` | `set_target` was called on a builder of time, count or range bars. |
| `:bad_window(index)` | A window that was given to `Schedule` doesn't close after it opens, or opens before the previous one closes. This is the first such, counting from 0. |
| `:too_large` | One bar's quantity or count wouldn't fit in an Int. |
| `:time_out_of_range` | Without a schedule, a period would start or end beyond a Moment's range, some 18,000 years from 1970. |

Some bad values panic in your own code instead. Those are a negative quantity or range, and a period, a target or a factor that isn't positive. Check a number from outside with `NonNegative.of(n)` or `Positive.of(n)`. A `Bar` or a `Summary` that you build yourself panics if its times are out of order, or its open, close or average isn't between its low and its high.

## What's proved
These hold for any sequence of calls to a builder, including refused ones and changes of target:
- The quantities in all bars, including partial ones and the open one, equal the quantity that was accepted. That's so even if you stop anywhere in a call's bars, keep the rest, and read them after later calls.
- A time, count or range bar sums up the observations that went into it. It has their first, highest, lowest and last values, their first and last times, and their count, quantity and weighted sum. Without a schedule, so does a volume bar, which takes the units of quantity in order, each at the value that it was observed with.
- Without a schedule, time bars cover one period each, with no gap or overlap, from that of the first call that's accepted. Each observation is in the bar that covers its time, and a bar is empty exactly when nothing was observed in its period.
- A count or volume bar that's handed over has exactly its target, unless it's partial. Partial bars and the open bar have less. A volume bar's target is the last one that the builder accepted, and `builder.rule` reports it.
- Count and range bars take the observations in order. No range bar is wider than the limit, and each that isn't partial ends only because the next value didn't fit.
- A bar that isn't empty is only partial if the call that returns it reaches a new close.
- With a schedule, every bar and its observations lie within one window. Each time bar is one period of a window, and isn't partial, and they have no overlap, and no gap while a window is open. Once an accepted call has reached a close, no bar from before it is open.
- `add`, `advance` and `set_target` are refused exactly when Refusals says. A refusal leaves the builder as it was. So does an `advance` to a time before the open time bar's end, or under another rule, one that reaches no new close.
- A change of target hands over the open bar, unaltered, if that holds exactly the new target. It changes nothing else but the target.

These hold for combining and coarsening:
- The total quantity is kept. With a schedule, each coarser bar and its observations lie within one window.
- Without a schedule, `combine` merges all the bars, `coarsen` each group of them, and `coarsen_by_time` those that start in each period. A merged bar is empty exactly when its bars all were. Otherwise it has the open, high, low, close, quantity and weighted sum of all the observations behind them, and the sum of their counts. One from `combine` or `coarsen` is partial exactly when one of its bars is.
- Without a schedule, those calls refuse a bar that starts before the one before it ends, and `coarsen_by_time` also refuses one that isn't within one period in a Moment's range. They accept any others whose total quantity and count fit in an Int. A refusal names a problem that the bars have, at the time that it gives.
- After any sequence of calls, a coarsener has made the bars that `coarsen` or `coarsen_by_time` gives for those that it accepted. It refuses a bar exactly when that call would refuse them followed by this one, and with the same problem. A refusal leaves it as it was.

And these hold too:
- `average()` is the whole number nearest to `weighted_sum / quantity`, or the even one in a tie. Given another rounding, it rounds that way. It's always less than 1 away, and between the low and the high. It and `float_average()` are none exactly when the quantity is 0.
- A list of windows is refused exactly when Refusals says, and the problem names the first bad one.
- Without a schedule, periods are counted from the origin that you give, or else from the start of 1970.
- A result's `size()` is the number of bars that `next()` has yet to return, up to the largest Int.
- Nothing in the package panics or overflows, and `add`, `advance` and `set_target` never allocate.

The proofs read a call's bars with `next()`. A `for` or a `list()` goes through Stet's own library, which they take on trust.

## What's only tested
- With a schedule, volume bars and coarser bars sum up the observations behind them.
- Without a schedule, an empty time bar isn't partial.
- With a schedule, time bars begin with the first call that's accepted.
- Coarsening time, count or volume bars gives those that a builder makes at the coarser size, marks included. Calling `advance` gives the same bars as waiting for later observations.
- Bars that are read after a change of target are those that were returned before it.
- Coarsening accepts bars whose total doesn't fit in an Int, as long as each coarser bar's does.
- `float_average()` has the right value, which is between the low and the high.
- Each problem has the right text.
- A call that finishes billions of bars returns at once, and a long schedule doesn't slow a call, `size()` or `next()`.

The tests in tests/ also compare each rule with a plain model, on series that have late calls, changes of target and numbers of any size. test/readme.py runs the programs on this page, as shown and with other trades, periods and failed saves.

## Limits and rare cases
- **With a schedule, periods of a week give a bar for each window,** since no bar runs past a close. For weeks, coarsen the daily bars without the schedule.
- **Coarsening by time refuses a count, volume or range bar that straddles a period,** as `:crosses`. If you carry on, your coarser bars lack its quantity, and nothing marks them.
- **A coarsener has no clock.** So a window's last coarser bar can stay open until a bar comes from a later window, even after you've advanced the builder past the close.
- Coarsening can't tell that bars are missing. Given just an hour's last minute, it returns a finished hour that holds only that minute.
- Nor can it tell that bars of a single instant were swapped or repeated, so it counts a repeat twice.
- A factor only counts bars, and a bar doesn't record its target. So volume bars of 10, 10 and 30 make one of 50, by a factor of 3.
- A wild time or quantity is accepted, and can finish billions of bars. They're only made as you read them, so if you don't trust your feed, look at a result's `size()` before you call its `list()`. Check such a feed's times before you add them too, since one that's far in the future makes the good ones after it late.
- A call takes constant memory, and its time grows only with the windows that it passes. `size()` takes constant time. Neither a builder nor a coarsener grows with the bars that it has seen.
- `size()` stops at the largest Int, and one call can finish a bar more than that. It takes a schedule, a target of 1, a partial bar of quantity 0, and then an observation of the largest Int. Every bar can be read, but `size()` is one too few until you've read the first.

## The source
bars.stet lists the package's parts, which are the files beside it. Each has its own claims, and terms/ defines the terms that they're written in. The laws about a whole series of calls are in proved.stet and laws/. NOTES.md has the rules that a change must keep.
