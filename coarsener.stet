// Combines finished bars into coarser ones as they arrive.

part of bars

// Which finer bars make one coarser bar.
pub type Grouping =
  | factor(Positive)  // Each this many do, as in `coarsen`.
  | time(Periods)     // Those in one period do, as in `coarsen_by_time`.

// Turns a series of finished bars into coarser ones. It keeps only the bar that's being filled.
pub type Coarsener {
  pub readonly grouping: Grouping,
  pub readonly schedule: Schedule?,
  pub readonly open: Bar? = none,        // The coarser bar that's being filled, if one has begun.
  pub readonly reached: Moment? = none,  // A bar that starts before this time is late.
  in_group: NonNegative = 0,             // With a factor, how many finer bars the open one has.
  last_window: Size = 0,                 // With a schedule, the index of the last bar's window.
}
  claim if @grouping is :factor(factor) {
    @in_group < factor and (@in_group == 0) == (@open is none)
  }
  claim if @grouping is :time(periods) and @open is some(whole) {
    (@schedule is not none or periods.has(whole))
      and @reached is some(time)
      and whole.start <= time < whole.end
      and is_in_order(whole.summary, time)
  }

  claim if @schedule is some(schedule) {
    if @reached is some(time) {
      @last_window < schedule.windows.size and schedule.windows[@last_window].open <= time
    } else {
      @last_window == 0
    }
  }

  claim if @schedule is some(schedule) and @open is some(whole) {
    schedule.windows.get(@last_window) is some(window) and window.holds(whole)
  }

// With a schedule, each bar is kept within one of its windows, as a builder's is.
pub fn Coarsener.new(grouping: Grouping, take schedule: Schedule? = none) -> Coarsener {
  Coarsener { grouping, schedule }
}

// Adds a finished bar, and returns the coarser bars that it finished. With periods or a schedule
// there can be two: the one that was open, and this bar's own. Bars have to come in order, and
// mustn't overlap. One that's refused changes nothing.
pub fn Coarsener.add(edit self, bar: Bar) -> Finished fails Problem {
  claim never allocates
  claim if old @reached is some(time) and bar.start < time {
    fails :late(reached) and reached == time
  }

  claim if fails { identical(self, old self) } else { @reached == bar.end }
  claim if succeeds {
    result.quantity() + quantity_of(@open) == quantity_of(old @open) + bar.quantity()
  }

  claim if succeeds { result.size() <= 2 }
  claim if succeeds and @schedule is some(schedule) { result.lies_within(schedule) }
  claim if succeeds and @schedule is none and @grouping is :time(periods) {
    (@open is not none) == stop_within_a_period([bar], periods)
  }

  if @reached is some(time) and bar.start < time { fail :late(time) }
  var at = 0, window: Window? = none
  if @schedule is some(schedule) {
    at = schedule.index_at(bar.start, from: @last_window)
    window = schedule.windows[at]
  }

  finished = match @grouping {
    :factor(factor) => add_to_group(edit @open, edit @in_group, bar, factor, window)
    :time(periods) => add_to_period(edit @open, bar, periods, window)
  }

  @reached = bar.end
  @last_window = at
  finished
}

// The open bar is edited in place, which is much faster than replacing it. So here and with
// periods, all that can fail comes before the first change.
//
// If the bar has a window, a close can end the open group before it, or its own group with it.
fn add_to_group(
  edit open: Bar?,
  edit size: NonNegative,
  bar: Bar,
  factor: Positive,
  window: Window?,
) -> Finished fails Problem {
  require size < factor

  if window is some(within) { check_ends_by(bar, within.close) }
  is_at_close = window is some(within) and (bar.is_partial or bar.end == within.close)
  if edit open is some(whole) and not (window is some(within) and whole.start < within.open) {
    whole.join(bar)
    size += 1
    if size < factor and not is_at_close { return Finished {} }
    if size < factor { whole.is_partial = true }
    size = 0
    return Finished { filled: open.take() }
  }

  // This bar begins a group, so any that's still open was cut short by a close.
  if factor == 1 or is_at_close {
    size = 0
    filled = if factor == 1 { bar } else { bar.as_partial() }
    return Finished { ended: open.take()?.as_partial(), filled }
  }

  size = 1
  Finished { ended: replace(edit open, bar)?.as_partial() }
}

// A bar from a later period finishes the one that was open, and may reach the end of its own too.
fn add_to_period(edit open: Bar?, bar: Bar, periods: Periods, window: Window?) -> Finished
    fails Problem {
  require if open is some(held) {
    held.start <= bar.start and is_in_order(held.summary, bar.start)
  }

  require if window is some(within) { within.open <= bar.start < within.close }

  if edit open is some(whole) and bar.start < whole.end {
    whole.absorb(bar)
    if bar.end < whole.end { return Finished {} }
    return Finished { filled: open.take() }
  }

  whole = absorbed(period_at(bar.start, periods, window), bar)
  if bar.end == whole.end { return Finished { ended: open.take(), filled: whole } }
  Finished { ended: replace(edit open, whole) }
}

// Returns the empty bar of the period that a time is in, which is part of its window if it has one.
fn period_at(time: Moment, periods: Periods, window: Window?) -> Bar fails Problem {
  require if window is some(within) { within.open <= time < within.close }

  if window is some(within) { within.bar_at(time, periods.length) } else { periods.bar_at(time) }
}
