// Combines finished bars into coarser ones. The bars have to be in order, and mustn't overlap.

part of bars

// Coarser bars, and the one after them that doesn't yet have all of its finer bars.
pub data Series { finished: List<Bar> = [], open: Bar? = none }

// Returns one bar that covers all of these, or none if there are none.
pub fn combine(bars: [Bar]) -> Bar? fails Problem {
  claim succeeds == (are_in_order(bars) and fit_in_one(bars))
  claim if succeeds { (result is none) == bars.is_empty() }
  claim if succeeds { quantity_of(result) == total_quantity(bars) }
  claim if succeeds and result is some(whole) {
    whole.is_empty() == bars.all(bar => bar.is_empty())
  }

  // The high and the low are those of some finer bar, and no finer bar goes beyond them.
  claim if succeeds and result?.summary is some(seen) {
    (any bar in bars { bar.summary?.high == seen.high })
      and (any bar in bars { bar.summary?.low == seen.low })
      and every bar in bars {
        if bar.summary is some(finer) { seen.low <= finer.low and finer.high <= seen.high }
      }
  }

  var whole: Bar? = none
  for at, bar in bars {
    invariant whole?.end == bars[..at].last()?.end
    invariant are_in_order(bars[..at])
    invariant count_of(whole) == total_count(bars[..at])
    invariant quantity_of(whole) == total_quantity(bars[..at])

    proof a_prefix_fits(bars, at + 1)
    whole = joined(whole, bar)
  }

  whole
}

// Combines each `factor` bars into one. Any that are left over make the open bar.
pub fn coarsen(bars: [Bar], factor: Positive) -> Series fails Problem {
  claim if not are_in_order(bars) { fails :late(_) } else if fit_in_one(bars) { succeeds }
  claim if succeeds { result.quantity() == total_quantity(bars) }
  claim if succeeds { result.finished.size == bars.size / factor }

  check_order(bars)
  var finished = List<Bar>(), open: Bar? = none
  for at, bar in bars {
    invariant if open is some(whole) { at > 0 and whole.end == bars[at - 1].end }
    invariant count_of(open) <= total_count(bars[..at])
    invariant total_quantity(finished) + quantity_of(open) == total_quantity(bars[..at])

    proof a_prefix_fits(bars, at + 1)
    whole = joined(open, bar)
    if (at + 1) % factor == 0 {
      finished.push(whole)
      open = none
    } else {
      open = whole
    }
  }

  Series { finished, open }
}

// Combines the bars in each period into a time bar, such as minutes into hours. The last period is
// open unless its bars reach its end. A period that has no bars at all, not even empty ones, is
// left out, since nothing says what happened in it.
pub fn coarsen_by_time(bars: [Bar], periods: Periods) -> Series fails Problem {
  claim if not are_in_order(bars) {
    fails :late(_)
  } else if any bar in bars { not is_in_one_period(bar, periods) } {
    fails
  } else if fit_in_one(bars) {
    succeeds
  }

  claim if succeeds { result.quantity() == total_quantity(bars) }
  claim if succeeds {
    every bar in result.finished { periods.has(bar) }
  }

  check_order(bars)
  var finished = List<Bar>(), open: Bar? = none
  for at, bar in bars {
    invariant total_quantity(finished) + quantity_of(open) == total_quantity(bars[..at])
    invariant if open is some(whole) {
      at > 0
        and periods.has(whole)
        and whole.start <= bars[at - 1].end
        and is_in_order(whole.summary, bars[at - 1].end)
    }

    invariant count_of(open) <= total_count(bars[..at])
    invariant every done in bars[..at] { is_in_one_period(done, periods) }

    proof a_prefix_fits(bars, at + 1)
    if open is some(whole) and whole.end <= bar.start {
      finished.push(whole)
      open = none
    }

    whole = absorbed(open else periods.bar_at(bar.start), bar)
    if bar.end == whole.end {
      finished.push(whole)
      open = none
    } else {
      open = whole
    }
  }

  Series { finished, open }
}

// Adds a finer bar to the time bar of the period that it starts in.
fn absorbed(whole: Bar, bar: Bar) -> Bar fails Problem {
  require whole.start <= bar.start, is_in_order(whole.summary, bar.start)

  // A bar can't be cut in two, since it no longer says which observations were on which side.
  if bar.end > whole.end or bar.summary?.last_time == whole.end { fail :crosses(whole.end) }
  Bar { ..whole, summary: summary_of_both(whole, bar) }
}

fn check_order(bars: [Bar]) fails Problem {
  claim succeeds == are_in_order(bars)

  for at in 1..bars.size {
    if bars[at].start < bars[at - 1].end { fail :late(bars[at - 1].end) }
  }
}

fn joined(earlier: Bar?, later: Bar) -> Bar fails Problem {
  bar = earlier else return later
  if later.start < bar.end { fail :late(bar.end) }
  Bar { start: bar.start, end: later.end, summary: summary_of_both(bar, later) }
}

fn summary_of_both(earlier: Bar, later: Bar) -> Summary? fails Problem {
  require is_in_order(earlier.summary, later.start)

  if later.summary is some(seen) { extended(earlier.summary, seen) } else { earlier.summary }
}

pub spec fn total_quantity(bars: [Bar]) -> Int { bars.sum(bar => bar.quantity()) }

pub spec fn Series.quantity(self) -> Int { total_quantity(@finished) + quantity_of(@open) }

pub spec fn total_count(bars: [Bar]) -> Int { bars.sum(bar => count_of(bar)) }

pub spec fn are_in_order(bars: [Bar]) -> Bool {
  every at in 1..bars.size { bars[at - 1].end <= bars[at].start }
}

pub spec fn fit_in_one(bars: [Bar]) -> Bool {
  total_quantity(bars) <= Int.max_value() and total_count(bars) <= Int.max_value()
}

// Whether a bar and its observations are all in the period that it starts in, and that period is
// within a Moment's range.
pub spec fn is_in_one_period(bar: Bar, periods: Periods) -> Bool {
  end = periods.start_micros(bar.start) + periods.length.micros()
  periods.can_cover(bar.start)
    and bar.end.micros() <= end
    and if bar.summary is some(seen) { seen.last_time.micros() < end }
}

proof fn a_prefix_fits(bars: [Bar], size: Int) {
  require 0 <= size <= bars.size

  claim if fit_in_one(bars) { fit_in_one(bars[..size]) }
}
