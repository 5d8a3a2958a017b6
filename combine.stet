// Combines finished bars into coarser ones. The bars have to be in order, and mustn't overlap.

part of bars

// Coarser bars, and the one after them that doesn't yet have all of its finer bars.
pub data Series { finished: List<Bar> = [], open: Bar? = none }

// Returns one bar that covers all of these, or none if there are none.
pub fn combine(bars: [Bar]) -> Bar? fails Problem {
  claim succeeds == (are_in_order(bars) and fit_in_one(bars))
  claim if fails problem { is_fault_of(problem, bars) }
  claim if succeeds { spans(result, bars) }

  // This follows from `spans`. It says the package's first rule directly, so that a slip in that
  // long term can't lose any quantity.
  claim if succeeds { quantity_of(result) == total_quantity(bars) }

  var whole: Bar? = none
  for at, bar in bars {
    invariant whole?.end == bars[..at].last()?.end
    invariant are_in_order(bars[..at])
    invariant spans(whole, bars[..at])
    invariant count_of(whole) == total_count(bars[..at])
    invariant quantity_of(whole) == total_quantity(bars[..at])

    proof a_prefix_fits(bars, at + 1)
    bars.prefetch(at + 32)  // A long list is read no faster than memory supplies it.
    if edit whole is some(held) { held.join(bar) } else { whole = bar }
  }

  whole
}

// Combines each `factor` bars into one. Any that are left over make the open bar. With a schedule,
// a group also ends with a bar that's partial or reaches the close, or just before a bar from a
// later window, and it's then partial if it has too few bars.
pub fn coarsen(bars: [Bar], factor: Positive, schedule: Schedule? = none) -> Series fails Problem {
  claim if not are_in_order(bars) {
    fails :late(_)
  } else if schedule is none and fit_in_one(bars) {
    succeeds
  }

  claim if fails problem {
    is_fault_of(problem, bars) or (schedule is not none and are_in_order(bars))
  }

  claim if succeeds { result.quantity() == total_quantity(bars) }
  claim if succeeds and schedule is some(hours) { result.lies_within(hours) }
  claim if schedule is none and succeeds { result.finished.size == bars.size / factor }
  claim if schedule is none and succeeds {
    (every at, whole in result.finished { spans(whole, bars[at * factor..(at + 1) * factor]) })
      and spans(result.open, bars[result.finished.size * factor..])
  }

  claim if succeeds {
    coarsen_to(bars, :factor(factor), schedule, result.finished, result.open)
  }

  claim if fails problem {
    if are_in_order(bars) { coarsened(bars, :factor(factor), schedule) fails problem }
  }

  check_order(bars)
  if schedule is not none { return through_a_coarsener(bars, :factor(factor), schedule) }
  var finished = List<Bar>(), open: Bar? = none
  for at, bar in bars {
    invariant if open is some(whole) { at > 0 and whole.end == bars[at - 1].end }
    invariant count_of(open) <= total_count(bars[..at])
    invariant total_quantity(finished) + quantity_of(open) == total_quantity(bars[..at])
    invariant finished.size == at / factor
    invariant every i, whole in finished { spans(whole, bars[i * factor..(i + 1) * factor]) }
    invariant spans(open, bars[finished.size * factor..at])
    invariant coarsen_to(bars[..at], :factor(factor), none, finished, open)

    proof a_prefix_fits(bars, at + 1)
    proof a_refusal_is_final(bars, at + 1, :factor(factor), none)
    whole = joined(open, bar)
    spec from = finished.size * factor
    prove bars[from..at + 1] == bars[from..at] + [bar]
    prove spans(whole, bars[from..at + 1])
    prove ((at + 1) % factor == 0) == (at + 1 == from + factor)
    if (at + 1) % factor == 0 {
      finished.push(whole)
      open = none
    } else {
      open = whole
    }
  }

  Series { finished, open }
}

// Combines the bars in each period into a time bar, such as minutes into hours. The last period is
// open unless its bars reach its end. A period that has no bars at all, not even empty ones, is
// left out, since nothing says what happened in it. One that has only some of its bars sums up just
// those, so use a Coarsener for bars that come a few at a time. With a schedule, the periods are
// counted from each window's opening, as a builder's are.
pub fn coarsen_by_time(bars: [Bar], periods: Periods, schedule: Schedule? = none) -> Series
    fails Problem {
  claim if not are_in_order(bars) {
    fails :late(_)
  } else if schedule is none and any bar in bars { not is_in_one_period(bar, periods) } {
    fails
  } else if schedule is none and fit_in_one(bars) {
    succeeds
  }

  claim if fails problem {
    is_fault_of(problem, bars)
      or if schedule is none { is_misfit_of(problem, bars, periods) } else { are_in_order(bars) }
  }

  claim if succeeds { result.quantity() == total_quantity(bars) }
  claim if succeeds and schedule is some(hours) { result.lies_within(hours) }
  claim if schedule is none and succeeds {
    every bar in result.finished { periods.has(bar) }
  }

  claim if schedule is none and succeeds { result.groups(bars, periods) }
  claim if schedule is none and succeeds {
    (result.open is not none) == stop_within_a_period(bars, periods)
  }

  claim if succeeds {
    coarsen_to(bars, :time(periods), schedule, result.finished, result.open)
  }

  claim if fails problem {
    if are_in_order(bars) { coarsened(bars, :time(periods), schedule) fails problem }
  }

  check_order(bars)
  if schedule is not none { return through_a_coarsener(bars, :time(periods), schedule) }
  var finished = List<Bar>(), open: Bar? = none
  for at, bar in bars {
    invariant total_quantity(finished) + quantity_of(open) == total_quantity(bars[..at])
    invariant if open is some(whole) {
      at > 0
        and periods.has(whole)
        and whole.start <= bars[at - 1].end
        and is_in_order(whole.summary, bars[at - 1].end)
    }

    invariant count_of(open) <= total_count(bars[..at])
    invariant every done in bars[..at] { is_in_one_period(done, periods) }
    invariant every done in finished { at > 0 and done.end <= bars[at - 1].end }
    invariant Series { finished, open }.groups(bars[..at], periods)
    invariant (open is not none) == stop_within_a_period(bars[..at], periods)
    invariant coarsen_to(bars[..at], :time(periods), none, finished, open)

    proof a_prefix_fits(bars, at + 1)
    proof a_refusal_is_final(bars, at + 1, :time(periods), none)
    if open is some(whole) and whole.end <= bar.start {
      finished.push(whole)
      open = none
    }

    spec before = open
    prove if before is none {
      every done in bars[..at] { done.start.micros() < periods.start_micros(bar.start) }
    }

    if edit open is some(whole) {
      whole.absorb(bar)
    } else {
      open = absorbed(periods.bar_at(bar.start), bar)
    }

    if open is some(whole) {
      proof one_more_is_gathered(finished, before, whole, bars, at)
      if bar.end == whole.end {
        finished.push(whole)
        open = none
      }
    }
  }

  Series { finished, open }
}

// Without a schedule the whole-list calls have loops of their own, which are faster than this.
fn through_a_coarsener(bars: [Bar], grouping: Grouping, schedule: Schedule?) -> Series
    fails Problem {
  claim if succeeds { result.quantity() == total_quantity(bars) }
  claim if succeeds {
    coarsen_to(bars, grouping, schedule, result.finished, result.open)
  }

  claim if fails problem { coarsened(bars, grouping, schedule) fails problem }
  claim if succeeds and schedule is some(hours) { result.lies_within(hours) }

  var coarsener = Coarsener(grouping, schedule), finished = List<Bar>()
  for at, bar in bars {
    invariant coarsener.is_after(bars[..at])
    invariant finished.size + Int(coarsener.open is not none) <= at
    invariant coarsen_to(bars[..at], grouping, schedule, finished, coarsener.open)
    invariant total_quantity(finished) + quantity_of(coarsener.open) == total_quantity(bars[..at])

    proof a_refusal_is_final(bars, at + 1, grouping, schedule)
    var made = coarsener.add(bar)  // There are at most two.
    if made.next() is some(whole) { finished.push(whole) }
    if made.next() is some(whole) { finished.push(whole) }
  }

  Series { finished, open: coarsener.open }
}

// Adds a finer bar to the time bar of the period that it starts in.
fn absorbed(whole: Bar, bar: Bar) -> Bar fails Problem {
  require whole.start <= bar.start, is_in_order(whole.summary, bar.start)

  check_ends_by(bar, whole.end)
  Bar { ..whole, summary: summary_of_both(whole, bar) }
}

// The same in place. Each is the faster where it's used.
fn Bar.absorb(edit self, bar: Bar) fails Problem {
  require @start <= bar.start, is_in_order(@summary, bar.start)

  check_ends_by(bar, @end)
  @summary = summary_of_both(self, bar)
}

// A bar can't be cut in two, since it no longer says which observations were on which side.
fn check_ends_by(bar: Bar, boundary: Moment) fails Problem {
  if bar.end > boundary or bar.summary?.last_time == boundary { fail :crosses(boundary) }
}

fn check_order(bars: [Bar]) fails Problem {
  claim succeeds == are_in_order(bars)
  claim if fails problem { problem is :late(_) and is_fault_of(problem, bars) }

  for at in 1..bars.size {
    if bars[at].start < bars[at - 1].end { fail :late(bars[at - 1].end) }
  }
}

fn joined(earlier: Bar?, later: Bar) -> Bar fails Problem {
  var bar = earlier else return later
  bar.join(later)
  bar
}

// This edits the bar in place, since copying it would take longer than all the rest.
fn Bar.join(edit self, later: Bar) fails Problem {
  if later.start < @end { fail :late(@end) }
  summary = summary_of_both(self, later)
  @end = later.end
  @summary = summary
  @is_partial = @is_partial or later.is_partial
}

fn summary_of_both(earlier: Bar, later: Bar) -> Summary? fails Problem {
  require is_in_order(earlier.summary, later.start)

  if later.summary is some(seen) { extended(earlier.summary, seen) } else { earlier.summary }
}
