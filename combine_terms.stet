// The terms that combine.stet's claims are written in, and its lemmas. None of this is built.

part of bars

pub spec fn total_quantity(bars: [Bar]) -> Int { bars.sum(bar => bar.quantity()) }

pub spec fn Series.quantity(self) -> Int { total_quantity(@finished) + quantity_of(@open) }

// Whether each bar and its observations lie within one window.
pub spec fn Series.lies_within(self, schedule: Schedule) -> Bool {
  (every bar in @finished { schedule.holds(bar) }) and if @open is some(bar) { schedule.holds(bar) }
}

pub spec fn total_count(bars: [Bar]) -> Int { bars.sum(bar => count_of(bar)) }

pub spec fn are_in_order(bars: [Bar]) -> Bool {
  every at in 1..bars.size { bars[at - 1].end <= bars[at].start }
}

pub spec fn fit_in_one(bars: [Bar]) -> Bool {
  total_quantity(bars) <= Int.max_value() and total_count(bars) <= Int.max_value()
}

// Whether a bar and its observations are all in the period that it starts in, and that period is
// within a Moment's range.
pub spec fn is_in_one_period(bar: Bar, periods: Periods) -> Bool {
  end = periods.start_micros(bar.start) + periods.length.micros()
  periods.can_cover(bar.start)
    and bar.end.micros() <= end
    and if bar.summary is some(seen) { seen.last_time.micros() < end }
}

// Whether a problem is true of these bars: one starts before the time that the one before it ends
// at, or their total is too large.
pub spec fn is_fault_of(problem: Problem, bars: [Bar]) -> Bool {
  match problem {
    :late(time) => any at in 1..bars.size { bars[at].start < time and bars[at - 1].end == time }
    :too_large => not fit_in_one(bars)
    :crosses(_) | :time_out_of_range | :closed(_) | :bad_window(_) => false
    :not_by_volume | :overfull(_) => false
  }
}

// Whether a problem is true of how one of these bars lies among the periods.
pub spec fn is_misfit_of(problem: Problem, bars: [Bar], periods: Periods) -> Bool {
  match problem {
    :crosses(time) => any bar in bars {
      not is_in_one_period(bar, periods)
        and time.micros() == periods.start_micros(bar.start) + periods.length.micros()
    }
    :time_out_of_range => any bar in bars { not periods.can_cover(bar.start) }
    :late(_) | :too_large | :closed(_) | :bad_window(_) | :not_by_volume | :overfull(_) => false
  }
}

// Whether the last of these bars ends before its period does.
pub spec fn stop_within_a_period(bars: [Bar], periods: Periods) -> Bool {
  bars.last() is some(last)
    and last.end.micros() < periods.start_micros(last.start) + periods.length.micros()
}

// Whether a bar runs from the start of these to their end, sums them up, and is partial just if one
// of them is. There's no bar just if there are none.
pub spec fn spans(whole: Bar?, bars: [Bar]) -> Bool {
  whole?.start == bars.first()?.start
    and whole?.end == bars.last()?.end
    and merges(whole?.summary, summaries(bars))
    and (whole?.is_partial else false) == bars.any(bar => bar.is_partial)
}

// Whether each period that one of these bars starts in has one bar in the series, in order, which
// is made of just those bars.
pub spec fn Series.groups(self, bars: [Bar], periods: Periods) -> Bool {
  are_in_order(@finished)
    and (every whole in @finished { periods.has(whole) and gathers(whole, bars) })
    and (every bar in bars { @has_bar_at(bar.start) })
    and if @open is some(whole) {
      periods.has(whole)
        and gathers(whole, bars)
        and every done in @finished { done.end <= whole.start }
    }
}

// Whether a time bar sums up the bars that start in its period, and there are some.
pub spec fn gathers(whole: Bar, bars: [Bar]) -> Bool {
  finer = starting_in(whole, bars)
  not finer.is_empty() and merges(whole.summary, summaries(finer))
}

pub spec fn starting_in(whole: Bar, bars: [Bar]) -> [Bar] {
  bars.filter(bar => whole.start <= bar.start < whole.end)
}

pub spec fn Series.has_bar_at(self, time: Moment) -> Bool {
  (@open is some(bar) and bar.start <= time < bar.end)
    or any bar in @finished { bar.start <= time < bar.end }
}

// Whether a summary opens as the first of these does, closes as the last does, and has their
// extremes and their totals. There's no summary just if there are none.
pub spec fn merges(summary: Summary?, parts: [Summary]) -> Bool {
  seen = summary else return parts.is_empty()
  first = parts.first() else return false
  last = parts.last() else return false
  seen.open == first.open
    and seen.first_time == first.first_time
    and seen.close == last.close
    and seen.last_time == last.last_time
    and (every each in parts { seen.low <= each.low and each.high <= seen.high })
    and (any each in parts { each.high == seen.high })
    and (any each in parts { each.low == seen.low })
    and seen.count == parts.sum(each => each.count)
    and seen.quantity == parts.sum(each => each.quantity)
    and seen.weighted_sum == parts.sum(each => each.weighted_sum)
}

// The summaries of those bars that aren't empty.
pub spec fn summaries(bars: [Bar]) -> [Summary] {
  last = bars.last() else return []
  earlier = summaries(bars[..bars.size - 1])
  if last.summary is some(seen) { earlier + [seen] } else { earlier }
}

// With a schedule and a factor, `in_group` is how many finer bars the open one has.
pub spec data Progress { finished: List<Bar> = [], open: Bar? = none, in_group: Int = 0 }

// What comes of taking bars one at a time, up to the first that's refused. `coarsen`,
// `coarsen_by_time` and a coarsener are each proved to give this, and so to agree.
pub spec fn coarsened(bars: [Bar], grouping: Grouping, schedule: Schedule?) -> Progress
    fails Problem {
  claim if succeeds { are_in_order(bars) }
  claim if succeeds and result.open is some(whole) {
    bars.last() is some(last) and whole.start <= last.end and is_in_order(whole.summary, last.end)
  }

  bar = bars.last() else return Progress {}
  earlier = bars[..bars.size - 1]
  so_far = coarsened(earlier, grouping, schedule)
  if earlier.last() is some(last) and bar.start < last.end { fail :late(last.end) }
  if schedule is some(hours) {
    window = hours.windows.first_where(each => each.covers(bar.start)) else fail :closed(bar.start)
    return with_bar_in(window, so_far, bar, grouping)
  }

  Progress { finished, open, .. } = so_far
  match grouping {
    :factor(factor) => {
      whole = joined(open, bar)
      with_bar(finished, whole, bars.size % factor == 0)
    }
    :time(periods) => if open is some(held) and held.end <= bar.start {
      whole = absorbed(periods.bar_at(bar.start), bar)
      with_bar(finished + [held], whole, bar.end == whole.end)
    } else {
      whole = absorbed(open else periods.bar_at(bar.start), bar)
      with_bar(finished, whole, bar.end == whole.end)
    }
  }
}

// What comes of one more bar, which starts in this window.
spec fn with_bar_in(window: Window, so_far: Progress, bar: Bar, grouping: Grouping) -> Progress
    fails Problem {
  require if so_far.open is some(held) {
    held.start <= bar.start and is_in_order(held.summary, bar.start)
  }

  require window.covers(bar.start)

  var finished = so_far.finished, open = so_far.open, in_group = so_far.in_group
  match grouping {
    :factor(factor) => {
      if not window.holds(bar) { fail :crosses(window.close) }
      if open is some(held) and not window.covers(held.start) {
        (finished, open, in_group) = (finished + [Bar { ..held, is_partial: true }], none, 0)
      }

      whole = joined(open, bar)
      if in_group + 1 == factor {
        Progress { finished: finished + [whole] }
      } else if bar.is_partial or bar.end == window.close {
        Progress { finished: finished + [Bar { ..whole, is_partial: true }] }
      } else {
        Progress { finished, open: whole, in_group: in_group + 1 }
      }
    }
    :time(periods) => {
      if open is some(held) and held.end <= bar.start {
        (finished, open) = (finished + [held], none)
      }

      whole = absorbed(open else window.bar_at(bar.start, periods.length), bar)
      with_bar(finished, whole, bar.end == whole.end)
    }
  }
}

spec fn with_bar(finished: [Bar], whole: Bar, is_finished: Bool) -> Progress {
  if is_finished {
    Progress { finished: finished + [whole] }
  } else {
    Progress { finished, open: whole }
  }
}

// Whether these bars are all accepted, and make just these coarser ones.
pub spec fn coarsen_to(
  bars: [Bar],
  grouping: Grouping,
  schedule: Schedule?,
  finished: [Bar],
  open: Bar?,
) -> Bool {
  coarsened(bars, grouping, schedule) returns made
    and made.finished == finished
    and made.open == open
}

proof fn a_refusal_is_final(bars: [Bar], size: Int, grouping: Grouping, schedule: Schedule?) {
  require 0 <= size <= bars.size
  decreases bars.size

  claim if coarsened(bars[..size], grouping, schedule) fails problem {
    coarsened(bars, grouping, schedule) fails problem
  }

  if size < bars.size {
    a_refusal_is_final(bars[..bars.size - 1], size, grouping, schedule)
  }
}

proof fn a_prefix_fits(bars: [Bar], size: Int) {
  require 0 <= size <= bars.size

  claim if fit_in_one(bars) { fit_in_one(bars[..size]) }
}

// The next finer bar turns the open bar, if there's one, into `whole`, and belongs to no other.
proof fn one_more_is_gathered(finished: [Bar], open: Bar?, whole: Bar, bars: [Bar], at: Int) {
  require 0 <= at < bars.size, whole.start <= bars[at].start < whole.end
  require every done in finished { done.end <= whole.start and gathers(done, bars[..at]) }
  require if open is some(before) {
    before.start == whole.start and before.end == whole.end and gathers(before, bars[..at])
  } else {
    every done in bars[..at] { done.start < whole.start }
  }

  require if open?.summary is some(earlier) and bars[at].summary is some(later) {
    merges(whole.summary, [earlier, later])
  } else {
    whole.summary == (open?.summary else bars[at].summary)
  }

  claim gathers(whole, bars[..at + 1])
  claim every done in finished { gathers(done, bars[..at + 1]) }

  prove bars[..at + 1] == bars[..at] + [bars[at]]
  prove if open is none { starting_in(whole, bars[..at]).is_empty() }
  prove if open is some(before) {
    starting_in(whole, bars[..at]) == starting_in(before, bars[..at])
  }

  prove starting_in(whole, bars[..at + 1]) == starting_in(whole, bars[..at]) + [bars[at]]
  prove every done in finished {
    starting_in(done, bars[..at + 1]) == starting_in(done, bars[..at])
  }
}
