// The terms that combine.stet's claims are written in, and its lemmas. None of this is built.

part of bars

pub spec fn total_quantity(bars: [Bar]) -> Int { bars.sum(bar => bar.quantity()) }

pub spec fn Series.quantity(self) -> Int { total_quantity(@finished) + quantity_of(@open) }

// Whether each bar and its observations lie within one window.
pub spec fn Series.lies_within(self, schedule: Schedule) -> Bool {
  (every bar in @finished { schedule.holds(bar) }) and if @open is some(bar) { schedule.holds(bar) }
}

pub spec fn total_count(bars: [Bar]) -> Int { bars.sum(bar => count_of(bar)) }

pub spec fn are_in_order(bars: [Bar]) -> Bool {
  every at in 1..bars.size { bars[at - 1].end <= bars[at].start }
}

pub spec fn fit_in_one(bars: [Bar]) -> Bool {
  total_quantity(bars) <= Int.max_value() and total_count(bars) <= Int.max_value()
}

// Whether a bar and its observations are all in the period that it starts in, and that period is
// within a Moment's range.
pub spec fn is_in_one_period(bar: Bar, periods: Periods) -> Bool {
  end = periods.start_micros(bar.start) + periods.length.micros()
  periods.can_cover(bar.start)
    and bar.end.micros() <= end
    and if bar.summary is some(seen) { seen.last_time.micros() < end }
}

// Whether a problem is true of these bars: one starts before the time that the one before it ends
// at, or their total is too large.
pub spec fn is_fault_of(problem: Problem, bars: [Bar]) -> Bool {
  match problem {
    :late(time) => any at in 1..bars.size { bars[at].start < time and bars[at - 1].end == time }
    :too_large => not fit_in_one(bars)
    :crosses(_) | :time_out_of_range | :closed(_) | :bad_window(_) => false
    :not_by_volume | :overfull(_) => false
  }
}

// Whether a problem is true of how one of these bars lies among the periods.
pub spec fn is_misfit_of(problem: Problem, bars: [Bar], periods: Periods) -> Bool {
  match problem {
    :crosses(time) => any bar in bars {
      not is_in_one_period(bar, periods)
        and time.micros() == periods.start_micros(bar.start) + periods.length.micros()
    }
    :time_out_of_range => any bar in bars { not periods.can_cover(bar.start) }
    :late(_) | :too_large | :closed(_) | :bad_window(_) | :not_by_volume | :overfull(_) => false
  }
}

// Whether the last of these bars ends before its period does.
pub spec fn stop_within_a_period(bars: [Bar], periods: Periods) -> Bool {
  bars.last() is some(last)
    and last.end.micros() < periods.start_micros(last.start) + periods.length.micros()
}

// Whether a bar runs from the start of these to their end, sums them up, and is partial just if one
// of them is. There's no bar just if there are none.
pub spec fn spans(whole: Bar?, bars: [Bar]) -> Bool {
  whole?.start == bars.first()?.start
    and whole?.end == bars.last()?.end
    and merges(whole?.summary, summaries(bars))
    and (whole?.is_partial else false) == bars.any(bar => bar.is_partial)
}

// Whether each period that one of these bars starts in has one bar in the series, in order, which
// is made of just those bars.
pub spec fn Series.groups(self, bars: [Bar], periods: Periods) -> Bool {
  are_in_order(@finished)
    and (every whole in @finished { periods.has(whole) and gathers(whole, bars) })
    and (every bar in bars { @has_bar_at(bar.start) })
    and if @open is some(whole) {
      periods.has(whole)
        and gathers(whole, bars)
        and every done in @finished { done.end <= whole.start }
    }
}

// Whether a time bar sums up the bars that start in its period, and there are some.
pub spec fn gathers(whole: Bar, bars: [Bar]) -> Bool {
  finer = starting_in(whole, bars)
  not finer.is_empty() and merges(whole.summary, summaries(finer))
}

pub spec fn starting_in(whole: Bar, bars: [Bar]) -> [Bar] {
  bars.filter(bar => whole.start <= bar.start < whole.end)
}

pub spec fn Series.has_bar_at(self, time: Moment) -> Bool {
  (@open is some(bar) and bar.start <= time < bar.end)
    or any bar in @finished { bar.start <= time < bar.end }
}

// Whether a summary opens as the first of these does, closes as the last does, and has their
// extremes and their totals. There's no summary just if there are none.
pub spec fn merges(summary: Summary?, parts: [Summary]) -> Bool {
  seen = summary else return parts.is_empty()
  first = parts.first() else return false
  last = parts.last() else return false
  seen.open == first.open
    and seen.first_time == first.first_time
    and seen.close == last.close
    and seen.last_time == last.last_time
    and (every each in parts { seen.low <= each.low and each.high <= seen.high })
    and (any each in parts { each.high == seen.high })
    and (any each in parts { each.low == seen.low })
    and seen.count == parts.sum(each => each.count)
    and seen.quantity == parts.sum(each => each.quantity)
    and seen.weighted_sum == parts.sum(each => each.weighted_sum)
}

// The summaries of those bars that aren't empty.
pub spec fn summaries(bars: [Bar]) -> [Summary] {
  last = bars.last() else return []
  earlier = summaries(bars[..bars.size - 1])
  if last.summary is some(seen) { earlier + [seen] } else { earlier }
}

proof fn a_prefix_fits(bars: [Bar], size: Int) {
  require 0 <= size <= bars.size

  claim if fit_in_one(bars) { fit_in_one(bars[..size]) }
}

// The next finer bar turns the open bar, if there's one, into `whole`, and belongs to no other.
proof fn one_more_is_gathered(finished: [Bar], open: Bar?, whole: Bar, bars: [Bar], at: Int) {
  require 0 <= at < bars.size, whole.start <= bars[at].start < whole.end
  require every done in finished { done.end <= whole.start and gathers(done, bars[..at]) }
  require if open is some(before) {
    before.start == whole.start and before.end == whole.end and gathers(before, bars[..at])
  } else {
    every done in bars[..at] { done.start < whole.start }
  }

  require if open?.summary is some(earlier) and bars[at].summary is some(later) {
    merges(whole.summary, [earlier, later])
  } else {
    whole.summary == (open?.summary else bars[at].summary)
  }

  claim gathers(whole, bars[..at + 1])
  claim every done in finished { gathers(done, bars[..at + 1]) }

  prove bars[..at + 1] == bars[..at] + [bars[at]]
  prove if open is none { starting_in(whole, bars[..at]).is_empty() }
  prove if open is some(before) {
    starting_in(whole, bars[..at]) == starting_in(before, bars[..at])
  }

  prove starting_in(whole, bars[..at + 1]) == starting_in(whole, bars[..at]) + [bars[at]]
  prove every done in finished {
    starting_in(done, bars[..at + 1]) == starting_in(done, bars[..at])
  }
}
