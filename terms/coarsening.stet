// What coarsening has to do, whether it's given a whole list or one bar at a time. The claims of
// combine.stet and the laws of laws/coarsening.stet are written in it. None of this is built.

part of bars

// With a schedule and a factor, `in_group` is how many finer bars the open one has.
pub spec data Progress { finished: List<Bar> = [], open: Bar? = none, in_group: Int = 0 }

// What comes of taking bars one at a time, up to the first that's refused. `coarsen`,
// `coarsen_by_time` and a coarsener are each proved to give this, and so to agree.
pub spec fn coarsened(bars: [Bar], grouping: Grouping, schedule: Schedule?) -> Progress
    fails Problem {
  claim if succeeds { are_in_order(bars) }
  claim if succeeds and result.open is some(whole) {
    bars.last() is some(last) and whole.start <= last.end and is_in_order(whole.summary, last.end)
  }

  bar = bars.last() else return Progress {}
  earlier = bars[..bars.size - 1]
  so_far = coarsened(earlier, grouping, schedule)
  if earlier.last() is some(last) and bar.start < last.end { fail :late(last.end) }
  if schedule is some(hours) {
    window = hours.windows.first_where(each => each.covers(bar.start)) else fail :closed(bar.start)
    return with_bar_in(window, so_far, bar, grouping)
  }

  Progress { finished, open, .. } = so_far
  match grouping {
    :factor(factor) => {
      whole = joined(open, bar)
      with_bar(finished, whole, bars.size % factor == 0)
    }
    :time(periods) => if open is some(held) and held.end <= bar.start {
      whole = absorbed(periods.bar_at(bar.start), bar)
      with_bar(finished + [held], whole, bar.end == whole.end)
    } else {
      whole = absorbed(open else periods.bar_at(bar.start), bar)
      with_bar(finished, whole, bar.end == whole.end)
    }
  }
}

// What comes of one more bar, which starts in this window.
spec fn with_bar_in(window: Window, so_far: Progress, bar: Bar, grouping: Grouping) -> Progress
    fails Problem {
  require if so_far.open is some(held) {
    held.start <= bar.start and is_in_order(held.summary, bar.start)
  }

  require window.covers(bar.start)

  var finished = so_far.finished, open = so_far.open, in_group = so_far.in_group
  match grouping {
    :factor(factor) => {
      if not window.holds(bar) { fail :crosses(window.close) }
      if open is some(held) and not window.covers(held.start) {
        (finished, open, in_group) = (finished + [Bar { ..held, is_partial: true }], none, 0)
      }

      whole = joined(open, bar)
      if in_group + 1 == factor {
        Progress { finished: finished + [whole] }
      } else if bar.is_partial or bar.end == window.close {
        Progress { finished: finished + [Bar { ..whole, is_partial: true }] }
      } else {
        Progress { finished, open: whole, in_group: in_group + 1 }
      }
    }
    :time(periods) => {
      if open is some(held) and held.end <= bar.start {
        (finished, open) = (finished + [held], none)
      }

      whole = absorbed(open else window.bar_at(bar.start, periods.length), bar)
      with_bar(finished, whole, bar.end == whole.end)
    }
  }
}

spec fn with_bar(finished: [Bar], whole: Bar, is_finished: Bool) -> Progress {
  if is_finished {
    Progress { finished: finished + [whole] }
  } else {
    Progress { finished, open: whole }
  }
}

// Whether these bars are all accepted, and make just these coarser ones.
pub spec fn coarsen_to(
  bars: [Bar],
  grouping: Grouping,
  schedule: Schedule?,
  finished: [Bar],
  open: Bar?,
) -> Bool {
  coarsened(bars, grouping, schedule) returns made
    and made.finished == finished
    and made.open == open
}

// Whether a coarsener is at the place in its series that these bars would bring it to.
pub spec fn Coarsener.is_after(self, bars: [Bar]) -> Bool {
  @reached == bars.last()?.end
    and if @grouping is :factor(factor) {
      if @schedule is none {
        @in_group == bars.size % factor
      } else {
        coarsened(bars, @grouping, @schedule) returns made and made.in_group == @in_group
      }
    }
}

proof fn a_refusal_is_final(bars: [Bar], size: Int, grouping: Grouping, schedule: Schedule?) {
  require 0 <= size <= bars.size
  decreases bars.size

  claim if coarsened(bars[..size], grouping, schedule) fails problem {
    coarsened(bars, grouping, schedule) fails problem
  }

  if size < bars.size {
    a_refusal_is_final(bars[..bars.size - 1], size, grouping, schedule)
  }
}
