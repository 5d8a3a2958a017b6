// Without a schedule, which periods time bars cover, and what they hold.

part of proved

// Time bars cover one period each, with no gap or overlap, from the first observation to the last.
// The next law says what they hold.
pub fn time_bars_are_unbroken(periods: Periods, calls: [Call]) -> Outcome {
  claim if result.open is some(open) {
    is_unbroken(result.finished, periods, open.start)
      and periods.has(open)
      and all_between(result.accepted, (result.finished.first() else open).start, open.end)
  } else {
    result.accepted.is_empty() and result.finished.is_empty()
  }

  var builder = Builder(:time(periods)), accepted = List<Observation>(), finished = List<Bar>()
  for call in calls {
    invariant builder.rule == :time(periods)
    invariant if builder.open is none { accepted.is_empty() and finished.is_empty() }
    invariant if builder.open is some(open) { is_unbroken(finished, periods, open.start) }
    invariant if builder.open is some(open) {
      all_between(accepted, (finished.first() else open).start, open.end)
    }

    var bars = make_call(edit builder, call, edit accepted) catch _ { continue }
    first = bars.next() else continue
    prove builder.open is some(open) and bars.is_gap(periods, first.end, open.start)
    finished.push(first)
    prove is_unbroken(finished, periods, first.end)
    spec origin = finished[0].start
    while bars.next() is some(bar) {
      invariant finished.last() is some(last)
        and builder.open is some(open)
        and bars.is_gap(periods, last.end, open.start)
        and is_unbroken(finished, periods, last.end)
        and first.end <= last.end
        and finished[0].start == origin

      finished.push(bar)
    }
  }

  Outcome { accepted, finished, open: builder.open }
}

// Each time bar sums up and counts the observations in its period, so it's empty just if there were
// none.
pub fn time_bars_sum_up_their_periods(periods: Periods, calls: [Call]) -> Outcome {
  claim every bar in result.finished { sums_up_period(bar, result.accepted) }
  claim if result.open is some(open) { sums_up_period(open, result.accepted) }

  var builder = Builder(:time(periods)), accepted = List<Observation>(), finished = List<Bar>()
  for call in calls {
    invariant builder.rule == :time(periods)
    invariant if builder.open is none { accepted.is_empty() and finished.is_empty() }
    invariant if builder.open is some(open) {
      every bar in finished { bar.end <= open.start }
    }

    invariant if builder.open is some(open) {
      every each in accepted { each.time < open.end }
    }

    // A new observation is in the open bar's period, so it leaves the finished bars right.
    invariant if builder.open is some(open) { sums_up_period(open, accepted) }
    invariant every bar in finished { sums_up_period(bar, accepted) }

    spec before = builder.open
    spec earlier = accepted
    var bars = make_call(edit builder, call, edit accepted) catch _ { continue }
    prove if builder.open is some(open) and before?.start != open.start {
      inside(open, earlier).is_empty()
    }

    // The new observation joins the end of those that the open bar covers.
    prove if builder.open is some(open) and call is :add(observation) {
      inside(open, accepted) == inside(open, earlier) + [observation]
    }

    first = bars.next() else continue
    prove inside(first, accepted) == inside(first, earlier)
    finished.push(first)
    while bars.next() is some(bar) {
      invariant finished.last() is some(last)
        and builder.open is some(open)
        and bars.is_gap(periods, last.end, open.start)
        and first.end <= last.end
      invariant if builder.open is some(open) {
        every done in finished { done.end <= open.start }
      }

      invariant every done in finished { sums_up_period(done, accepted) }

      prove inside(bar, accepted).is_empty()
      finished.push(bar)
    }
  }

  Outcome { accepted, finished, open: builder.open }
}

// The first time bar covers the first call that's accepted, so none is made up from before that.
// A refused call changes nothing, so those before `first` don't matter.
pub fn time_bars_begin_with_the_first_call(periods: Periods, first: Call, later: [Call]) -> Bar? {
  claim if first.time() is some(time) and periods.can_cover(time) {
    result is some(bar) and bar.start <= time < bar.end
  }

  var builder = Builder(:time(periods)), accepted = List<Observation>()
  var bars = make_call(edit builder, first, edit accepted) catch _ { return none }
  if bars.next() is some(bar) { return bar }
  for call in later {
    invariant builder.open is some(open)
      and first.time() is some(time)
      and open.start <= time < open.end

    bars = make_call(edit builder, call, edit accepted) catch _ { continue }
    if bars.next() is some(bar) { return bar }
  }

  builder.open
}

// A change of target has no time of its own.
spec fn Call.time(self) -> Moment? {
  match self {
    :add(observation) => observation.time
    :advance(now) => now
    :set_target(_) => none
  }
}

// Whether each bar covers a period and ends where the next starts, and the last ends at `end`.
spec fn is_unbroken(bars: [Bar], periods: Periods, end: Moment) -> Bool {
  (every bar in bars { periods.has(bar) and bar.end <= end })
    and (every at in 1..bars.size { bars[at - 1].end == bars[at].start })
    and if bars.last() is some(last) { last.end == end }
}

spec fn is_in(observation: Observation, bar: Bar) -> Bool {
  bar.start <= observation.time < bar.end
}

spec fn all_between(observations: [Observation], start: Moment, end: Moment) -> Bool {
  every each in observations { start <= each.time < end }
}

spec fn sums_up_period(bar: Bar, observations: [Observation]) -> Bool {
  sums_up(bar.summary, inside(bar, observations))
    and count_of(bar) == inside(bar, observations).size
}

spec fn inside(bar: Bar, observations: [Observation]) -> [Observation] {
  observations.filter(each => is_in(each, bar))
}
