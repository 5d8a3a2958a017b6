// What a builder makes of any calls when it has a schedule.

part of proved

// Every bar and its observations lie within one window.
pub fn bars_stay_within_windows(rule: Rule, schedule: Schedule, calls: [Call]) -> Outcome {
  claim every bar in result.finished { is_within_a_window(bar, schedule) }
  claim if result.open is some(bar) { is_within_a_window(bar, schedule) }

  var builder = Builder(rule, schedule), accepted = List<Observation>(), finished = List<Bar>()
  for call in calls {
    var bars = make_call(edit builder, call, edit accepted) catch _ { continue }
    while bars.next() is some(bar) {
      invariant bars.lies_within(schedule)
      invariant every done in finished { schedule.holds(done) }

      finished.push(bar)
    }
  }

  Outcome { accepted, finished, open: builder.open }
}

// This says it in the windows' own times, and shares no term with the package.
spec fn is_within_a_window(bar: Bar, schedule: Schedule) -> Bool {
  any window in schedule.windows {
    window.open <= bar.start < window.close
      and bar.end <= window.close
      and if bar.summary is some(seen) {
        window.open <= seen.first_time and seen.last_time < window.close
      }
  }
}

// Once a call has reached a close, nothing from before that close is left in the open bar, and
// nothing more from before it is accepted.
pub fn a_close_is_final(rule: Rule, schedule: Schedule, calls: [Call]) -> Closing {
  claim every window in schedule.windows {
    if any call in result.accepted { call.time() is some(now) and window.close <= now } {
      result.builder.reached is some(time)
        and window.close <= time
        and if result.builder.open is some(bar) { window.close <= bar.start }
    }
  }

  var builder = Builder(rule, schedule), accepted = List<Call>(), observations = List<Observation>()
  for call in calls {
    // The builder has already moved past each close that a call has reached.
    invariant every each in accepted {
      if each.time() is some(now) { not builder.has_close_by(now) }
    }

    _ = make_call(edit builder, call, edit observations) catch _ { continue }
    accepted.push(call)
  }

  Closing { accepted, builder }
}

pub data Closing { accepted: List<Call>, builder: Builder }

// Each time bar is one of a window's periods, and the next starts as soon as a window is open.
pub fn time_bars_fill_the_windows(periods: Periods, schedule: Schedule, calls: [Call]) -> Outcome {
  claim every bar in result.finished { schedule.has_period(bar, periods.length) }
  claim if result.open is some(bar) { schedule.has_period(bar, periods.length) }
  claim follow_each_other(result.finished, schedule)
  claim if result.finished.last() is some(last) and result.open is some(open) {
    schedule.is_shut(last.end, open.start)
  }

  var builder = Builder(:time(periods), schedule)
  var accepted = List<Observation>()
  var finished = List<Bar>()
  for call in calls {
    invariant if finished.last() is some(last) {
      builder.reached is not none and schedule.is_shut(last.end, builder.handed_over_until())
    }

    before = copy builder
    bars = make_call(edit builder, call, edit accepted) catch _ { continue }
    finished.append(read_time_bars(bars, before, builder, schedule, periods))
  }

  Outcome { accepted, finished, open: builder.open }
}

// Each time bar sums up and counts the observations in its period.
pub fn scheduled_bars_sum_up_their_periods(
  periods: Periods,
  schedule: Schedule,
  calls: [Call],
) -> Outcome {
  claim every bar in result.finished { sums_up_period(bar, result.accepted) }
  claim if result.open is some(open) { sums_up_period(open, result.accepted) }

  var builder = Builder(:time(periods), schedule)
  var accepted = List<Observation>()
  var finished = List<Bar>()
  for call in calls {
    invariant builder.rule == :time(periods) and identical(builder.schedule, schedule)
    invariant every bar in finished { bar.end <= builder.handed_over_until() }
    invariant every each in accepted {
      each.time < (builder.open?.end else builder.handed_over_until())
    }

    invariant if builder.open is some(open) { sums_up_period(open, accepted) }
    invariant every bar in finished { sums_up_period(bar, accepted) }

    before = copy builder
    spec earlier = accepted
    bars = make_call(edit builder, call, edit accepted) catch _ { continue }
    prove before.handed_over_until() <= builder.handed_over_until()
    prove if builder.open is some(open) and before.open?.start != open.start {
      inside(open, earlier).is_empty()
    }

    prove if builder.open is some(open) and call is :add(observation) {
      inside(open, accepted) == inside(open, earlier) + [observation]
    }

    prove if builder.open is some(open) { sums_up_period(open, accepted) }
    made = read_time_bars(bars, before, builder, schedule, periods)
    prove every bar in made {
      if bar != before.open { inside(bar, earlier).is_empty() }
    }

    prove every bar in made { sums_up_period(bar, earlier) }
    finished.append(made)
    prove every bar in finished { inside(bar, accepted) == inside(bar, earlier) }
  }

  Outcome { accepted, finished, open: builder.open }
}

// Reads the bars that a call returned, as it took a builder from one state to another.
fn read_time_bars(
  take bars: Finished,
  before: Builder,
  after: Builder,
  schedule: Schedule,
  periods: Periods,
) -> List<Bar> {
  proved require before.rule == :time(periods) and identical(before.schedule, schedule)
  proved require bars.leads_from(before, after)

  claim every bar in result { schedule.has_period(bar, periods.length) }
  claim follow_each_other(result, schedule)
  claim every bar in result { is_passed(bar, before, after) }
  claim if result.first() is some(first) {
    schedule.is_shut(before.handed_over_until(), first.start)
  }

  claim if result.last() is some(last) {
    schedule.is_shut(last.end, after.handed_over_until())
  } else if before.reached is not none {
    schedule.is_shut(before.handed_over_until(), after.handed_over_until())
  }

  var made = List<Bar>()
  first = bars.next() else return made
  made.push(first)
  while bars.next() is some(bar) {
    invariant made.last() is some(last)
      and bars.is_scheduled_gap(schedule, periods.length, last.end, after.handed_over_until())

    made.push(bar)
  }

  made
}

// Whether a bar is the one that was open or an empty one after it, and is behind the builder now.
spec fn is_passed(bar: Bar, before: Builder, after: Builder) -> Bool {
  bar.end <= after.handed_over_until()
    and (bar == before.open
      or (bar.is_empty() and (before.open?.end else before.handed_over_until()) <= bar.start))
}

spec fn follow_each_other(bars: [Bar], schedule: Schedule) -> Bool {
  every at in 1..bars.size { schedule.is_shut(bars[at - 1].end, bars[at].start) }
}
