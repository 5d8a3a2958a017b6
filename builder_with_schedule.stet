// What a builder does differently when it has a schedule.

part of bars

// Works out what comes of an observation that's in the window at this index.
fn Builder.add_in_window(self, observation: Observation, schedule: Schedule, at: Size) -> Step
    fails Problem {
  proved require identical(@schedule, schedule) and not @is_late(observation)
  proved require @passed <= at < schedule.windows.size
    and schedule.windows[at].covers(observation.time)

  if @rule is :time(periods) and not @is_before_open_end(observation.time) {
    next = schedule.windows[at].bar_at(observation.time, periods.length)
    return Step {
      finished: @time_bars_before(next.start, schedule, periods.length),
      open: Bar { ..next, summary: Summary.of_one(observation) },
    }
  }

  if at > @passed and @open is some(bar) { return add_after_close(bar, observation, @rule) }
  add_by_rule(@open, observation, @rule)
}

// Hands over the bar that a close has ended, and starts afresh. In a new window, an observation can
// only finish bars that are made of its own pieces.
fn add_after_close(ended: Bar, observation: Observation, rule: Rule) -> Step fails Problem {
  proved require rule is not :time(_)

  afresh = add_by_rule(none, observation, rule)
  rest: Run = if afresh.finished.first is some(bar) {
    :pieces(bar, afresh.finished.size() - 1)
  } else {
    :nothing
  }

  Step { finished: Finished { first: ended.as_partial(), rest }, open: afresh.open }
}

// Moves past the windows that have closed by `now`, and returns the bar that this ends, if any.
fn Builder.advance_past_closes(edit self, now: Moment, schedule: Schedule) -> Finished {
  proved require identical(@schedule, schedule) and @rule is not :time(_)

  passed = schedule.closed_by(now, from: @passed)
  if passed == @passed { return Finished {} }
  @reached = schedule.windows[passed - 1].close
  @passed = passed
  Finished { first: @open.take()?.as_partial() }
}

// Moves on to the time bar that `now` is in, or to none if it's outside the windows.
fn Builder.advance_time_bars(
  edit self,
  now: Moment,
  schedule: Schedule,
  length: Length,
) -> Finished {
  proved require identical(@schedule, schedule) and not @is_before_open_end(now)
  proved require @rule is :time(periods) and periods.length == length

  passed = schedule.closed_by(now, from: @passed)
  next = if schedule.windows.get(passed) is some(window) and window.open <= now {
    window.bar_at(now, length)
  } else {
    none
  }

  reached = next?.start else schedule.windows[..passed].last()?.close
  finished = if reached is some(time) {
    @time_bars_before(time, schedule, length)
  } else {
    Finished {}
  }

  @open = next
  @reached = reached
  @passed = passed
  @has_begun = true
  finished
}

// Returns the time bar that's open, and an empty one for each later period that's before `until`.
inline fn Builder.time_bars_before(
  self,
  until: Moment,
  schedule: Schedule,
  length: Length,
) -> Finished {
  proved require identical(@schedule, schedule) and not @is_before_open_end(until)

  if not @has_begun { return Finished {} }
  window = schedule.windows.get(@passed) else return Finished {}
  start = @open?.end else window.open
  if until <= start { return Finished { first: @open } }
  Finished { first: @open, rest: :gap(Gap.in_windows(schedule, @passed, start, until, length)) }
}
