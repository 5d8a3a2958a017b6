// What a builder does differently when it has a schedule.

part of bars

// Adds an observation that isn't late, and moves on to its window.
fn Builder.add_in_window(edit self, observation: Observation, schedule: Schedule) -> Finished
    fails Problem {
  proved require identical(@schedule, schedule) and not @is_late(observation)

  at = schedule.index_at(observation.time, from: @passed)
  finished = if @rule is :time(periods) and not @is_before_open_end(observation.time) {
    next = schedule.windows[at].bar_at(observation.time, periods.length)
    before = @time_bars_before(next.start, schedule, periods.length)
    @open = Bar { ..next, summary: Summary.of_one(observation) }
    before
  } else if at > @passed {
    add_after_close(edit @open, observation, @rule)
  } else {
    add_by_rule(edit @open, observation, @rule)
  }

  @reached = observation.time
  @passed = at
  @has_begun = true
  finished
}

// Hands over any bar that a close has ended, and starts afresh.
fn add_after_close(edit open: Bar?, observation: Observation, rule: Rule) -> Finished
    fails Problem {
  proved require rule is not :time(_)

  ended = open.take()?.as_partial()
  Finished { ..add_by_rule(edit open, observation, rule), ended }
}

// Moves past the windows that have closed by `now`, and returns the bar that this ends, if any.
fn Builder.advance_past_closes(edit self, now: Moment, schedule: Schedule) -> Finished {
  proved require identical(@schedule, schedule) and @rule is not :time(_)

  passed = schedule.closed_by(now, from: @passed)
  if passed == @passed { return Finished {} }
  @reached = schedule.windows[passed - 1].close
  @passed = passed
  Finished { ended: @open.take()?.as_partial() }
}

// Moves on to the time bar that `now` is in, or to none if it's outside the windows.
fn Builder.advance_time_bars(
  edit self,
  now: Moment,
  schedule: Schedule,
  length: Length,
) -> Finished {
  proved require identical(@schedule, schedule) and not @is_before_open_end(now)
  proved require @rule is :time(periods) and periods.length == length

  passed = schedule.closed_by(now, from: @passed)
  if schedule.windows.get(passed) is some(window) and window.open <= now {
    next = window.bar_at(now, length)
    finished = @time_bars_before(next.start, schedule, length)
    @open = next
    @reached = next.start
    @passed = passed
    @has_begun = true
    return finished
  }

  reached = schedule.windows[..passed].last()?.close
  finished = if reached is some(time) {
    @time_bars_before(time, schedule, length)
  } else {
    Finished {}
  }

  @open = none
  @reached = reached
  @passed = passed
  @has_begun = true
  finished
}

// Returns the time bar that's open, and an empty one for each later period that's before `until`.
inline fn Builder.time_bars_before(
  self,
  until: Moment,
  schedule: Schedule,
  length: Length,
) -> Finished {
  proved require identical(@schedule, schedule) and not @is_before_open_end(until)

  if not @has_begun { return Finished {} }
  window = schedule.windows.get(@passed) else return Finished {}
  start = @open?.end else window.open
  if until <= start { return Finished { ended: @open } }
  Finished { ended: @open, rest: :gap(Gap.in_windows(schedule, @passed, start, until, length)) }
}
