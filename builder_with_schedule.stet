// What a builder does differently when it has a schedule.

part of bars

// Where a builder is in its schedule, under any rule.
type Place =
  // No call has moved it. Time bars will begin with the first that does, and not before.
  | not_begun
  // The windows before this index have closed, and their bars have been handed over. This one is
  // open or is the next to open, and any open bar is in it. After the last close, there's none.
  | at_window(Size)

fn Place.windows_closed(self) -> Size {
  if self is :at_window(at) { at } else { 0 }
}

// Adds an observation that isn't late, and moves on to its window.
fn Builder.add_in_window(edit self, observation: Observation, schedule: Schedule) -> Finished
    fails Problem {
  proved require identical(@schedule, schedule) and not @is_late(observation)

  at = schedule.index_at(observation.time, from: @place.windows_closed())
  finished = if @rule is :time(periods) and not @is_before_open_end(observation.time) {
    next = schedule.windows[at].bar_at(observation.time, periods.length)
    before = @time_bars_before(next.start, schedule, periods.length)
    @open = Bar { ..next, summary: Summary.of_one(observation) }
    before
  } else if at > @place.windows_closed() {
    add_after_close(edit @open, observation, @rule)
  } else {
    add_by_rule(edit @open, observation, @rule)
  }

  @reached = observation.time
  @place = :at_window(at)
  finished
}

// Hands over any bar that a close has ended, and starts afresh.
fn add_after_close(edit open: Bar?, observation: Observation, rule: Rule) -> Finished
    fails Problem {
  proved require rule is not :time(_)

  ended = open.take()?.as_partial()
  Finished { ..add_by_rule(edit open, observation, rule), ended }
}

// Moves past the windows that have closed by `now`, and returns the bar that this ends, if any.
fn Builder.advance_past_closes(edit self, now: Moment, schedule: Schedule) -> Finished {
  proved require identical(@schedule, schedule) and @rule is not :time(_)

  window = schedule.windows.get(@place.windows_closed()) else return Finished {}
  if now < window.close { return Finished {} }
  closed = schedule.closed_by(now, from: @place.windows_closed())
  @reached = schedule.windows[closed - 1].close
  @place = :at_window(closed)
  Finished { ended: @open.take()?.as_partial() }
}

// Moves on to the time bar that `now` is in, or to none if it's outside the windows.
fn Builder.advance_time_bars(
  edit self,
  now: Moment,
  schedule: Schedule,
  length: Length,
) -> Finished {
  proved require identical(@schedule, schedule) and not @is_before_open_end(now)
  proved require @rule is :time(periods) and periods.length == length

  closed = schedule.closed_by(now, from: @place.windows_closed())
  if schedule.windows.get(closed) is some(window) and window.open <= now {
    next = window.bar_at(now, length)
    finished = @time_bars_before(next.start, schedule, length)
    @open = next
    @reached = next.start
    @place = :at_window(closed)
    return finished
  }

  reached = schedule.windows[..closed].last()?.close
  finished = if reached is some(time) {
    @time_bars_before(time, schedule, length)
  } else {
    Finished {}
  }

  @open = none
  @reached = reached
  @place = :at_window(closed)
  finished
}

// Returns the time bar that's open, and an empty one for each later period that's before `until`.
inline fn Builder.time_bars_before(
  self,
  until: Moment,
  schedule: Schedule,
  length: Length,
) -> Finished {
  proved require identical(@schedule, schedule) and not @is_before_open_end(until)

  :at_window(at) = @place else return Finished {}
  window = schedule.windows.get(at) else return Finished {}
  start = @open?.end else window.open
  if until <= start { return Finished { ended: @open } }
  Finished { ended: @open, rest: :gap(Gap.in_windows(schedule, at, start, until, length)) }
}
