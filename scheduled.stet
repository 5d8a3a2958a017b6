// What a builder does differently when it has a schedule.

part of bars

// Works out what comes of an observation that's in the window at this index.
fn Builder.add_in_window(self, observation: Observation, at: Size) -> Step fails Problem {
  require is_in_order(@open?.summary, observation.time)

  if at > @passed and @open is some(bar) { return add_after_close(bar, observation, @rule) }
  add_by_rule(@open, observation, @rule)
}

// Hands over the bar that a close has ended, and starts afresh. In a new window, an observation can
// only finish bars that are made of its own pieces.
fn add_after_close(ended: Bar, observation: Observation, rule: Rule) -> Step fails Problem {
  afresh = add_by_rule(none, observation, rule)
  rest: Run = if afresh.finished.first is some(bar) {
    :pieces(bar, afresh.finished.size() - 1)
  } else {
    :nothing
  }

  Step { finished: Finished { first: ended.as_partial(), rest }, open: afresh.open }
}

// Moves past the windows that have closed by `now`, and returns the bar that this ends, if any.
fn Builder.advance_in_schedule(edit self, now: Moment) -> Finished {
  schedule = @schedule else return Finished {}
  passed = schedule.closed_by(now, from: @passed)
  if passed == @passed { return Finished {} }
  @reached = schedule.windows[passed - 1].close
  @passed = passed
  Finished { first: @open.take()?.as_partial() }
}
