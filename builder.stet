// Decides where each bar ends.

part of bars

// What ends a bar.
pub type Rule =
  | time(Periods)  // There's a bar for each period, which ends once a later time is seen.
  | count(Positive)  // A bar ends as soon as it has this many observations.
  | volume(Positive)  // A bar ends as soon as it holds this quantity, and any excess is carried on.
  | range(NonNegative)  // A value that would put high and low further apart starts a new bar.

// Turns a series of observations into bars. It keeps only the bar that's being filled.
pub type Builder {
  pub readonly rule: Rule,
  pub readonly schedule: Schedule?,
  pub readonly open: Bar? = none,        // The bar that's being filled, if one has begun.
  pub readonly reached: Moment? = none,  // An observation from before this time is late.
  place: Place = :not_begun,             // Where it is in its schedule, if it has one.
}
  claim if @open?.summary is some(seen) { @reached is some(time) and seen.last_time <= time }
  claim if @rule is :count(target) and @open is not none { 0 < count_of(@open) < target }
  claim if @rule is :volume(target) { quantity_of(@open) < target }
  claim if @rule is :range(limit) and @open?.summary is some(seen) { seen.high - seen.low <= limit }
  claim if @rule is :time(periods) and @open is some(bar) {
    (@schedule is not none or periods.has(bar))
      and @reached is some(time)
      and bar.start <= time < bar.end
  }

  claim if @open is some(bar) { not bar.is_partial }

  // With a schedule, the place agrees with the time that's been reached, and with the open bar.
  claim if @schedule is some(schedule) { schedule.has_closed(@place.windows_closed(), @reached) }
  claim if @schedule is not none and @reached is not none { @place is :at_window(_) }
  claim if @schedule is some(schedule) and @open is some(bar) {
    @place is :at_window(at)
      and schedule.windows.get(at) is some(window)
      and window.holds(bar)
      and if @rule is :time(periods) { window.has_period(bar, periods.length) }
  }

  // If no time bar is open, the builder is outside the windows, and has reached the latest close.
  claim if @rule is :time(_) and @schedule is some(schedule) and @open is none {
    @reached == schedule.windows[..@place.windows_closed()].last()?.close
  }

// With a schedule, each bar is kept within one of its windows, and periods are counted from each
// window's opening in place of their origin.
pub fn Builder.new(rule: Rule, take schedule: Schedule? = none) -> Builder {
  Builder { rule, schedule }
}

// Adds an observation, and returns the bars that it finished. Observations have to come in
// order of time, though several may have the same time. One that's refused changes nothing.
pub fn Builder.add(edit self, observation: Observation) -> Finished fails Problem {
  claim never allocates
  claim if (old self).is_late(observation) {
    fails :late(time) and time == old @reached
  } else if @schedule is some(schedule) and not schedule.covers(observation.time) {
    fails :closed(time) and time == observation.time
  } else if not @has_period_for(observation.time) {
    fails :time_out_of_range
  } else if not (old self).has_room(observation) {
    fails :too_large
  } else {
    succeeds
  }

  claim if fails { identical(self, old self) } else { @reached == observation.time }
  claim if succeeds {
    result.quantity() + quantity_of(@open) == quantity_of(old @open) + observation.quantity
  }

  claim if succeeds and @rule is :volume(target) { result.each_holds(target) }
  claim if succeeds and @schedule is some(schedule) { result.lies_within(schedule) }
  claim if succeeds and result.has_partial() {
    @rule is not :time(_) and (old self).has_close_by(observation.time)
  }

  claim if succeeds { result.leads_from(old self, self) }
  claim if succeeds and @rule is :time(_) {
    @open is some(bar) and not bar.is_empty() and bar.start <= observation.time < bar.end
  }

  if @reached is some(time) and observation.time < time { fail :late(time) }
  if @schedule is some(schedule) { return @add_in_window(observation, schedule) }
  finished = add_by_rule(edit @open, observation, @rule)
  @reached = observation.time
  finished
}

// Says that time has passed, and returns the time bars that ended at or before `now`. Without this,
// a time bar stays open until a later observation arrives. If no bar has begun, the one that `now`
// is in begins, or outside a schedule's windows, the series begins at the next opening. It does
// nothing if `now` is before the open time bar's end.
//
// Under the other rules it does nothing until a window closes, and then returns the open bar as a
// partial one. Under any rule, what's before a close that it has reached is late.
pub fn Builder.advance(edit self, now: Moment) -> Finished fails Problem {
  claim never allocates
  claim if @has_period_for(now) or (old @open is some(bar) and now < bar.end) {
    succeeds
  } else {
    fails :time_out_of_range
  }

  claim if fails { identical(self, old self) }
  claim if succeeds {
    result.quantity() + quantity_of(@open) == quantity_of(old @open)
  }

  claim if succeeds and @rule is :volume(target) { result.each_holds(target) }
  claim if succeeds and @schedule is some(schedule) { result.lies_within(schedule) }
  claim if succeeds and result.has_partial() {
    @rule is not :time(_) and (old self).has_close_by(now)
  }

  claim if succeeds { result.leads_from(old self, self) }
  claim if succeeds and @rule is :time(_) and @schedule is none {
    @open is some(bar) and now < bar.end
  }

  claim if (old self).is_unmoved_by(now) {
    succeeds and result.bars_left() == 0 and identical(self, old self)
  } else if succeeds and @schedule is none {
    @open is some(next) and next.is_empty() and next.start <= now and @reached == next.start
  }

  :time(periods) = @rule else {
    schedule = @schedule else return Finished {}
    return @advance_past_closes(now, schedule)
  }

  if @is_before_open_end(now) { return Finished {} }
  if @schedule is some(schedule) { return @advance_time_bars(now, schedule, periods.length) }
  next = periods.bar_at(now)
  finished = finished_before(next, @open, periods)
  @open = next

  // It isn't `now`, since an observation that's a little behind the clock can still join this bar.
  @reached = next.start
  finished
}

// Gives a builder of volume bars a new target, for the open bar and all those after it. It returns
// the open bar if that holds exactly the new target, and otherwise no bars.
//
// A target below what the open bar holds is refused, since that bar would be too large, and can't
// be cut without its observations. A change that's refused leaves the builder as it was.
//
// With a schedule, `advance` to the present first. A change has no time, so it would treat a bar
// that a close has ended as still open, and could hand it over without its partial mark.
pub fn Builder.set_target(edit self, target: Positive) -> Finished fails Problem {
  claim never allocates
  claim if old @rule is not :volume(_) {
    fails :not_by_volume
  } else if quantity_of(old @open) > target {
    fails :overfull(held) and held == quantity_of(old @open)
  } else {
    succeeds
  }

  claim if fails { identical(self, old self) }
  claim if succeeds {
    identical(self, Builder { ..old self, rule: :volume(target), open: @open })
  }

  claim if succeeds {
    if quantity_of(old @open) == target {
      identical(result, Finished { ended: old @open }) and @open is none
    } else {
      result.bars_left() == 0 and @open == old @open
    }
  }

  claim if succeeds {
    result.quantity() + quantity_of(@open) == quantity_of(old @open)
  }

  if @rule is not :volume(_) { fail :not_by_volume }
  held = @open?.quantity() else 0
  if held > target { fail :overfull(held) }
  @rule = :volume(target)
  if held == target { Finished { ended: @open.take() } } else { Finished {} }
}

fn Builder.is_before_open_end(self, time: Moment) -> Bool { @open is some(bar) and time < bar.end }

pub spec fn Builder.is_late(self, observation: Observation) -> Bool {
  @reached is some(time) and observation.time < time
}

// Whether the bar that an observation goes into can hold its quantity, and count it, in an Int.
pub spec fn Builder.has_room(self, observation: Observation) -> Bool {
  bar = @open else return true
  seen = bar.summary else return true
  if @has_close_by(observation.time) { return true }
  can_count = seen.count < Int.max_value()
  can_join = can_count and seen.quantity + observation.quantity <= Int.max_value()
  match @rule {
    :time(_) => can_join or bar.end <= observation.time
    :count(_) => can_join
    :volume(_) => can_count
    :range(limit) => can_join or not (seen.high - limit <= observation.value <= seen.low + limit)
  }
}

spec fn Builder.has_period_for(self, time: Moment) -> Bool {
  if @schedule is none and @rule is :time(periods) { periods.can_cover(time) }
}

// Whether a window closes after the time that the series has reached, and by this one.
pub spec fn Builder.has_close_by(self, time: Moment) -> Bool {
  schedule = @schedule else return false
  any window in schedule.windows {
    window.close <= time and if @reached is some(reached) { reached < window.close }
  }
}

pub spec fn Builder.is_unmoved_by(self, now: Moment) -> Bool {
  if @rule is :time(_) { @open is some(bar) and now < bar.end } else { not @has_close_by(now) }
}

// The open bar is edited in place, which is much faster than replacing it. So under each rule, all
// that can fail comes before the first change.
fn add_by_rule(edit open: Bar?, observation: Observation, rule: Rule) -> Finished fails Problem {
  require is_in_order(open?.summary, observation.time)
  proved require if open is some(bar) and rule is :time(periods) {
    bar.start <= observation.time and (periods.has(bar) or observation.time < bar.end)
  }

  proved require if rule is :volume(target) { quantity_of(open) < target }

  match rule {
    :time(periods) => add_by_time(edit open, observation, periods)
    :count(target) => add_by_count(edit open, observation, target)
    :volume(target) => add_by_volume(edit open, observation, target)
    :range(limit) => add_by_range(edit open, observation, limit)
  }
}

fn add_by_time(edit open: Bar?, observation: Observation, periods: Periods) -> Finished
    fails Problem {
  require is_in_order(open?.summary, observation.time)
  proved require if open is some(bar) {
    bar.start <= observation.time and (periods.has(bar) or observation.time < bar.end)
  }

  incoming = Summary.of_one(observation)
  if edit open is some(bar) and observation.time < bar.end {
    bar.summary = extended(bar.summary, incoming)
    return Finished {}
  }

  next = periods.bar_at(observation.time)
  finished = finished_before(next, open, periods)
  open = Bar { ..next, summary: incoming }
  finished
}

// Returns the time bar that was open, and an empty one for each period between it and the next.
fn finished_before(next: Bar, open: Bar?, periods: Periods) -> Finished {
  require if open is some(bar) { bar.end <= next.start }

  bar = open else return Finished {}

  // Most calls leave no gap, and are faster for not making one.
  if bar.end == next.start { return Finished { ended: bar } }
  Finished {
    ended: bar,
    rest: :gap(Gap { start: bar.end, end: next.start, length: periods.length }),
  }
}

fn add_by_count(edit open: Bar?, observation: Observation, target: Positive) -> Finished
    fails Problem {
  require is_in_order(open?.summary, observation.time)

  summary = extended(open?.summary, Summary.of_one(observation))
  if summary.count >= target {
    open = none
    return Finished { filled: Bar.around(summary) }
  }

  open = Bar.around(summary)
  Finished {}
}

// An observation that fills the bar is cut into the piece that does so, as many whole bars as the
// excess makes, and a remainder that opens the next bar.
fn add_by_volume(edit open: Bar?, observation: Observation, target: Positive) -> Finished
    fails Problem {
  require is_in_order(open?.summary, observation.time), (open?.quantity() else 0) < target

  room = target - (open?.quantity() else 0)
  if observation.quantity < room {
    open = Bar.around(extended(open?.summary, Summary.of_one(observation)))
    return Finished {}
  }

  filled = extended(open?.summary, Summary.of_one(Observation { ..observation, quantity: room }))
  excess = observation.quantity - room
  remainder = Observation { ..observation, quantity: excess % target }
  open = if remainder.quantity > 0 { carried_over(remainder) } else { none }
  Finished {
    filled: Bar.around(filled),
    rest: :excess(Observation { ..observation, quantity: target }, excess / target),
  }
}

// Returns a bar of a later piece of an observation, which has been counted where it began.
fn carried_over(piece: Observation) -> Bar {
  Bar.around(Summary { ..Summary.of_one(piece), count: 0 })
}

fn add_by_range(edit open: Bar?, observation: Observation, limit: NonNegative) -> Finished
    fails Problem {
  require is_in_order(open?.summary, observation.time)

  incoming = Summary.of_one(observation)
  if open?.summary is some(seen) and range_with(seen, observation.value) > limit {
    ended = Bar.around(seen)
    open = Bar.around(incoming)
    return Finished { ended }
  }

  open = Bar.around(extended(open?.summary, incoming))
  Finished {}
}

// The distance between two Ints may not fit in one.
fn range_with(seen: Summary, value: Int) -> i128 {
  i128(max(seen.high, value)) - min(seen.low, value)
}
