// The terms for claims about the bars that a call returns. None of this is built.

part of bars

// How many bars `next` has yet to return.
pub spec fn Finished.bars_left(self) -> Int {
  in_run = match @rest {
    :nothing => 0
    :excess(_, left) => left
    :gap(gap) => gap.bars_left()
  }

  (if @ended is none { 0 } else { 1 }) + (if @filled is none { 0 } else { 1 }) + in_run
}

spec fn Gap.bars_left(self) -> Int {
  periods_in(@end - @start, @length)
    + if @later is some(later) {
      periods_until(later.schedule, later.next, later.until, @length)
    } else {
      0
    }
}

// How many periods are before `until` in the windows from this index on.
spec fn periods_until(schedule: Schedule, at: Int, until: Moment, length: Length) -> Int {
  decreases schedule.windows.size - at

  claim result >= 0

  window = schedule.windows.get(at) else return 0
  if until <= window.open { return 0 }
  periods_in(min(window.close, until) - window.open, length)
    + periods_until(schedule, at + 1, until, length)
}

// The total quantity of the bars that are left.
pub spec fn Finished.quantity(self) -> Int {
  quantity_of(@ended) + quantity_of(@filled) + match @rest {
    :excess(piece, left) => piece.quantity * left
    :nothing | :gap(_) => 0
  }
}

// Whether each bar that's left holds exactly this quantity, or less if it's partial.
pub spec fn Finished.each_holds(self, target: Int) -> Bool {
  (if @ended is some(bar) { bar.meets(target) })
    and (if @filled is some(bar) { bar.meets(target) })
    and match @rest {
      :nothing => true
      :excess(piece, left) => left == 0 or piece.quantity == target
      :gap(_) => false
    }
}

pub spec fn Bar.meets(self, target: Int) -> Bool {
  if @is_partial { @quantity() < target } else { @quantity() == target }
}

// Whether each bar that's left, and its observations, lie within one of a schedule's windows.
pub spec fn Finished.lies_within(self, schedule: Schedule) -> Bool {
  (if @ended is some(bar) { schedule.holds(bar) })
    and (if @filled is some(bar) { schedule.holds(bar) })
    and match @rest {
      :nothing => true
      :excess(piece, _) => schedule.covers(piece.time)
      :gap(gap) => gap.lies_within(schedule)
    }
}

spec fn Gap.lies_within(self, schedule: Schedule) -> Bool {
  (any window in schedule.windows { window.open <= @start and @end <= window.close })
    and if @later is some(later) { identical(later.schedule, schedule) }
}

pub spec fn Finished.has_partial(self) -> Bool {
  @ended?.is_partial == true or @filled?.is_partial == true
}

spec fn Finished.is_just_a_run(self) -> Bool { @ended is none and @filled is none }

// The bar that all those left are copies of, if they're a run of that kind.
pub spec fn Finished.repeated(self) -> Bar? {
  if @is_just_a_run() and @rest is :excess(piece, _) { carried_over(piece) } else { none }
}

// Whether the bars that are left are just the empty ones of the periods from `start` to `end`.
pub spec fn Finished.is_gap(self, periods: Periods, start: Moment, end: Moment) -> Bool {
  @is_just_a_run() and periods.has_boundary(start) and periods.has_boundary(end) and match @rest {
    :nothing => start == end
    :gap(gap) =>
      gap.start == start and gap.end == end and gap.length == periods.length and gap.later is none
    :excess(_, _) => false
  }
}

// Whether the bars that are left are just the empty ones of the windows' periods from `start` to
// `end`.
pub spec fn Finished.is_scheduled_gap(
  self,
  schedule: Schedule,
  length: Length,
  start: Moment,
  end: Moment,
) -> Bool {
  @is_just_a_run() and match @rest {
    :nothing => schedule.is_shut(start, end)
    :gap(gap) => gap.length == length and gap.fills(schedule, start, end)
    :excess(_, _) => false
  }
}

// The same, after this bar.
pub spec fn Finished.is_scheduled_gap_after(
  self,
  bar: Bar,
  schedule: Schedule,
  length: Length,
  end: Moment,
) -> Bool {
  @ended == bar
    and Finished { ..self, ended: none }.is_scheduled_gap(schedule, length, bar.end, end)
}

// Whether a gap has yet to make just the windows' periods between these times, and won't cut one
// short.
spec fn Gap.fills(self, schedule: Schedule, from: Moment, until: Moment) -> Bool {
  windows = schedule.windows
  from <= until
    and schedule.is_shut(from, @start)
    and (every window in windows {
      if window.covers(until) { window.has_boundary(until, @length) }
    })
    and if @later is some(later) {
      identical(later.schedule, schedule)
        and later.until == until
        and windows.get(later.next - 1) is some(window)
        and @is_rest_of(window, until)
    } else {
      @end == until and any window in windows { @is_rest_of(window, until) }
    }
}

// Whether a gap's `start` and `end` take in the periods that a window has left before a time.
spec fn Gap.is_rest_of(self, window: Window, until: Moment) -> Bool {
  window.open <= @start
    and @end == min(window.close, until)
    and (@start == @end or window.has_boundary(@start, @length))
}

// With time bars and a schedule, whether these are the bars of just the periods that a builder has
// moved past.
pub spec fn Finished.leads_from(self, before: Builder, after: Builder) -> Bool {
  schedule = before.schedule else return true
  :time(periods) = before.rule else return true
  if before.place is :not_begun or before.handed_over_until() == after.handed_over_until() {
    return @bars_left() == 0
  }

  if before.open is some(bar) {
    @is_scheduled_gap_after(bar, schedule, periods.length, after.handed_over_until())
  } else {
    @is_scheduled_gap(
      schedule,
      periods.length,
      before.handed_over_until(),
      after.handed_over_until(),
    )
  }
}

// The time before which a builder has no more time bars to hand over. One that has reached no time
// yet has handed over none, which the earliest Moment stands for.
pub spec fn Builder.handed_over_until(self) -> Moment {
  @open?.start else @reached else earliest_moment
}
