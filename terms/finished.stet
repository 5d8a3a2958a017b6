// The terms for claims about the bars that a call returns. None of this is built.

part of bars

// How many bars `next` has yet to return.
pub spec fn Finished.bars_left(self) -> Int {
  in_run = match @rest {
    :nothing => 0
    :copies(_, left) => left
    :pieces(_, copies) => 1 + copies
    :gap(gap) => (gap.end - gap.start) / gap.length
    :lull(lull) => lull.bars_left()
  }

  in_run + if @first is none { 0 } else { 1 }
}

spec fn Lull.bars_left(self) -> Int {
  periods_in(@gap.end - @gap.start, @gap.length)
    + periods_until(@schedule, @upcoming, @until, @gap.length)
}

// How many periods are before `until` in the windows from this index on.
spec fn periods_until(schedule: Schedule, at: Int, until: Moment, length: Length) -> Int {
  decreases schedule.windows.size - at

  claim result >= 0

  window = schedule.windows.get(at) else return 0
  if until <= window.open { return 0 }
  periods_in(min(window.close, until) - window.open, length)
    + periods_until(schedule, at + 1, until, length)
}

// The total quantity of the bars that are left.
pub spec fn Finished.quantity(self) -> Int {
  quantity_of(@first) + match @rest {
    :copies(bar, left) => bar.quantity() * left
    :pieces(bar, copies) => bar.quantity() * (1 + copies)
    :nothing | :gap(_) | :lull(_) => 0
  }
}

// Whether each bar that's left holds exactly this quantity, or less if it's partial.
pub spec fn Finished.each_holds(self, target: Int) -> Bool {
  (if @first is some(bar) { bar.meets(target) }) and match @rest {
    :nothing => true
    :copies(bar, left) => left == 0 or bar.meets(target)
    :pieces(bar, _) => bar.meets(target)
    :gap(_) | :lull(_) => false
  }
}

pub spec fn Bar.meets(self, target: Int) -> Bool {
  if @is_partial { @quantity() < target } else { @quantity() == target }
}

// Whether each bar that's left, and its observations, lie within one of a schedule's windows.
pub spec fn Finished.lies_within(self, schedule: Schedule) -> Bool {
  (if @first is some(bar) { schedule.holds(bar) }) and match @rest {
    :nothing => true
    :copies(bar, _) | :pieces(bar, _) => schedule.holds(bar)
    :gap(_) => false
    :lull(lull) => identical(lull.schedule, schedule)
  }
}

pub spec fn Finished.has_partial(self) -> Bool {
  @first?.is_partial == true or (@rest is :copies(bar, _) | :pieces(bar, _) and bar.is_partial)
}

// The bar that all those left are copies of, if they're a run of that kind.
pub spec fn Finished.repeated(self) -> Bar? {
  if @first is none and @rest is :copies(bar, _) { bar } else { none }
}

// Whether the bars that are left are just the empty ones of the periods from `start` to `end`.
pub spec fn Finished.is_gap(self, periods: Periods, start: Moment, end: Moment) -> Bool {
  @first is none
    and @rest is :gap(gap)
    and gap.start == start
    and gap.end == end
    and gap.length == periods.length
    and periods.has_boundary(start)
    and periods.has_boundary(end)
}

// Whether the bars that are left are just the empty ones of the windows' periods from `start` to
// `end`.
pub spec fn Finished.is_lull(
  self,
  schedule: Schedule,
  length: Length,
  start: Moment,
  end: Moment,
) -> Bool {
  @first is none and match @rest {
    :nothing => schedule.is_shut(start, end)
    :lull(lull) => identical(lull.schedule, schedule)
      and lull.gap.length == length
      and lull.until == end
      and lull.starts_at(start)
    :copies(_, _) | :pieces(_, _) | :gap(_) => false
  }
}

// The same, after this bar.
pub spec fn Finished.is_lull_after(
  self,
  bar: Bar,
  schedule: Schedule,
  length: Length,
  end: Moment,
) -> Bool {
  @first == bar and Finished { first: none, rest: @rest }.is_lull(schedule, length, bar.end, end)
}

// Whether a lull has yet to make just the periods from this time on, and won't cut one short.
spec fn Lull.starts_at(self, start: Moment) -> Bool {
  windows = @schedule.windows
  start <= @until
    and (every window in windows {
      if window.covers(@until) { window.has_boundary(@until, @gap.length) }
    })
    and if @gap.start < @gap.end {
      windows.get(@upcoming - 1) is some(window)
        and @gap.start == start
        and window.has_boundary(start, @gap.length)
        and @gap.end == min(window.close, @until)
    } else {
      (if windows.get(@upcoming - 1) is some(window) { min(window.close, @until) <= start })
        and if windows.get(@upcoming) is some(window) { start <= window.open }
    }
}

// With time bars and a schedule, whether these are the bars of just the periods that a builder has
// moved past.
pub spec fn Finished.leads_from(self, before: Builder, after: Builder) -> Bool {
  schedule = before.schedule else return true
  :time(periods) = before.rule else return true
  if not before.has_begun or before.edge() == after.edge() { return @bars_left() == 0 }
  if before.open is some(bar) {
    @is_lull_after(bar, schedule, periods.length, after.edge())
  } else {
    @is_lull(schedule, periods.length, before.edge(), after.edge())
  }
}

// The time before which a builder has no more time bars to hand over.
pub spec fn Builder.edge(self) -> Moment {
  @open?.start else @reached else Moment.epoch() - (1 << 59) * 1us
}
