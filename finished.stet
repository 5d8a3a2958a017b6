// The bars that one call has finished.

part of bars

// The bars that a call finished, oldest first. Loop over it with `for`, or call `list()`.
//
// A call hands its bars over once, so those that are dropped unread are lost, as they are when a
// `for` is left early. To be able to stop, keep this and read it with `next()`.
//
// One observation can finish any number of bars, so they're only made as they're read. This takes
// the same memory however many there are.
pub type Finished { first: Bar? = none, rest: Run = :nothing }

// Bars that are alike enough to be described all at once.
type Run =
  | nothing
  | copies(Bar, RunLength)
  | pieces(Bar, RunLength)  // A bar that an observation begins in, and copies that don't count it.
  | gap(Gap)
  | lull(Lull)

// A stretch of periods in which nothing was observed.
data Gap { start: Moment, end: Moment, length: Length } where start <= end

// The same in a schedule: a gap in one window, and then all that's before `until` in the windows
// from `upcoming` on.
type Lull {
  gap: Gap,
  schedule: Schedule,
  upcoming: Size,
  until: Moment,
  after_gap: PeriodCount,  // How many bars follow the gap's, so that `size` needn't count them.
}
  claim @upcoming <= @schedule.windows.size
  claim @after_gap == periods_until(@schedule, @upcoming, @until, @gap.length)
  claim if @gap.start < @gap.end {
    @schedule.windows.get(@upcoming - 1) is some(window)
      and window.open <= @gap.start
      and @gap.end <= window.close
  }

// There are no more periods than there are microseconds in a Moment's range.
type PeriodCount = Int where 0 <= it <= 1 << 60

// It leaves room to count the bar that comes before the run.
type RunLength = Int where 0 <= it < Int.max_value()

pub Finished is Iterator {
  fn next(edit self) -> Bar? {
    claim (result is none) == ((old self).bars_left() == 0)
    claim @bars_left() == max((old self).bars_left() - 1, 0)
    claim if result is some(bar) {
      bar.quantity() + @quantity() == (old self).quantity()
    } else {
      (old self).quantity() == 0 and @quantity() == 0
    }

    if @first is not none { return @first.take() }
    if edit @rest is :lull(lull) { return lull.next() }
    match @rest {
      :copies(bar, left) if left > 0 => {
        @rest = :copies(bar, left - 1)
        bar
      }
      :pieces(bar, copies) => {
        uncounted = Bar { ..bar, summary: bar.summary.map(seen => Summary { ..seen, count: 0 }) }
        @rest = :copies(uncounted, copies)
        bar
      }
      :gap(gap) if gap.end - gap.start >= gap.length => {
        bar = Bar { start: gap.start, end: gap.start + gap.length, summary: none }
        @rest = :gap(Gap { ..gap, start: bar.end })
        bar
      }
      else => none
    }
  }
}

fn Lull.new(gap: Gap, take schedule: Schedule, upcoming: Size, until: Moment) -> Lull {
  proved require upcoming <= schedule.windows.size
  proved require if gap.start < gap.end {
    schedule.windows.get(upcoming - 1) is some(window)
      and window.open <= gap.start
      and gap.end <= window.close
  }

  after_gap = count_periods(schedule, upcoming, until, gap.length)
  Lull { gap, schedule, upcoming, until, after_gap }
}

fn Lull.next(edit self) -> Bar? {
  claim (result is none) == ((old self).bars_left() == 0)
  claim @bars_left() == max((old self).bars_left() - 1, 0)
  claim every from: Moment {
    if (old self).starts_at(from) and result is some(bar) {
      @schedule.has_period(bar, @gap.length) and @starts_at(bar.end)
    }
  }

  if @gap.start == @gap.end {
    if @after_gap == 0 { return none }
    window = @schedule.windows[@upcoming]
    @gap = Gap { ..@gap, start: window.open, end: min(window.close, @until) }
    @upcoming += 1
    @after_gap -= periods_in(@gap.end - @gap.start, @gap.length)
  }

  Gap { start, end, length } = @gap
  bar = Bar { start, end: start + min(length, end - start), summary: none }
  @gap = Gap { start: bar.end, end, length }
  bar
}

// Counts the periods that are before `until` in the windows from this index on. Its time grows with
// the windows that those are in.
fn count_periods(schedule: Schedule, from: Size, until: Moment, length: Length) -> PeriodCount {
  claim result == periods_until(schedule, from, until, length)

  var count = 0
  for at in from..schedule.windows.size {
    // What's been counted and what's left make up the whole.
    invariant count + periods_until(schedule, at, until, length)
      == periods_until(schedule, from, until, length)

    // No window has more periods than microseconds, so the sum can't overflow.
    invariant 0
      <= count
      <= if at == from { 0 } else { (1 << 59) + schedule.windows[at - 1].close.micros() }

    window = schedule.windows[at]
    if until <= window.open { break }
    count += periods_in(min(window.close, until) - window.open, length)
  }

  count
}

// The last period may be a short one.
fn periods_in(span: Duration, length: Length) -> Int { span.micros().ceil_div(length.micros()) }

// Returns how many bars are left to read, in constant time and without making them.
//
// One call can finish a bar more than an Int can count: a partial bar with no quantity, and then
// the largest Int of volume bars of 1. Until the first of those is read, this is one too few.
pub fn Finished.size(self) -> Int {
  claim result == min(@bars_left(), Int.max_value())

  in_run = match @rest {
    :nothing => 0
    :copies(_, left) => left
    :pieces(_, copies) => 1 + copies
    :gap(gap) => (gap.end - gap.start) / gap.length
    :lull(lull) => periods_in(lull.gap.end - lull.gap.start, lull.gap.length) + lull.after_gap
  }

  in_run.saturating_add(if @first is none { 0 } else { 1 })
}

// How many bars `next` has yet to return.
pub spec fn Finished.bars_left(self) -> Int {
  in_run = match @rest {
    :nothing => 0
    :copies(_, left) => left
    :pieces(_, copies) => 1 + copies
    :gap(gap) => (gap.end - gap.start) / gap.length
    :lull(lull) => lull.bars_left()
  }

  in_run + if @first is none { 0 } else { 1 }
}

spec fn Lull.bars_left(self) -> Int {
  periods_in(@gap.end - @gap.start, @gap.length)
    + periods_until(@schedule, @upcoming, @until, @gap.length)
}

// How many periods are before `until` in the windows from this index on.
spec fn periods_until(schedule: Schedule, at: Int, until: Moment, length: Length) -> Int {
  decreases schedule.windows.size - at

  claim result >= 0

  window = schedule.windows.get(at) else return 0
  if until <= window.open { return 0 }
  periods_in(min(window.close, until) - window.open, length)
    + periods_until(schedule, at + 1, until, length)
}

// The total quantity of the bars that are left.
pub spec fn Finished.quantity(self) -> Int {
  quantity_of(@first) + match @rest {
    :copies(bar, left) => bar.quantity() * left
    :pieces(bar, copies) => bar.quantity() * (1 + copies)
    :nothing | :gap(_) | :lull(_) => 0
  }
}

// Whether each bar that's left holds exactly this quantity, or less if it's partial.
pub spec fn Finished.each_holds(self, target: Int) -> Bool {
  (if @first is some(bar) { bar.meets(target) }) and match @rest {
    :nothing => true
    :copies(bar, left) => left == 0 or bar.meets(target)
    :pieces(bar, _) => bar.meets(target)
    :gap(_) | :lull(_) => false
  }
}

pub spec fn Bar.meets(self, target: Int) -> Bool {
  if @is_partial { @quantity() < target } else { @quantity() == target }
}

// Whether each bar that's left, and its observations, lie within one of a schedule's windows.
pub spec fn Finished.lies_within(self, schedule: Schedule) -> Bool {
  (if @first is some(bar) { schedule.holds(bar) }) and match @rest {
    :nothing => true
    :copies(bar, _) | :pieces(bar, _) => schedule.holds(bar)
    :gap(_) => false
    :lull(lull) => identical(lull.schedule, schedule)
  }
}

pub spec fn Finished.has_partial(self) -> Bool {
  @first?.is_partial == true or (@rest is :copies(bar, _) | :pieces(bar, _) and bar.is_partial)
}

// The bar that all those left are copies of, if they're a run of that kind.
pub spec fn Finished.repeated(self) -> Bar? {
  if @first is none and @rest is :copies(bar, _) { bar } else { none }
}

// Whether the bars that are left are just the empty ones of the periods from `start` to `end`.
pub spec fn Finished.is_gap(self, periods: Periods, start: Moment, end: Moment) -> Bool {
  @first is none
    and @rest is :gap(gap)
    and gap.start == start
    and gap.end == end
    and gap.length == periods.length
    and periods.has_boundary(start)
    and periods.has_boundary(end)
}

// Whether the bars that are left are just the empty ones of the windows' periods from `start` to
// `end`.
pub spec fn Finished.is_lull(
  self,
  schedule: Schedule,
  length: Length,
  start: Moment,
  end: Moment,
) -> Bool {
  @first is none and match @rest {
    :nothing => schedule.is_shut(start, end)
    :lull(lull) => identical(lull.schedule, schedule)
      and lull.gap.length == length
      and lull.until == end
      and lull.starts_at(start)
    :copies(_, _) | :pieces(_, _) | :gap(_) => false
  }
}

// The same, after this bar.
pub spec fn Finished.is_lull_after(
  self,
  bar: Bar,
  schedule: Schedule,
  length: Length,
  end: Moment,
) -> Bool {
  @first == bar and Finished { first: none, rest: @rest }.is_lull(schedule, length, bar.end, end)
}

// Whether a lull has yet to make just the periods from this time on, and won't cut one short.
spec fn Lull.starts_at(self, start: Moment) -> Bool {
  windows = @schedule.windows
  start <= @until
    and (every window in windows {
      if window.covers(@until) { window.has_boundary(@until, @gap.length) }
    })
    and if @gap.start < @gap.end {
      windows.get(@upcoming - 1) is some(window)
        and @gap.start == start
        and window.has_boundary(start, @gap.length)
        and @gap.end == min(window.close, @until)
    } else {
      (if windows.get(@upcoming - 1) is some(window) { min(window.close, @until) <= start })
        and if windows.get(@upcoming) is some(window) { start <= window.open }
    }
}

pub spec fn quantity_of(bar: Bar?) -> Int {
  if bar is some(held) { held.quantity() } else { 0 }
}

pub spec fn count_of(bar: Bar?) -> Int { bar?.summary?.count else 0 }
