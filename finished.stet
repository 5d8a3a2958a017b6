// The bars that one call has finished.

part of bars

// The bars that a call finished, oldest first. Loop over it with `for`, or call `list()`.
//
// A call hands its bars over once, so those that are dropped unread are lost, as they are when a
// `for` is left early. To be able to stop, keep this and read it with `next()`.
//
// One observation can finish any number of bars, so they're only made as they're read. This takes
// the same memory however many there are.
pub type Finished { first: Bar? = none, rest: Run = :nothing }

// Bars that are alike enough to be described all at once.
type Run =
  | nothing
  | copies(Bar, RunLength)
  | pieces(Bar, RunLength)  // A bar that an observation begins in, and copies that don't count it.
  | gap(Gap)
  | lull(Lull)

// A stretch of periods in which nothing was observed.
data Gap { start: Moment, end: Moment, length: Length } where start <= end

// The same in a schedule: a gap in one window, and then all that's before `until` in the windows
// from `upcoming` on.
type Lull {
  gap: Gap,
  schedule: Schedule,
  upcoming: Size,
  until: Moment,
  after_gap: PeriodCount,  // How many bars follow the gap's, so that `size` needn't count them.
}
  claim @upcoming <= @schedule.windows.size
  claim @after_gap == periods_until(@schedule, @upcoming, @until, @gap.length)
  claim if @gap.start < @gap.end {
    @schedule.windows.get(@upcoming - 1) is some(window)
      and window.open <= @gap.start
      and @gap.end <= window.close
  }

// There are no more periods than there are microseconds in a Moment's range.
type PeriodCount = Int where 0 <= it <= 1 << 60

// It leaves room to count the bar that comes before the run.
type RunLength = Int where 0 <= it < Int.max_value()

pub Finished is Iterator {
  fn next(edit self) -> Bar? {
    claim (result is none) == ((old self).bars_left() == 0)
    claim @bars_left() == max((old self).bars_left() - 1, 0)
    claim if result is some(bar) {
      bar.quantity() + @quantity() == (old self).quantity()
    } else {
      (old self).quantity() == 0 and @quantity() == 0
    }

    if @first is not none { return @first.take() }
    if edit @rest is :lull(lull) { return lull.next() }
    match @rest {
      :copies(bar, left) if left > 0 => {
        @rest = :copies(bar, left - 1)
        bar
      }
      :pieces(bar, copies) => {
        uncounted = Bar { ..bar, summary: bar.summary.map(seen => Summary { ..seen, count: 0 }) }
        @rest = :copies(uncounted, copies)
        bar
      }
      :gap(gap) if gap.end - gap.start >= gap.length => {
        bar = Bar { start: gap.start, end: gap.start + gap.length, summary: none }
        @rest = :gap(Gap { ..gap, start: bar.end })
        bar
      }
      else => none
    }
  }
}

fn Lull.new(gap: Gap, take schedule: Schedule, upcoming: Size, until: Moment) -> Lull {
  proved require upcoming <= schedule.windows.size
  proved require if gap.start < gap.end {
    schedule.windows.get(upcoming - 1) is some(window)
      and window.open <= gap.start
      and gap.end <= window.close
  }

  after_gap = count_periods(schedule, upcoming, until, gap.length)
  Lull { gap, schedule, upcoming, until, after_gap }
}

fn Lull.next(edit self) -> Bar? {
  claim (result is none) == ((old self).bars_left() == 0)
  claim @bars_left() == max((old self).bars_left() - 1, 0)
  claim every from: Moment {
    if (old self).starts_at(from) and result is some(bar) {
      @schedule.has_period(bar, @gap.length) and @starts_at(bar.end)
    }
  }

  if @gap.start == @gap.end {
    if @after_gap == 0 { return none }
    window = @schedule.windows[@upcoming]
    @gap = Gap { ..@gap, start: window.open, end: min(window.close, @until) }
    @upcoming += 1
    @after_gap -= periods_in(@gap.end - @gap.start, @gap.length)
  }

  Gap { start, end, length } = @gap
  bar = Bar { start, end: start + min(length, end - start), summary: none }
  @gap = Gap { start: bar.end, end, length }
  bar
}

// Counts the periods that are before `until` in the windows from this index on. Its time grows with
// the windows that those are in.
fn count_periods(schedule: Schedule, from: Size, until: Moment, length: Length) -> PeriodCount {
  claim result == periods_until(schedule, from, until, length)

  var count = 0
  for at in from..schedule.windows.size {
    // What's been counted and what's left make up the whole.
    invariant count + periods_until(schedule, at, until, length)
      == periods_until(schedule, from, until, length)

    // No window has more periods than microseconds, so the sum can't overflow.
    invariant 0
      <= count
      <= if at == from { 0 } else { (1 << 59) + schedule.windows[at - 1].close.micros() }

    window = schedule.windows[at]
    if until <= window.open { break }
    count += periods_in(min(window.close, until) - window.open, length)
  }

  count
}

// The last period may be a short one.
fn periods_in(span: Duration, length: Length) -> Int { span.micros().ceil_div(length.micros()) }

// Returns how many bars are left to read, in constant time and without making them.
//
// One call can finish a bar more than an Int can count: a partial bar with no quantity, and then
// the largest Int of volume bars of 1. Until the first of those is read, this is one too few.
pub fn Finished.size(self) -> Int {
  claim result == min(@bars_left(), Int.max_value())

  in_run = match @rest {
    :nothing => 0
    :copies(_, left) => left
    :pieces(_, copies) => 1 + copies
    :gap(gap) => (gap.end - gap.start) / gap.length
    :lull(lull) => periods_in(lull.gap.end - lull.gap.start, lull.gap.length) + lull.after_gap
  }

  in_run.saturating_add(if @first is none { 0 } else { 1 })
}
