// The empty time bars of a stretch in which nothing was observed.

part of bars

// An empty bar for each period from `start` to `end`, where a close may cut the last one short.
// With a schedule that much is within one window, and the gap may go on in later ones.
type Gap { start: Moment, end: Moment, length: Length, later: LaterWindows? = none }
  claim @start <= @end
  claim if @later is some(later) {
    later.next <= later.schedule.windows.size
      and later.periods == periods_until(later.schedule, later.next, later.until, @length)
  }

// All that's before `until`, in a schedule's windows from the one at the index `next`.
data LaterWindows {
  schedule: Schedule,
  next: Size,
  until: Moment,
  periods: PeriodCount,  // They're counted once, so that `size` takes constant time.
}

// There are no more periods than there are microseconds in a Moment's range.
type PeriodCount = Int where 0 <= it <= 2 * max_moment_micros

// Returns the gap that runs from `start`, in the window at the index `at`, up to `until`.
inline fn Gap.in_windows(
  schedule: Schedule,
  at: Size,
  start: Moment,
  until: Moment,
  length: Length,
) -> Gap {
  proved require at < schedule.windows.size and start <= min(schedule.windows[at].close, until)

  close = schedule.windows[at].close
  if until <= close { return Gap { start, end: until, length } }
  periods = count_periods(schedule, at + 1, until, length)
  Gap { start, end: close, length, later: LaterWindows { schedule, next: at + 1, until, periods } }
}

fn Gap.next(edit self) -> Bar? {
  claim (result is none) == ((old self).bars_left() == 0)
  claim @bars_left() == max((old self).bars_left() - 1, 0)
  claim every schedule: Schedule, from: Moment, until: Moment {
    if (old self).fills(schedule, from, until) and result is some(bar) {
      schedule.has_period(bar, @length) and @fills(schedule, bar.end, until)
    }
  }

  // Most periods are whole, and a long gap is read much faster for testing that first.
  if @end - @start >= @length { return @take_until(@start + @length) }
  if @start == @end {
    edit later = @later else return none
    if later.periods == 0 { return none }
    window = later.schedule.windows[later.next]
    @start = window.open
    @end = min(window.close, later.until)
    later.next += 1
    later.periods -= periods_in(@end - @start, @length)
  }

  @take_until(@start + min(@length, @end - @start))
}

fn Gap.take_until(edit self, end: Moment) -> Bar {
  proved require @start <= end <= @end

  Bar { start: replace(edit @start, end), end, summary: none }
}

fn Gap.size(self) -> Int {
  periods_in(@end - @start, @length) + (@later?.periods else 0)
}

// Counts the periods that are before `until` in the windows from this index on. Its time grows with
// the windows that those are in.
fn count_periods(schedule: Schedule, from: Size, until: Moment, length: Length) -> PeriodCount {
  claim result == periods_until(schedule, from, until, length)

  var count = 0
  for at in from..schedule.windows.size {
    // What's been counted and what's left make up the whole.
    invariant count + periods_until(schedule, at, until, length)
      == periods_until(schedule, from, until, length)

    // No window has more periods than microseconds, so the sum can't overflow.
    invariant 0
      <= count
      <= if at == from { 0 } else { max_moment_micros + schedule.windows[at - 1].close.micros() }

    window = schedule.windows[at]
    if until <= window.open { break }
    count += periods_in(min(window.close, until) - window.open, length)
  }

  count
}

// The last period may be a short one.
fn periods_in(span: Duration, length: Length) -> Int { span.micros().ceil_div(length.micros()) }
