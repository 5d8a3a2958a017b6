// The windows of time that bars are kept within, such as a market's trading hours.

part of bars

// A stretch of time that covers its opening but not its close.
pub data Window { open: Moment, close: Moment }

// Returns the empty bar of the period that a time is in. Periods are counted from the opening, and
// the last one ends at the close.
fn Window.bar_at(self, time: Moment, length: Length) -> Bar {
  require @open <= time < @close

  claim result.is_empty() and @has_period(result, length) and result.start <= time < result.end

  start = @open + (time - @open).round_down(length)
  Bar { start, end: start + min(length, @close - start), summary: none }
}

// Windows in order of time. Its copies share them, so it's cheap to give one to many builders.
pub type Schedule { pub readonly windows: Frozen<List<Window>> }
  claim every window in @windows { window.open < window.close }
  claim every at in 0..@windows.size {
    every later in at + 1..@windows.size { @windows[at].close <= @windows[later].open }
  }

// Each window has to close after it opens, and mustn't open before the previous one closes.
pub fn Schedule.new(windows: [Window]) -> Schedule fails Problem {
  claim succeeds == every at in 0..windows.size { is_good_window(windows, at) }
  claim if succeeds { result.windows.value == windows }
  claim if fails problem {
    problem is :bad_window(at)
      and at < windows.size
      and not is_good_window(windows, at)
      and every earlier in 0..at { is_good_window(windows, earlier) }
  }

  for at, window in windows {
    if window.close <= window.open or (at > 0 and window.open < windows[at - 1].close) {
      fail :bad_window(at)
    }
  }

  Schedule { windows: Frozen.of(copy windows) }
}

pub spec fn is_good_window(windows: [Window], at: Int) -> Bool {
  windows[at].open < windows[at].close and (at == 0 or windows[at - 1].close <= windows[at].open)
}

// Returns how many windows have closed by this time, or `from` if that's more. It looks ahead in
// strides that double, so its time depends on how many it passes, and not on how many there are.
fn Schedule.closed_by(self, time: Moment, from: Size) -> Size {
  require from <= @windows.size

  claim from <= result <= @windows.size
  claim result == from or @windows[result - 1].close <= time
  claim result == @windows.size or time < @windows[result].close

  var closed = from, stride = 1
  while stride <= @windows.size - closed and @windows[closed + stride - 1].close <= time {
    decreases @windows.size - closed

    closed += stride
    stride *= 2
  }

  unsure = @windows[closed..].first_items(stride - 1)
  closed + unsure.partition_point(window => window.close <= time)
}

// Returns the index of the window that a time is in. Those before `from` have closed by then.
fn Schedule.index_at(self, time: Moment, from: Size) -> Size fails Problem {
  require from <= @windows.size, from == 0 or @windows[from - 1].close <= time

  claim if @covers(time) { succeeds } else { fails :closed(at) and at == time }
  claim if succeeds {
    from <= result < @windows.size and @windows[result].covers(time)
  }

  at = @closed_by(time, from)
  if at == @windows.size or time < @windows[at].open { fail :closed(time) }
  at
}

pub spec fn Window.covers(self, time: Moment) -> Bool { @open <= time < @close }

pub spec fn Schedule.covers(self, time: Moment) -> Bool {
  any window in @windows { window.covers(time) }
}

// Whether a bar and its observations lie within this window.
pub spec fn Window.holds(self, bar: Bar) -> Bool {
  @covers(bar.start)
    and bar.end <= @close
    and if bar.summary is some(seen) { @covers(seen.first_time) and @covers(seen.last_time) }
}

pub spec fn Schedule.holds(self, bar: Bar) -> Bool {
  any window in @windows { window.holds(bar) }
}

// Whether a bar covers exactly one of this window's periods, and so isn't partial.
pub spec fn Window.has_period(self, bar: Bar, length: Length) -> Bool {
  @covers(bar.start)
    and @has_boundary(bar.start, length)
    and bar.end.micros() == min(bar.start.micros() + length.micros(), @close.micros())
    and not bar.is_partial
}

spec fn Window.has_boundary(self, time: Moment, length: Length) -> Bool {
  Periods { length, origin: @open }.has_boundary(time)
}

// Whether exactly this many windows have closed by a time. None has if there's no time.
pub spec fn Schedule.has_closed(self, closed: Int, reached: Moment?) -> Bool {
  time = reached else return closed == 0
  0 <= closed <= @windows.size
    and (closed == 0 or @windows[closed - 1].close <= time)
    and (closed == @windows.size or time < @windows[closed].close)
}

pub spec fn Schedule.has_period(self, bar: Bar, length: Length) -> Bool {
  any window in @windows { window.has_period(bar, length) }
}

// Whether these times are in order, and no window is open at any time from the first until the
// second.
pub spec fn Schedule.is_shut(self, from: Moment, to: Moment) -> Bool {
  from == to
    or (from < to and every window in @windows { window.close <= from or to <= window.open })
}
