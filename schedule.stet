// The windows of time that bars are kept within, such as a market's trading hours.

part of bars

// A stretch of time that covers its opening but not its close.
pub data Window { open: Moment, close: Moment }

// Returns the empty bar of the period that a time is in. Periods are counted from the opening, and
// the last one ends at the close.
fn Window.bar_at(self, time: Moment, length: Length) -> Bar {
  require @open <= time < @close

  start = @open + (time - @open).round_down(length)
  Bar { start, end: start + min(length, @close - start), summary: none }
}

// Windows in order of time. Its copies share them, so it's cheap to give one to many builders.
pub type Schedule { pub readonly windows: Frozen<List<Window>> }
  claim every window in @windows { window.open < window.close }
  claim every at in 0..@windows.size {
    every later in at + 1..@windows.size { @windows[at].close <= @windows[later].open }
  }

// Each window has to close after it opens, and mustn't open before the previous one closes.
pub fn Schedule.new(windows: [Window]) -> Schedule fails Problem {
  claim succeeds == every at in 0..windows.size { is_good_window(windows, at) }
  claim if succeeds { result.windows.value == windows }
  claim if fails problem {
    problem is :bad_window(at)
      and at < windows.size
      and not is_good_window(windows, at)
      and every earlier in 0..at { is_good_window(windows, earlier) }
  }

  for at, window in windows {
    if window.close <= window.open or (at > 0 and window.open < windows[at - 1].close) {
      fail :bad_window(at)
    }
  }

  Schedule { windows: Frozen.of(copy windows) }
}

pub spec fn is_good_window(windows: [Window], at: Int) -> Bool {
  windows[at].open < windows[at].close and (at == 0 or windows[at - 1].close <= windows[at].open)
}

// Returns how many windows have closed by this time, or `from` if that's more. It looks ahead in
// strides that double, so its time depends on how many it passes, and not on how many there are.
fn Schedule.closed_by(self, time: Moment, from: Size) -> Size {
  require from <= @windows.size

  var passed = from, stride = 1
  while stride <= @windows.size - passed and @windows[passed + stride - 1].close <= time {
    passed += stride
    stride *= 2
  }

  unsure = @windows[passed..].first_items(stride - 1)
  passed + unsure.partition_point(window => window.close <= time)
}

// Returns the index of the window that a time is in. Those before `from` have closed by then.
fn Schedule.index_at(self, time: Moment, from: Size) -> Size fails Problem {
  require from <= @windows.size

  at = @closed_by(time, from)
  if at == @windows.size or time < @windows[at].open { fail :closed(time) }
  at
}
