// Combines finished bars into coarser ones. The bars have to be in order, and mustn't overlap.

part of bars

// Coarser bars, and the one after them that doesn't yet have all of its finer bars.
pub data Series { finished: List<Bar> = [], open: Bar? = none }

// Returns one bar that covers all of these, or none if there are none.
pub fn combine(bars: [Bar]) -> Bar? fails Problem {
  claim if succeeds { (result is none) == bars.is_empty() }
  claim if succeeds { quantity_of(result) == total_quantity(bars) }
  claim if succeeds and result is some(whole) {
    whole.is_empty() == bars.all(bar => bar.is_empty())
  }

  var whole: Bar? = none
  for bar in bars { whole = joined(whole, bar) }
  whole
}

// Combines each `factor` bars into one. Any that are left over make the open bar.
pub fn coarsen(bars: [Bar], factor: Positive) -> Series fails Problem {
  claim if succeeds { result.quantity() == total_quantity(bars) }
  claim if succeeds { result.finished.size == bars.size / factor }

  check_order(bars)
  var finished = List<Bar>(), open: Bar? = none
  for at, bar in bars {
    whole = joined(open, bar)
    if (at + 1) % factor == 0 {
      finished.push(whole)
      open = none
    } else {
      open = whole
    }
  }

  Series { finished, open }
}

fn check_order(bars: [Bar]) fails Problem {
  for at in 1..bars.size {
    if bars[at].start < bars[at - 1].end { fail :late(bars[at - 1].end) }
  }
}

fn joined(earlier: Bar?, later: Bar) -> Bar fails Problem {
  Bar { start, end, summary } = earlier else return later
  if later.start < end { fail :late(end) }
  Bar {
    start,
    end: later.end,
    summary: if later.summary is some(seen) { extended(summary, seen) } else { summary },
  }
}

pub spec fn total_quantity(bars: [Bar]) -> Int { bars.sum(bar => bar.quantity()) }

pub spec fn Series.quantity(self) -> Int { total_quantity(@finished) + quantity_of(@open) }
