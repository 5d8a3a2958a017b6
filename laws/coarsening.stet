// What a coarsener makes of any bars that it's offered.

part of proved

// All that a coarsener has accepted, and the coarser bars that it has made of it.
pub data Coarsening { accepted: List<Bar>, finished: List<Bar>, coarsener: Coarsener }

// The quantities in a coarsener's bars, including the open one, equal that of those it accepted.
pub fn coarsening_keeps_quantity(
  grouping: Grouping,
  schedule: Schedule?,
  offered: [Bar],
) -> Coarsening {
  claim total_quantity(result.finished) + quantity_of(result.coarsener.open)
    == total_quantity(result.accepted)

  var coarsener = Coarsener(grouping, schedule), accepted = List<Bar>(), finished = List<Bar>()
  for bar in offered {
    invariant total_quantity(finished) + quantity_of(coarsener.open) == total_quantity(accepted)

    var bars = coarsener.add(bar) catch _ { continue }
    accepted.push(bar)
    while bars.next() is some(whole) {
      invariant total_quantity(finished) + bars.quantity() + quantity_of(coarsener.open)
        == total_quantity(accepted)

      finished.push(whole)
    }
  }

  Coarsening { accepted, finished, coarsener }
}

// The bars that a coarsener has returned, and its open one, are those that the whole-list call
// gives for the bars that it accepted.
pub fn a_coarsener_gives_the_same_bars(
  grouping: Grouping,
  schedule: Schedule?,
  offered: [Bar],
) -> Coarsening {
  claim all_at_once(result.accepted, grouping, schedule)
    == Series { finished: result.finished, open: result.coarsener.open }

  offer_each(grouping, schedule, offered)
}

// After any calls, a coarsener refuses a bar just if the whole-list call refuses those that were
// accepted followed by this one, and with the same problem.
pub fn a_coarsener_refuses_the_same_bars(
  grouping: Grouping,
  schedule: Schedule?,
  offered: [Bar],
  next: Bar,
) -> Attempt {
  claim if result.refusal is some(problem) {
    all_at_once(result.bars, grouping, schedule) fails other and other == problem
  } else {
    all_at_once(result.bars, grouping, schedule) succeeds
  }

  var so_far = offer_each(grouping, schedule, offered)
  bars = so_far.accepted + [next]
  _ = so_far.coarsener.add(next) catch problem { return Attempt { bars, refusal: problem } }
  Attempt { bars, refusal: none }
}

pub data Attempt { bars: List<Bar>, refusal: Problem? }

fn offer_each(grouping: Grouping, schedule: Schedule?, offered: [Bar]) -> Coarsening {
  claim result.coarsener.grouping == grouping and result.coarsener.is_after(result.accepted)
  claim identical(result.coarsener.schedule, schedule)
  claim coarsen_to(result.accepted, grouping, schedule, result.finished, result.coarsener.open)

  var coarsener = Coarsener(grouping, schedule), accepted = List<Bar>(), finished = List<Bar>()
  for bar in offered {
    invariant coarsener.grouping == grouping and coarsener.is_after(accepted)
    invariant coarsen_to(accepted, grouping, schedule, finished, coarsener.open)

    var bars = coarsener.add(bar) catch _ { continue }
    accepted.push(bar)
    if bars.next() is some(whole) { finished.push(whole) }
    if bars.next() is some(whole) { finished.push(whole) }

    // A call finishes at most two bars, so none that it returned is left unread.
    prove bars.bars_left() == 0
  }

  Coarsening { accepted, finished, coarsener }
}

fn all_at_once(bars: [Bar], grouping: Grouping, schedule: Schedule?) -> Series fails Problem {
  claim never panics
  claim terminates

  match grouping {
    :factor(factor) => coarsen(bars, factor, schedule)
    :time(periods) => coarsen_by_time(bars, periods, schedule)
  }
}
