// What a coarsener makes of any bars that it's offered.

part of proved

// All that a coarsener has accepted, and the coarser bars that it has made of it.
pub data Coarsening { accepted: List<Bar>, finished: List<Bar>, open: Bar? }

// The quantities in a coarsener's bars, including the open one, equal that of those it accepted.
pub fn coarsening_keeps_quantity(grouping: Grouping, offered: [Bar]) -> Coarsening {
  claim total_quantity(result.finished) + quantity_of(result.open)
    == total_quantity(result.accepted)

  var coarsener = Coarsener(grouping), accepted = List<Bar>(), finished = List<Bar>()
  for bar in offered {
    invariant total_quantity(finished) + quantity_of(coarsener.open) == total_quantity(accepted)

    var bars = coarsener.add(bar) catch _ { continue }
    accepted.push(bar)
    while bars.next() is some(whole) {
      invariant total_quantity(finished) + bars.quantity() + quantity_of(coarsener.open)
        == total_quantity(accepted)

      finished.push(whole)
    }
  }

  Coarsening { accepted, finished, open: coarsener.open }
}
