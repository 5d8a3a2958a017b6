// What volume bars hold.

part of proved

// With the observations' quantities laid end to end, each volume bar sums up the next `target`
// units. So every unit is in one bar, at the value that it was observed with. This is for a target
// that's never changed.
pub fn volume_bars_sum_up_their_units(target: Positive, calls: [Call]) -> Outcome {
  require not calls.any(call => call is :set_target(_))

  claim every at, bar in result.finished { holds_units(bar, result.accepted, at * target, target) }
  claim holds_units(result.open, result.accepted, result.finished.size * target, target)
  claim result.finished.size == received(result.accepted) / target

  var builder = Builder(:volume(target)), accepted = List<Observation>(), finished = List<Bar>()
  for call in calls {
    invariant builder.rule == :volume(target)
    invariant received(accepted) == finished.size * target + quantity_of(builder.open)
    invariant holds_units(builder.open, accepted, finished.size * target, target)
    invariant every at, bar in finished { holds_units(bar, accepted, at * target, target) }

    spec earlier = accepted
    spec from = finished.size * target
    var bars = make_call(edit builder, call, edit accepted) catch _ { continue }
    spec total = finished.size + bars.bars_left()
    prove received(accepted) == total * target + quantity_of(builder.open)
    prove every at in 0..finished.size { at * target + target <= from }
    prove every at in 0..finished.size {
      stretch(accepted, at * target, target) == stretch(earlier, at * target, target)
    }

    prove every at, bar in finished { holds_units(bar, accepted, at * target, target) }
    prove if total > finished.size { total * target >= from + target }
    prove if total > finished.size { holds_units(builder.open, accepted, total * target, target) }
    prove if total == finished.size { holds_units(builder.open, accepted, from, target) }
    first = bars.next() else continue
    prove holds_units(first, accepted, from, target)
    finished.push(first)
    spec repeated = bars.repeated()
    while bars.next() is some(bar) {
      invariant bars.repeated() == repeated and repeated is not none
      invariant finished.size + bars.bars_left() == total
      invariant received(earlier) < finished.size * target
      invariant every at, done in finished { holds_units(done, accepted, at * target, target) }

      prove finished.size * target + target <= total * target
      prove holds_units(bar, accepted, finished.size * target, target)
      finished.push(bar)
    }
  }

  Outcome { accepted, finished, open: builder.open }
}

spec fn holds_units(bar: Bar?, observations: [Observation], from: Int, size: Positive) -> Bool {
  Stretch { pieces, begun } = stretch(observations, from, size)
  is_bar_of(bar, pieces) and count_of(bar) == begun
}

// The pieces of observations in a stretch of units, and how many of those observations begin in it.
spec data Stretch { pieces: List<Observation>, begun: Int }

spec fn stretch(observations: [Observation], from: Int, size: Positive) -> Stretch {
  claim if received(observations) < from { result.pieces.is_empty() and result.begun == 0 }

  last = observations.last() else return Stretch { pieces: [], begun: 0 }
  earlier = observations[..observations.size - 1]
  before = stretch(earlier, from, size)
  start = received(earlier)
  end = start + last.quantity
  begins_here = from <= start < from + size
  if not (begins_here or start < from < end) { return before }
  piece = Observation { ..last, quantity: min(end, from + size) - max(start, from) }
  Stretch { pieces: before.pieces + [piece], begun: before.begun + if begins_here { 1 } else { 0 } }
}
