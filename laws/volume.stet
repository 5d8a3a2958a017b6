// What volume bars hold.

part of proved

// A volume bar that's handed over holds exactly its target, unless it's partial, and then it holds
// less, as the open one does. Without a schedule, none is partial. A bar's target is the latest
// that was accepted when it was handed over. That goes by the calls alone, and the builder reports
// it.
pub fn volume_bars_are_exact(first: Positive, schedule: Schedule?, calls: [Call]) -> Targeted {
  claim every (bar, target) in result.finished {
    if bar.is_partial {
      schedule is not none and bar.quantity() < target
    } else {
      bar.quantity() == target
    }
  }

  claim quantity_of(result.builder.open) < result.target
  claim result.builder.rule == :volume(result.target)

  var builder = Builder(:volume(first), schedule), target = first
  var accepted = List<Observation>()
  var finished = List<(Bar, Positive)>()
  for call in calls {
    invariant builder.rule == :volume(target)

    var bars = make_call(edit builder, call, edit accepted) catch _ { continue }
    if call is :set_target(next) { target = next }
    while bars.next() is some(bar) {
      invariant bars.each_holds(target)
      invariant if schedule is none { not bars.has_partial() }

      finished.push((bar, target))
    }
  }

  Targeted { finished, builder, target }
}

// Each bar that a builder has handed over with its target, and the target that it was last given.
pub data Targeted { finished: List<(Bar, Positive)>, builder: Builder, target: Positive }

// With the observations' quantities laid end to end, each volume bar sums up the next `target`
// units. This is for a target that's never changed.
//
// It adds to `volume_bars_share_out_the_units` just where each cut falls. So an observation with no
// quantity, that comes after a bar is full, is in the next bar and not in that one.
pub fn volume_bars_sum_up_their_units(target: Positive, calls: [Call]) -> Outcome {
  require not calls.any(call => call is :set_target(_))

  claim every at, bar in result.finished { holds_units(bar, result.accepted, at * target, target) }
  claim holds_units(result.open, result.accepted, result.finished.size * target, target)
  claim result.finished.size == received(result.accepted) / target

  var builder = Builder(:volume(target)), accepted = List<Observation>(), finished = List<Bar>()
  for call in calls {
    invariant builder.rule == :volume(target)
    invariant received(accepted) == finished.size * target + quantity_of(builder.open)
    invariant holds_units(builder.open, accepted, finished.size * target, target)
    invariant every at, bar in finished { holds_units(bar, accepted, at * target, target) }

    spec earlier = accepted
    spec from = finished.size * target
    var bars = make_call(edit builder, call, edit accepted) catch _ { continue }
    spec total = finished.size + bars.bars_left()
    prove received(accepted) == total * target + quantity_of(builder.open)
    prove every at in 0..finished.size { at * target + target <= from }
    prove every at in 0..finished.size {
      stretch(accepted, at * target, target) == stretch(earlier, at * target, target)
    }

    prove every at, bar in finished { holds_units(bar, accepted, at * target, target) }
    prove if total > finished.size { total * target >= from + target }
    prove if total > finished.size { holds_units(builder.open, accepted, total * target, target) }
    prove if total == finished.size { holds_units(builder.open, accepted, from, target) }
    first = bars.next() else continue
    prove holds_units(first, accepted, from, target)
    finished.push(first)
    spec repeated = bars.repeated()
    while bars.next() is some(bar) {
      invariant bars.repeated() == repeated and repeated is not none
      invariant finished.size + bars.bars_left() == total
      invariant received(earlier) < finished.size * target
      invariant every at, done in finished { holds_units(done, accepted, at * target, target) }

      prove finished.size * target + target <= total * target
      prove holds_units(bar, accepted, finished.size * target, target)
      finished.push(bar)
    }
  }

  Outcome { accepted, finished, open: builder.open }
}

spec fn holds_units(bar: Bar?, observations: [Observation], from: Int, size: Positive) -> Bool {
  Stretch { pieces, begun } = stretch(observations, from, size)
  is_bar_of(bar, pieces) and count_of(bar) == begun
}

// The pieces of observations in a stretch of units, and how many of those observations begin in it.
spec data Stretch { pieces: List<Observation>, begun: Int }

spec fn stretch(observations: [Observation], from: Int, size: Positive) -> Stretch {
  claim if received(observations) < from { result.pieces.is_empty() and result.begun == 0 }

  last = observations.last() else return Stretch { pieces: [], begun: 0 }
  earlier = observations[..observations.size - 1]
  before = stretch(earlier, from, size)
  start = received(earlier)
  end = start + last.quantity
  begins_here = from <= start < from + size
  if not (begins_here or start < from < end) { return before }
  piece = Observation { ..last, quantity: min(end, from + size) - max(start, from) }
  Stretch { pieces: before.pieces + [piece], begun: before.begun + if begins_here { 1 } else { 0 } }
}

// However the target is changed, the volume bars are the observations cut up in order, with none
// left over. So every unit is in one bar, at the value that it was observed with.
//
// It adds changes of target to `volume_bars_sum_up_their_units`, but takes each bar's word for its
// size. `volume_bars_are_exact` says what that is.
pub fn volume_bars_share_out_the_units(target: Positive, calls: [Call]) -> Outcome {
  claim is_cut_from(result.open, result.accepted)
  claim are_cut_from(result.finished, left_by(result.open, result.accepted))

  var builder = Builder(:volume(target)), accepted = List<Observation>(), finished = List<Bar>()
  for call in calls {
    invariant builder.rule is :volume(_) and builder.schedule is none
    invariant is_cut_from(builder.open, accepted)
    invariant are_cut_from(finished, left_by(builder.open, accepted))

    spec before = builder.open
    spec earlier = accepted
    var bars = make_call(edit builder, call, edit accepted) catch _ { continue }
    :add(observation) = call else {
      if only_bar(edit bars) is some(bar) { finished.push(bar) }
      continue
    }

    first = bars.next() else {
      proof a_piece_joins(before, earlier, observation, builder.open)
      continue
    }

    spec piece = Observation { ..observation, quantity: first.quantity() - quantity_of(before) }
    spec var used: Int = piece.quantity
    proof a_piece_joins(before, earlier, piece, first)
    finished.push(first)
    spec repeated = bars.repeated()
    while bars.next() is some(bar) {
      invariant bars.repeated() == repeated and is_excess_of(repeated, observation)
      invariant used > 0
        and used + bars.quantity() + quantity_of(builder.open) == observation.quantity
      invariant are_cut_from(finished, earlier + [part_of(observation, used)])

      proof an_excess_follows(earlier, observation, used, bar)
      spec used += bar.quantity()
      finished.push(bar)
    }

    if builder.open is some(open) {
      proof an_excess_follows(earlier, observation, used, open)
    }
  }

  Outcome { accepted, finished, open: builder.open }
}

// Whether the last bar is cut from the end of the observations, and so on back to the first of
// each.
spec fn are_cut_from(bars: [Bar], observations: [Observation]) -> Bool {
  last = bars.last() else return observations.is_empty()
  is_cut_from(last, observations)
    and are_cut_from(bars[..bars.size - 1], left_by(last, observations))
}

// Whether a bar is that of as many of the last observations as it counts, after any excess of the
// one before them.
spec fn is_cut_from(bar: Bar?, observations: [Observation]) -> Bool {
  cut = observations.size - count_of(bar)
  if cut < 0 { return false }
  excess = quantity_of(bar) - received(observations[cut..])
  if excess == 0 { return is_bar_of(bar, observations[cut..]) }
  split = observations.get(cut - 1) else return false
  0 < excess < split.quantity and is_bar_of(bar, [part_of(split, excess)] + observations[cut..])
}

// What's left of the observations once a bar has been cut from their end.
spec fn left_by(bar: Bar?, observations: [Observation]) -> [Observation] {
  cut = observations.size - count_of(bar)
  split = observations.get(cut - 1) else return []
  excess = quantity_of(bar) - received(observations[cut..])
  if excess == 0 { return observations[..cut] }
  observations[..cut - 1] + [part_of(split, split.quantity - excess)]
}

spec fn part_of(observation: Observation, quantity: Int) -> Observation {
  Observation { ..observation, quantity: max(0, min(quantity, observation.quantity)) }
}

// Whether a bar holds nothing but a later piece of an observation.
spec fn is_excess_of(bar: Bar?, observation: Observation) -> Bool {
  count_of(bar) == 0
    and quantity_of(bar) > 0
    and is_bar_of(bar, [Observation { ..observation, quantity: bar?.summary?.quantity else 0 }])
}

// A bar that takes in the start of one more observation still begins where it did.
proof fn a_piece_joins(before: Bar?, earlier: [Observation], piece: Observation, after: Bar?) {
  require is_cut_from(before, earlier), is_extended_by(before, piece, after)

  claim is_cut_from(after, earlier + [piece])
  claim left_by(after, earlier + [piece]) == left_by(before, earlier)

  cut = earlier.size - count_of(before)
  excess = quantity_of(before) - received(earlier[cut..])

  // The bar's pieces are the observations that it counts, after any excess of the one before.
  if excess == 0 {
    one_more_is_summed_up(before, earlier[cut..], piece, after)
  } else {
    carried = [part_of(earlier[cut - 1], excess)]
    one_more_is_summed_up(before, carried + earlier[cut..], piece, after)
  }
}

proof fn one_more_is_summed_up(
  before: Bar?,
  pieces: [Observation],
  piece: Observation,
  after: Bar?,
) {
  require is_bar_of(before, pieces), is_extended_by(before, piece, after)

  claim is_bar_of(after, pieces + [piece])
}

spec fn is_extended_by(before: Bar?, piece: Observation, after: Bar?) -> Bool {
  seen = before?.summary else return count_of(after) == 1 and is_bar_of(after, [piece])
  bar = after else return false
  now = bar.summary else return false
  bar.start == seen.first_time
    and bar.end == piece.time
    and now.first_time == seen.first_time
    and now.last_time == piece.time
    and now.open == seen.open
    and now.high == max(seen.high, piece.value)
    and now.low == min(seen.low, piece.value)
    and now.close == piece.value
    and now.count == seen.count + 1
    and now.quantity == seen.quantity + piece.quantity
    and now.weighted_sum == seen.weighted_sum + piece.value * piece.quantity
}

// A bar of an observation's excess begins where the units that have been used end.
proof fn an_excess_follows(earlier: [Observation], observation: Observation, used: Int, bar: Bar) {
  require is_excess_of(bar, observation), 0 < used <= observation.quantity - bar.quantity()

  spec taken = earlier + [part_of(observation, used + bar.quantity())]
  claim is_cut_from(bar, taken)
  claim left_by(bar, taken) == earlier + [part_of(observation, used)]
}
