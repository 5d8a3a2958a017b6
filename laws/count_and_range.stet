// What count and range bars hold, and where they end.

part of proved

// Each count or range bar sums up the next of the observations, as many as its `count` says, and
// none is left over.
pub fn observations_are_shared_out(rule: Rule, schedule: Schedule?, calls: [Call]) -> Outcome {
  require rule is :count(_) | :range(_)

  claim are_bars_of(result.finished, result.open, result.accepted)

  var builder = Builder(rule, schedule), accepted = List<Observation>(), finished = List<Bar>()
  for call in calls {
    invariant builder.rule == rule
    invariant are_bars_of(finished, builder.open, accepted)

    spec before = builder.open
    spec earlier = accepted
    spec cut = accepted.size - count_of(before)
    spec done = finished
    var bars = make_call(edit builder, call, edit accepted) catch _ { continue }
    if only_bar(edit bars) is some(bar) { finished.push(bar) }
    prove accepted[..cut] == earlier[..cut]
    prove if call is :add(observation) { accepted[cut..] == earlier[cut..] + [observation] }
    prove accepted[..earlier.size] == earlier
    prove finished[..done.size] == done
    prove if finished.size == done.size { is_bar_of(builder.open, accepted[cut..]) }
    spec is_joined =
      finished.size > done.size and rule is :count(_) and finished.last()?.is_partial == false
    prove if is_joined { is_bar_of(finished.last(), accepted[cut..]) }

    prove if is_joined { are_bars_of(done, finished.last(), accepted) }

    prove if finished.size > done.size and not is_joined {
      is_bar_of(builder.open, accepted[earlier.size..])
    }
  }

  Outcome { accepted, finished, open: builder.open }
}

// A count bar that's handed over has exactly its target of observations, unless it's partial, and
// then it has fewer, as the open one does. Without a schedule, none is partial.
pub fn count_bars_are_exact(target: Positive, schedule: Schedule?, calls: [Call]) -> Outcome {
  claim every bar in result.finished {
    if bar.is_partial {
      schedule is not none and count_of(bar) < target
    } else {
      count_of(bar) == target
    }
  }

  claim count_of(result.open) < target

  var builder = Builder(:count(target), schedule)
  var accepted = List<Observation>()
  var finished = List<Bar>()
  for call in calls {
    invariant builder.rule == :count(target)
    invariant count_of(builder.open) < target

    var bars = make_call(edit builder, call, edit accepted) catch _ { continue }
    if only_bar(edit bars) is some(bar) { finished.push(bar) }
  }

  Outcome { accepted, finished, open: builder.open }
}

// No range bar is wider than the limit, and each ends only because the next value didn't fit,
// unless it's partial. Without a schedule, none is.
pub fn range_bars_are_full(limit: NonNegative, schedule: Schedule?, calls: [Call]) -> Outcome {
  claim if schedule is none {
    every bar in result.finished { not bar.is_partial }
  }

  claim every bar in result.finished { is_within(bar, limit) }
  claim is_within(result.open, limit)
  claim each_is_broken(result.finished, result.open, limit)

  var builder = Builder(:range(limit), schedule)
  var accepted = List<Observation>()
  var finished = List<Bar>()
  for call in calls {
    invariant builder.rule == :range(limit)
    invariant each_is_broken(finished, builder.open, limit)

    var bars = make_call(edit builder, call, edit accepted) catch _ { continue }
    if only_bar(edit bars) is some(bar) { finished.push(bar) }
  }

  Outcome { accepted, finished, open: builder.open }
}

// Whether the last bar is that of as many of the last observations as it counts, and so on back to
// the first of each.
spec fn are_bars_of(earlier: [Bar], last: Bar?, observations: [Observation]) -> Bool {
  cut = observations.size - count_of(last)
  if cut < 0 or not is_bar_of(last, observations[cut..]) { return false }
  if earlier.is_empty() { return cut == 0 }
  are_bars_of(earlier[..earlier.size - 1], earlier.last(), observations[..cut])
}

spec fn is_within(bar: Bar?, limit: Int) -> Bool {
  if bar?.summary is some(seen) { seen.high - seen.low <= limit }
}

spec fn each_is_broken(finished: [Bar], open: Bar?, limit: Int) -> Bool {
  (every at in 1..finished.size {
    finished[at - 1].is_partial or is_broken_by(finished[at - 1], finished[at], limit)
  }) and if finished.last() is some(last) { last.is_partial or is_broken_by(last, open, limit) }
}

// Whether the next bar opens too far from this one's high or low to have been part of it.
spec fn is_broken_by(bar: Bar, next: Bar?, limit: Int) -> Bool {
  bar.summary is some(seen)
    and next?.summary is some(later)
    and (later.open - seen.low > limit or seen.high - later.open > limit)
}
