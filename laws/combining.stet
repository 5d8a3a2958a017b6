// What a combined bar says of the observations behind it.

part of proved

// If each of some bars sums up a group of observations, then merging them sums up all of those
// observations. `combine`, `coarsen` and `coarsen_by_time` each claim that they merge bars.
pub proof fn merging_sums_up_the_observations(
  merged: Summary?,
  bars: [Bar],
  groups: [List<Observation>],
) {
  require each_sums_up(bars, groups), merges(merged, summaries(bars))

  claim sums_up(merged, groups.flat_map(group => group))

  summaries_agree(bars, groups)
}

spec fn each_sums_up(bars: [Bar], groups: [List<Observation>]) -> Bool {
  bars.size == groups.size and every at, bar in bars { sums_up(bar.summary, groups[at]) }
}

proof fn summaries_agree(bars: [Bar], groups: [List<Observation>]) {
  require each_sums_up(bars, groups)

  claim agree(summaries(bars), groups.flat_map(group => group))

  if bars.last() is some(last) {
    at = bars.size - 1
    summaries_agree(bars[..at], groups[..at])
    earlier = groups[..at].flat_map(group => group)
    if last.summary is some(seen) {
      one_more_agrees(summaries(bars[..at]), earlier, seen, groups[at])
    }
  }
}

proof fn one_more_agrees(
  parts: [Summary],
  observations: [Observation],
  seen: Summary,
  group: [Observation],
) {
  require agree(parts, observations), sums_up(seen, group)

  claim agree(parts + [seen], observations + group)
}

// Whether some summaries have, between them, the ends, extremes and totals of these observations.
spec fn agree(parts: [Summary], observations: [Observation]) -> Bool {
  parts.first()?.open == observations.first()?.value
    and parts.first()?.first_time == observations.first()?.time
    and parts.last()?.close == observations.last()?.value
    and parts.last()?.last_time == observations.last()?.time
    and (every each in observations {
      any seen in parts { seen.low <= each.value <= seen.high }
    })
    and (every seen in parts {
      any each in observations { each.value == seen.high }
    })
    and (every seen in parts {
      any each in observations { each.value == seen.low }
    })
    and parts.sum(each => each.quantity) == received(observations)
    and parts.sum(each => each.weighted_sum) == observations.sum(each => each.value * each.quantity)
}
