// What a bar has to say of the observations that went into it.

part of proved

// Whether a summary has the first, highest, lowest and last of these observations, and their
// totals. There's no summary just if there are none. The count is left out, since a split one is
// special.
spec fn sums_up(summary: Summary?, observations: [Observation]) -> Bool {
  seen = summary else return observations.is_empty()
  first = observations.first() else return false
  last = observations.last() else return false
  seen.open == first.value
    and seen.first_time == first.time
    and seen.close == last.value
    and seen.last_time == last.time
    and (every each in observations { seen.low <= each.value <= seen.high })
    and (any each in observations { each.value == seen.high })
    and (any each in observations { each.value == seen.low })
    and seen.quantity == received(observations)
    and seen.weighted_sum == observations.sum(each => each.value * each.quantity)
}

// Whether a bar sums up these observations, and runs from the first of them to the last.
spec fn is_bar_of(bar: Bar?, observations: [Observation]) -> Bool {
  sums_up(bar?.summary, observations)
    and bar?.start == observations.first()?.time
    and bar?.end == observations.last()?.time
}
