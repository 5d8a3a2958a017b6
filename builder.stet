// Decides where each bar ends.

part of bars

// What ends a bar.
pub type Rule =
  | count(Positive)     // A bar ends as soon as it has this many observations.
  | range(NonNegative)  // A value that would put high and low further apart starts a new bar.

// Turns a series of observations into bars. It keeps only the bar that's being filled.
pub type Builder {
  pub readonly rule: Rule,
  pub readonly open: Bar?,  // The bar that's being filled, if one has begun.
  reached: Moment?,         // An observation from before this time is late.
}
  claim if @open?.summary is some(seen) { @reached is some(time) and seen.last_time <= time }

pub fn Builder.new(rule: Rule) -> Builder { Builder { rule, open: none, reached: none } }

// Adds an observation, and returns the bar that it finished, if any. Observations have to come in
// order of time, though several may have the same time. One that's refused changes nothing.
pub fn Builder.add(edit self, observation: Observation) -> Bar? fails Problem {
  claim if fails { identical(self, old self) }

  if @reached is some(time) and observation.time < time { fail :late(time) }
  step = match @rule {
    :count(target) => add_by_count(@open?.summary, observation, target)
    :range(limit) => add_by_range(@open?.summary, observation, limit)
  }

  @open = step.open
  @reached = observation.time
  step.finished
}

// What an observation leads to. The builder only changes once all of this has been worked out.
data Step { finished: Bar? = none, open: Bar? = none }

fn add_by_count(held: Summary?, observation: Observation, target: Positive) -> Step fails Problem {
  require is_in_order(held, observation.time)

  summary = extended(held, Summary.of_one(observation))
  bar = Bar.around(summary)
  if summary.count >= target { Step { finished: bar } } else { Step { open: bar } }
}

fn add_by_range(held: Summary?, observation: Observation, limit: NonNegative) -> Step
    fails Problem {
  require is_in_order(held, observation.time)

  incoming = Summary.of_one(observation)
  if held is some(seen) and range_with(seen, observation.value) > limit {
    return Step { finished: Bar.around(seen), open: Bar.around(incoming) }
  }

  Step { open: Bar.around(extended(held, incoming)) }
}

// The distance between two Ints may not fit in one.
fn range_with(seen: Summary, value: Int) -> i128 {
  i128(max(seen.high, value)) - min(seen.low, value)
}
