// Observations, and the bars that sum them up.

part of bars

pub type NonNegative = Int where it >= 0
pub type Positive = Int where it >= 1

// A value that was seen at some time, such as a price, and its weight, such as the number sold.
pub data Observation { time: Moment, value: Int, quantity: NonNegative }

// What was observed during a bar.
pub data Summary {
  open: Int,
  high: Int,
  low: Int,
  close: Int,
  first_time: Moment,  // The time of `open`.
  last_time: Moment,   // The time of `close`.
  count: NonNegative,  // An observation that's split only counts in the bar where it begins.
  quantity: NonNegative,
  weighted_sum: i128,  // The exact sum of each value times its quantity.
}
  where low <= open <= high,
    low <= close <= high,
    first_time <= last_time,
    i128(low) * quantity <= weighted_sum <= i128(high) * quantity

// One stretch of a series. A time bar covers its whole period, up to but not including `end`. Any
// other bar runs from its first observation to its last. An empty bar has no summary. A partial
// bar is one that a window's close ended before its rule did, or a group that has such a bar.
pub data Bar { start: Moment, end: Moment, summary: Summary?, is_partial: Bool = false }
  where start <= end, lies_within(summary, start, end)

fn lies_within(summary: Summary?, start: Moment, end: Moment) -> Bool {
  seen = summary else return true
  start <= seen.first_time and seen.last_time <= end
}

pub fn Bar.is_empty(self) -> Bool { @summary is none }

pub fn Bar.quantity(self) -> NonNegative {
  if @summary is some(seen) { seen.quantity } else { 0 }
}

pub spec fn quantity_of(bar: Bar?) -> Int {
  if bar is some(held) { held.quantity() } else { 0 }
}

pub spec fn count_of(bar: Bar?) -> Int { bar?.summary?.count else 0 }

// Returns the quantity-weighted average, rounded to a whole number, or none if the quantity is 0.
pub fn Summary.average(self, rounding: Round = :half_even) -> Int? {
  claim (result is none) == (@quantity == 0)
  claim if result is some(average) { @low <= average <= @high }
  claim if result is some(average) { -@quantity < average * @quantity - @weighted_sum < @quantity }

  Int(try @weighted_sum.div_round(@quantity, rounding))
}

// Returns the quantity-weighted average with its fraction, or none if the quantity is 0.
pub fn Summary.float_average(self) -> F64? {
  claim (result is none) == (@quantity == 0)
  tested claim if result is some(average) { F64(@low) <= average <= F64(@high) }

  if @quantity == 0 { return none }

  // A sum beyond 2^53 is rounded before it's divided, which can put the answer outside the bar.
  quotient = F64(@weighted_sum) / F64(@quantity)
  quotient.clamp(F64(@low), F64(@high))
}

fn Summary.of_one(observation: Observation) -> Summary {
  Observation { time, value, quantity } = observation
  Summary {
    open: value,
    high: value,
    low: value,
    close: value,
    first_time: time,
    last_time: time,
    count: 1,
    quantity,
    weighted_sum: i128(value) * quantity,
  }
}

fn Summary.followed_by(self, later: Summary) -> Summary fails Problem {
  require @last_time <= later.first_time

  count = @count.checked_add(later.count) else fail Problem.too_large
  quantity = @quantity.checked_add(later.quantity) else fail Problem.too_large
  Summary {
    open: @open,
    high: max(@high, later.high),
    low: min(@low, later.low),
    close: later.close,
    first_time: @first_time,
    last_time: later.last_time,
    count,
    quantity,
    weighted_sum: @weighted_sum + later.weighted_sum,
  }
}

// Returns the bar that runs from a summary's first observation to its last.
fn Bar.around(summary: Summary) -> Bar {
  Bar { start: summary.first_time, end: summary.last_time, summary }
}

fn Bar.as_partial(self) -> Bar { Bar { ..self, is_partial: true } }

// Adds later observations to the earlier ones, if there are any.
fn extended(earlier: Summary?, later: Summary) -> Summary fails Problem {
  require is_in_order(earlier, later.first_time)

  if earlier is some(seen) { seen.followed_by(later) } else { later }
}

fn is_in_order(earlier: Summary?, time: Moment) -> Bool {
  if earlier is some(seen) { seen.last_time <= time } else { true }
}
