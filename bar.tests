fn summary_at(second: Int, value: Int, quantity: NonNegative) -> Summary {
  Summary.of_one(Observation { time: Moment.from_seconds(second), value, quantity })
}

test "a summary has the first, highest, lowest and last value" {
  summary = summary_at(1, 10, 1).followed_by(summary_at(2, 14, 2)).followed_by(summary_at(2, 7, 3))
  expect summary.followed_by(summary_at(5, 9, 4)) == Summary {
    open: 10,
    high: 14,
    low: 7,
    close: 9,
    first_time: Moment.from_seconds(1),
    last_time: Moment.from_seconds(5),
    count: 4,
    quantity: 10,
    weighted_sum: 95,
  }
}

test "the average is weighted by quantity" {
  summary = summary_at(0, 10, 3).followed_by(summary_at(0, 20, 1))
  expect summary.float_average() == 12.5
  expect summary.average() == 12
  expect summary.average(:half_up) == 13
}

test "a negative average is rounded as asked" {
  summary = summary_at(0, -10, 3).followed_by(summary_at(0, -20, 1))
  expect summary.float_average() == -12.5
  expect summary.average() == -12
  expect summary.average(:floor) == -13
}

test "a tie is rounded to the even number, whichever side that's on" {
  (lower, rounded) = each((12, 12), (13, 14), (-13, -12), (-14, -14), (0, 0), (-1, 0))
  expect summary_at(0, lower, 1).followed_by(summary_at(0, lower + 1, 1)).average() == rounded
}

test "each rounding is passed on" {
  // The averages are 1.25, 1.5, 2.5 and -1.75.
  summaries = [(5, 3), (3, 1), (5, 1), (-7, 3)].map(
    ((value, zeros)) => summary_at(0, value, 1).followed_by(summary_at(0, 0, zeros))
  )
  (rounding, expected) = each(
    (Round.up, [2, 2, 3, -2]),
    (Round.down, [1, 1, 2, -1]),
    (Round.ceiling, [2, 2, 3, -1]),
    (Round.floor, [1, 1, 2, -2]),
    (Round.half_up, [1, 2, 3, -2]),
    (Round.half_down, [1, 1, 2, -2]),
    (Round.half_even, [1, 2, 2, -2]),
  )

  expect summaries.filter_map(summary => summary.average(rounding)) == expected
}

test "a value with no quantity moves the high but not the average" {
  bid = summary_at(0, 99, 0)
  expect bid.average() is none and bid.float_average() is none
  summary = bid.followed_by(summary_at(1, 5, 2))
  expect summary.high == 99 and summary.average() == 5
}

test "the average is exact at the ends of an Int" {
  value = each(Int.min_value(), Int.max_value())
  summary = summary_at(0, value, Int.max_value() - 1).followed_by(summary_at(0, value, 1))
  expect summary.average() == value
}

test "the float average of one large trade is its price" {
  price = 4_312_345_678_901 * each(1, -1)
  expect summary_at(0, price, 70_000_003).float_average() == F64(price)
}

test "the float average is right to 15 digits, whatever its sign and size" (summary: Summary) {
  average = summary.float_average() else return
  whole = summary.weighted_sum / summary.quantity
  fraction = F64(summary.weighted_sum % summary.quantity) / F64(summary.quantity)
  expected = F64(whole) + fraction
  expect (average - expected).abs() <= expected.abs() * 1e-15
}

test "the float average of a sum that's beyond an Int keeps its fraction" {
  sign = each(1, -1)
  summary = summary_at(0, 10 * sign, 3 << 60).followed_by(summary_at(0, 20 * sign, 1 << 60))
  expect summary.float_average() == 12.5 * F64(sign)
}

test "a quantity or a count that doesn't fit is refused" {
  expect summary_at(0, 1, Int.max_value()).followed_by(summary_at(0, 1, 1)) fails :too_large
  crowded = Summary { ..summary_at(0, 1, 1), count: Int.max_value() }
  expect crowded.followed_by(summary_at(0, 1, 1)) fails :too_large
}
