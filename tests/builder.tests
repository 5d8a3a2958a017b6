import bars { Builder, Problem, Rule }
import ./helpers { at, build, seen, show }

test "a count bar is finished by its last observation" {
  observations = [seen(1, 10, 1), seen(2, 14, 2), seen(4, 7, 0), seen(6, 9, 4)]
  expect build(:count(3), observations[..3]).shown() == ["1-4 10/14/7/7 x3", "open: none"]
  expect build(:count(3), observations).shown() == ["1-4 10/14/7/7 x3", "open: 6-6 9/9/9/9 x4"]
}

test "a range bar stays open at its limit, and a value beyond it starts the next" {
  observations = [seen(1, 10, 1), seen(2, 13, 1), seen(3, 11, 1), seen(4, 9, 5)]
  expect build(:range(3), observations[..3]).shown() == ["open: 1-3 10/13/10/11 x3"]
  expect build(:range(3), observations).shown() == ["1-3 10/13/10/11 x3", "open: 4-4 9/9/9/9 x5"]
}

test "no range bars are made up to bridge a jump, even across all of an Int" {
  series =
    build(:range(Int.max_value()), [seen(1, Int.min_value(), 1), seen(2, Int.max_value(), 1)])
  expect series.finished.map(bar => bar.summary?.high) == [Int.min_value()]
  expect series.open?.summary?.low == Int.max_value()
}

test "a late observation is refused, even once its bar is finished" {
  var builder = Builder(each(Rule.count(1), Rule.count(9), Rule.range(5)))
  _ = builder.add(seen(5, 10, 1))
  before = show(builder.open)
  expect builder.add(seen(4, 11, 1)) fails Problem.late(at(5))
  expect show(builder.open) == before
  _ = builder.add(seen(5, 11, 1))
}

test "an observation that would overflow its bar is refused, and the series goes on" {
  var builder = Builder(each(Rule.count(9), Rule.range(5)))
  _ = builder.add(seen(1, 10, Int.max_value()))
  expect builder.add(seen(3, 11, 1)) fails :too_large
  _ = builder.add(seen(2, 12, 0))
  expect show(builder.open) == "1-2 10/12/10/12 x{Int.max_value()}"
}
