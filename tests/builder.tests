import bars { Builder, Problem, Rule }
import ./helpers { at, build, seen, show, shown }

test "a count bar is finished by its last observation" {
  observations = [seen(1, 10, 1), seen(2, 14, 2), seen(4, 7, 0), seen(6, 9, 4)]
  expect shown(build(:count(3), observations[..3])) == ["1-4 10/14/7/7 x3", "open: none"]
  expect shown(build(:count(3), observations)) == ["1-4 10/14/7/7 x3", "open: 6-6 9/9/9/9 x4"]
}

test "an observation is split over as many volume bars as it fills" {
  series = build(:volume(100), [seen(1, 10, 60), seen(2, 20, 270)])
  expect shown(series) == [
    "1-2 10/20/10/20 x100",
    "2-2 20/20/20/20 x100",
    "2-2 20/20/20/20 x100",
    "open: 2-2 20/20/20/20 x30",
  ]

  expect series.finished.map(bar => bar.summary?.average()) == [14, 20, 20]
  expect series.finished.map(bar => bar.summary?.count) == [2, 0, 0]
}

test "an observation that just fills a volume bar leaves no trace in the next" {
  observations = [seen(1, 50, 20), seen(2, 7, 1)]
  expect build(:volume(10), observations[..1]).open is none
  expect show(build(:volume(10), observations).open) == "2-2 7/7/7/7 x1"
}

test "the largest observation makes its volume bars only as they're read" {
  var builder = Builder(:volume(1))
  var finished = builder.add(seen(1, 10, Int.max_value()))
  expect finished.size() == Int.max_value()
  for _ in 0..3 { expect show(finished.next()) == "1-1 10/10/10/10 x1" }
  expect finished.size() == Int.max_value() - 3
}

test "a caller can stop reading a call's bars, and read the rest after a later call" {
  var builder = Builder(:volume(100))
  var earlier = builder.add(seen(1, 10, 350))
  expect earlier.size() == 3
  expect earlier.next()?.quantity() == 100
  expect earlier.size() == 2

  later = builder.add(seen(2, 20, 50)).list()
  expect later.map(bar => (show(bar), bar.summary?.average())) == [("1-2 10/20/10/20 x100", 15)]
  expect builder.open is none

  rest = (take earlier).list()
  expect rest.map(bar => (bar.quantity(), bar.summary?.average())) == [(100, 10), (100, 10)]
}

test "a volume bar doesn't overflow, however large its target" {
  most = Int.max_value()
  series = build(:volume(most), [seen(1, most, most - 1), seen(2, most, most)])
  expect series.finished.map(bar => bar.quantity()) == [most]
  expect series.open?.quantity() == most - 1
}

test "a range bar stays open at its limit, and a value beyond it starts the next" {
  observations = [seen(1, 10, 1), seen(2, 13, 1), seen(3, 11, 1), seen(4, 9, 5)]
  expect shown(build(:range(3), observations[..3])) == ["open: 1-3 10/13/10/11 x3"]
  expect shown(build(:range(3), observations)) == ["1-3 10/13/10/11 x3", "open: 4-4 9/9/9/9 x5"]
}

test "no range bars are made up to bridge a jump, even across all of an Int" {
  series =
    build(:range(Int.max_value()), [seen(1, Int.min_value(), 1), seen(2, Int.max_value(), 1)])
  expect series.finished.map(bar => bar.summary?.high) == [Int.min_value()]
  expect series.open?.summary?.low == Int.max_value()
}

test "a late observation is refused, even once its bar is finished" {
  var builder =
    Builder(each(Rule.count(1), Rule.count(9), Rule.volume(1), Rule.volume(9), Rule.range(5)))
  _ = builder.add(seen(5, 10, 1))
  before = show(builder.open)
  expect builder.add(seen(4, 11, 1)) fails Problem.late(at(5))
  expect show(builder.open) == before
  _ = builder.add(seen(5, 11, 1))
}

test "an observation that would overflow its bar is refused, and the series goes on" {
  var builder = Builder(each(Rule.count(9), Rule.range(5)))
  _ = builder.add(seen(1, 10, Int.max_value()))
  expect builder.add(seen(3, 11, 1)) fails :too_large
  _ = builder.add(seen(2, 12, 0))
  expect show(builder.open) == "1-2 10/12/10/12 x{Int.max_value()}"
}
