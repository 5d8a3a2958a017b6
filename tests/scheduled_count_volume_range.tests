// Count, volume and range bars with a schedule.

import bars { Builder, Periods, Problem, Rule }
import ./helpers { at, build, schedule_of, seen, show, show_each, shown, three_windows }

test "with no windows, every observation is refused as closed" (second: i32) {
  rule = each(Rule.time(Periods(1m)), Rule.count(2), Rule.volume(9), Rule.range(5))
  var builder = Builder(rule, schedule_of([]))
  expect builder.add(seen(second, 1, 1)) fails Problem.closed(at(second))
  expect builder.open is none
}

test "a volume bar isn't carried past a close" {
  var builder = Builder(:volume(100), three_windows())
  expect builder.add(seen(40, 10, 60)).size() == 0
  full = builder.add(seen(50, 20, 70)).list()
  expect full.map(bar => show(bar)) == ["40-50 10/20/10/20 x100"]
  expect full[0].summary?.average() == 14

  expect builder.add(seen(200, 1, 1)) fails Problem.closed(at(200))
  expect builder.open?.quantity() == 30

  three = builder.add(seen(310, 30, 250))
  expect three.size() == 3
  expect show_each(three)
    == ["partial 50-50 20/20/20/20 x30", "310-310 30/30/30/30 x100", "310-310 30/30/30/30 x100"]

  expect three.map(bar => bar.summary?.count) == [0, 1, 0]

  expect builder.advance(at(399)).size() == 0
  expect show_each(builder.advance(at(400))) == ["partial 310-310 30/30/30/30 x50"]
  expect builder.add(seen(399, 1, 1)) fails Problem.late(at(400))
  expect show_each(builder.add(seen(400, 7, 100))) == ["400-400 7/7/7/7 x100"]
  expect builder.advance(at(450)).size() == 0
}

test "a count bar is partial if its window closes first, even where the next one touches it" {
  var builder = Builder(:count(2), three_windows())
  expect builder.add(seen(40, 10, 1)).size() == 0
  calls = [seen(310, 11, 1), seen(320, 12, 1), seen(399, 1, 0), seen(400, 2, 1)]
  returned = calls.map(observation => builder.add(observation))
  expect returned.map(bars => show_each(bars)) == [
    ["partial 40-40 10/10/10/10 x1"],
    ["310-320 11/12/11/12 x2"],
    [],
    ["partial 399-399 1/1/1/1 x0"],
  ]

  expect returned.map(bars => (copy bars).first()?.summary?.count) == [1, 2, none, 1]
}

test "a close ends a range bar, although the next value is within the range" {
  observations = [seen(40, 10, 1), seen(310, 11, 1)]
  series = build(:range(5), observations, three_windows())
  expect shown(series) == ["partial 40-40 10/10/10/10 x1", "open: 310-310 11/11/11/11 x1"]
  expect series.finished == build(:count(2), observations, three_windows()).finished
}

test "the clock makes only what's before a close late, and setting it back changes nothing" {
  var builder = Builder(each(Rule.count(9), Rule.volume(9), Rule.range(9)), three_windows())
  _ = builder.advance(at(350))
  _ = builder.advance(at(each(0, 100, 200)))
  expect builder.add(seen(179, 1, 1)) fails Problem.late(at(180))
  expect builder.add(seen(180, 1, 1)) fails Problem.closed(at(180))
  _ = builder.add(seen(300, 1, 1))
  expect builder.add(seen(299, 1, 1)) fails Problem.late(at(300))
}

test "an observation that's too large for one window's bar fits in the next's" {
  var builder = Builder(each(Rule.count(9), Rule.range(9)), three_windows())
  _ = builder.add(seen(40, 1, Int.max_value()))
  expect builder.add(seen(50, 1, 1)) fails :too_large
  expect builder.add(seen(300, 1, 1)).size() == 1
}

test "the largest observation can follow a partial bar, though size() can't count them all" {
  var builder = Builder(:volume(1), three_windows())
  _ = builder.add(seen(40, 5, 0))
  var finished = builder.add(seen(310, 10, Int.max_value()))
  expect finished.size() == Int.max_value()
  expect show(finished.next()) == "partial 40-40 5/5/5/5 x0"
  expect finished.size() == Int.max_value()
  for _ in 0..3 { expect show(finished.next()) == "310-310 10/10/10/10 x1" }
  expect finished.size() == Int.max_value() - 3
}

test "after a partial bar, an observation counts only in its first bar, in any copy of them" {
  var builder = Builder(:volume(10), schedule_of([(0, 100), (200, 300)]))
  expect builder.add(seen(5, 1, 4)).size() == 0
  var finished = builder.add(seen(210, 2, 35))
  expect finished.size() == 4
  expect show(finished.next()) == "partial 5-5 1/1/1/1 x4"

  three = copy finished
  _ = finished.next()
  two = copy finished
  expect three.map(bar => (bar.quantity(), bar.summary?.count)) == [(10, 1), (10, 0), (10, 0)]
  expect two.map(bar => (bar.quantity(), bar.summary?.count)) == [(10, 0), (10, 0)]
  expect builder.open?.quantity() == 5 and builder.open?.summary?.count == 0
}
