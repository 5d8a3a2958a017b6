// Changing a builder's volume target while it runs.

import bars { Builder, Periods, Problem, Rule, coarsen }
import ./helpers { at, schedule_of, seen, show, show_each, shown, three_windows }

test "the open bar keeps what it holds, and fills up to a higher target" {
  var builder = Builder(:volume(100))
  expect builder.add(seen(1, 10, 60)).size() == 0
  expect builder.set_target(150).size() == 0
  expect builder.open?.quantity() == 60
  expect builder.add(seen(2, 20, 40)).size() == 0

  two = builder.add(seen(3, 30, 220)).list()
  expect two.map(bar => show(bar)) == ["1-3 10/30/10/30 x150", "3-3 30/30/30/30 x150"]
  expect two.map(bar => bar.summary?.count) == [3, 0]
  expect two.map(bar => bar.summary?.average()) == [19, 30]
  expect builder.open?.quantity() == 20
}

test "the open bar fills up to a lower target, which the builder reports" {
  var builder = Builder(:volume(100))
  expect builder.add(seen(1, 10, 30)).size() == 0
  expect builder.set_target(50).size() == 0
  expect builder.rule == :volume(50)

  three = builder.add(seen(2, 20, 125))
  expect show_each(three) == ["1-2 10/20/10/20 x50", "2-2 20/20/20/20 x50", "2-2 20/20/20/20 x50"]
  expect three.map(bar => bar.summary?.average()) == [14, 20, 20]
  expect builder.open?.quantity() == 5
}

test "with no bar open, the latest target counts, and what's late stays late" {
  var builder = Builder(:volume(100))
  expect builder.set_target(10).size() == 0
  two = builder.add(seen(1, 5, 20)).list()
  expect two.map(bar => show(bar)) == ["1-1 5/5/5/5 x10", "1-1 5/5/5/5 x10"]
  expect builder.open is none

  for target in [7, 30] { expect builder.set_target(target).size() == 0 }
  expect builder.add(seen(0, 6, 1)) fails Problem.late(at(1))
  one = builder.add(seen(2, 6, 45)).list()
  expect one.map(bar => show(bar)) == ["2-2 6/6/6/6 x30"]
  expect builder.open?.quantity() == 15
  expect shown(coarsen(two + one, 3)) == ["1-2 5/6/5/6 x50", "open: none"]
}

test "a new target lasts into later windows" {
  var builder = Builder(:volume(100), schedule_of([(30, 180), (300, 400)]))
  expect builder.add(seen(40, 10, 60)).size() == 0
  expect builder.set_target(200).size() == 0
  expect builder.add(seen(50, 20, 70)).size() == 0
  expect show_each(builder.advance(at(180))) == ["partial 40-50 10/20/10/20 x130"]
  expect builder.add(seen(200, 1, 1)) fails Problem.closed(at(200))
  expect show_each(builder.add(seen(310, 30, 250))) == ["310-310 30/30/30/30 x200"]
  expect builder.open?.quantity() == 50
}

test "bars that were returned before a change, and are read after it, are untouched" {
  var builder = Builder(:volume(10))
  unread = builder.add(seen(1, 5, 35))
  expect builder.set_target(20).size() == 0
  expect show_each(unread) == List.filled(3, "1-1 5/5/5/5 x10")
  expect show_each(builder.add(seen(2, 6, 15))) == ["1-2 5/6/5/6 x20"]
  expect builder.open is none
}

test "a builder of time, count or range bars refuses a new target" {
  rule = each(Rule.time(Periods(1m)), Rule.count(2), Rule.range(5))
  var builder = Builder(rule)
  _ = builder.add(seen(1, 10, 1))
  expect builder.set_target(50) fails :not_by_volume
  expect builder.rule == rule
  expect builder.open?.quantity() == 1

  counts = builder.add(seen(2, 11, 1)).map(bar => bar.summary?.count)
  if rule is :count(_) { expect counts == [2] } else { expect counts.is_empty() }
}

test "a target that the open bar holds exactly finishes it, and it isn't partial" {
  var builder = Builder(:volume(100), each(none, three_windows()))
  _ = builder.add(seen(40, 10, 60))
  _ = builder.add(seen(50, 20, 0))
  expect show_each(builder.set_target(60)) == ["40-50 10/20/10/20 x60"]
  expect builder.open is none
  expect builder.add(seen(49, 1, 1)) fails Problem.late(at(50))
  expect show_each(builder.add(seen(310, 30, 60))) == ["310-310 30/30/30/30 x60"]
}

test "a target below what the open bar holds is refused, and the old one stays" {
  var builder = Builder(:volume(100), each(none, three_windows()))
  _ = builder.add(seen(40, 10, 60))
  expect builder.set_target(each(1, 30, 59)) fails :overfull(60)
  expect builder.rule == :volume(100)
  expect show_each(builder.add(seen(50, 20, 40))) == ["40-50 10/20/10/20 x100"]
}

test "a target can go from the largest to the smallest, and back" {
  most = Int.max_value()
  var builder = Builder(:volume(most))
  _ = builder.add(seen(1, 10, 0))
  expect builder.set_target(1).size() == 0
  expect builder.add(seen(2, 20, most)).size() == most
  expect builder.set_target(most).size() == 0
  expect builder.add(seen(3, 30, most - 1)).size() == 0
  expect builder.set_target(1) fails Problem.overfull(most - 1)
  expect show_each(builder.add(seen(4, 40, most))) == ["3-4 30/40/30/40 x{most}"]
}
