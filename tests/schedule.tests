import bars { Builder, Coarsener, Grouping, Periods, Problem, Rule }
import ./helpers { at, schedule_of, seen }

test "a list is refused at its first bad window" {
  expect schedule_of([(30, 180), (179, 200), (500, 500)]) fails Problem.bad_window(1)
  expect schedule_of([(50, 50)]) fails Problem.bad_window(0)
  expect schedule_of([(30, 180), (300, 400), (450, 420)]) fails Problem.bad_window(2)
  expect schedule_of([(300, 400), (30, 180)]) fails Problem.bad_window(1)
}

test "windows may touch and differ in length, and there may be none" {
  windows = schedule_of([(30, 180), (300, 400), (400, 450)]).windows
  expect windows.map(window => window.close) == [at(180), at(400), at(450)]
  expect schedule_of([]).windows.is_empty()
}

test "no call's time grows with the windows that it doesn't pass" {
  // If each call went through the schedule, this would take some 10^10 steps.
  size = 100_000
  schedule = schedule_of(List.filled_by(size, i => (i * 10, i * 10 + 5)))
  (rule, grouping) =
    each((Rule.time(Periods(2s)), Grouping.time(Periods(1m))), (Rule.volume(2), Grouping.factor(2)))

  var builder = Builder(rule, schedule), coarsener = Coarsener(grouping, schedule), total = 0
  for i in 0..size {
    expect builder.add(seen(size * 10, 1, 1)) fails :closed(_)
    _ = builder.add(seen(i * 10, 1, 1))
    finished = builder.advance(at(i * 10 + 5))
    expect finished.size() > 0
    for bar in finished {
      for whole in coarsener.add(bar) { total += whole.quantity() }
    }
  }

  expect total == size
}

test "asking how many bars are left doesn't get slower with a longer schedule" {
  // If each `size` or `next` went through the windows, this would take some 10^10 steps.
  size = 100_000
  schedule = schedule_of(List.filled_by(size + 1, i => (i * 10, i * 10 + 5)))
  (length, in_each) = each((3s, 2), (24h, 1))
  var builder = Builder(:time(Periods(length)), schedule)

  // The series begins before a window or in one, and either the clock or a trade moves it on.
  _ = builder.advance(at(each(-1, 0)))
  last = seen(size * 10, 1, 1)
  var finished = if each(false, true) { builder.add(last) } else { builder.advance(last.time) }
  for left in reverse 1..=size * in_each {
    expect finished.size() == left
    expect finished.next() is not none
  }

  expect finished.size() == 0
}
