// Time bars with a schedule.

import bars { Builder, Finished, Periods, Problem, Schedule, Window }
import ./helpers {
  at, build, by_the_minute, schedule_of, seen, show, show_each, shown, three_windows,
}

test "time bars are counted from each opening and end at each close, whatever their origin" {
  var builder = Builder(:time(Periods(1m, at(each(0, 7)))), three_windows())
  expect builder.add(seen(40, 10, 1)).size() == 0
  expect show_each(builder.add(seen(179, 12, 2))) == ["30-90 10/10/10/10 x1", "90-150 empty"]
  expect builder.add(seen(180, 9, 9)) fails Problem.closed(at(180))
  expect show(builder.open) == "150-180 12/12/12/12 x2"
  expect show_each(builder.add(seen(370, 20, 3))) == ["150-180 12/12/12/12 x2", "300-360 empty"]
  expect show(builder.open) == "360-400 20/20/20/20 x3"
  expect builder.add(seen(200, 1, 1)) fails Problem.late(at(370))
}

test "the clock hands over the rest of each window, and leaves no bar open outside them" {
  var builder = Builder(by_the_minute, three_windows())
  expect builder.advance(at(0)).size() == 0
  expect builder.open is none
  expect show_each(builder.add(seen(100, 5, 1))) == ["30-90 empty"]
  expect show_each(builder.advance(at(200))) == ["90-150 5/5/5/5 x1", "150-180 empty"]
  expect builder.open is none
  expect builder.add(seen(179, 5, 1)) fails Problem.late(at(180))
  expect builder.add(seen(250, 5, 1)) fails Problem.closed(at(250))
  expect show_each(builder.advance(at(500))) == ["300-360 empty", "360-400 empty", "400-450 empty"]
}

test "a clock that's first read between windows begins the series at the next opening" {
  var builder = Builder(by_the_minute, three_windows())
  expect builder.advance(at(each(180, 299))).size() == 0
  expect builder.advance(at(100)).size() == 0
  expect builder.add(seen(100, 5, 1)) fails Problem.late(at(180))
  expect show_each(builder.add(seen(370, 5, 1))) == ["300-360 empty"]
}

test "a refused observation doesn't begin the series" {
  var builder = Builder(by_the_minute, three_windows())
  expect builder.add(seen(0, 5, 1)) fails Problem.closed(at(0))
  expect builder.add(seen(370, 5, 1)).size() == 0
}

test "the clock opens a window's first bar as the one that touches it closes" {
  var builder = Builder(by_the_minute, three_windows())
  _ = builder.advance(at(399))
  expect show_each(builder.advance(at(400))) == ["360-400 empty"]
  expect show(builder.open) == "400-450 empty"
}

test "a window with no observations has its empty bars" {
  expect shown(build(:time(Periods(24h)), [seen(40, 1, 1), seen(400, 2, 1)], three_windows()))
    == ["30-180 1/1/1/1 x1", "300-400 empty", "open: 400-450 2/2/2/2 x1"]
}

test "windows that cover all of time make their empty bars only as they're read" {
  (first, last) = (Moment.epoch() - (1 << 59) * 1us, Moment.epoch() + (1 << 59) * 1us)
  schedule = Schedule([Window { open: first, close: at(0) }, Window { open: at(0), close: last }])
  var builder = Builder(:time(Periods(1us)), schedule)
  _ = builder.advance(first)
  finished = builder.advance(last)
  expect finished.size() == 1 << 60
  expect finished.get(2)?.start == first + 2us
}

test "a period that's longer than all of time ends at the close, and isn't out of range" {
  series = build(:time(Periods((1 << 60) * 1us)), [seen(-5, 1, 1)], schedule_of([(-9, 9)]))
  expect shown(series) == ["open: -9-9 1/1/1/1 x1"]
}

test "bars that were handed over can be read after later calls" {
  var builder = Builder(by_the_minute, three_windows())
  _ = builder.advance(at(100))
  earlier = builder.advance(at(360))
  later = builder.advance(at(500))
  expect show_each(later) == ["360-400 empty", "400-450 empty"]
  expect show_each(earlier) == ["90-150 empty", "150-180 empty", "300-360 empty"]
}

test "the number of bars left falls as they're read, and a copy keeps its own" {
  var builder = Builder(by_the_minute, schedule_of([(0, 100), (200, 300), (400, 450)]))
  expect builder.add(seen(5, 1, 1)).size() == 0
  var finished = builder.advance(at(500)), after_two: Finished? = none
  expected = ["0-60 1/1/1/1 x1", "60-100 empty", "200-260 empty", "260-300 empty", "400-450 empty"]
  for already_read, bar in expected {
    expect finished.size() == 5 - already_read
    if already_read == 2 { after_two = copy finished }
    expect show(finished.next()) == bar
  }

  expect finished.size() == 0
  expect finished.next() is none
  expect finished.size() == 0
  expect after_two?.size() == 3
}

test "each window's last period is cut short, whether it's empty or not" {
  var builder = Builder(:time(Periods(30s)), schedule_of([(0, 100), (200, 300)]))
  expect builder.add(seen(5, 1, 1)).size() == 0
  expect show_each(builder.advance(at(100)))
    == ["0-30 1/1/1/1 x1", "30-60 empty", "60-90 empty", "90-100 empty"]

  expect builder.open is none
  expect builder.advance(at(200)).size() == 0
  expect show(builder.open) == "200-230 empty"
  expect show_each(builder.add(seen(295, 2, 1)))
    == ["200-230 empty", "230-260 empty", "260-290 empty"]

  expect show(builder.open) == "290-300 2/2/2/2 x1"
}
