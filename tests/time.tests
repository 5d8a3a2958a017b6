import bars { Bar, Builder, Periods, Problem, Rule, Series }
import ./helpers { Few, Move, at, build, by_the_minute, observations_of, seen, show, shown }

test "a time bar covers its start but not its end" {
  series = build(by_the_minute, [seen(61, 10, 1), seen(119, 12, 2), seen(120, 9, 4)])
  expect shown(series) == ["60-120 10/12/10/12 x3", "open: 120-180 9/9/9/9 x4"]
}

test "a period with no observations has an empty bar" {
  series = build(by_the_minute, [seen(0, 10, 1), seen(200, 12, 2)])
  expect shown(series)
    == ["0-60 10/10/10/10 x1", "60-120 empty", "120-180 empty", "open: 180-240 12/12/12/12 x2"]

  expect series.finished.map(bar => bar.is_empty()) == [false, true, true]
}

test "a bar whose observations have no quantity isn't empty" {
  expect build(by_the_minute, [seen(0, 10, 0)]).open?.is_empty() == false
}

test "periods line up with their origin, before it and before 1970" {
  periods = Periods(1m, origin: at(each(-585, 15, 615)))
  expect shown(build(:time(periods), [seen(-46, 1, 1), seen(-45, 2, 1)]))
    == ["-105--45 1/1/1/1 x1", "open: -45-15 2/2/2/2 x1"]
}

test "periods that don't divide a day are counted from 1970, so weeks start on Thursdays" {
  wednesday = seen(1_799_227_800, 5, 1)  // 09:30 UTC on 6 January 2027
  (length, start) = each((7 * 24h, "2026-12-31T00:00:00.000Z"), (7m, "2027-01-06T09:25:00.000Z"))

  expect build(:time(Periods(length)), [wednesday]).open.map(bar => "{bar.start}") == start
}

test "weeks start on Mondays with the origin that README.md gives" {
  weeks = Periods(7 * 24h, Moment.epoch() + 4 * 24h)
  wednesday = seen(1_799_227_800, 5, 1)  // 09:30 UTC on 6 January 2027
  expect build(:time(weeks), [wednesday]).open.map(bar => "{bar.start}")
    == "2027-01-04T00:00:00.000Z"
}

test "the clock finishes bars when no observation does" {
  var builder = Builder(by_the_minute)
  _ = builder.add(seen(10, 5, 1))
  expect builder.advance(at(each(-100, 59))).size() == 0
  expect builder.advance(at(120)).map(bar => show(bar)) == ["0-60 5/5/5/5 x1", "60-120 empty"]
  expect show(builder.open) == "120-180 empty"
}

test "the clock can start a series before its first observation" {
  var builder = Builder(by_the_minute)
  expect builder.advance(at(0)).size() == 0
  expect builder.add(seen(70, 5, 1)).map(bar => show(bar)) == ["0-60 empty"]
}

test "an observation behind the clock is only late if its bar is finished" {
  var builder = Builder(by_the_minute)
  _ = builder.advance(at(90))
  expect builder.add(seen(59, 5, 1)) fails Problem.late(at(60))
  _ = builder.add(seen(60, 6, 1))
  expect show(builder.open) == "60-120 6/6/6/6 x1"
}

test "a clock that ticks again within a period makes no observation late" {
  var builder = Builder(by_the_minute)
  _ = builder.advance(at(70))
  _ = builder.advance(at(100))
  _ = builder.add(seen(65, 5, 1))
  _ = builder.advance(at(119))
  _ = builder.add(seen(65, 6, 1))
  expect show(builder.open) == "60-120 5/6/5/6 x2"
}

test "a clock that's set back lets no late observation in" {
  var builder = Builder(by_the_minute)
  _ = builder.add(seen(100, 5, 1))
  _ = builder.advance(at(each(10, 70)))
  expect builder.add(seen(99, 6, 1)) fails Problem.late(at(100))
}

test "the clock does nothing under the other rules" {
  var builder = Builder(each(Rule.count(9), Rule.volume(9), Rule.range(9)))
  _ = builder.add(seen(1, 5, 1))
  expect builder.advance(at(1000)).size() == 0
  _ = builder.add(seen(2, 6, 1))
  expect show(builder.open) == "1-2 5/6/5/6 x2"
}

test "a gap of ten thousand years makes its empty bars only as they're read" {
  var builder = Builder(:time(Periods(1us)))
  _ = builder.add(seen(0, 5, 1))
  finished = builder.add(seen(315_569_520_000, 6, 1))
  expect finished.size() == 315_569_520_000_000_000
  expect finished.get(2)?.start == Moment.epoch() + 2us
}

test "a period that doesn't fit in a Moment's range is refused, and not cut short" {
  var builder = Builder(:time(Periods(24h)))
  expect builder.add(seen(-576_460_752_303, 5, 1)) fails :time_out_of_range
  _ = builder.add(seen(0, 5, 1))
  expect builder.add(seen(576_460_752_303, 5, 1)) fails :time_out_of_range
  expect builder.advance(at(576_460_752_303)) fails :time_out_of_range
  expect show(builder.open) == "0-86400 5/5/5/5 x1"
}

test "an observation that would overflow a time bar is refused" {
  var builder = Builder(by_the_minute)
  _ = builder.add(seen(0, 5, Int.max_value()))
  expect builder.add(seen(1, 5, 1)) fails :too_large
  expect builder.add(seen(60, 5, 1)).size() == 1
}

test "following the clock finishes the same bars, only sooner" (moves: List<Move>, length: Few) {
  rule = Rule.time(Periods(length * 1s))
  observations = observations_of(moves)
  var builder = Builder(rule), finished = List<Bar>()
  for observation in observations {
    if builder.open is not none {
      finished.append(builder.advance(observation.time - 2s).list())
    }

    finished.append(builder.advance(observation.time).list())
    expect builder.add(observation).size() == 0
  }

  expect Series { finished, open: builder.open } == build(rule, observations)
}

test "a time with a digit too many is accepted, and makes the good ones after it late" {
  var builder = Builder(by_the_minute)
  expect builder.add(seen(1_799_227_800, 1, 1)).size() == 0
  expect builder.add(seen(17_992_278_010, 1, 1)).size() == 269_884_170
  expect builder.add(seen(1_799_227_802, 1, 1)) fails Problem.late(at(17_992_278_010))
}
