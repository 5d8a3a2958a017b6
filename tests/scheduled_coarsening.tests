// Coarsening with a schedule.

import bars {
  Bar, Builder, Coarsener, Grouping, Observation, Periods, Problem, Rule, Schedule, Series, coarsen,
  coarsen_by_time,
}
import ./helpers {
  Few, Move, Shift, at, build, observations_of, schedule_from, schedule_of, seen, show, show_each,
  shown, three_windows,
}

fn empty(start: Int, end: Int) -> Bar { Bar { start: at(start), end: at(end), summary: none } }

// Six bars of 100, of which the second and the fifth are partial.
fn volume_bars() -> List<Bar> {
  observations = [seen(40, 10, 60), seen(50, 20, 70), seen(310, 30, 250), seen(400, 7, 100)]
  build(:volume(100), observations, three_windows()).finished
}

test "a partial bar ends its group, and makes it partial" {
  var coarsener = Coarsener(:factor(2), three_windows())
  expect volume_bars().map(bar => show_each(coarsener.add(bar))) == [
    [],
    ["partial 40-50 10/20/10/20 x130"],
    [],
    ["310-310 30/30/30/30 x200"],
    ["partial 310-310 30/30/30/30 x50"],
    [],
  ]

  expect show(coarsener.open) == "400-400 7/7/7/7 x100"
}

test "a length of a day gives one bar for each window, which isn't partial" {
  var coarsener = Coarsener(:time(Periods(24h)), three_windows())
  returned = volume_bars().map(bar => coarsener.add(bar).list())
  expect returned.map(days => days.map(day => show(day)))
    == [[], [], ["30-180 10/20/10/20 x130"], [], [], ["300-400 30/30/30/30 x250"]]

  expect returned[2][0].summary?.average() == 15
  expect show(coarsener.open) == "400-450 7/7/7/7 x100"
}

test "a bar has to be within one window, and one from a later window ends the open group" {
  var coarsener = Coarsener(:factor(2), three_windows())
  expect coarsener.add(empty(170, 310)) fails Problem.crosses(at(180))
  expect coarsener.add(empty(200, 260)) fails Problem.closed(at(200))
  at_the_close = build(:count(2), [seen(170, 1, 1), seen(180, 1, 1)]).finished[0]
  expect coarsener.add(at_the_close) fails Problem.crosses(at(180))

  expect coarsener.add(empty(30, 90)).size() == 0
  expect show_each(coarsener.add(empty(400, 450)))
    == ["partial 30-90 empty", "partial 400-450 empty"]

  expect coarsener.open is none
}

test "a full group that reaches the close isn't partial" {
  var coarsener = Coarsener(:factor(2), three_windows())
  _ = coarsener.add(empty(300, 360))
  expect show_each(coarsener.add(empty(360, 400))) == ["300-400 empty"]
}

test "a bar crosses the end of its period, which may be the close" {
  var coarsener = Coarsener(:time(Periods(2m)), three_windows())
  expect coarsener.add(empty(140, 310)) fails Problem.crosses(at(150))
  expect coarsener.add(empty(390, 410)) fails Problem.crosses(at(400))
  expect coarsener.add(empty(180, 180)) fails Problem.closed(at(180))
}

test "a bar that crosses a close is told so, with or without periods" {
  grouping = each(Grouping.factor(2), Grouping.time(Periods(1m)))
  var coarsener = Coarsener(grouping, schedule_of([(0, 100), (200, 300)]))
  expect coarsener.add(empty(90, 110)) fails Problem.crosses(at(100))
  _ = coarsener.add(empty(90, 110)) catch problem {
    expect "{problem}"
      == "a bar crosses the end of a period or a window, at 1970-01-01T00:01:40.000Z"
  }
}

test "a bar that's both late and in no window is refused as late" {
  var coarsener = Coarsener(each(Grouping.factor(2), Grouping.time(Periods(1m))), three_windows())
  _ = coarsener.add(empty(300, 310))
  expect coarsener.add(empty(200, 210)) fails Problem.late(at(310))
}

test "a refused bar from a later window doesn't end the open group" {
  var coarsener = Coarsener(:factor(2), three_windows())
  _ = coarsener.add(empty(30, 90))
  expect coarsener.add(empty(390, 410)) fails Problem.crosses(at(400))
  expect show_each(coarsener.add(empty(90, 150))) == ["30-150 empty"]
}

test "a window's short last bar is partial in a group, but not as a period" {
  observations = [seen(40, 10, 1), seen(179, 12, 2), seen(370, 20, 3)]
  minutes = build(:time(Periods(1m)), observations, three_windows()).finished
  expect shown(coarsen_by_time(minutes, Periods(2m), three_windows()))
    == ["30-150 10/10/10/10 x1", "150-180 12/12/12/12 x2", "open: 300-400 empty"]

  expect shown(coarsen(minutes, 2, three_windows()))
    == ["30-150 10/10/10/10 x1", "partial 150-180 12/12/12/12 x2", "open: 300-360 empty"]
}

test "a list is refused for a bar in no window, but first for any that's late" {
  bars = [empty(200, 210), empty(300, 310), empty(305, 320)]
  expect coarsen(bars[..2], 2, three_windows()) fails Problem.closed(at(200))
  expect coarsen_by_time(bars[..2], Periods(1m), three_windows()) fails Problem.closed(at(200))
  expect coarsen(bars, 2, three_windows()) fails Problem.late(at(310))
  expect coarsen_by_time(bars, Periods(1m), three_windows()) fails Problem.late(at(310))
}

test "coarsening gives the bars that a builder makes at the coarser size, marks included" (
  shifts: List<Shift>,
  moves: List<Move>,
  size: Few,
  factor: Few,
) {
  schedule = schedule_from(shifts)
  observations = observations_of(moves)
  longer = Periods(size * factor * 1s)
  (fine, coarse, grouping) = each(
    (Rule.count(size), Rule.count(size * factor), Grouping.factor(factor)),
    (Rule.volume(size), Rule.volume(size * factor), Grouping.factor(factor)),
    (Rule.time(Periods(size * 1s)), Rule.time(longer), Grouping.time(longer)),
    (Rule.time(Periods(size * 1s)), Rule.time(Periods(24h)), Grouping.time(Periods(24h))),
  )

  var coarsener = Coarsener(grouping, schedule), made = List<Bar>()
  for bar in to_the_last_close(fine, observations, schedule) {
    made.append(coarsener.add(bar).list())
  }

  // A coarsener has no clock, so it may not know that the close has ended its last group.
  if coarsener.open is some(bar) { made.push(Bar { ..bar, is_partial: true }) }
  expect made == to_the_last_close(coarse, observations, schedule)
}

fn to_the_last_close(rule: Rule, observations: [Observation], schedule: Schedule) -> List<Bar> {
  var builder = Builder(rule, schedule), bars = List<Bar>()
  for observation in observations {
    bars.append((builder.add(observation) catch :closed(_) { continue }).list())
  }

  if schedule.windows.last() is some(last) { bars.append(builder.advance(last.close).list()) }
  bars
}

test "with a schedule a week gives a bar for each window, so weeks are coarsened without it" {
  schedule = schedule_of(List.filled_by(5, day => (day * 86_400, day * 86_400 + 23_400)))
  weeks = Periods(7 * 24h)
  var builder = Builder(:time(weeks), schedule), days = List<Bar>()
  for day in 0..5 {
    days.append(builder.add(seen(day * 86_400 + 100, day + 1, 10)).list())
  }

  days.append(builder.advance(at(369_000)).list())
  expect days.map(bar => show(bar)) == [
    "0-23400 1/1/1/1 x10",
    "86400-109800 2/2/2/2 x10",
    "172800-196200 3/3/3/3 x10",
    "259200-282600 4/4/4/4 x10",
    "345600-369000 5/5/5/5 x10",
  ]

  expect coarsen_by_time(days, weeks, schedule) == Series { finished: days }
  week = coarsen_by_time(days, weeks)
  expect shown(week) == ["open: 0-604800 1/5/1/5 x50"]
  expect week.open?.summary?.average() == 3
}

test "a coarsener has no clock, so a window's last group stays open until a later window's bar" {
  schedule = schedule_of([(0, 100), (200, 300)])
  var builder = Builder(:volume(10), schedule), coarsener = Coarsener(:factor(3), schedule)
  expect builder.add(seen(5, 1, 20)).map(bar => show_each(coarsener.add(bar))) == [[], []]
  expect builder.advance(at(150)).size() == 0
  expect show(coarsener.open) == "5-5 1/1/1/1 x20"

  expect builder.add(seen(210, 2, 10)).map(bar => show_each(coarsener.add(bar)))
    == [["partial 5-5 1/1/1/1 x20"]]

  expect show(coarsener.open) == "210-210 2/2/2/2 x10"
}
