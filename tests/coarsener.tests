import bars { Bar, Builder, Coarsener, Observation, Periods, Problem }
import ./helpers { at, build, seen, show, show_each }

fn bar_each(observations: [Observation]) -> List<Bar> { build(:count(1), observations).finished }

test "a factor groups bars across calls, and leaves no bar open after a full group" {
  fine = build(:volume(100), [seen(1, 10, 60), seen(2, 20, 170), seen(3, 30, 70)]).finished
  var coarsener = Coarsener(:factor(2))
  expect coarsener.open is none
  expect show_each(coarsener.add(fine[0])) == []

  pair = coarsener.add(fine[1]).list()
  expect pair.map(bar => show(bar)) == ["1-2 10/20/10/20 x200"]
  expect pair[0].summary?.count == 2 and pair[0].summary?.average() == 17
  expect coarsener.open is none

  expect show_each(coarsener.add(fine[2])) == []
  expect show(coarsener.open) == "2-3 20/30/20/30 x100"
  expect coarsener.open?.summary?.count == 1 and coarsener.open?.summary?.average() == 27
}

test "a bar that's too large takes no place in its group" {
  most = Int.max_value()
  fine = bar_each([seen(1, 5, most), seen(2, 9, 1), seen(3, 6, 0), seen(4, 5, most)])
  var coarsener = Coarsener(:factor(2))
  expect show_each(coarsener.add(fine[0])) == []
  expect coarsener.add(fine[1]) fails :too_large

  pair = coarsener.add(fine[2]).list()
  expect pair.map(bar => show(bar)) == ["1-3 5/6/5/6 x{most}"]
  expect pair[0].summary?.count == 2

  expect show_each(coarsener.add(fine[3])) == []
  expect show(coarsener.open) == "4-4 5/5/5/5 x{most}"
}

test "a bar that's refused makes no earlier one late" {
  var coarsener = Coarsener(:factor(2))
  _ = coarsener.add(bar_each([seen(1, 5, Int.max_value())])[0])
  expect coarsener.add(bar_each([seen(9, 7, 1)])[0]) fails :too_large
  expect show_each(coarsener.add(bar_each([seen(2, 6, 0)])[0]))
    == ["1-2 5/6/5/6 x{Int.max_value()}"]
}

test "a bar is late whether or not its group is still open" {
  fine = bar_each([seen(1, 5, 1), seen(2, 6, 1)])
  var coarsener = Coarsener(:factor(each(1, 2)))
  _ = coarsener.add(fine[1])
  expect coarsener.add(fine[0]) fails Problem.late(at(2))
}

// Four bars of a minute, of which the second is empty.
fn four_minutes() -> [Bar; 4] {
  observations = [seen(0, 10, 1), seen(120, 30, 3), seen(180, 7, 2), seen(240, 1, 1)]
  fine = build(:time(Periods(1m)), observations).finished
  [fine[0], fine[1], fine[2], fine[3]]
}

test "a period is returned as soon as a bar reaches its end" {
  [a, b, c, _] = four_minutes()
  var coarsener = Coarsener(:time(Periods(3m)))
  expect coarsener.open is none
  expect show_each(coarsener.add(a)) == [] and show_each(coarsener.add(b)) == []
  expect show(coarsener.open) == "0-180 10/10/10/10 x1"

  period = coarsener.add(c).list()
  expect period.map(bar => show(bar)) == ["0-180 10/30/10/30 x4"]
  expect period[0].summary?.count == 2 and period[0].summary?.average() == 25
  expect coarsener.open is none
}

test "a repeated bar is late even when no period is open" {
  [a, b, c, d] = four_minutes()
  var coarsener = Coarsener(:time(Periods(3m)))
  for bar in [a, b, c] { _ = coarsener.add(bar) }
  expect coarsener.add(c) fails Problem.late(at(180))
  expect coarsener.open is none
  expect show_each(coarsener.add(d)) == []
  expect show(coarsener.open) == "180-360 7/7/7/7 x2"
}

test "one bar can finish both the open period and its own" {
  [a, _, _, d] = four_minutes()
  var coarsener = Coarsener(:time(Periods(2m)))
  expect show_each(coarsener.add(a)) == []
  expect show_each(coarsener.add(d)) == ["0-120 10/10/10/10 x1", "120-240 7/7/7/7 x2"]
  expect coarsener.open is none
}

test "a bar that's in two periods is refused, and the open one is kept" {
  [a, b, c, _] = four_minutes()
  var coarsener = Coarsener(:time(Periods(90s)))
  expect show_each(coarsener.add(a)) == []
  expect coarsener.add(b) fails Problem.crosses(at(90))
  expect show(coarsener.open) == "0-90 10/10/10/10 x1"
  expect show_each(coarsener.add(c)) == ["0-90 10/10/10/10 x1", "90-180 30/30/30/30 x3"]
}

test "a refused bar from a later period doesn't finish the open one" {
  [a, _, c, _] = four_minutes()
  var coarsener = Coarsener(:time(Periods(150s)))
  _ = coarsener.add(a)
  crossing = Bar { start: at(290), end: at(310), summary: none }
  expect coarsener.add(crossing) fails Problem.crosses(at(300))
  expect coarsener.add(bar_each([seen(576_460_752_303, 5, 1)])[0]) fails :time_out_of_range
  expect show_each(coarsener.add(Bar { ..c, end: at(150) })) == ["0-150 10/30/10/30 x4"]
}

test "minutes that are passed on as they finish make whole hours" {
  var builder = Builder(:time(Periods(1m))), coarsener = Coarsener(:time(Periods(1h)))
  var hours = List<Bar>()
  for second in 0..=7200 {
    for minute in builder.add(seen(second, 100 + second, 1)) {
      hours.append(coarsener.add(minute).list())
    }
  }

  expect hours.map(hour => show(hour))
    == ["0-3600 100/3699/100/3699 x3600", "3600-7200 3700/7299/3700/7299 x3600"]
  expect hours.all(hour => hour.summary?.count == 3600)
  expect coarsener.open is none
}

test "a volume bar that straddles a period is refused, and the periods then lack its quantity" {
  observations = [seen(10, 1, 10), seen(50, 2, 4), seen(70, 3, 6), seen(80, 4, 10)]
  fine = build(:volume(10), observations).finished
  expect fine.map(bar => show(bar))
    == ["10-10 1/1/1/1 x10", "50-70 2/3/2/3 x10", "80-80 4/4/4/4 x10"]

  var coarsener = Coarsener(:time(Periods(1m)))
  expect show_each(coarsener.add(fine[0])) == []
  expect coarsener.add(fine[1]) fails Problem.crosses(at(60))
  expect show_each(coarsener.add(fine[2])) == ["0-60 1/1/1/1 x10"]
  expect show(coarsener.open) == "60-120 4/4/4/4 x10"
}
