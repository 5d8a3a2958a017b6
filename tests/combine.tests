import bars { Bar, Periods, Problem, Rule, Series, coarsen, coarsen_by_time, combine }
import ./helpers { Few, Move, Origin, at, build, observations_of, seen, show, shown }

// Six bars of a minute, of which the second, fourth and fifth are empty.
fn six_minutes() -> List<Bar> {
  observations = [seen(0, 10, 3), seen(130, 30, 1), seen(300, 7, 2), seen(360, 1, 1)]
  build(:time(Periods(1m)), observations).finished
}

test "a combined bar weighs each bar's average by its quantity" {
  whole = combine(six_minutes()[..3])
  expect show(whole) == "0-180 10/30/10/30 x4"
  expect whole?.summary?.average() == 15
}

test "empty bars add their time to a combined bar, and no values" {
  expect show(combine(six_minutes()[1..5])) == "60-300 30/30/30/30 x1"
  expect show(combine(six_minutes()[3..5])) == "180-300 empty"
}

test "a bar that's combined, or made by a factor, is partial if any of its bars is" {
  var fine = six_minutes()
  fine[each(0, 1, 2)].is_partial = true
  expect show(combine(fine)) == "partial 0-360 10/30/7/7 x6"
  expect shown(coarsen(fine, 3))
    == ["partial 0-180 10/30/10/30 x4", "180-360 7/7/7/7 x2", "open: none"]

  // Without a schedule, a partial bar doesn't end its group.
  expect shown(coarsen(fine, 7)) == ["open: partial 0-360 10/30/7/7 x6"]
}

test "a period's bar isn't partial, even if its bars are" {
  fine = six_minutes().map(bar => Bar { ..bar, is_partial: true })
  expect coarsen_by_time(fine, Periods(4m)) == coarsen_by_time(six_minutes(), Periods(4m))
}

test "no bars make no bars" {
  expect combine([]) is none
  expect coarsen([], 2) == Series {}
  expect coarsen_by_time([], Periods(1h)) == Series {}
}

test "bars that are left over make the open bar" {
  expect shown(coarsen(six_minutes(), 4)) == ["0-240 10/30/10/30 x4", "open: 240-360 7/7/7/7 x2"]
}

test "a bar that starts before the last one ends is refused, even in a different group" {
  pair = [six_minutes()[2], six_minutes()[each(0, 2)]]
  expect combine(pair) fails Problem.late(at(180))
  expect coarsen(pair, each(1, 2)) fails Problem.late(at(180))
  expect coarsen_by_time(pair, Periods(1m)) fails Problem.late(at(180))
}

test "bars of a single instant are taken in the order given, even if they look like repeats" {
  instant = build(:volume(10), [seen(1, 5, 30), seen(1, 9, 10)]).finished
  expect instant[1] == instant[2]
  expect show(combine(instant)) == "1-1 5/9/5/9 x40"
  expect show(combine(instant.reversed())) == "1-1 9/9/5/5 x40"
}

test "bars whose total doesn't fit are refused" {
  large = build(:count(1), [seen(0, 1, Int.max_value()), seen(1, 1, 1)]).finished
  expect combine(large) fails :too_large
  expect coarsen(large, 2) fails :too_large
  expect coarsen_by_time(large, Periods(1m)) fails :too_large
}

test "only each coarser bar's total has to fit, and not the whole series'" {
  most = Int.max_value()
  large = build(:count(1), [seen(0, 1, most), seen(1, 2, 0), seen(60, 3, most)]).finished
  expect shown(coarsen(large, 2)) == ["0-1 1/2/1/2 x{most}", "open: 60-60 3/3/3/3 x{most}"]
  expect shown(coarsen_by_time(large, Periods(1m)))
    == ["0-60 1/2/1/2 x{most}", "open: 60-120 3/3/3/3 x{most}"]
}

test "coarsening gives the bars that a larger target would have" (
  moves: List<Move>,
  target: Few,
  factor: Few,
) {
  observations = observations_of(moves)
  (fine_rule, coarse_rule) = each(
    (Rule.count(target), Rule.count(target * factor)),
    (Rule.volume(target), Rule.volume(target * factor)),
  )

  fine = build(fine_rule, observations)
  coarse = coarsen(fine.finished, factor)
  direct = build(coarse_rule, observations)
  expect coarse.finished == direct.finished
  expect combine([coarse.open, fine.open].filter_map(bar => bar)) == direct.open
}

test "coarser time bars line up with the clock, wherever the finer ones begin" {
  expect shown(coarsen_by_time(six_minutes()[1..5], Periods(2m)))
    == ["0-120 empty", "120-240 30/30/30/30 x1", "open: 240-360 empty"]
}

test "a period is finished once its bars reach its end" {
  expect coarsen_by_time(six_minutes()[..2], Periods(3m)).finished.is_empty()
  expect shown(coarsen_by_time(six_minutes()[..3], Periods(3m)))
    == ["0-180 10/30/10/30 x4", "open: none"]
}

test "a period with no bars is left out, and not called empty" {
  expect shown(coarsen_by_time([six_minutes()[0], six_minutes()[5]], Periods(2m)))
    == ["0-120 10/10/10/10 x3", "240-360 7/7/7/7 x2", "open: none"]
}

test "a period whose first bars weren't given is still finished, and sums up just the rest" {
  expect shown(coarsen_by_time(six_minutes()[2..3], Periods(3m)))
    == ["0-180 30/30/30/30 x1", "open: none"]
}

test "a bar that's in two periods is refused" {
  expect coarsen_by_time(six_minutes(), Periods(90s)) fails Problem.crosses(at(90))

  // This bar ends at 60 too, but unlike a time bar it has an observation there.
  pair = build(:count(2), [seen(10, 1, 1), seen(60, 2, 1)]).finished
  expect coarsen_by_time(pair, Periods(1m)) fails Problem.crosses(at(60))
}

test "a bar that crosses the end of a period is told so" {
  bars = [Bar { start: at(50), end: at(70), summary: none }]
  expect coarsen_by_time(bars, Periods(1m)) fails Problem.crosses(at(60))
  _ = coarsen_by_time(bars, Periods(1m)) catch problem {
    expect "{problem}"
      == "a bar crosses the end of a period or a window, at 1970-01-01T00:01:00.000Z"
  }
}

test "coarsening by time gives the bars that a longer period would have" (
  moves: List<Move>,
  length: Few,
  factor: Few,
  origin: Origin,
) {
  observations = observations_of(moves)
  longer = Periods(length * factor * 1s, at(origin))
  fine = build(:time(Periods(length * 1s, at(origin))), observations)
  direct = build(:time(longer), observations)
  expect coarsen_by_time(fine.finished, longer).finished == direct.finished
  expect all_bars(coarsen_by_time(all_bars(fine), longer)) == all_bars(direct)
}

test "coarsening in batches gives the same bars, if those behind the open one are passed again" (
  moves: List<Move>,
  length: Few,
  factor: Few,
  batch_size: Few,
) {
  fine = build(:time(Periods(length * 1s)), observations_of(moves)).finished
  longer = Periods(length * factor * 1s)
  is_by_time = each(true, false)
  var pending = List<Bar>(), series = Series {}
  for batch in fine.chunks(batch_size) {
    pending.extend(batch)
    latest = if is_by_time { coarsen_by_time(pending, longer) } else { coarsen(pending, factor) }
    series = Series { finished: series.finished + latest.finished, open: latest.open }
    pending = if is_by_time {
      pending.filter(bar => latest.open is some(open) and open.start <= bar.start)
    } else {
      copy pending.last_items(pending.size % factor)
    }
  }

  expect series == if is_by_time { coarsen_by_time(fine, longer) } else { coarsen(fine, factor) }
}

fn all_bars(series: Series) -> List<Bar> {
  if series.open is some(bar) { series.finished + [bar] } else { series.finished }
}
