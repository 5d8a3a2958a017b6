// Gives a coarsener bars that can't be trusted: late ones, ones in two periods, and numbers at the
// ends of their ranges. After each call it's compared with the whole-list call, refusals included,
// and with a plain model.

import bars {
  Bar, Coarsener, Grouping, Length, Periods, Positive, Problem, Schedule, Series, Window, coarsen,
  coarsen_by_time,
}
import ./helpers { Few, Piece, Quantity, Shift, periods_of, summary_of }

type Gap = Int where -2 <= it <= 4
type Span = Int where 0 <= it <= 3
type Small = Int where 0 <= it <= 6

// Each of these is often small, so that ties and exact fits are still common.
type Start = next | after(Gap) | jump(Moment) | near_the_end(Small)
type Contents = nothing | at_start(Int, Quantity) | at_end(Int, Quantity)
data Offer { start: Start, span: Span, contents: Contents, is_partial: Bool }
type Offers = List<Offer> where it.size <= 30

test "a coarsener by factor survives hostile bars" (offers: Offers, few: Few, many: Positive) {
  compare(:factor(each(few, many)), offers)
}

test "a coarsener by time survives hostile bars" (
  offers: Offers,
  few: Few,
  long: Length,
  origin: Moment,
) {
  compare(:time(Periods(each(few * 1us, long), origin)), offers)
}

test "a coarsener with a schedule survives hostile bars" (
  offers: Offers,
  shifts: List<Shift>,
  few: Few,
  origin: Moment,
) {
  var close = Moment.epoch(), windows = List<Window>()
  for shift in shifts {
    open = close + max(shift.wait - 2, 0) * 1us
    close = open + shift.length * 1us
    windows.push(Window { open, close })
  }

  grouping = each(
    Grouping.factor(few),
    Grouping.time(Periods(few * 1us, origin)),
    Grouping.time(Periods(24h)),
  )
  compare(grouping, offers, Schedule(windows))
}

fn compare(grouping: Grouping, offers: [Offer], schedule: Schedule? = none) {
  var coarsener = Coarsener(grouping, schedule), accepted = List<Bar>(), returned = List<Bar>()
  for offer in offers {
    bar = bar_for(offer, accepted.last()?.end else Moment.epoch())
    expected = modeled(grouping, accepted + [bar], schedule) catch problem {
      expect all_at_once(grouping, accepted + [bar], schedule) fails problem
      before = copy coarsener
      expect coarsener.add(bar) fails problem
      expect coarsener.open == before.open and coarsener.reached == before.reached
      continue
    }

    accepted.push(bar)
    finished = coarsener.add(bar)
    expect finished.size() == expected.finished.size - returned.size
    returned.append(finished.list())
    expect Series { finished: returned, open: coarsener.open } == expected
    expect all_at_once(grouping, accepted, schedule) == expected
  }
}

fn all_at_once(grouping: Grouping, bars: [Bar], schedule: Schedule?) -> Series {
  match grouping {
    :factor(factor) => coarsen(bars, factor, schedule)
    :time(periods) => coarsen_by_time(bars, periods, schedule)
  }
}

// A bar has at most one observation, so that the model can tell what's behind it.
fn bar_for(offer: Offer, reached: Moment) -> Bar {
  start = match offer.start {
    :next => reached
    :after(gap) => reached + gap * 1us
    :jump(time) => time
    :near_the_end(less) => Moment.epoch() + ((1 << 59) - less) * 1us
  }

  end = start + offer.span * 1us
  pieces: List<Piece> = match offer.contents {
    :nothing => []
    :at_start(value, quantity) => [Piece { time: start, value, quantity: quantity.amount() }]
    :at_end(value, quantity) => [Piece { time: end, value, quantity: quantity.amount() }]
  }

  Bar { start, end, summary: summary_of(pieces), is_partial: offer.is_partial }
}

// Cuts the whole list into groups, and sums up the observations behind each.
fn modeled(grouping: Grouping, bars: [Bar], schedule: Schedule?) -> Series fails Problem {
  for at in 1..bars.size {
    if bars[at].start < bars[at - 1].end { fail :late(bars[at - 1].end) }
  }

  if schedule is some(hours) { return modeled_in(hours, grouping, bars) }
  var series = Series {}
  match grouping {
    :factor(factor) => for group in bars.chunks(factor) {
      whole = merged_group(group)
      if group.size == factor { series.finished.push(whole) } else { series.open = whole }
    }
    :time(periods) => for group in bars.chunks_by(bar => start_micros(periods, bar.start)) {
      from = start_micros(periods, group[0].start)
      start = Moment.checked_from_micros(from) else fail :time_out_of_range
      end = Moment.checked_from_micros(from + periods.length.micros()) else fail :time_out_of_range
      if group.any(bar => bar.end > end or bar.summary?.last_time == end) { fail :crosses(end) }
      whole = merged(group, start, end)
      if end <= bars[bars.size - 1].end { series.finished.push(whole) } else { series.open = whole }
    }
  }

  series
}

// Cuts the list at each close, and then cuts up each window's bars.
fn modeled_in(schedule: Schedule, grouping: Grouping, bars: [Bar]) -> Series fails Problem {
  for bar in bars {
    if not schedule.windows.any(window => window.open <= bar.start < window.close) {
      fail :closed(bar.start)
    }
  }

  var series = Series {}
  last = bars.last() else return series
  match grouping {
    :factor(factor) => for window in schedule.windows {
      var left = starting_between(bars, window.open, window.close)
      while not left.is_empty() {
        size = min(factor, (left.find_where(bar => bar.is_partial) else left.size - 1) + 1)
        whole = merged_group(left[..size])
        left = left.split_off(size)
        if size == factor {
          series.finished.push(whole)
        } else if whole.is_partial or window.close <= last.end {
          series.finished.push(Bar { ..whole, is_partial: true })
        } else {
          series.open = whole
        }
      }
    }
    :time(periods) => for period in periods_of(schedule, periods.length) {
      group = starting_between(bars, period.start, period.end)
      if group.is_empty() { continue }
      whole = merged(group, period.start, period.end)
      if period.end <= last.end { series.finished.push(whole) } else { series.open = whole }
    }
  }

  series
}

// None of them may go beyond the end.
fn starting_between(bars: [Bar], start: Moment, end: Moment) -> List<Bar> fails Problem {
  inside = bars.filter(bar => start <= bar.start < end)
  if inside.any(bar => bar.end > end or bar.summary?.last_time == end) { fail :crosses(end) }
  inside
}

fn merged_group(group: [Bar]) -> Bar fails Problem {
  whole = merged(group, group[0].start, group[group.size - 1].end)
  Bar { ..whole, is_partial: group.any(bar => bar.is_partial) }
}

fn merged(group: [Bar], start: Moment, end: Moment) -> Bar fails Problem {
  if group.sum(bar => i128(bar.quantity())) > Int.max_value() { fail :too_large }
  pieces = group
    .filter_map(bar => bar.summary)
    .map(seen => Piece { time: seen.first_time, value: seen.open, quantity: seen.quantity })

  Bar { start, end, summary: summary_of(pieces) }
}

fn start_micros(periods: Periods, time: Moment) -> Int {
  origin = periods.origin.micros()
  origin + (time.micros() - origin).floor_div(periods.length.micros()) * periods.length.micros()
}
