// Gives a coarsener bars that can't be trusted: late ones, ones in two periods, and numbers at the
// ends of their ranges. After each call it's compared with the whole-list call, refusals included,
// and with a plain model.

import bars {
  Bar, Coarsener, Grouping, Length, Periods, Positive, Problem, Series, coarsen, coarsen_by_time,
}
import ./helpers { Few, Piece, summary_of }

type Gap = Int where -2 <= it <= 4
type Span = Int where 0 <= it <= 3
type Small = Int where 0 <= it <= 6

// Each of these is often small, so that ties and exact fits are still common.
type Start = next | after(Gap) | jump(Moment) | near_the_end(Small)
type Quantity = small(Small) | near_most(Small)
type Contents = nothing | at_start(Int, Quantity) | at_end(Int, Quantity)
data Offer { start: Start, span: Span, contents: Contents }
type Offers = List<Offer> where it.size <= 30

test "a coarsener by factor survives hostile bars" (offers: Offers, few: Few, many: Positive) {
  compare(:factor(each(few, many)), offers)
}

test "a coarsener by time survives hostile bars" (
  offers: Offers,
  few: Few,
  long: Length,
  origin: Moment,
) {
  compare(:time(Periods(each(few * 1us, long), origin)), offers)
}

fn compare(grouping: Grouping, offers: [Offer]) {
  var coarsener = Coarsener(grouping), accepted = List<Bar>(), returned = List<Bar>()
  for offer in offers {
    bar = bar_for(offer, accepted.last()?.end else Moment.epoch())
    expected = modeled(grouping, accepted + [bar]) catch problem {
      expect all_at_once(grouping, accepted + [bar]) fails problem
      before = copy coarsener
      expect coarsener.add(bar) fails problem
      expect coarsener.open == before.open and coarsener.reached == before.reached
      continue
    }

    accepted.push(bar)
    finished = coarsener.add(bar)
    expect finished.size() == expected.finished.size - returned.size
    returned.append(finished.list())
    expect Series { finished: returned, open: coarsener.open } == expected
    expect all_at_once(grouping, accepted) == expected
  }
}

fn all_at_once(grouping: Grouping, bars: [Bar]) -> Series {
  match grouping {
    :factor(factor) => coarsen(bars, factor)
    :time(periods) => coarsen_by_time(bars, periods)
  }
}

// A bar has at most one observation, so that the model can tell what's behind it.
fn bar_for(offer: Offer, reached: Moment) -> Bar {
  start = match offer.start {
    :next => reached
    :after(gap) => reached + gap * 1us
    :jump(time) => time
    :near_the_end(less) => Moment.epoch() + ((1 << 59) - less) * 1us
  }

  end = start + offer.span * 1us
  pieces: List<Piece> = match offer.contents {
    :nothing => []
    :at_start(value, quantity) => [Piece { time: start, value, quantity: quantity.amount() }]
    :at_end(value, quantity) => [Piece { time: end, value, quantity: quantity.amount() }]
  }

  Bar { start, end, summary: summary_of(pieces) }
}

fn Quantity.amount(self) -> Int {
  match self {
    :small(n) => n
    :near_most(less) => Int.max_value() - less
  }
}

// Cuts the whole list into groups, and sums up the observations behind each.
fn modeled(grouping: Grouping, bars: [Bar]) -> Series fails Problem {
  for at in 1..bars.size {
    if bars[at].start < bars[at - 1].end { fail :late(bars[at - 1].end) }
  }

  var series = Series {}
  match grouping {
    :factor(factor) => for group in bars.chunks(factor) {
      whole = merged(group, group[0].start, group[group.size - 1].end)
      if group.size == factor { series.finished.push(whole) } else { series.open = whole }
    }
    :time(periods) => for group in bars.chunks_by(bar => start_micros(periods, bar.start)) {
      from = start_micros(periods, group[0].start)
      start = Moment.checked_from_micros(from) else fail :time_out_of_range
      end = Moment.checked_from_micros(from + periods.length.micros()) else fail :time_out_of_range
      if group.any(bar => bar.end > end or bar.summary?.last_time == end) { fail :crosses(end) }
      whole = merged(group, start, end)
      if end <= bars[bars.size - 1].end { series.finished.push(whole) } else { series.open = whole }
    }
  }

  series
}

fn merged(group: [Bar], start: Moment, end: Moment) -> Bar fails Problem {
  if group.sum(bar => i128(bar.quantity())) > Int.max_value() { fail :too_large }
  pieces = group
    .filter_map(bar => bar.summary)
    .map(seen => Piece { time: seen.first_time, value: seen.open, quantity: seen.quantity })

  Bar { start, end, summary: summary_of(pieces) }
}

fn start_micros(periods: Periods, time: Moment) -> Int {
  origin = periods.origin.micros()
  origin + (time.micros() - origin).floor_div(periods.length.micros()) * periods.length.micros()
}
