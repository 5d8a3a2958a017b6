// Gives a builder with a schedule any calls, including late and closed ones and a clock that's set
// back. After each it's compared with a plain model, which works from all the calls so far.

import bars { Bar, Builder, Observation, Periods, Problem, Rule, Schedule, Series }
import ./helpers {
  Few, Origin, Shifts, at, build, periods_of, schedule_from, seen, summary_of, whole,
}

type Wait = Int where -4 <= it <= 8
type Leap = Int where -30 <= it <= 60
type When = step(Wait) | leap(Leap)

data Call {
  when: When,
  is_tick: Bool,
  value: Int where -6 <= it <= 6,
  quantity: Int where 0 <= it <= 9,
}

type Calls = List<Call> where it.size <= 25

test "scheduled time bars match the model" (
  shifts: Shifts,
  calls: Calls,
  few: Few,
  origin: Origin,
) {
  compare(:time(Periods(each(few * 1s, 24h), at(origin))), schedule_from(shifts), calls)
}

test "other scheduled bars match the model" (shifts: Shifts, calls: Calls, few: Few) {
  compare(each(Rule.count(few), Rule.volume(few), Rule.range(few)), schedule_from(shifts), calls)
}

fn compare(rule: Rule, schedule: Schedule, calls: [Call]) {
  var builder = Builder(rule, schedule), model = Model { rule, schedule }
  var second = -22, returned = List<Bar>()
  for call in calls {
    second += match call.when {
      :step(wait) => wait
      :leap(wait) => wait
    }

    observation = seen(second, call.value, call.quantity)
    if not call.is_tick and model.refusal(observation.time) is some(problem) {
      expect builder.add(observation) fails problem
      expect builder.open == model.series().open
      continue
    }

    var finished = if call.is_tick { builder.advance(at(second)) } else { builder.add(observation) }
    model.times.push(at(second))
    if not call.is_tick { model.observations.push(observation) }

    expected = model.series()
    loop {
      expect finished.size() == expected.finished.size - returned.size
      returned.push(finished.next() else break)
    }

    expect Series { finished: returned, open: builder.open } == expected
    expect builder.reached == model.reached()
  }
}

// The model keeps the times of the calls that were accepted, and their observations.
data Model {
  rule: Rule,
  schedule: Schedule,
  times: List<Moment> = [],
  observations: List<Observation> = [],
}

fn Model.refusal(self, time: Moment) -> Problem? {
  if @reached() is some(reached) and time < reached { return :late(reached) }
  if @schedule.windows.any(window => window.open <= time < window.close) { return none }
  :closed(time)
}

// The latest of the observations, the closes that have gone by, and the open time bar's start.
fn Model.reached(self) -> Moment? {
  now = try @times.max()
  var times = @observations.map(each => each.time)
  times.append(@schedule.windows.map(window => window.close).filter(close => close <= now))
  if @rule is :time(_) and @series().open is some(bar) { times.push(bar.start) }
  times.max()
}

fn Model.series(self) -> Series {
  now = @times.max() else return Series {}
  var series = Series {}
  if @rule is :time(periods) {
    for period in periods_of(@schedule, periods.length) {
      if period.end <= @times[0] or now < period.start { continue }
      bar = Bar { ..period, summary: summary_of(@between(period.start, period.end).map(whole)) }
      if bar.end <= now { series.finished.push(bar) } else { series.open = bar }
    }

    return series
  }

  // Each window is a series of its own, as a builder with no schedule makes it.
  for window in @schedule.windows {
    alone = build(@rule, @between(window.open, window.close))
    series.finished.extend(alone.finished)
    last = alone.open else continue
    if window.close <= now {
      series.finished.push(Bar { ..last, is_partial: true })
    } else {
      series.open = last
    }
  }

  series
}

fn Model.between(self, start: Moment, end: Moment) -> List<Observation> {
  @observations.filter(each => start <= each.time < end)
}
