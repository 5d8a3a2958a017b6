// The package's laws, which go on in laws/. They're only here for their proofs, and users can't
// import them.
//
// Each law about a whole series makes any calls in any order, carries on after a refusal, and reads
// every bar that it needs.

import ./bars {
  Bar, Builder, Coarsener, Finished, Grouping, Length, NonNegative, Observation, Periods, Positive,
  Problem, Schedule, Series, Rule, Summary, coarsen, coarsen_by_time, coarsen_to, coarsened,
  count_of, merges, quantity_of, summaries, total_quantity,
}

part laws/coarsening
part laws/combining
part laws/contents
part laws/count_and_range
part laws/schedule
part laws/time
part laws/volume

pub type Call = add(Observation) | advance(Moment) | set_target(Positive)

// All that a builder has accepted, and the bars that it has made of it.
pub data Outcome { accepted: List<Observation>, finished: List<Bar>, open: Bar? }

// The quantities in all bars, including partial ones and the open one, equal the quantity accepted.
// The caller reads up to so many of each call's bars at once, which may be all of them, keeps the
// rest, and reads those after all the calls.
pub fn stopping_early_loses_nothing(
  rule: Rule,
  schedule: Schedule?,
  calls: [(Call, Size)],
) -> Outcome {
  claim total_quantity(result.finished) + quantity_of(result.open) == received(result.accepted)

  var builder = Builder(rule, schedule), accepted = List<Observation>(), finished = List<Bar>()
  var kept = List<Finished>()
  for (call, most_read) in calls {
    invariant total_quantity(finished) + unread(kept) + quantity_of(builder.open)
      == received(accepted)

    var bars = make_call(edit builder, call, edit accepted) catch _ { continue }
    spec total = total_quantity(finished) + bars.quantity()
    for _ in 0..most_read {
      invariant total_quantity(finished) + bars.quantity() == total

      finished.push(bars.next() else break)
    }

    kept.push(bars)
  }

  for at in 0..kept.size {
    invariant total_quantity(finished) + unread(kept[at..]) + quantity_of(builder.open)
      == received(accepted)

    var bars = copy kept[at]
    spec total = total_quantity(finished) + bars.quantity()
    while bars.next() is some(bar) {
      invariant total_quantity(finished) + bars.quantity() == total

      finished.push(bar)
    }
  }

  Outcome { accepted, finished, open: builder.open }
}

spec fn unread(kept: [Finished]) -> Int { kept.sum(bars => bars.quantity()) }

// After any calls, an observation is refused as late just if an accepted call has overtaken it.
// This goes by the calls alone, and not by the time that the builder says it has reached.
pub fn only_the_overtaken_are_late(
  rule: Rule,
  schedule: Schedule?,
  calls: [Call],
  next: Observation,
) -> Verdict {
  claim result.is_late == any call in result.accepted { overtakes(call, next.time, rule, schedule) }

  var builder = Builder(rule, schedule), accepted = List<Call>(), observations = List<Observation>()
  for call in calls {
    invariant builder.rule == rule or (builder.rule is :volume(_) and rule is :volume(_))
    invariant if rule is :time(_) and schedule is none and builder.open is none {
      builder.reached is none
    }

    invariant builder.is_late(next)
      == any each in accepted { overtakes(each, next.time, rule, schedule) }

    spec was_late = builder.is_late(next)
    _ = make_call(edit builder, call, edit observations) catch _ { continue }
    prove builder.is_late(next) == (was_late or overtakes(call, next.time, rule, schedule)) by {
      cases call
    }

    accepted.push(call)
  }

  _ = builder.add(next) catch problem { return Verdict { accepted, is_late: problem is :late(_) } }
  Verdict { accepted, is_late: false }
}

pub data Verdict { accepted: List<Call>, is_late: Bool }

// Whether a call is an observation from after this time, or moves the clock to a later period, or
// to a close that's after this time.
spec fn overtakes(call: Call, time: Moment, rule: Rule, schedule: Schedule?) -> Bool {
  match call {
    :add(observation) => time < observation.time
    :advance(now) => if schedule is some(hours) {
      any window in hours.windows {
        time < window.close <= now
          or (window.covers(now)
            and rule is :time(periods)
            and time.micros() < Periods(periods.length, window.open).start_micros(now))
      }
    } else {
      rule is :time(periods) and time.micros() < periods.start_micros(now)
    }
    :set_target(_) => false
  }
}

// Unless it's told otherwise, `average` rounds to the nearest whole number, and a tie to the even
// one.
pub proof fn ties_round_to_even(summary: Summary) {
  claim if summary.average() is some(average) {
    twice_the_error = 2 * (average * summary.quantity - summary.weighted_sum).abs()
    twice_the_error < summary.quantity or (twice_the_error == summary.quantity and average % 2 == 0)
  }
}

// `average` rounds the way that it's told to. Its own claim says that it's less than 1 away.
pub proof fn averages_round_as_asked(summary: Summary, rounding: Round) {
  claim if summary.average(rounding) is some(average) {
    error = average * summary.quantity - summary.weighted_sum
    away_from_zero = if summary.weighted_sum < 0 { -error } else { error }
    is_nearest = 2 * error.abs() < summary.quantity
    is_tie = 2 * error.abs() == summary.quantity
    match rounding {
      :up => away_from_zero >= 0
      :down => away_from_zero <= 0
      :ceiling => error >= 0
      :floor => error <= 0
      :half_up => is_nearest or (is_tie and away_from_zero > 0)
      :half_down => is_nearest or (is_tie and away_from_zero < 0)
      :half_even => is_nearest or (is_tie and average % 2 == 0)
    }
  }
}

// Unless they're given an origin, periods of any length are counted from the start of 1970.
pub proof fn periods_count_from_1970(length: Length, time: Moment) {
  claim Periods(length).has_boundary(time) == (time.micros().floor_mod(length.micros()) == 0)
}

// No bar contradicts itself, even if a user built it, so `combine` can take bars from anywhere.
pub proof fn no_bar_contradicts_itself(bar: Bar) {
  claim bar.start <= bar.end
  claim if bar.summary is some(seen) {
    bar.start <= seen.first_time <= seen.last_time <= bar.end
      and seen.low <= min(seen.open, seen.close)
      and max(seen.open, seen.close) <= seen.high
      and seen.low * seen.quantity <= seen.weighted_sum <= seen.high * seen.quantity
  }

  claim bar.is_empty() == (bar.summary is none)
  claim bar.quantity() == (bar.summary?.quantity else 0)
}

fn make_call(edit builder: Builder, call: Call, edit accepted: List<Observation>) -> Finished {
  match call {
    :add(observation) => {
      bars = builder.add(observation)
      accepted.push(observation)
      bars
    }
    :advance(now) => builder.advance(now)
    :set_target(target) => builder.set_target(target)
  }
}

// Reads all of a result that has at most one bar. Its caller has to prove that, so none is left.
fn only_bar(edit bars: Finished) -> Bar? {
  proved require bars.bars_left() <= 1

  bars.next()
}

spec fn received(observations: [Observation]) -> Int { observations.sum(each => each.quantity) }
