// Gives the builder a feed that can't be trusted: late calls, a clock that jumps, and numbers at
// the ends of their ranges. After each call it's compared with a model, refusals included.
//
// Such a feed can finish billions of bars. So the model works out any one bar from its position in
// the series, and only the first few that each call finishes are read.

import bars { Bar, Builder, Length, NonNegative, Observation, Periods, Positive, Problem, Rule }
import ./helpers { Event, Few, Piece, Quantity, bar_of, send, summary_of, whole }

type Step = Int where -2 <= it <= 8
type SmallValue = Int where -6 <= it <= 6

// Each of these is often small, so that ties and exact fits are still common.
type When = step(Step) | jump(Moment)
type Value = small(SmallValue) | wide(Int) | lowest | highest
type Call = add(When, Value, Quantity) | add_now(Value, Quantity) | advance(When)
type Calls = List<Call> where it.size <= 40

test "time bars survive a hostile feed" (calls: Calls, few: Few, long: Length, origin: Moment) {
  compare(:time(Periods(each(few * 1us, long), origin)), calls)
}

test "count bars survive a hostile feed" (calls: Calls, few: Few, many: Positive) {
  compare(:count(each(few, many)), calls)
}

test "volume bars survive a hostile feed" (calls: Calls, few: Few, many: Positive) {
  compare(:volume(each(few, many, Int.max_value() / few)), calls)
}

test "range bars survive a hostile feed" (calls: Calls, few: Few, wide: NonNegative) {
  compare(:range(each(few, wide, Int.max_value() / few)), calls)
}

fn compare(rule: Rule, calls: [Call]) {
  var builder = Builder(rule), model = Model { rule }
  for call in calls {
    event = event_of(call, model.events.last()?.time() else Moment.epoch())
    next = model.after(event) catch problem {
      expect send(edit builder, event) fails problem
      expect builder.open == model.open()
      continue
    }

    var finished = send(edit builder, event)
    expect finished.size() == next.finished_count() - model.finished_count()
    for ahead in 0..4 {
      position = model.finished_count() + ahead
      expect finished.next()
        == if position < next.finished_count() { next.bar(position) } else { none }
    }

    expect builder.open == next.open()
    model = next
  }
}

fn Event.time(self) -> Moment {
  match self {
    :observed(observation) => observation.time
    :tick(now) => now
    :changed(_) => panic("this feed never changes the target")
  }
}

fn event_of(call: Call, now: Moment) -> Event {
  match call {
    :add(when, value, quantity) => observed(time_of(when, now), value, quantity)
    :add_now(value, quantity) => observed(now, value, quantity)
    :advance(when) => :tick(time_of(when, now))
  }
}

fn time_of(when: When, now: Moment) -> Moment {
  match when {
    :step(micros) => now + micros * 1us
    :jump(time) => time
  }
}

fn observed(time: Moment, value: Value, quantity: Quantity) -> Event {
  :observed(Observation {
    time,
    value: match value {
      :small(n) => n
      :wide(n) => n
      :lowest => Int.min_value()
      :highest => Int.max_value()
    },
    quantity: quantity.amount(),
  })
}

// The model keeps nothing but the calls that were accepted.
data Model { rule: Rule, events: List<Event> = [] }

fn Model.after(self, event: Event) -> Model fails Problem {
  if event is :tick(_) and @rule is not :time(_) { return self }
  if @reached() is some(reached) and event.time() < reached {
    if event is :tick(_) { return self }
    fail :late(reached)
  }

  if @rule is :time(periods) { _ = period(periods, period_number(periods, event.time())) }
  next = Model { ..self, events: @events + [event] }
  for (position, _) in next.placed() {
    if next.pieces_at(position).sum(piece => i128(piece.quantity)) > Int.max_value() {
      fail :too_large
    }
  }

  next
}

// The time of the latest observation, or the start of the open bar if that's later.
fn Model.reached(self) -> Moment? fails Problem {
  var times = @observations().map(each => each.time)
  if @open() is some(bar) { times.push(bar.start) }
  times.max()
}

fn Model.observations(self) -> List<Observation> {
  @events.filter_map(event => if event is :observed(observation) { observation } else { none })
}

fn Model.finished_count(self) -> i128 {
  match @rule {
    :time(periods) => if @events.last() is some(last) {
      @position_of(periods, last.time())
    } else {
      0
    }
    :count(target) => @observations().size / target
    :volume(target) => @observations().sum(each => i128(each.quantity)) / target
    :range(_) => @placed().last()?.0 else 0
  }
}

fn Model.open(self) -> Bar? fails Problem { @bar(@finished_count()) }

fn Model.bar(self, position: i128) -> Bar? fails Problem {
  :time(periods) = @rule else return bar_of(@pieces_at(position))
  first = try @events.first()
  (start, end) = period(periods, period_number(periods, first.time()) + position)
  Bar { start, end, summary: summary_of(@pieces_at(position)) }
}

fn Model.pieces_at(self, position: i128) -> List<Piece> {
  if @rule is :volume(target) {
    return pieces_between(@observations(), position * target, (position + 1) * target)
  }

  @placed().filter(each => each.0 == position).map(each => whole(each.1))
}

// Pairs each observation that goes whole into one bar with that bar's position.
fn Model.placed(self) -> List<(i128, Observation)> {
  var placed = List<(i128, Observation)>()
  for at, observation in @observations() {
    position: i128 = match @rule {
      :time(periods) => @position_of(periods, observation.time)
      :count(target) => at / target
      :volume(_) => continue
      :range(limit) => {
        last = placed.last()?.0 else 0
        is_far = placed.any(
          each => each.0 == last and (i128(each.1.value) - observation.value).abs() > limit
        )
        if is_far { last + 1 } else { last }
      }
    }

    placed.push((position, observation))
  }

  placed
}

// Lays the quantities end to end, and cuts out the stretch between two totals.
fn pieces_between(observations: [Observation], from: i128, to: i128) -> List<Piece> {
  var pieces = List<Piece>(), start: i128 = 0
  for observation in observations {
    end = start + observation.quantity
    is_first = from <= start < to
    if is_first or start < from < end {
      pieces.push(Piece {
        ..whole(observation),
        quantity: Int(min(end, to) - max(start, from)),
        is_first,
      })
    }

    start = end
  }

  pieces
}

fn Model.position_of(self, periods: Periods, time: Moment) -> i128 {
  period_number(periods, time) - period_number(periods, @events[0].time())
}

fn period_number(periods: Periods, time: Moment) -> i128 {
  (time.micros() - periods.origin.micros()).floor_div(periods.length.micros())
}

fn period(periods: Periods, number: i128) -> (Moment, Moment) fails Problem {
  (start_of(periods, number), start_of(periods, number + 1))
}

fn start_of(periods: Periods, number: i128) -> Moment fails Problem {
  micros = Int(number * periods.length.micros() + periods.origin.micros())
  Moment.checked_from_micros(micros) else fail Problem.time_out_of_range
}
