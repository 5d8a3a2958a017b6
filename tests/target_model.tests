// Changes a builder's target among any other calls, with and without a schedule, and compares it
// with a plain model. The bars that it returns are only read once all the calls have been made.

import bars { Bar, Builder, Finished, Observation, Positive, Problem, Schedule }
import ./helpers {
  Event, Few, Piece, Quantity, Shifts, at, bar_of, schedule_from, seen, send, whole,
}

type Wait = Int where -2 <= it <= 4
type Offset = Int where -2 <= it <= 2

type Target = small(Few) | near_held(Offset) | wide(Positive) | most
type Call = add(Wait, Int, Quantity) | advance(Wait) | set_target(Target)
type Calls = List<Call> where it.size <= 40

// A call can finish billions of bars, so only this many of them are compared.
const most_read = 20

test "volume bars match the model as their target changes" (
  calls: Calls,
  shifts: Shifts,
  target: Few,
) {
  schedule = each(none, schedule_from(shifts))
  var builder = Builder(:volume(target), schedule), model = Model { target, schedule }
  var second = -20, unread = List<(Finished, Expected)>()
  for call in calls {
    if call is :add(wait, _, _) | :advance(wait) { second += wait }
    event: Event = match call {
      :add(_, value, quantity) => :observed(seen(second, value, quantity.amount()))
      :advance(_) => :tick(at(second))
      :set_target(next) => :changed(target_of(next, model.held()))
    }

    if model.refusal(event) is some(problem) {
      expect send(edit builder, event) fails problem
    } else {
      unread.push((send(edit builder, event), model.accept(event)))
    }

    expect builder.rule == :volume(model.target)
    expect builder.open == bar_of(model.open)
    expect builder.reached == model.reached
  }

  for (returned, expected) in unread {
    var finished = copy returned
    expect finished.size() == min(expected.size, Int.max_value())
    for position in 0..most_read { expect finished.next() == expected.bars.get(position) }
  }
}

fn target_of(target: Target, held: Int) -> Positive {
  match target {
    :small(n) => n
    :near_held(offset) => max(held.saturating_add(offset), 1)
    :wide(n) => n
    :most => Int.max_value()
  }
}

// The first of the bars that a call finishes, and how many there are in all.
data Expected { bars: List<Bar> = [], size: i128 = 0 }

// The model keeps each piece that's in the open bar.
data Model {
  target: Positive,
  schedule: Schedule?,
  open: List<Piece> = [],
  reached: Moment? = none,
}

fn Model.held(self) -> Int { @open.sum(piece => piece.quantity) }

fn Model.refusal(self, event: Event) -> Problem? {
  if event is :changed(target) and target < @held() { return :overfull(@held()) }
  :observed(Observation { time, .. }) = event else return none
  if @reached is some(reached) and time < reached { return :late(reached) }
  schedule = try @schedule
  if schedule.windows.any(window => window.open <= time < window.close) { return none }
  :closed(time)
}

fn Model.accept(edit self, event: Event) -> Expected {
  var expected = Expected {}
  match event {
    :observed(observation) => {
      @pass_closes(observation.time, edit expected)
      @pour(observation, edit expected)
      @reached = observation.time
    }
    :tick(now) => @pass_closes(now, edit expected)
    :changed(target) => {
      @target = target
      if @held() == target { @hand_over(edit expected) }
    }
  }

  expected
}

fn Model.pass_closes(edit self, now: Moment, edit expected: Expected) {
  schedule = @schedule else return
  for window in schedule.windows {
    if now < window.close or (@reached is some(time) and window.close <= time) { continue }
    @hand_over(edit expected)
    @reached = window.close
  }
}

// Fills one bar after another, and only counts the full ones that won't be read.
fn Model.pour(edit self, observation: Observation, edit expected: Expected) {
  var left: Int = observation.quantity, is_first = true
  while is_first or left > 0 {
    quantity = min(left, @target - @held())
    @open.push(Piece { ..whole(observation), quantity, is_first })
    left -= quantity
    is_first = false
    if @held() == @target { @hand_over(edit expected) }
    if expected.bars.size == most_read {
      expected.size += left / @target
      left %= @target
    }
  }
}

fn Model.hand_over(edit self, edit expected: Expected) {
  bar = bar_of(@open) else return
  expected.bars.push(Bar { ..bar, is_partial: @held() < @target })
  expected.size += 1
  @open.clear()
}
