// Advances over 10,000 trading days of minute bars, and asks how many are left before reading each.

import bars { Builder, Observation, Periods, Schedule, Window }

fn trading_day(day: Int) -> Window {
  open = Moment.epoch() + day * 24h
  Window { open, close: open + 23_400s }
}

fn main() {
  var builder = Builder(:time(Periods(1m)), Schedule(List.filled_by(10_000, trading_day)))
  first = builder.add(Observation { time: Moment.epoch(), value: 1, quantity: 1 })
  var finished = builder.advance(Moment.from_seconds(864_000_000)), miscounts = 0
  Console.print("{first.size()} bars, and then {finished.size()}")
  for left in reverse 1..=3_900_000 {
    if finished.size() != left or finished.next() is none { miscounts += 1 }
  }

  Console.print("{miscounts} miscounts, size {finished.size()}, {(take finished).count()} unread")
}
