// A program that uses the package. It folds the same few trades into each kind of bar.

import bars { Bar, Builder, Observation, Periods, Rule, Series }
import time

const opening = Moment.from_seconds(1_799_227_800)  // 09:30 UTC on 6 January 2027

// Prices are in cents.
const trades = [
  trade(5s, 1000, 40),
  trade(20s, 1012, 30),
  trade(50s, 995, 250),
  trade(70s, 1003, 20),
  trade(190s, 1030, 60),
  trade(200s, 1024, 10),
  trade(250s, 1021, 15),
]

fn trade(after: Duration, price: Int, shares: bars.NonNegative) -> Observation {
  Observation { time: opening + after, value: price, quantity: shares }
}

fn fold(rule: Rule) -> Series {
  var builder = Builder(rule), finished = List<Bar>()
  for observation in trades {
    for bar in builder.add(observation) { finished.push(bar) }
  }

  Series { finished, open: builder.open }
}

fn time_of_day(moment: Moment) -> Text { time.format(moment)[11..19] }

fn describe(bar: Bar) -> Text {
  span = "{time_of_day(bar.start)} to {time_of_day(bar.end)}"
  seen = bar.summary else return "{span}  empty"
  average = seen.float_average()?.to_fixed(1) else "none"
  prices = "open {seen.open}, high {seen.high}, low {seen.low}, close {seen.close}"
  "{span}  {prices}, {seen.quantity} shares at {average}"
}

fn print(title: Str, series: Series) {
  Console.print(title)
  for bar in series.finished { Console.print("  {describe(bar)}") }
  if series.open is some(bar) { Console.print("  {describe(bar)} (so far)") }
}

fn main() {
  minutes = fold(:time(Periods(1m)))
  print("Each minute", minutes)
  print("Those minutes in pairs", bars.coarsen_by_time(minutes.finished, Periods(2m)))
  print("Each 3 trades", fold(:count(3)))
  print("Each 100 shares", fold(:volume(100)))
  print("Within 20 cents", fold(:range(20)))
}
