// A refusal's text has to make sense to a caller who has only periods, only windows, both or
// neither.

import bars { Bar, Builder, Coarsener, Grouping, Periods, Problem, Rule }
import ./helpers { Few, Shifts, at, schedule_from, seen }

type Second = Int where -25 <= it <= 40
type Starts = List<(Second, Few)> where it.size <= 20

test "a coarsener's refusal names something that its caller has" (
  starts: Starts,
  shifts: Shifts,
  few: Few,
) {
  grouping = each(Grouping.factor(few), Grouping.time(Periods(few * 1s)))
  var coarsener = Coarsener(grouping, each(none, schedule_from(shifts)))
  for (start, span) in starts {
    _ = coarsener.add(Bar {
      start: at(start),
      end: at(start + span),
      summary: none,
    }) catch problem {
      expect makes_sense(problem, grouping is :time(_), coarsener.schedule is not none)
    }
  }
}

test "a builder's refusal names something that its caller has" (
  starts: Starts,
  shifts: Shifts,
  length: bars.Length,
) {
  rule = each(Rule.time(Periods(length)), Rule.count(3), Rule.volume(5), Rule.range(2))
  var builder = Builder(rule, each(none, schedule_from(shifts)))
  for (second, few) in starts {
    {
      _ = builder.add(seen(second, few, few))
      _ = builder.set_target(few)
    } catch problem {
      expect makes_sense(problem, rule is :time(_), builder.schedule is not none)
    }
  }
}

fn makes_sense(problem: Problem, has_periods: Bool, has_windows: Bool) -> Bool {
  text = "{problem}"
  (names_period, names_window) = (text.contains("period"), text.contains("window"))
  (names_period and has_periods)
    or (names_window and has_windows)
    or not (names_period or names_window)
}
