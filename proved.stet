// Laws about a whole series. This file is only here for its proofs, and users can't import it.
//
// Each function makes any calls in any order, carries on after a refusal, and reads every bar that
// it's given.

import ./bars { Bar, Builder, Finished, Observation, Positive, Rule, quantity_of, total_quantity }

pub type Call = add(Observation) | advance(Moment)

// All that a builder has accepted, and the bars that it has made of it.
pub data Outcome { accepted: List<Observation>, finished: List<Bar>, open: Bar? }

// The quantities in all bars, including the open one, equal the quantity received.
pub fn quantity_is_kept(rule: Rule, calls: [Call]) -> Outcome {
  claim total_quantity(result.finished) + quantity_of(result.open) == received(result.accepted)

  var builder = Builder(rule), accepted = List<Observation>(), finished = List<Bar>()
  for call in calls {
    invariant total_quantity(finished) + quantity_of(builder.open) == received(accepted)

    var bars = make_call(edit builder, call, edit accepted) catch _ { continue }
    spec total = total_quantity(finished) + bars.quantity()
    while bars.next() is some(bar) {
      invariant total_quantity(finished) + bars.quantity() == total

      finished.push(bar)
    }
  }

  Outcome { accepted, finished, open: builder.open }
}

// A finished volume bar holds exactly its target, and the open one holds less.
pub fn volume_bars_are_exact(target: Positive, calls: [Call]) -> Outcome {
  claim every bar in result.finished { bar.quantity() == target }
  claim quantity_of(result.open) < target

  var builder = Builder(:volume(target)), accepted = List<Observation>(), finished = List<Bar>()
  for call in calls {
    invariant builder.rule == :volume(target)
    invariant every bar in finished { bar.quantity() == target }

    var bars = make_call(edit builder, call, edit accepted) catch _ { continue }
    while bars.next() is some(bar) {
      invariant bars.each_holds(target)
      invariant every done in finished { done.quantity() == target }

      finished.push(bar)
    }
  }

  Outcome { accepted, finished, open: builder.open }
}

fn make_call(edit builder: Builder, call: Call, edit accepted: List<Observation>) -> Finished {
  match call {
    :add(observation) => {
      bars = builder.add(observation)
      accepted.push(observation)
      bars
    }
    :advance(now) => builder.advance(now)
  }
}

spec fn received(observations: [Observation]) -> Int { observations.sum(each => each.quantity) }
