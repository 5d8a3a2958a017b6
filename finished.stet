// The bars that one call has finished.

part of bars

// The bars that a call finished, oldest first. Loop over it with `for`, or call `list()`.
//
// A call hands its bars over once, so those that are dropped unread are lost, as they are when a
// `for` is left early. To be able to stop, keep this and read it with `next()`.
//
// One observation can finish any number of bars, so they're only made as they're read. This takes
// the same memory however many there are.
pub type Finished { first: Bar? = none, rest: Run = :nothing }

// Bars that are alike enough to be described all at once.
type Run =
  | nothing
  | copies(Bar, RunLength)
  | pieces(Bar, RunLength)  // A bar that an observation begins in, and copies that don't count it.
  | gap(Gap)

// It leaves room to count the bar that comes before the run.
type RunLength = Int where 0 <= it < Int.max_value()

pub Finished is Iterator {
  fn next(edit self) -> Bar? {
    claim (result is none) == ((old self).bars_left() == 0)
    claim @bars_left() == max((old self).bars_left() - 1, 0)
    claim if result is some(bar) {
      bar.quantity() + @quantity() == (old self).quantity()
    } else {
      (old self).quantity() == 0 and @quantity() == 0
    }

    if @first is not none { return @first.take() }
    if edit @rest is :gap(gap) { return gap.next() }
    match @rest {
      :copies(bar, left) if left > 0 => {
        @rest = :copies(bar, left - 1)
        bar
      }
      :pieces(bar, copies) => {
        uncounted = Bar { ..bar, summary: bar.summary.map(seen => Summary { ..seen, count: 0 }) }
        @rest = :copies(uncounted, copies)
        bar
      }
      else => none
    }
  }
}

// Returns how many bars are left to read, in constant time and without making them.
//
// One call can finish a bar more than an Int can count: a partial bar with no quantity, and then
// the largest Int of volume bars of 1. Until the first of those is read, this is one too few.
pub fn Finished.size(self) -> Int {
  claim result == min(@bars_left(), Int.max_value())

  in_run = match @rest {
    :nothing => 0
    :copies(_, left) => left
    :pieces(_, copies) => 1 + copies
    :gap(gap) => gap.size()
  }

  in_run.saturating_add(if @first is none { 0 } else { 1 })
}
