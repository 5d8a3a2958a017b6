// The bars that one call has finished.

part of bars

// The bars that a call finished, oldest first. Loop over it with `for`, or call `list()`.
//
// A call hands its bars over once, so those that are dropped unread are lost, as they are when a
// `for` is left early. To be able to stop, keep this and read it with `next()`.
//
// One observation can finish any number of bars, so they're only made as they're read. This takes
// the same memory however many there are.
pub type Finished {
  ended: Bar? = none,   // The bar that was open, if the call ended it without adding to it.
  filled: Bar? = none,  // The bar that the call added to, if that finished it.
  rest: Run = :nothing,
}

// Bars that are alike enough to be described all at once.
type Run =
  | nothing
  | excess(Observation, NonNegative)  // This many volume bars, which each hold this piece.
  | gap(Gap)

pub Finished is Iterator {
  fn next(edit self) -> Bar? {
    claim (result is none) == ((old self).bars_left() == 0)
    claim @bars_left() == max((old self).bars_left() - 1, 0)
    claim if result is some(bar) {
      bar.quantity() + @quantity() == (old self).quantity()
    } else {
      (old self).quantity() == 0 and @quantity() == 0
    }

    if @ended is not none { return @ended.take() }

    // This bar has only just been written, and `take` would stall as it copied it in one block.
    if @filled is some(Bar { start, end, summary, is_partial }) {
      @filled = none
      return Bar { start, end, summary, is_partial }
    }

    match edit @rest {
      :excess(piece, left) if left > 0 => {
        left -= 1
        carried_over(piece)
      }
      :gap(gap) => gap.next()
      else => none
    }
  }
}

// Returns how many bars are left to read, in constant time and without making them.
//
// One call can finish a bar more than an Int can count: a partial bar with no quantity, and then
// the largest Int of volume bars of 1. Until the first of those is read, this is one too few.
pub fn Finished.size(self) -> Int {
  claim result == min(@bars_left(), Int.max_value())

  in_run = match @rest {
    :nothing => 0
    :excess(_, left) => left
    :gap(gap) => gap.size()
  }

  in_run.saturating_add(Int(@ended is not none) + Int(@filled is not none))
}
