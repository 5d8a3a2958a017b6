// Combines finished bars into coarser ones as they arrive.

part of bars

// Which finer bars make one coarser bar.
pub type Grouping =
  | factor(Positive)  // Each this many do, as in `coarsen`.

// Turns a series of finished bars into coarser ones. It keeps only the bar that's being filled.
pub type Coarsener {
  pub readonly grouping: Grouping,
  pub readonly open: Bar? = none,        // The coarser bar that's being filled, if one has begun.
  pub readonly reached: Moment? = none,  // A bar that starts before this time is late.
  in_group: NonNegative = 0,             // With a factor, how many finer bars the open one has.
}
  claim if @grouping is :factor(factor) { @in_group < factor }

pub fn Coarsener.new(grouping: Grouping) -> Coarsener { Coarsener { grouping } }

// Adds a finished bar, and returns the coarser bars that it finished. Bars have to come in order,
// and mustn't overlap. One that's refused changes nothing.
pub fn Coarsener.add(edit self, bar: Bar) -> Finished fails Problem {
  if @reached is some(time) and bar.start < time { fail :late(time) }
  step = match @grouping {
    :factor(factor) => add_to_group(@open, bar, factor - @in_group)
  }

  @open = step.open
  @reached = bar.end
  if @grouping is :factor(factor) { @in_group = (@in_group + 1) % factor }
  step.finished
}

// The group has room for this many more bars.
fn add_to_group(open: Bar?, bar: Bar, room: Int) -> Step fails Problem {
  whole = joined(open, bar)
  if room == 1 { Step { finished: Finished { first: whole } } } else { Step { open: whole } }
}
