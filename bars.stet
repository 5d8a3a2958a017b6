// Folds weighted observations into open, high, low and close bars that end by time, count, volume
// or range.

pub module

part bar, builder, builder_with_schedule, coarsener, combine, finished, gap, periods, schedule
part terms/coarsening, terms/combining, terms/finished

must not panic

// Why an observation, a bar, a list of windows or a change of target was refused.
pub type Problem =
  | late(Moment)        // It starts before this time, which the series has reached.
  | too_large           // A bar's quantity or count wouldn't fit in an Int.
  | time_out_of_range   // Its period would start or end outside the range of a Moment.
  | crosses(Moment)     // A bar is on both sides of this end of a coarser period or a window.
  | closed(Moment)      // It starts at this time, which is in none of the schedule's windows.
  | bad_window(Size)    // The window at this index, counting from 0, is the first that's wrong.
  | not_by_volume       // Only a builder of volume bars can be given a new target.
  | overfull(Positive)  // The open bar already holds this quantity, which is above the new target.

Problem is Shown {
  fn text(self) -> Text {
    match self {
      :late(reached) => "the series has already reached {reached}"
      :too_large => "a bar's quantity or count wouldn't fit in an Int"
      :time_out_of_range => "a period would start or end too far from 1970"
      :crosses(boundary) => "a bar crosses the end of a period or a window, at {boundary}"
      :closed(time) => "no window is open at {time}"
      :bad_window(at) => "the window at index {at} is empty, backward or out of order"
      :not_by_volume => "only a builder of volume bars can be given a new target"
      :overfull(held) => "the open bar already holds {held}, which is more than the new target"
    }
  }
}
