// Folds weighted observations into open, high, low and close bars that end by time, count, volume
// or range.

pub module

part bar

must not panic

// Why an observation or a bar was refused.
pub type Problem = too_large

Problem is Shown {
  fn text(self) -> Text {
    match self {
      :too_large => "a bar's quantity or count wouldn't fit in an Int"
    }
  }
}
