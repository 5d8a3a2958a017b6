test "each problem says what went wrong" {
  noon = Moment.from_seconds(43_200)
  expect "{Problem.late(noon)}" == "the series has already reached 1970-01-01T12:00:00.000Z"
  expect "{Problem.too_large}" == "a bar's quantity or count wouldn't fit in an Int"
  expect "{Problem.time_out_of_range}" == "a period would start or end too far from 1970"
  expect "{Problem.crosses(noon)}"
    == "a bar crosses the end of a period or a window, at 1970-01-01T12:00:00.000Z"
  expect "{Problem.closed(noon)}" == "no window is open at 1970-01-01T12:00:00.000Z"
  expect "{Problem.bad_window(1)}" == "the window at index 1 is empty, backward or out of order"
  expect "{Problem.not_by_volume}" == "only a builder of volume bars can be given a new target"
  expect "{Problem.overfull(60)}"
    == "the open bar already holds 60, which is more than the new target"
}
