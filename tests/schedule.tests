import bars { Problem }
import ./helpers { at, schedule_of }

test "a list is refused at its first bad window" {
  expect schedule_of([(30, 180), (179, 200), (500, 500)]) fails Problem.bad_window(1)
  expect schedule_of([(50, 50)]) fails Problem.bad_window(0)
  expect schedule_of([(30, 180), (300, 400), (450, 420)]) fails Problem.bad_window(2)
  expect schedule_of([(300, 400), (30, 180)]) fails Problem.bad_window(1)
}

test "windows may touch and differ in length, and there may be none" {
  windows = schedule_of([(30, 180), (300, 400), (400, 450)]).windows
  expect windows.map(window => window.close) == [at(180), at(400), at(450)]
  expect schedule_of([]).windows.is_empty()
}
