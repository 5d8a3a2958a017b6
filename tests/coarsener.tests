import bars { Bar, Coarsener, Observation, Problem }
import ./helpers { at, build, seen, show }

// Gives a coarsener one bar, and shows those that it returns.
fn offer(edit coarsener: Coarsener, bar: Bar) -> List<Text> {
  coarsener.add(bar).map(whole => show(whole))
}

fn bar_each(observations: [Observation]) -> List<Bar> { build(:count(1), observations).finished }

test "a factor groups bars across calls, and leaves no bar open after a full group" {
  fine = build(:volume(100), [seen(1, 10, 60), seen(2, 20, 170), seen(3, 30, 70)]).finished
  var coarsener = Coarsener(:factor(2))
  expect coarsener.open is none
  expect offer(edit coarsener, fine[0]) == []

  pair = coarsener.add(fine[1]).list()
  expect pair.map(bar => show(bar)) == ["1-2 10/20/10/20 x200"]
  expect pair[0].summary?.count == 2 and pair[0].summary?.average() == 17
  expect coarsener.open is none

  expect offer(edit coarsener, fine[2]) == []
  expect show(coarsener.open) == "2-3 20/30/20/30 x100"
  expect coarsener.open?.summary?.count == 1 and coarsener.open?.summary?.average() == 27
}

test "a bar that's too large takes no place in its group" {
  most = Int.max_value()
  fine = bar_each([seen(1, 5, most), seen(2, 9, 1), seen(3, 6, 0), seen(4, 5, most)])
  var coarsener = Coarsener(:factor(2))
  expect offer(edit coarsener, fine[0]) == []
  expect coarsener.add(fine[1]) fails :too_large

  pair = coarsener.add(fine[2]).list()
  expect pair.map(bar => show(bar)) == ["1-3 5/6/5/6 x{most}"]
  expect pair[0].summary?.count == 2

  expect offer(edit coarsener, fine[3]) == []
  expect show(coarsener.open) == "4-4 5/5/5/5 x{most}"
}

test "a bar that's refused makes no earlier one late" {
  var coarsener = Coarsener(:factor(2))
  _ = coarsener.add(bar_each([seen(1, 5, Int.max_value())])[0])
  expect coarsener.add(bar_each([seen(9, 7, 1)])[0]) fails :too_large
  expect offer(edit coarsener, bar_each([seen(2, 6, 0)])[0]) == ["1-2 5/6/5/6 x{Int.max_value()}"]
}

test "a bar is late whether or not its group is still open" {
  fine = bar_each([seen(1, 5, 1), seen(2, 6, 1)])
  var coarsener = Coarsener(:factor(each(1, 2)))
  _ = coarsener.add(fine[1])
  expect coarsener.add(fine[0]) fails Problem.late(at(2))
}
