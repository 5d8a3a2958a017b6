// Compares the builder with slow, plain versions of each rule, which see the whole series at once.

import bars { Bar, Periods, Series }
import ./helpers { Few, Move, Origin, Piece, at, bar_of, build, observations_of, summary_of, whole }

// Each group is a bar, and the last is the open one.
fn series_of(groups: [List<Piece>]) -> Series {
  last = groups.size - 1
  Series { finished: groups[..last].filter_map(group => bar_of(group)), open: bar_of(groups[last]) }
}

test "time bars hold the observations of their periods" (
  moves: List<Move>,
  length: Few,
  origin: Origin,
) {
  observations = observations_of(moves)
  var expected = List<Bar>()
  if observations.first() is some(first) and observations.last() is some(last) {
    for second in first.time.seconds() - length + 1..=last.time.seconds() {
      if (second - origin) % length != 0 { continue }
      start = at(second)
      end = at(second + length)
      inside = observations.filter(each => start <= each.time < end)
      expected.push(Bar { start, end, summary: summary_of(inside.map(whole)) })
    }
  }

  open = expected.pop()
  series = build(:time(Periods(length * 1s, at(origin))), observations)
  expect series == Series { finished: expected, open }
}

test "count bars are the observations in equal groups" (moves: List<Move>, target: Few) {
  observations = observations_of(moves)
  pieces = observations.map(whole)
  groups =
    List.filled_by(pieces.size / target + 1, i => { copy pieces[i * target..].first_items(target) })

  expect build(:count(target), observations) == series_of(groups)
}

test "volume bars are the same as if filled a unit at a time" (moves: List<Move>, target: Few) {
  observations = observations_of(moves)
  var groups: List<List<Piece>> = [[]]
  for observation in observations {
    for unit in 0..max(observation.quantity, 1) {
      edit group = groups[groups.size - 1]
      quantity = min(observation.quantity, 1)
      group.push(Piece { ..whole(observation), quantity, is_first: unit == 0 })
      if group.sum(piece => piece.quantity) == target { groups.push([]) }
    }
  }

  expect build(:volume(target), observations) == series_of(groups)
}

test "each range bar is the longest run whose values are close enough" (moves: List<Move>) {
  limit = each(0, 1, 4, 9)
  observations = observations_of(moves)
  var groups: List<List<Piece>> = [[]]
  for observation in observations {
    if groups[groups.size - 1].any(piece => (piece.value - observation.value).abs() > limit) {
      groups.push([])
    }

    groups[groups.size - 1].push(whole(observation))
  }

  expect build(:range(limit), observations) == series_of(groups)
}
