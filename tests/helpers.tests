import bars {
  Bar, Builder, Finished, NonNegative, Observation, Periods, Positive, Rule, Schedule, Series,
  Summary, Window,
}

pub fn at(second: Int) -> Moment { Moment.from_seconds(second) }

pub fn seen(second: Int, value: Int, quantity: NonNegative) -> Observation {
  Observation { time: at(second), value, quantity }
}

pub fn schedule_of(seconds: [(Int, Int)]) -> Schedule {
  Schedule(seconds.map(((open, close)) => Window { open: at(open), close: at(close) }))
}

pub const by_the_minute = Rule.time(Periods(1m))

// The schedule of most examples. Its last two windows touch.
pub fn three_windows() -> Schedule { schedule_of([(30, 180), (300, 400), (400, 450)]) }

pub fn build(rule: Rule, observations: [Observation], schedule: Schedule? = none) -> Series {
  var builder = Builder(rule, schedule), finished = List<Bar>()
  for observation in observations { finished.append(builder.add(observation).list()) }
  Series { finished, open: builder.open }
}

// A call to a builder.
pub type Event = observed(Observation) | tick(Moment) | changed(Positive)

pub fn send(edit builder: Builder, event: Event) -> Finished {
  match event {
    :observed(observation) => builder.add(observation)
    :tick(now) => builder.advance(now)
    :changed(target) => builder.set_target(target)
  }
}

// Writes a bar as "START-END OPEN/HIGH/LOW/CLOSE xQUANTITY", with its times in seconds. A partial
// one begins with "partial".
pub fn show(bar: Bar?) -> Text {
  Bar { start, end, summary, is_partial } = bar else return "none"
  mark = if is_partial { "partial " } else { "" }
  span = "{mark}{start.seconds()}-{end.seconds()}"
  s = summary else return "{span} empty"
  "{span} {s.open}/{s.high}/{s.low}/{s.close} x{s.quantity}"
}

pub fn show_each(take bars: Finished) -> List<Text> { (take bars).map(bar => show(bar)) }

pub fn shown(series: Series) -> List<Text> {
  series.finished.map(bar => show(bar)) + ["open: {show(series.open)}"]
}

// Generated numbers are kept small, so that ties and exact fits are common.
pub type Few = Int where 1 <= it <= 6
pub type Origin = Int where -30 <= it <= 30
pub type SmallQuantity = Int where 0 <= it <= 15

// A quantity from a feed that can't be trusted.
pub type Quantity = small(SmallQuantity) | nothing | wide(NonNegative) | near_most(SmallQuantity)

pub fn Quantity.amount(self) -> NonNegative {
  match self {
    :small(n) => n
    :nothing => 0
    :wide(n) => n
    :near_most(less) => Int.max_value() - less
  }
}

pub data Move {
  wait: Int where 0 <= it <= 8,
  value: Int where -6 <= it <= 6,
  quantity: SmallQuantity,
}

// The series starts a little before 1970, so that it has times on both sides.
pub fn observations_of(moves: [Move]) -> List<Observation> {
  var second = -20, observations = List<Observation>()
  for move in moves {
    second += move.wait
    observations.push(seen(second, move.value, move.quantity))
  }

  observations
}

// A window, and the wait before it. They're often short, so that one call passes several.
pub data Shift { wait: Int where -3 <= it <= 6, length: Int where 1 <= it <= 14 }
pub type Shifts = List<Shift> where it.size <= 20

pub fn schedule_from(shifts: [Shift]) -> Schedule {
  var close = -20, seconds = List<(Int, Int)>()
  for shift in shifts {
    open = close + max(shift.wait, 0)  // So many windows touch.
    close = open + shift.length
    seconds.push((open, close))
  }

  schedule_of(seconds)
}

// Returns every period of every window, as an empty bar.
pub fn periods_of(schedule: Schedule, length: Duration) -> List<Bar> {
  var periods = List<Bar>()
  for window in schedule.windows {
    var start = window.open
    while start < window.close {
      periods.push(Bar { start, end: min(start + length, window.close), summary: none })
      start += length
    }
  }

  periods
}

// The part of an observation that's in one bar.
pub data Piece { time: Moment, value: Int, quantity: Int, is_first: Bool = true }

pub fn whole(observation: Observation) -> Piece {
  Piece { time: observation.time, value: observation.value, quantity: observation.quantity }
}

pub fn summary_of(pieces: [Piece]) -> Summary? {
  first = try pieces.first()
  last = try pieces.last()
  values = pieces.map(piece => piece.value)
  Summary {
    open: first.value,
    high: try values.max(),
    low: try values.min(),
    close: last.value,
    first_time: first.time,
    last_time: last.time,
    count: pieces.count(piece => piece.is_first),
    quantity: pieces.sum(piece => piece.quantity),
    weighted_sum: pieces.sum(piece => i128(piece.value) * piece.quantity),
  }
}

pub fn bar_of(pieces: [Piece]) -> Bar? {
  Bar { start: try pieces.first()?.time, end: try pieces.last()?.time, summary: summary_of(pieces) }
}
