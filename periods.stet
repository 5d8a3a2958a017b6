// Divides time into the periods that time bars cover.

part of bars

// A Moment is at most this many microseconds before or after the start of 1970.
const max_moment_micros = 1 << 59
const earliest_moment = Moment.epoch() - max_moment_micros * 1us

pub type Length = Duration where it > 0s

// Periods of one length that follow each other, before and after one that starts at `origin`.
pub data Periods { length: Length, origin: Moment }

// By default periods are counted from the start of 1970 in UTC, so hours start on the hour, and
// weeks on Thursdays.
pub fn Periods.new(length: Length, origin: Moment = Moment.epoch()) -> Periods {
  claim result.length == length and result.origin == origin

  Periods { length, origin }
}

// Returns the empty bar of the period that a time is in.
fn Periods.bar_at(self, time: Moment) -> Bar fails Problem {
  claim if @can_cover(time) { succeeds } else { fails :time_out_of_range }
  claim if succeeds {
    result.is_empty() and @has(result) and result.start <= time < result.end
  }

  // A Moment's own arithmetic would clamp, and so cut the period short.
  length = @length.micros()
  micros = time.micros() - (time - @origin).micros().floor_mod(length)
  start = Moment.checked_from_micros(micros) else fail Problem.time_out_of_range
  end = Moment.checked_from_micros(micros + length) else fail Problem.time_out_of_range
  Bar { start, end, summary: none }
}

// Whether a bar covers exactly one of these periods.
pub spec fn Periods.has(self, bar: Bar) -> Bool {
  bar.end - bar.start == @length and @has_boundary(bar.start)
}

pub spec fn Periods.has_boundary(self, time: Moment) -> Bool {
  (time - @origin).micros().floor_mod(@length.micros()) == 0
}

// When the period that a time is in starts. That may be too early for a Moment.
pub spec fn Periods.start_micros(self, time: Moment) -> Int {
  @origin.micros() + (time - @origin).micros().floor_div(@length.micros()) * @length.micros()
}

// Whether the period that a time is in starts and ends within a Moment's range.
pub spec fn Periods.can_cover(self, time: Moment) -> Bool {
  start = @start_micros(time)
  -max_moment_micros <= start and start + @length.micros() <= max_moment_micros
}
