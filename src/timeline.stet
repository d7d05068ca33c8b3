// The terms that all the other modules share: times, stretches of time and hits.

// A time in microseconds since the run began, or a length of time in microseconds.
pub type Micros = Int

// A string of sensors, numbered from 0.
pub type StringNumber = Size

// A stretch of time, which includes `start` but not `end`.
pub data Span { start: Micros, end: Micros } where start < end

pub fn Span.has(self, time: Micros) -> Bool { @start <= time < @end }

// Light that one string saw. A string has at most one hit in each microsecond.
pub data Hit { string: StringNumber, time: Micros }
