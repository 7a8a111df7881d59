// When a piece of work comes due.
import ./nanos { Span, Time }

// Work comes due at `first`, and then once every `period` if it has one. Repeats stop before
// `until`.
pub data Schedule { first: Time = 0, period: Span? = none, until: Time? = none }

// Returns when the work next comes due after it did at `due`, or none if that was the last time.
pub fn Schedule.after(self, due: Time) -> Int? {
  next = due + try @period
  if @until is some(until) and next >= until { none } else { next }
}

// Counts the times that the work comes due before `end`.
pub fn Schedule.count_before(self, end: Time) -> Time {
  if @first >= end { return 0 }
  period = @period else return 1
  stop = min(@until else end, end)
  if stop <= @first { 1 } else { 1 + (stop - 1 - @first) / period }
}
