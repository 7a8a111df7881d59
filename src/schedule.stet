// When a piece of work comes due.
import ./nanos { Span, Time, max_time }

// Work comes due at `first`, and then once every `period` if it has one. Repeats stop before
// `until`.
pub data Schedule { first: Time = 0, period: Span? = none, until: Time? = none }

// Returns a schedule that comes due at these two times, and at no other.
pub fn twice(first: Time, second: Time) -> Schedule {
  require first < second
  claim every time in 0..=max_time { result.is_due(time) == (time == first or time == second) }

  // If `second` is the last time that there is, no `until` is needed to stop a third.
  Schedule { first, period: second - first, until: Time.of(second + 1) }
}

// What a schedule means. The claims about loads, requests and lost time all rest on this.
pub spec fn Schedule.is_due(self, time: Int) -> Bool {
  if time <= @first { return time == @first }
  if @until is some(until) and time >= until { return false }
  @period is some(period) and (time - @first) % period == 0
}

// Counts the times that the work comes due before `end`, by trying every nanosecond.
pub spec fn Schedule.times_before(self, end: Int) -> Int {
  claim result >= 0

  if end <= 0 { 0 } else { @times_before(end - 1) + Int(@is_due(end - 1)) }
}

// Returns the first time that the work comes due at or after `start`, if there is one.
pub spec fn Schedule.next_from(self, start: Int) -> Int? {
  opaque

  claim if result is some(next) { next >= start and @is_due(next) }

  if start <= @first { return @first }
  period = try @period
  next = @first + ((start - @first - 1) / period + 1) * period
  if @until is some(until) and next >= until { none } else { next }
}

// Returns when the work next comes due after it did at `due`, or none if that was the last time.
pub fn Schedule.after(self, due: Time) -> Int? {
  claim if @is_due(due) { result == @next_from(due + 1) }

  next = due + try @period
  if @until is some(until) and next >= until { none } else { next }
}

// Returns the first time that the work comes due at or after `start`, if there is one.
pub fn Schedule.first_from(self, start: Time) -> Int? {
  claim result == @next_from(start)

  if start <= @first { return @first }
  period = try @period
  next = @first + (start - @first).round_up(period)
  if @until is some(until) and next >= until { none } else { next }
}

// Counts the times that the work comes due before `end`.
pub fn Schedule.count_before(self, end: Time) -> Time {
  claim result == @times_before(end)

  proof count_by_division(self, end)
  if @first >= end { return 0 }
  period = @period else return 1
  stop = min(@until else end, end)
  if stop <= @first { 1 } else { 1 + (stop - 1 - @first) / period }
}

proof fn count_by_division(schedule: Schedule, end: Int) {
  spec stop = min(schedule.until else end, end)
  claim schedule.times_before(end)
    == if end <= schedule.first {
      0
    } else if schedule.period is some(period) and stop > schedule.first {
      1 + (stop - 1 - schedule.first) / period
    } else {
      1
    }

  if end > 0 { count_by_division(schedule, end - 1) }
}

// `next_from` misses nothing.
pub proof fn next_is_earliest(schedule: Schedule, start: Int, time: Int) {
  require start <= time, schedule.is_due(time)
  claim schedule.next_from(start) is some(next) and next <= time
}

// A stretch of time in which nothing comes due changes neither the count nor what's next.
pub proof fn skip_gap(schedule: Schedule, start: Int, end: Int) {
  require start <= end, if schedule.next_from(start) is some(next) { end <= next }
  decreases end - start
  claim schedule.next_from(end) == schedule.next_from(start)
  claim schedule.times_before(end) == schedule.times_before(start)

  if start < end { skip_gap(schedule, start, end - 1) }
}
