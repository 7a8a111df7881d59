// The words that the claims use for the rules about missed updates. In each, `was_free` has an item
// for each nanosecond so far, which says whether the quiet core was outside the kernel.
part of updates

spec fn free_time(was_free: [Bool], start: Int, end: Int) -> Int {
  decreases end - start
  claim 0 <= result <= max(end - start, 0)

  if end <= start { return 0 }
  free_time(was_free, start, end - 1) + Int(was_free.get(end - 1) == true)
}

// Whether an update comes due at `time`, and has less than its cost in free time by its deadline.
spec fn is_missed(control_loop: ControlLoop, was_free: [Bool], time: Int) -> Bool {
  control_loop.schedule.is_due(time)
    and free_time(was_free, time, time + control_loop.within) < control_loop.cost
}

// Counts the missed updates that came due before `end`, by trying every nanosecond.
spec fn missed_before(control_loop: ControlLoop, was_free: [Bool], end: Int) -> Int {
  if end <= 0 { return 0 }
  missed_before(control_loop, was_free, end - 1) + Int(is_missed(control_loop, was_free, end - 1))
}

// The time that wasn't free within those updates' windows.
spec fn taken_before(control_loop: ControlLoop, was_free: [Bool], end: Int) -> Int {
  if end <= 0 { return 0 }
  due = end - 1
  taken = control_loop.within - free_time(was_free, due, due + control_loop.within)
  taken_before(control_loop, was_free, due)
    + if is_missed(control_loop, was_free, due) { taken } else { 0 }
}

// Whether just the updates that came due before `end` have been counted, and each by the rules.
spec fn Updates.has_counted(self, end: Int) -> Bool {
  @counted == @control_loop.schedule.times_before(end)
    and @missed == missed_before(@control_loop, @was_free, end)
    and @time_taken() == taken_before(@control_loop, @was_free, end)
}

pub spec fn Updates.time_taken(self) -> Int { @by_job.sum(each => each.took) }

// Whether it has been told of all the time before `now`, and has counted each update whose deadline
// is at or before then.
pub spec fn Updates.is_exact_at(self, now: Int) -> Bool {
  opaque

  claim if result { @was_free.size == now }

  @now == now
    and @was_free.size == now
    and @has_counted(now - @control_loop.within + 1)
    and @is_waiting(now - @control_loop.within + 1, now)
}

// The harm: a miss that has no cause to mend, or more blame than the kernel had time for.
pub proof fn Updates.blame_is_fair(self, now: Int) {
  require @is_exact_at(now)
  claim @missed <= @time_taken() <= now - free_time(@was_free, 0, now)

  blame_is_bounded(@control_loop, @was_free, now - @control_loop.within + 1, now)
}

// Whether `was_free` only adds to `earlier`, and all that it adds is `is_free`.
pub spec fn continues(was_free: [Bool], earlier: [Bool], is_free: Bool) -> Bool {
  earlier.is_prefix_of(was_free)
    and every time in earlier.size..was_free.size { was_free[time] == is_free }
}
