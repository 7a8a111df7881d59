// What stays true as updates are counted, and the lemmas that show it.
part of updates

// Whether the window is that of the first update from `start` on, and is filled up to `time`.
spec fn Updates.is_waiting(self, start: Int, time: Int) -> Bool {
  @due == @control_loop.schedule.next_from(start) and @has_window(@due else time, time)
}

spec fn Updates.has_window(self, due: Int, end: Int) -> Bool {
  @window.free_time == free_time(@was_free, due, end)
    and @window.free_time + @window.busy_time() == max(end - due, 0)
}

// What happens after an update's deadline doesn't change how it fared.
proof fn verdicts_are_kept(control_loop: ControlLoop, was_free: [Bool], earlier: [Bool], end: Int) {
  require earlier.is_prefix_of(was_free), end - 1 + control_loop.within <= earlier.size
  claim missed_before(control_loop, was_free, end) == missed_before(control_loop, earlier, end)
  claim taken_before(control_loop, was_free, end) == taken_before(control_loop, earlier, end)

  if end > 0 { verdicts_are_kept(control_loop, was_free, earlier, end - 1) }
}

// From `middle` to `end`, the core was either free throughout or not at all.
proof fn add_stretch(was_free: [Bool], start: Int, middle: Int, end: Int, is_free: Bool) {
  require 0 <= start <= middle <= end <= was_free.size
  require every time in middle..end { was_free[time] == is_free }
  decreases end - middle
  claim free_time(was_free, start, end)
    == free_time(was_free, start, middle) + if is_free { end - middle } else { 0 }

  if middle < end { add_stretch(was_free, start, middle, end - 1, is_free) }
}

// Whether each update that comes due from `start` up to `end` has this much free time.
spec fn are_alike(
  control_loop: ControlLoop,
  was_free: [Bool],
  start: Int,
  end: Int,
  free: Int,
) -> Bool {
  every time in start..end {
    if control_loop.schedule.is_due(time) {
      free_time(was_free, time, time + control_loop.within) == free
    }
  }
}

proof fn add_alike(control_loop: ControlLoop, was_free: [Bool], start: Int, end: Int, free: Int) {
  require start <= end, are_alike(control_loop, was_free, start, end, free)
  decreases end - start

  spec count = control_loop.schedule.times_before(end) - control_loop.schedule.times_before(start)
  spec missed = if free < control_loop.cost { count } else { 0 }
  claim missed_before(control_loop, was_free, end)
    == missed_before(control_loop, was_free, start) + missed
  claim taken_before(control_loop, was_free, end)
    == taken_before(control_loop, was_free, start) + missed * (control_loop.within - free)

  if start < end { add_alike(control_loop, was_free, start, end - 1, free) }
}

// Nothing is counted while no update comes due.
proof fn Updates.skip_to(self, start: Int, end: Int) {
  require start <= end, @has_counted(start), @due == @control_loop.schedule.next_from(start)
  require if @due is some(due) { end <= due }
  claim @has_counted(end) and @due == @control_loop.schedule.next_from(end)
}

proof fn split_free_time(was_free: [Bool], start: Int, middle: Int, end: Int) {
  require start <= middle <= end
  decreases end - middle
  claim free_time(was_free, start, end)
    == free_time(was_free, start, middle) + free_time(was_free, middle, end)

  if middle < end { split_free_time(was_free, start, middle, end - 1) }
}

// `limit` is at or after the deadline of each update that comes due before `end`.
proof fn blame_is_bounded(control_loop: ControlLoop, was_free: [Bool], end: Int, limit: Int) {
  require limit >= 0
  require every due in 0..end {
    if control_loop.schedule.is_due(due) { due + control_loop.within <= limit }
  }

  decreases end
  claim missed_before(control_loop, was_free, end)
    <= taken_before(control_loop, was_free, end)
    <= limit - free_time(was_free, 0, limit)

  if end <= 0 { return }
  spec last = end - 1
  if control_loop.schedule.is_due(last) {
    // Windows don't overlap, so each earlier deadline is at or before `last`.
    blame_is_bounded(control_loop, was_free, last, last)
    split_free_time(was_free, 0, last, limit)
  } else {
    blame_is_bounded(control_loop, was_free, last, limit)
  }
}
