// Which ticks the shield skips, to keep them out of the loop's updates.
import ./machine { ControlLoop }
import ./nanos { Time }
import ./tick { Mask, Reason }

// A profiler can lose a sample, and the clock can catch up later. But the tick never stops while a
// task or a timer needs it, and that outranks the shield.
const vital_reasons = Reason.task.bit | Reason.timer.bit

// Whether the only reasons in `mask` are the profiler, the clock or both.
pub spec fn can_spare(mask: Int) -> Bool {
  mask == Reason.profiler.bit
    or mask == Reason.clock.bit
    or mask == Reason.profiler.bit + Reason.clock.bit
}

// Whether an update has come due by `time`, and its deadline is still ahead.
pub spec fn has_open_window(control_loop: ControlLoop, time: Int) -> Bool {
  opaque

  any due in time - control_loop.within + 1..time + 1 { control_loop.schedule.is_due(due) }
}

// Whether to skip a tick that comes due at `now`, and is held for the reasons in `mask`.
pub fn skips(control_loop: ControlLoop, mask: Mask, now: Time) -> Bool {
  claim if mask != 0 {
    result == (has_open_window(control_loop, now) and can_spare(mask))
  }

  (mask & vital_reasons) == 0 and is_in_window(control_loop, now)
}

// An update's window begins when it's due, and ends just before its deadline.
fn is_in_window(control_loop: ControlLoop, now: Time) -> Bool {
  claim result == has_open_window(control_loop, now)

  earliest = max(now - control_loop.within + 1, 0)
  control_loop.schedule.first_from(earliest) is some(due) and due <= now
}
