// Which ticks the shield skips, to keep them out of the loop's updates.
import ./machine { ControlLoop }
import ./nanos { Time }
import ./tick { Mask, Reason }

// A profiler can lose a sample, and the clock can catch up later. But the tick never stops while a
// task or a timer needs it, and that outranks the shield.
const vital_reasons = Reason.task.bit | Reason.timer.bit

// Whether to skip a tick that comes due at `now`, and is held for the reasons in `mask`.
pub fn skips(control_loop: ControlLoop, mask: Mask, now: Time) -> Bool {
  (mask & vital_reasons) == 0 and is_in_window(control_loop, now)
}

// An update's window begins when it's due, and ends just before its deadline.
fn is_in_window(control_loop: ControlLoop, now: Time) -> Bool {
  earliest = max(now - control_loop.within + 1, 0)
  control_loop.schedule.first_from(earliest) is some(due) and due <= now
}
