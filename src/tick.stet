// The reasons for the quiet core to keep its periodic tick, in one bit mask.

pub table Reason | bit: u8 {
  task           | 0b0001  // The scheduler has a second task to share the core with.
  timer          | 0b0010  // A timer that only the tick can fire is armed.
  profiler       | 0b0100  // Performance counters are being sampled or rotated.
  clock          | 0b1000  // The clock is unstable, and the tick keeps it in step.
}

const reason_count = 4
pub const mask_count = 1 << reason_count

pub type Mask = u8 where it < mask_count

// Names the reasons in a mask, as in "task+timer".
pub fn mask_text(mask: Mask) -> Text {
  Reason.all.filter(reason => (mask & reason.bit) != 0).map(reason => reason.name).join("+")
}

// Several things can hold the tick for the same reason, so each bit has a count behind it, and is
// only cleared when its last holder lets go.
pub type Needs { pub readonly mask: Mask = 0, holders: [Size; reason_count] = [0; reason_count] }
  claim every reason: Reason { ((@mask & reason.bit) != 0) == (@holders[Int(reason)] > 0) }

pub fn Needs.new() -> Needs {
  claim every reason: Reason { result.holder_count(reason) == 0 }

  Needs {}
}

pub fn Needs.holder_count(self, reason: Reason) -> Size { @holders[Int(reason)] }

pub fn Needs.hold(edit self, reason: Reason) {
  claim every other: Reason {
    @holder_count(other) == (old self).holder_count(other) + Int(other == reason)
  }

  @holders[Int(reason)] += 1
  @mask |= reason.bit
}

pub fn Needs.release(edit self, reason: Reason) {
  require @holder_count(reason) > 0
  claim every other: Reason {
    @holder_count(other) == (old self).holder_count(other) - Int(other == reason)
  }

  @holders[Int(reason)] -= 1
  if @holders[Int(reason)] == 0 { @mask &= ~reason.bit }
}

pub fn Needs.can_stop(self) -> Bool {
  // The tick stops when nothing holds it, and only then.
  claim result == every reason: Reason { @holder_count(reason) == 0 }

  @mask == 0
}

test "the tick runs until the last holder lets go" {
  var needs = Needs()
  expect needs.can_stop()

  needs.hold(:task)
  needs.hold(:task)
  needs.hold(:clock)
  expect mask_text(needs.mask) == "task+clock"

  needs.release(:clock)
  needs.release(:task)
  expect mask_text(needs.mask) == "task" and not needs.can_stop()

  needs.release(:task)
  expect needs.can_stop()
}

expect mask_text(0b1111) == "task+timer+profiler+clock"
