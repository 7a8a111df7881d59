import ./schedule { Schedule }

const mirror = ControlLoop {
  schedule: Schedule { first: 12, period: 10, until: 33 },
  cost: 1,
  within: 3,
}

test "a window has its due time but not its deadline, and the last one outlasts `until`" {
  var skipped = List<Int>()
  for now in 0..60 {
    if skips(mirror, Reason.profiler.bit, now) { skipped.push(now) }
  }

  expect skipped == [12, 13, 14, 22, 23, 24, 32, 33, 34]
}

test "only a tick that no task or timer needs is skipped" {
  mask = u8(each(1..tick.mask_count))
  expect skips(mirror, mask, 12)
    == (tick.mask_text(mask) is "profiler" | "clock" | "profiler+clock")
}
