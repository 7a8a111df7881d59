import ./schedule { Schedule }

// An update comes due every 10 ns, and needs 3 of the next 5.
const plain_loop = ControlLoop { schedule: Schedule { period: 10 }, cost: 3, within: 5 }

// Each character is a nanosecond. A dot is free, and a digit is the job that has the core.
fn judge(picture: Str, control_loop: ControlLoop = plain_loop) -> Updates {
  var updates = Updates(control_loop, 3)
  for stretch in picture.bytes.chunks_by(byte => byte) {
    updates.pass(stretch[0].to_digit(10).map(digit => JobId(digit)), stretch.size)
  }

  updates
}

fn Updates.rows(self) -> List<(Int, Int, Int)> {
  @blame().map(each => (each.job, each.updates, each.took))
}

test "an update that finishes at its deadline is on time, and a nanosecond later it's missed" {
  on_time = judge(".00..00000")
  expect (on_time.counted, on_time.missed, on_time.slowest) == (1, 0, 5) and on_time.rows() == []

  late = judge(".000......")
  expect (late.counted, late.missed, late.first_missed) == (1, 1, 0) and late.slowest is none
  expect late.rows() == [(0, 1, 3)]
}

test "a missed update is abandoned, and only its own window is blamed" {
  updates = judge("2212111111" + "....0.....")
  expect (updates.counted, updates.missed, updates.slowest) == (2, 1, 3)
  expect updates.rows() == [(2, 1, 3), (1, 1, 2)]
}

test "causes that took the same time are in the order of their jobs" {
  expect judge("2211.").rows() == [(1, 1, 2), (2, 1, 2)]
}

test "an update isn't counted until its deadline, even if it has finished" {
  expect judge("....").counted == 0 and judge("....").slowest is none
  expect judge("0000").missed == 0 and judge("0000").rows() == []
  expect judge(".....").counted == 1
}

test "`until` stops updates coming due, and doesn't cut a window short" {
  schedule = Schedule { first: 2, period: 10, until: each(13, 22) }
  updates = judge(".".repeat(14) + "0".repeat(30), ControlLoop { ..plain_loop, schedule })
  expect (updates.counted, updates.missed, updates.first_missed) == (2, 1, 12)
  expect updates.rows() == [(0, 1, 3)]
}

test "a row of misses ends at an update that's on time" {
  updates = judge("0".repeat(30) + ".".repeat(10) + "1".repeat(20))
  expect (updates.counted, updates.missed, updates.most_in_a_row) == (6, 5, 3)
}

test "the longest run, with an update every nanosecond" {
  half = 5 * 10.pow(17)
  var updates = Updates(ControlLoop { schedule: Schedule { period: 1 }, cost: 1, within: 1 }, 1)
  updates.pass(none, half)
  updates.pass(0, half)
  expect (updates.counted, updates.missed, updates.most_in_a_row) == (2 * half, half, half)
  expect (updates.first_missed, updates.slowest) == (half, 1)
  expect updates.rows() == [(0, half, half)]
}
