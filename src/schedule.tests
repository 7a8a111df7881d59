expect Schedule { period: 10 }.count_before(100) == 10
expect Schedule { period: 10 }.count_before(101) == 11
expect Schedule { first: 5, period: 10, until: 25 }.count_before(100) == 2
expect Schedule { first: 99 }.count_before(100) == 1
expect Schedule { first: 100 }.count_before(100) == 0

test "a schedule can come due twice, even at the last time that there is" {
  (first, second) = each((0, 1), (3, 10), (0, max_time), (max_time - 1, max_time))
  schedule = twice(first, second)
  expect schedule.first == first and schedule.after(first) == second
  expect if schedule.after(second) is some(third) { third > max_time }
}

test "counting agrees with stepping" {
  schedule = Schedule { first: each(0..5), period: each(none, 1, 3), until: each(none, 2, 6, 7) }
  end = each(0..10)
  var count = 0, due: Int? = schedule.first
  while due is some(time) and time < end {
    count += 1
    due = schedule.after(time)
  }

  expect schedule.count_before(end) == count
}
