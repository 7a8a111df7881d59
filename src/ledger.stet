// Where the quiet core's time went. Its clock only moves when the time is given either to the
// control loop or to one cause.
import ./nanos { Span, Time, max_time }

pub type Ledger {
  pub readonly now: Time = 0,
  pub readonly loop_time: Time = 0,
  pub readonly lost_to: List<Time>,  // It has an entry for each cause.

  // An interruption lasts from when the loop loses the core until it gets it back.
  pub readonly interruption_count: Time = 0,
  pub readonly longest_interruption: Time = 0,
  current_interruption: Time = 0,
}
  // No nanosecond is left out or counted twice.
  claim @loop_time + @lost_to.sum() == @now

pub fn Ledger.new(cause_count: Size) -> Ledger {
  claim result.now == 0 and result.lost_to.size == cause_count
  claim every lost in result.lost_to { lost == 0 }

  Ledger { lost_to: List.filled(cause_count, 0) }
}

pub fn Ledger.lost_time(self) -> Time {
  claim result == @lost_to.sum()

  @now - @loop_time
}

pub data Disturbance { cause: Size, lost: Time }

// Lists the causes that took any time, worst first.
pub fn Ledger.disturbances(self) -> List<Disturbance> {
  // The list adds up to exactly the time that the loop didn't get.
  claim result.sum(each => each.lost) == @now - @loop_time
  claim every each in result {
    each.cause < @lost_to.size and each.lost == @lost_to[each.cause]
  }

  var found = List<Disturbance>()
  for cause, lost in @lost_to {
    invariant found.sum(each => each.lost) == @lost_to[..cause].sum()

    if lost > 0 { found.push(Disturbance { cause, lost }) }
  }

  found.sort_by_int(each => -each.lost)
  found
}

pub fn Ledger.run_loop(edit self, length: Span) {
  require length <= max_time - @now
  claim @now == old @now + length and @lost_to == old @lost_to

  @now += length
  @loop_time += length
  @current_interruption = 0
}

pub fn Ledger.charge(edit self, cause: Size, length: Span) {
  require cause < @lost_to.size, length <= max_time - @now
  claim @now == old @now + length and @loop_time == old @loop_time
  claim @lost_to == (old @lost_to).with_item_at(cause, (old @lost_to)[cause] + length)

  @now += length
  @lost_to[cause] += length
  if @current_interruption == 0 { @interruption_count += 1 }
  @current_interruption += length
  @longest_interruption = max(@longest_interruption, @current_interruption)
}

test "causes that follow each other make one interruption" {
  var ledger = Ledger(2)
  ledger.charge(0, 3)
  ledger.charge(1, 4)
  ledger.run_loop(100)
  ledger.charge(1, 5)
  expect ledger.lost_to == [3, 9] and ledger.lost_time() == 12 and ledger.now == 112
  expect ledger.disturbances().map(each => (each.cause, each.lost)) == [(1, 9), (0, 3)]
  expect ledger.interruption_count == 2 and ledger.longest_interruption == 7
}
