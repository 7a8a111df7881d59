// Where the quiet core's time went. Its clock only moves when the time is given either to the
// control loop or to one job.
import ./nanos { Span, Time, max_time }
import ./run_queue { JobId }

pub type Ledger {
  pub readonly now: Time = 0,
  pub readonly loop_time: Time = 0,
  pub readonly lost_to: List<Time>,  // It has an entry for each job.

  // An interruption lasts from when the loop loses the core until it gets it back.
  pub readonly interruption_count: Time = 0,
  pub readonly longest_interruption: Time = 0,
  current_interruption: Time = 0,
}
  // No nanosecond is left out or counted twice.
  claim @loop_time + @lost_to.sum() == @now

pub fn Ledger.new(job_count: Size) -> Ledger {
  claim result.now == 0 and result.lost_to.size == job_count
  claim every lost in result.lost_to { lost == 0 }

  Ledger { lost_to: List.filled(job_count, 0) }
}

pub fn Ledger.lost_time(self) -> Time {
  claim result == @lost_to.sum()

  @now - @loop_time
}

pub data Disturbance { job: JobId, lost: Time }

// Lists the jobs that took any time, worst first.
pub fn Ledger.disturbances(self) -> List<Disturbance> {
  // The list adds up to exactly the time that the loop didn't get.
  claim result.sum(each => each.lost) == @now - @loop_time
  claim every each in result { each.job < @lost_to.size and each.lost == @lost_to[each.job] }

  var found = List<Disturbance>()
  for job, lost in @lost_to {
    invariant found.sum(each => each.lost) == @lost_to[..job].sum()

    if lost > 0 { found.push(Disturbance { job, lost }) }
  }

  found.sort_by_int(each => -each.lost)
  found
}

pub fn Ledger.run_loop(edit self, length: Span) {
  require length <= max_time - @now
  claim @now == old @now + length and @lost_to == old @lost_to

  @now += length
  @loop_time += length
  @current_interruption = 0
}

pub fn Ledger.charge(edit self, job: JobId, length: Span) {
  require job < @lost_to.size, length <= max_time - @now
  claim @now == old @now + length and @loop_time == old @loop_time
  claim @lost_to == (old @lost_to).with_item_at(job, (old @lost_to)[job] + length)

  @now += length
  @lost_to[job] += length
  if @current_interruption == 0 { @interruption_count += 1 }
  @current_interruption += length
  @longest_interruption = max(@longest_interruption, @current_interruption)
}

test "causes that follow each other make one interruption" {
  var ledger = Ledger(2)
  ledger.charge(0, 3)
  ledger.charge(1, 4)
  ledger.run_loop(100)
  ledger.charge(1, 5)
  expect ledger.lost_to == [3, 9] and ledger.lost_time() == 12 and ledger.now == 112
  expect ledger.disturbances().map(each => (each.job, each.lost)) == [(1, 9), (0, 3)]
  expect ledger.interruption_count == 2 and ledger.longest_interruption == 7
}
