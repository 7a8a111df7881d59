// What has had the quiet core since one update came due.
import ./nanos { Span, Time }
import ./run_queue { JobId }

pub data Share { job: JobId, time: Span }

// A window has few causes, even on a machine with many jobs, so nothing here visits every job.
pub type Window {
  pub readonly free_time: Time = 0,
  pub readonly shares: List<Share> = [],

  // Where each job is in `shares`. An entry only counts if the share there is that job's.
  positions: List<Size>,
}

pub fn Window.new(job_count: Size) -> Window { Window { positions: List.filled(job_count, 0) } }

pub spec fn Window.busy_time(self) -> Int { @shares.sum(share => share.time) }

// Adds time that went to a job, or that was free if there's none.
pub fn Window.add(edit self, running: JobId?, time: Span) {
  claim @free_time == old @free_time + if running is none { time } else { 0 }
  claim @busy_time() == (old self).busy_time() + if running is none { 0 } else { time }

  job = running else {
    @free_time += time
    return
  }

  at = @positions[job]
  if at < @shares.size and @shares[at].job == job {
    @shares[at].time += time
  } else {
    @positions[job] = @shares.size
    @shares.push(Share { job, time })
  }
}

pub fn Window.clear(edit self) {
  @free_time = 0
  @shares.clear()
}

test "each job has one share, and nothing is left from an earlier window" {
  var window = Window(3)
  window.add(1, 9)
  window.add(none, 9)
  window.clear()
  for job in [2, 1, 2] {
    window.add(job, 5)
    window.add(none, 1)
  }

  expect window.shares == [Share { job: 2, time: 10 }, Share { job: 1, time: 5 }]
  expect window.free_time == 3
}
