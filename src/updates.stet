// Judges the control loop's updates against their deadlines. It's told what has the quiet core as
// the run goes on, and has no say in that.
import ./machine { ControlLoop }
import ./nanos { Span, Time }
import ./run_queue { JobId }
import ./window { Window }

// How many missed updates a job took time from, and how much in all.
pub data Cause { job: JobId, updates: Time = 0, took: Time = 0 }

// An update is only counted at its deadline, so one whose deadline is after the run never is.
pub type Updates {
  pub readonly control_loop: ControlLoop,
  pub readonly counted: Time = 0,
  pub readonly missed: Time = 0,
  pub readonly most_in_a_row: Time = 0,
  pub readonly first_missed: Time? = none,  // It's when that update was due.
  pub readonly slowest: Time? = none,       // It only covers those that were on time.
  by_job: List<Cause>,
  in_a_row: Time = 0,
  now: Time = 0,

  // These are about the first update that hasn't been counted.
  due: Int?,
  window: Window,
  finished_after: Time = 0,  // It's only set once the window has enough free time.
}

pub fn Updates.new(control_loop: ControlLoop, job_count: Size) -> Updates {
  Updates {
    control_loop,
    by_job: List.filled_by(job_count, job => Cause { job }),
    due: control_loop.schedule.first,
    window: Window(job_count),
  }
}

// Lists the jobs that took any time from a missed update, worst first.
pub fn Updates.causes(self) -> List<Cause> {
  var found = @by_job.filter(cause => cause.took > 0)
  found.sort_by_int(cause => -cause.took)
  found
}

// Lets time pass while a job has the core, or while it's free if there's none. That takes no longer
// for a billion updates than for three.
pub fn Updates.pass(edit self, running: JobId?, length: Span) {
  start = @now
  @now += length
  while @due is some(due) and due < @now {
    deadline = due + @control_loop.within
    @fill_window(running, due, max(start, due), min(@now, deadline))
    if @now < deadline { return }

    // All the windows that lie wholly in this stretch are alike.
    @count_alike(due, if start <= due { @now - @control_loop.within + 1 } else { due + 1 })
  }
}

fn Updates.fill_window(edit self, running: JobId?, due: Time, start: Time, end: Time) {
  needed = @control_loop.cost - @window.free_time
  if running is none and 0 < needed <= end - start { @finished_after = start + needed - due }
  @window.add(running, end - start)
}

// Counts the updates that come due from `due` up to `end`, which all fare as this window's did.
fn Updates.count_alike(edit self, due: Time, end: Time) {
  count = @control_loop.schedule.count_before(end) - @counted
  @counted += count
  if @window.free_time >= @control_loop.cost {
    @in_a_row = 0
    @slowest = max(@slowest else 0, @finished_after)
  } else {
    @missed += count
    @in_a_row += count
    @most_in_a_row = max(@most_in_a_row, @in_a_row)
    @first_missed = @first_missed else due
    for share in @window.shares {
      edit cause = @by_job[share.job]
      cause.updates += count
      cause.took += count * share.time
    }
  }

  @window.clear()
  @due = @control_loop.schedule.first_from(end)
}
