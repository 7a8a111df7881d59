// Judges the control loop's updates against their deadlines. It's told what has the quiet core as
// the run goes on, and has no say in that.
part update_rules, proofs/updates

import ./machine { ControlLoop }
import ./nanos { Span, Time }
import ./run_queue { JobId }
import ./window { Window }

// How many missed updates a job took time from, and how much in all.
pub data Blame { job: JobId, updates: Time = 0, took: Time = 0 }

// An update is only counted at its deadline, so one whose deadline is after the run never is.
pub type Updates {
  pub readonly control_loop: ControlLoop,
  pub readonly counted: Time = 0,
  pub readonly missed: Time = 0,
  pub readonly most_in_a_row: Time = 0,
  pub readonly first_missed: Time? = none,  // It's when that update was due.
  pub readonly slowest: Time? = none,  // It only covers those that were on time.
  pub readonly was_free: ProofOnly<List<Bool>> = proof_only([]),  // It has each nanosecond so far.
  by_job: List<Blame>,
  in_a_row: Time = 0,
  now: Time = 0,

  // These are about the first update that hasn't been counted.
  due: Int?,
  window: Window,
  finished_after: Time = 0,  // It's only set once the window has enough free time.
}

pub fn Updates.new(control_loop: ControlLoop, job_count: Size) -> Updates {
  claim result.control_loop == control_loop and result.is_exact_at(0)

  Updates {
    control_loop,
    by_job: List.filled_by(job_count, job => Blame { job }),
    due: control_loop.schedule.first,
    window: Window(job_count),
  }
}

// Lists the jobs that took any time from a missed update, worst first.
pub fn Updates.blame(self) -> List<Blame> {
  claim result.sum(each => each.took) == @time_taken()

  var found = @by_job.filter(each => each.took > 0)
  found.sort_by_int(each => -each.took)
  found
}

// Lets time pass while a job has the core, or while it's free if there's none. That takes no longer
// for a billion updates than for three.
pub fn Updates.pass(edit self, running: JobId?, length: Span) {
  proved require @is_exact_at(@was_free.size)
  claim @is_exact_at((old @was_free).size + length) and @control_loop == old @control_loop
  claim continues(@was_free, old @was_free, running is none)

  start = @now
  @now += length
  @was_free = proof_only(@was_free + range_list(0, length).map(_ => running is none))

  // The updates that came due before `done` have been counted.
  spec var done = start - @control_loop.within + 1
  proof verdicts_are_kept(@control_loop, @was_free, old @was_free, done)
  while @due is some(due) and due < @now {
    invariant @has_counted(done) and @is_waiting(done, start)

    deadline = due + @control_loop.within
    proof add_stretch(@was_free, due, max(start, due), min(@now, deadline), running is none)
    @fill_window(running, due, max(start, due), min(@now, deadline))
    if @now < deadline { break }

    // All the windows that lie wholly in this stretch are alike.
    end = if start <= due { @now - @control_loop.within + 1 } else { due + 1 }
    proof @skip_to(done, due)

    // Each of them is either free throughout or not at all, as the stretch is.
    prove are_alike(@control_loop, @was_free, due, end, @window.free_time) by {
      prove every time in max(start, due)..end {
        free_time(@was_free, time, time + @control_loop.within)
          == if running is none { @control_loop.within } else { 0 }
      } by {
        add_stretch(@was_free, time, time, time + @control_loop.within, running is none)
      }
    }

    @count_alike(due, end)
    spec done = end
  }

  proof @skip_to(done, @now - @control_loop.within + 1)
}

fn Updates.fill_window(edit self, running: JobId?, due: Time, start: Time, end: Time) {
  needed = @control_loop.cost - @window.free_time
  if running is none and 0 < needed <= end - start { @finished_after = start + needed - due }
  @window.add(running, end - start)
}

// Counts the updates that come due from `due` up to `end`, which all fare as this window's did.
fn Updates.count_alike(edit self, due: Time, end: Time) {
  proved require due < end and @has_counted(due) and @has_window(due, due + @control_loop.within)
  proved require are_alike(@control_loop, @was_free, due, end, @window.free_time)
  claim @has_counted(end) and @due == @control_loop.schedule.next_from(end)
  claim @window.free_time == 0 and @window.busy_time() == 0

  proof add_alike(@control_loop, @was_free, due, end, @window.free_time)
  count = @control_loop.schedule.count_before(end) - @counted
  @counted += count
  if @window.free_time >= @control_loop.cost {
    @in_a_row = 0
    @slowest = max(@slowest else 0, @finished_after)
  } else {
    @missed += count
    @in_a_row += count
    @most_in_a_row = max(@most_in_a_row, @in_a_row)
    @first_missed = @first_missed else due
    for at, share in @window.shares {
      invariant @time_taken()
        == (old self).time_taken() + count * @window.shares[..at].sum(each => each.time)

      edit blame = @by_job[share.job]
      blame.updates += count
      blame.took += count * share.time
    }
  }

  @window.clear()
  @due = @control_loop.schedule.first_from(end)
}
