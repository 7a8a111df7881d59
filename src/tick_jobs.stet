// The tick's jobs. Each mix of reasons has one, so that a tick's time is charged to its cause.
import ./run_queue { JobId }
import ./tick { Mask, mask_count }

// Every mask but the empty one has a job.
pub const count = mask_count - 1

// The jobs are numbered from `first` in the order of their masks. So of the ticks that are waiting
// together, the one with the lowest mask runs first.
pub data TickJobs { first: JobId }

// Returns each job's name, in order.
pub fn names() -> List<Text> {
  claim result.size == count

  List.filled_by(count, i => "tick for {tick.mask_text(u8(i + 1))}")
}

// Returns the job for a tick that runs for the reasons in `mask`.
pub fn TickJobs.job_for(self, mask: Mask) -> JobId {
  require mask != 0
  claim @mask_of(result) == mask

  @first + mask - 1
}

// The reasons that job `id` runs for, if it's one of these.
pub spec fn TickJobs.mask_of(self, id: Int) -> Int { id - @first + 1 }

// The number that follows the last job's.
pub spec fn TickJobs.end(self) -> Int { @first + count }

test "a mask's job is named for its reasons" {
  mask = u8(each(1..mask_count))
  expect names()[TickJobs { first: 0 }.job_for(mask)] == "tick for {tick.mask_text(mask)}"
}
