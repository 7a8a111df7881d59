// The kernel work that's waiting for the quiet core.
import ./nanos { Span }

// Jobs are numbered by priority, and the lowest number runs first.
pub type JobId = Size

pub type Backlog = Int where it >= 0

// The jobs below `postponed_count` are postponed requests. They never bring the core into the
// kernel, but they're the first to run once something else does. Each job's waiting work is one
// number, so a core that falls behind takes no more memory.
pub type RunQueue {
  pub readonly postponed_count: Size,
  pub readonly backlog: List<Backlog>,
  postponed: Heap<JobId> = Heap(),
  urgent: Heap<JobId> = Heap(),
}
  claim @postponed_count <= @backlog.size
  claim every job in @postponed.items() { job < @postponed_count }
  claim every job in @urgent.items() { @postponed_count <= job < @backlog.size }
  claim is_heap(@postponed.items(), runs_before) and is_heap(@urgent.items(), runs_before)

  // No job is forgotten, and none is queued twice or without work.
  claim every job in 0..@postponed_count {
    @postponed.items().count_of(job) == Int(@backlog[job] > 0)
  }

  claim every job in @postponed_count..@backlog.size {
    @urgent.items().count_of(job) == Int(@backlog[job] > 0)
  }

pub fn RunQueue.new(postponed_count: Size, job_count: Size) -> RunQueue {
  require postponed_count <= job_count
  claim result.postponed_count == postponed_count and result.backlog.size == job_count
  claim every left in result.backlog { left == 0 }

  RunQueue { postponed_count, backlog: List.filled(job_count, 0) }
}

fn runs_before(a: JobId, b: JobId) -> Bool { a < b }

pub fn RunQueue.is_in_kernel(self) -> Bool {
  claim result == any job in @postponed_count..@backlog.size { @backlog[job] > 0 }

  prove if @urgent.peek() is some(job) { @urgent.items().count_of(job) > 0 and @backlog[job] > 0 }
  not @urgent.is_empty()
}

pub fn RunQueue.add(edit self, job: JobId, cost: Span) {
  claim @backlog == (old @backlog).with_item_at(job, (old @backlog)[job] + cost)

  // A postponed request doesn't disturb the loop.
  claim if job < @postponed_count { @is_in_kernel() == (old self).is_in_kernel() }

  if @backlog[job] == 0 {
    edit waiting = if job < @postponed_count { @postponed } else { @urgent }
    waiting.push(job, runs_before)
  }

  @backlog[job] += cost
}

// Returns the job that has the core, or none if it isn't in the kernel.
pub fn RunQueue.running(self) -> JobId? {
  claim (result is not none) == @is_in_kernel()

  // It's the job of the highest priority that has work.
  claim if result is some(job) {
    job < @backlog.size and @backlog[job] > 0 and every other in 0..job { @backlog[other] == 0 }
  }

  // Other kernel code never runs while a postponed request is unfinished.
  claim if result is some(job) and job >= @postponed_count {
    every request in 0..@postponed_count { @backlog[request] == 0 }
  }

  urgent = try @urgent.peek()
  @postponed.peek() else urgent
}

// Gives the running job some time, and returns true if that finishes it.
pub fn RunQueue.run(edit self, job: JobId, length: Span) -> Bool {
  require @running() == job, length <= @backlog[job]
  claim @backlog == (old @backlog).with_item_at(job, (old @backlog)[job] - length)
  claim result == (@backlog[job] == 0)

  @backlog[job] -= length
  if @backlog[job] > 0 { return false }
  edit waiting = if job < @postponed_count { @postponed } else { @urgent }
  waiting.pop(runs_before)
  true
}

test "a job is preempted by one of higher priority, and then resumes" {
  var queue = RunQueue(0, 2)
  queue.add(1, 10)
  expect not queue.run(1, 4)

  queue.add(0, 3)
  expect queue.running() == 0 and queue.run(0, 3)
  expect queue.running() == 1 and queue.run(1, 6)
  expect queue.running() is none
}

test "postponed requests wait for the next kernel entry, and then run first" {
  var queue = RunQueue(2, 3)
  for job in [1, 0, 1] { queue.add(job, 5) }
  expect queue.running() is none and not queue.is_in_kernel()

  queue.add(2, 1)
  for (job, length) in [(0, 5), (1, 10), (2, 1)] {
    expect queue.running() == job and queue.run(job, length)
  }

  expect not queue.is_in_kernel()
}
