// The words that the simulation's claims use for the rules about lost time, requests, calls and
// the tick.
part of simulation

pub spec fn Run.is_finished(self, workload: Workload) -> Bool {
  @ledger.now == workload.duration
    and @queue.backlog.size == workload.jobs.size
    and @has_judged_updates(workload)
    and every source in workload.sources { @accounts_for(workload, source) }
}

// Whether each update whose deadline has come is counted by the rules, if there's a loop.
pub spec fn Run.has_judged_updates(self, workload: Workload) -> Bool {
  updates = @updates else return workload.planned_loop is none
  workload.planned_loop?.control_loop == updates.control_loop and updates.is_exact_at(@ledger.now)
}

pub spec fn Run.is_all_that_is_left(self, workload: Workload, left: [Int]) -> Bool {
  left.size == workload.jobs.size and every source in workload.sources {
    every id in 0..left.size {
      if source.has_job(id) { left[id] == @not_run(workload, source, id) }
    }
  }
}

// For a chore, this is all that came due and wasn't run, whatever it's waiting for. For any other
// job of the source, it's what's queued.
spec fn Run.not_run(self, workload: Workload, source: Source, job: JobId) -> Int {
  :chore(work, _) = source.item() else return time_of(@queue.backlog, job)
  work.cost_before(workload.duration) - time_of(@ledger.lost_to, job)
}

// Whether all of the source's work that has come due is either lost time or queued. A timer that
// needs the tick is only queued by one. A call is never lost time, and never piles up.
pub spec fn Run.accounts_for(self, workload: Workload, source: Source) -> Bool {
  given = @lost_to(source) + @waiting_for(source)
  match source.item() {
    :chore(work, :tick_timer) =>
      given == work.cost_before(after_last_beat(workload.tick_period, @ledger.now))
    :chore(work, _) | :request(work, :at_once | :can_wait) => given == work.cost_before(@ledger.now)
    :request(work, :merges) => given <= work.cost_before(@ledger.now)  // See `has_received` too.
    :call(call) => @lost_to(source) == 0 and given <= call.cost        // See `has_called` too.
    :hold(_) | :tick(_, _) => true                                     // See `has_queued_tick`.
  }
}

// The nanosecond after the last multiple of `period` that's before `time`.
pub spec fn after_last_beat(period: Span, time: Int) -> Int {
  opaque

  if time <= 0 { 0 } else { time - (time - 1) % period }
}

// Whether the time since `before` went just to `loss`, or to the loop if there's none. Work only
// leaves the queue by being run.
spec fn Run.has_lost(self, before: Run, workload: Workload, loss: Loss?) -> Bool {
  if not every id, job in workload.jobs { job.kind == :call or @work(id) == before.work(id) } {
    return false
  }

  each = loss else return @ledger.lost_to == before.ledger.lost_to
  each.start == before.ledger.now
    and each.start + each.length == @ledger.now
    and each.job < before.ledger.lost_to.size
    and @ledger.lost_to
      == before.ledger.lost_to.with_item_at(each.job, before.ledger.lost_to[each.job] + each.length)
}

pub spec fn Run.lost_to(self, source: Source) -> Int {
  time_of(@ledger.lost_to, source.job()) + time_of(@ledger.lost_to, source.postponed_job())
}

pub spec fn Run.waiting_for(self, source: Source) -> Int {
  time_of(@queue.backlog, source.job()) + time_of(@queue.backlog, source.postponed_job())
}

// All that a job has been given to do, unless it's a call.
pub spec fn Run.work(self, job: JobId) -> Int {
  time_of(@ledger.lost_to, job) + time_of(@queue.backlog, job)
}

spec fn time_of(times: [Int], job: JobId?) -> Int {
  if job is some(id) and id < times.size { times[id] } else { 0 }
}

// Whether a request that can wait was queued as it should be, if it was sent since `before`.
spec fn Run.has_received(
  self,
  before: Run,
  workload: Workload,
  source: Source,
  was_in_kernel: Bool,
) -> Bool {
  :offer(offer) = source.action else return true
  job = workload.jobs.get(offer.immediate) else return false
  waiting = time_of(before.queue.backlog, offer.postponed)
  postponed = time_of(@queue.backlog, offer.postponed) - waiting
  immediate =
    time_of(@queue.backlog, offer.immediate) - time_of(before.queue.backlog, offer.immediate)
  if not source.schedule.is_due(before.ledger.now) { return postponed == 0 and immediate == 0 }
  if was_in_kernel { return postponed == 0 and immediate == job.cost }

  // It's only merged with a run that's still wholly to come.
  immediate == 0 and postponed == if offer.merges and waiting >= job.cost { 0 } else { job.cost }
}

// Whether a call that came due since `before` was queued if its last run was done, and was dropped
// if not. Nothing else changes what it has waiting.
spec fn Run.has_called(self, before: Run, source: Source) -> Bool {
  :call(call) = source.item() else return true
  waiting = before.waiting_for(source)
  is_made = call.schedule.is_due(before.ledger.now) and waiting == 0
  @waiting_for(source) == if is_made { call.cost } else { waiting }
}

// Whether no call comes due after this instant and before `end`.
spec fn Run.has_no_call_before(self, workload: Workload, end: Int) -> Bool {
  every source in workload.sources {
    if source.item() is :call(call) {
      every time in @ledger.now + 1..end { not call.schedule.is_due(time) }
    }
  }
}

// Whether each request that has been sent so far is finished.
spec fn Run.has_finished_requests(self, workload: Workload) -> Bool {
  every source in workload.sources {
    if source.item() is :request(_, _) {
      @accounts_for(workload, source) and @waiting_for(source) == 0
    }
  }
}

// Whether the source needs the tick at the beat `time`, if `lost_to` is the work that's been done.
spec fn needs_tick(workload: Workload, lost_to: [Time], source: Source, time: Int) -> Bool {
  match source.item() {
    :chore(work, :worker) => time_of(lost_to, source.job()) < work.cost_before(time + 1)
    :chore(work, :tick_timer) =>
      work.schedule.next_from(time - workload.tick_period + 1) is not none
    :hold(hold) => hold.from <= time < (hold.until else time + 1)
    else => false
  }
}

spec fn needs_tick_for(workload: Workload, lost_to: [Time], reason: Reason, time: Int) -> Bool {
  any source in workload.sources {
    source.reason() == reason and needs_tick(workload, lost_to, source, time)
  }
}

spec fn needed_mask(workload: Workload, lost_to: [Time], time: Int) -> Int {
  opaque

  Reason.all.sum(reason => if needs_tick_for(workload, lost_to, reason, time) {
    reason.bit
  } else {
    0
  })
}

// The reasons that the tick has to run at this instant.
spec fn Run.mask_due(self, workload: Workload) -> Int {
  if @ledger.now % workload.tick_period == 0 {
    needed_mask(workload, @ledger.lost_to, @ledger.now)
  } else {
    0
  }
}

// Whether the shield skips a tick that comes due at `time`, for the reasons in `mask`.
spec fn is_skipped(workload: Workload, mask: Int, time: Int) -> Bool {
  is_shielded(workload, time) and shield.can_spare(mask)
}

// Whether the shield is on, and `time` is in an update's window.
spec fn is_shielded(workload: Workload, time: Int) -> Bool {
  planned = workload.planned_loop else return false
  planned.has_shield and shield.has_open_window(planned.control_loop, time)
}

// Whether a tick that was due for the reasons in `mask` was either queued or counted as skipped
// since `before`, as the shield decides. If `mask` is 0, there's neither.
spec fn Run.has_queued_or_skipped_tick(self, before: Run, workload: Workload, mask: Int) -> Bool {
  skipped = is_skipped(workload, mask, before.ledger.now)
  @has_queued_tick(before, workload, if skipped { 0 } else { mask })
    and @skipped_ticks == before.skipped_ticks + Int(skipped)
}

// Whether one tick was queued since `before`, for the reasons in `mask`, or none if that's 0.
spec fn Run.has_queued_tick(self, before: Run, workload: Workload, mask: Int) -> Bool {
  :tick(ticks) = workload.sources.get(workload.tick_source)?.action else return false
  every id, job in workload.jobs {
    if job.kind == :tick {
      @work(id)
        == before.work(id) + if mask > 0 and ticks.mask_of(id) == mask { job.cost } else { 0 }
    }
  }
}

// Whether nothing needs the tick at any beat after this instant and before `end`.
spec fn Run.needs_no_tick_before(self, workload: Workload, end: Int) -> Bool {
  every time in @ledger.now + 1..end {
    if time % workload.tick_period == 0 { needed_mask(workload, @ledger.lost_to, time) == 0 }
  }
}
