// Runs the quiet core from one event to the next, so that quiet time costs nothing to simulate.
part simulation_rules, proofs/simulation

import ./alarms { Alarm, Alarms }
import ./events { Offer, Source }
import ./holders { Holders }
import ./ledger { Ledger }
import ./machine { Hold }
import ./nanos { Span, Time, max_time }
import ./run_queue { Backlog, JobId, RunQueue }
import ./schedule { next_is_earliest, skip_gap }
import ./shield
import ./tick { Reason }
import ./updates { Updates, continues }
import ./workload { Workload }

// A stretch of time that the loop lost to one job.
pub data Loss { interruption: Int, start: Time, length: Span, job: JobId }

pub type Run {
  pub readonly ledger: Ledger,
  pub readonly queue: RunQueue,
  pub readonly holders: Holders,
  pub readonly tickless_time: Time = 0,
  pub readonly skipped_ticks: Time = 0,  // These were held and came due, but were shielded.
  pub readonly updates: Updates?,        // It's none if no loop was described.
  alarms: Alarms,
  has_tick_alarm: Bool = true,
}

// A finished run, with the workload that says what its jobs are. Only `simulate` makes one, so the
// two always belong together.
pub type Outcome { pub readonly workload: read Workload, pub readonly run: Run }
  claim @workload.is_complete() and @run.is_finished(@workload)

// Simulates the whole run, and passes each loss to `on_loss` as it happens.
pub fn simulate<E>(workload: Workload, on_loss: fn(Loss) fails E) -> Outcome {
  proved require workload.is_complete()
  claim if succeeds { identical(result.workload, workload) }

  var run = first_instant(workload)
  while run.ledger.now < workload.duration {
    // Between steps, each event before the clock has been handled, and none at or after it.
    invariant run.ledger.now <= workload.duration and run.is_at(workload, run.ledger.now)

    if run.step(workload) is some(loss) { on_loss(loss) }
  }

  proof run.all_is_accounted(workload)
  Outcome { workload, run }
}

// Returns the work that each job had waiting when the run ended. A timer that expired after the
// last tick was never queued, but it's waiting too.
pub fn Outcome.work_left(self) -> List<Backlog> {
  claim @run.is_all_that_is_left(@workload, result)

  last_tick = (@workload.duration - 1) / @workload.tick_period * @workload.tick_period
  prove last_tick + 1 == after_last_beat(@workload.tick_period, @workload.duration)
  var left = @run.queue.backlog
  for done, source in @workload.sources {
    invariant left.size == @workload.jobs.size
    invariant every i, each in @workload.sources {
      every id in 0..left.size {
        if each.has_job(id) {
          left[id]
            == if i < done { @run.not_run(@workload, each, id) } else { @run.queue.backlog[id] }
        }
      }
    }

    :fire_on_tick(job, _) = source.action else continue
    expired = source.schedule.count_before(@workload.duration)
    fired = source.schedule.count_before(last_tick + 1)
    left[job] += (expired - fired) * @workload.jobs[job].cost
  }

  left
}

// Each job's share fits in an Int, but their total may not.
pub fn Outcome.total_left(self) -> i128 {
  claim any left: [Int] {
    @run.is_all_that_is_left(@workload, left) and result == left.sum()
  }

  @work_left().sum(left => i128(left))
}

// Returns a run that has every source's first alarm set.
fn first_instant(workload: Workload) -> Run {
  proved require workload.is_complete()
  claim result.ledger.now == 0 and result.is_at(workload, 0) and result.has_judged_updates(workload)
  claim result.skipped_ticks == 0 and every job in 0..workload.jobs.size { result.work(job) == 0 }

  var alarms = Alarms(workload.sources.size)
  for index, source in workload.sources {
    invariant alarms.pending.size == workload.sources.size
    invariant every i, alarm in alarms.pending {
      if i < index { is_next(workload, workload.sources[i], alarm, 0) } else { alarm is none }
    }

    if alarm_for(workload, index, source.schedule.first) is some(alarm) { alarms.set(alarm) }
  }

  Run {
    ledger: Ledger(workload.jobs.size),
    queue: RunQueue(workload.postponed_count, workload.jobs.size),
    holders: workload.holders,
    updates: workload.planned_loop.map(each => Updates(each.control_loop, workload.jobs.size)),
    alarms,
  }
}

// Returns none if it wouldn't ring before the run ends.
fn alarm_for(workload: Workload, source: Size, due: Int) -> Alarm? {
  proved require source < workload.sources.size and due >= 0
  claim is_alarm_for(workload, workload.sources[source], result, due)
  claim if result is some(alarm) { alarm.source == source }

  needs_tick = workload.sources[source].action is :fire_on_tick(_, _)
  time = if needs_tick { due.round_up(workload.tick_period) } else { due }
  if time < workload.duration { Alarm { time, source, due } } else { none }
}

// Handles this instant, and moves on to the next at which anything happens. It and its parts are
// inline, which makes a run about a quarter faster.
inline fn Run.step(edit self, workload: Workload) -> Loss? {
  proved require @ledger.now < workload.duration and @is_at(workload, @ledger.now)
  proved require @has_judged_updates(workload)
  claim old @ledger.now < @ledger.now <= workload.duration and @is_at(workload, @ledger.now)
  claim @has_judged_updates(workload)

  // The tick runs at each beat at which something needs it, for just those reasons, unless the
  // shield skips and counts it. It runs at no other time.
  spec now = old @ledger.now
  spec mask = (old self).mask_due(workload)
  claim @has_queued_or_skipped_tick(old self, workload, mask)
  claim (old self).needs_no_tick_before(workload, @ledger.now)

  // It stops at each instant that a call comes due, where `ring_alarms` makes or drops the call.
  claim (old self).has_no_call_before(workload, @ledger.now)

  // The harm: skipping a tick with no shield, outside a window, or when a task or timer needs it.
  claim if not is_shielded(workload, now)
      or needs_tick_for(workload, old @ledger.lost_to, :task, now)
      or needs_tick_for(workload, old @ledger.lost_to, :timer, now) {
    @has_queued_tick(old self, workload, mask) and @skipped_ticks == old @skipped_ticks
  }

  @ring_alarms(workload)
  @advance(workload)
}

// Handles all that comes due at this instant, a phase at a time.
inline fn Run.ring_alarms(edit self, workload: Workload) {
  spec now = old @ledger.now
  proved require now < workload.duration and @is_at(workload, now)
  claim @is_at(workload, now + 1) and @keeps_tick()
  claim every source in workload.sources {
    @has_received(old self, workload, source, (old @queue).is_in_kernel())
  }

  claim every source in workload.sources { @has_called(old self, source) }
  claim @has_queued_or_skipped_tick(old self, workload, (old self).mask_due(workload))

  proof @alarms_are_ahead(workload, now)
  @ring_before_tick(workload)
  proof if now % workload.tick_period == 0 { @mask_is_need(workload, now) }
  @tick(workload)
  @fire_timers(workload)
}

// Handles the alarms that go before the tick.
inline fn Run.ring_before_tick(edit self, workload: Workload) {
  spec now = old @ledger.now
  proved require now < workload.duration and @is_at(workload, now) and @has_alarms_from(now)
  claim @fits(workload) and @has_alarms_from(now) and @is_past(workload.tick_source, now)
  claim @has_same_ticks(old self, workload)
  claim every source in workload.sources {
    @has_received(old self, workload, source, (old @queue).is_in_kernel())
  }

  claim every source in workload.sources { @has_called(old self, source) }
  claim @have_reached(workload, 0, workload.tick_source, now + 1)
  claim @has_same_progress_between(old self, workload, workload.tick_source, workload.sources.size)

  proof @all_are_ringing_or_done(workload, 0, workload.tick_source, now)
  proof @due_requests_and_calls_ring(workload, now)
  was_in_kernel = @queue.is_in_kernel()
  while @ringing() is some(alarm) and alarm.source < workload.tick_source {
    invariant @are_ringing_or_done(workload, 0, workload.tick_source, now)
    invariant every index in 0..workload.tick_source {
      if @alarms.pending[index]?.time == now {
        @progress(workload, index) == (old self).progress(workload, index)
      } else {
        @has_received(old self, workload, workload.sources[index], was_in_kernel)
          and @has_called(old self, workload.sources[index])
      }
    }

    @ring(workload, alarm, was_in_kernel)
    proof alarm_is_ahead(
      workload,
      workload.sources[alarm.source],
      @progress(workload, alarm.source),
      now + 1,
    )
  }
}

// Returns the first alarm, if it rings at this instant.
fn Run.ringing(self) -> Alarm? {
  alarm = try @alarms.first()
  if alarm.time == @ledger.now { alarm } else { none }
}

// Replaces the first alarm with its source's next one.
inline fn Run.reset_alarm(edit self, workload: Workload, alarm: Alarm) {
  proved require @fits(workload) and @alarms.first() == alarm
  proved require workload.sources[alarm.source].schedule.next_from(alarm.due) == alarm.due
  claim @alarms.pending
    == (old @alarms.pending).with_item_at(alarm.source, @alarms.pending[alarm.source])
  claim is_next(
    workload,
    workload.sources[alarm.source],
    @alarms.pending[alarm.source],
    alarm.due + 1,
  )

  due = workload.sources[alarm.source].schedule.after(alarm.due)
    else return @alarms.replace_first(none)
  @alarms.replace_first(alarm_for(workload, alarm.source, due))
}

inline fn Run.ring(edit self, workload: Workload, alarm: Alarm, was_in_kernel: Bool) {
  proved require @fits(workload) and @ringing() == alarm and alarm.source < workload.tick_source
  proved require is_at(
    workload,
    workload.sources[alarm.source],
    @progress(workload, alarm.source),
    alarm.due,
  )
  claim @has_same_progress_except(old self, workload, alarm.source)
  claim @has_reached(workload, alarm.source, @ledger.now + 1)
  claim @has_received(old self, workload, workload.sources[alarm.source], was_in_kernel)
  claim @has_called(old self, workload.sources[alarm.source])
  claim @has_same_ticks(old self, workload)

  source = workload.sources[alarm.source]
  @reset_alarm(workload, alarm)
  match source.action {
    :start(job) => @start(workload, job)
    :wake(job, holder) => {
      @start(workload, job)
      @holders.hold(holder, @ledger.now)
    }
    :offer(offer) => @receive(workload, offer, was_in_kernel)
    :call(job) => @call(workload, job)
    :toggle(holder) => @holders.toggle(holder, @ledger.now)
    :tick(_) | :fire_on_tick(_, _) => panic("the sources are out of order")
  }
}

inline fn Run.start(edit self, workload: Workload, job: JobId) {
  @queue.add(job, workload.jobs[job].cost)
}

// A core that's already in the kernel may be running code that depends on the request, and has no
// entry ahead of it at which to catch up. So the request only waits if the core is outside.
fn Run.receive(edit self, workload: Workload, offer: Offer, was_in_kernel: Bool) {
  if was_in_kernel { return @start(workload, offer.immediate) }
  has_whole_run = @queue.backlog[offer.postponed] >= workload.jobs[offer.postponed].cost
  if not (offer.merges and has_whole_run) { @start(workload, offer.postponed) }
}

// The loop can't make a call again while it's stuck in the last one.
inline fn Run.call(edit self, workload: Workload, job: JobId) {
  if @queue.backlog[job] == 0 { @start(workload, job) }
}

// Runs the tick if it's due and something holds it, unless the shield skips it. A tick that had
// stopped starts again in step with its old beat.
inline fn Run.tick(edit self, workload: Workload) {
  spec now = old @ledger.now
  proved require @fits(workload) and now < workload.duration and @has_tick_from(workload, now)
  proved require @has_alarms_from(now) and @is_past(workload.tick_source, now)
  claim @is_past(workload.tick_source + 1, now) and @keeps_tick()
  claim @has_queued_or_skipped_tick(
    old self,
    workload,
    if now % workload.tick_period == 0 { @holders.needs.mask } else { 0 },
  )
  claim @has_same_progress_except(old self, workload, workload.tick_source)
    and @has_tick_from(workload, now + 1)

  proof beats(workload, now)
  is_held = not @holders.can_stop_tick()
  if is_held and not @has_tick_alarm {
    @has_tick_alarm = true
    beat = @ledger.now.round_up(workload.tick_period)
    if alarm_for(workload, workload.tick_source, beat) is some(alarm) { @alarms.set(alarm) }
  }

  alarm = @ringing() else return
  if alarm.source != workload.tick_source { return }
  if is_held {
    @reset_alarm(workload, alarm)
    if workload.skips_tick(@holders.needs.mask, @ledger.now) {
      @skipped_ticks += 1
    } else {
      @start(workload, workload.tick_job(@holders.needs.mask))
    }
  } else {
    @alarms.replace_first(none)
    @has_tick_alarm = false
  }
}

// Fires the timers that were waiting for this tick.
inline fn Run.fire_timers(edit self, workload: Workload) {
  spec now = old @ledger.now
  spec first_timer = workload.tick_source + 1
  proved require @fits(workload) and now < workload.duration and @keeps_tick()
  proved require @is_past(first_timer, now)
  proved require @have_reached(workload, first_timer, workload.sources.size, now)

  claim @fits(workload) and @keeps_tick() and @has_same_ticks(old self, workload)
  claim @has_same_progress_between(old self, workload, 0, first_timer)

  claim @have_reached(workload, first_timer, workload.sources.size, now + 1)

  proof @all_are_ringing_or_done(workload, first_timer, workload.sources.size, now)
  while @ringing() is some(alarm) {
    invariant @has_same_progress_between(old self, workload, 0, first_timer)
    invariant @are_ringing_or_done(workload, first_timer, workload.sources.size, now)

    spec source = workload.sources[alarm.source]
    @fire_timer(workload, alarm)
    proof settle(workload, source, @progress(workload, alarm.source), alarm.due + 1, now)
  }
}

fn Run.fire_timer(edit self, workload: Workload, alarm: Alarm) {
  proved require @fits(workload) and @ringing() == alarm and alarm.source > workload.tick_source
  proved require is_at(
    workload,
    workload.sources[alarm.source],
    @progress(workload, alarm.source),
    alarm.due,
  )
  claim @has_same_progress_except(old self, workload, alarm.source)
  claim is_at(
    workload,
    workload.sources[alarm.source],
    @progress(workload, alarm.source),
    alarm.due + 1,
  )
  claim @has_same_ticks(old self, workload) and if (old self).keeps_tick() { @keeps_tick() }

  source = workload.sources[alarm.source]
  :fire_on_tick(job, holder) = source.action else panic("the sources are out of order")
  @reset_alarm(workload, alarm)
  @start(workload, job)
  if source.schedule.after(alarm.due) is none { @holders.release(holder, @ledger.now) }
}

// Runs whatever has the core, until it finishes or the next alarm rings. Returns what the loop
// lost by that, if anything.
inline fn Run.advance(edit self, workload: Workload) -> Loss? {
  proved require @ledger.now < workload.duration
    and @is_at(workload, @ledger.now + 1)
    and @keeps_tick()
  proved require @has_judged_updates(workload)
  claim @has_same_ticks(old self, workload)
    and (old self).needs_no_tick_before(workload, @ledger.now)
  claim (old self).has_no_call_before(workload, @ledger.now)

  // Other kernel code only runs once each request that has been sent is finished.
  claim every id, job in workload.jobs {
    if job.kind is not :postponed | :request and @queue.backlog[id] != (old @queue.backlog)[id] {
      @has_finished_requests(workload)
    }
  }

  // The loop only gets time while all that's waiting is postponed, or is its own call.
  claim if @ledger.loop_time != old @ledger.loop_time {
    every id, job in workload.jobs {
      job.kind is :postponed | :call or (old @queue.backlog)[id] == 0
    }
  }

  // A job, even a call, only gets nearer to being done by the time that it has the core.
  claim every id, left in @queue.backlog {
    (old @queue.backlog)[id] - left
      == if (old @queue).running() == id { @ledger.now - old @ledger.now } else { 0 }
  }

  // The time is free for an update exactly if the core is outside the kernel.
  claim @has_judged_updates(workload)
  claim if @updates is some(updates) and old @updates is some(earlier) {
    continues(updates.was_free, earlier.was_free, not (old @queue).is_in_kernel())
  }

  claim @has_lost(old self, workload, result)
  claim old @ledger.now < @ledger.now <= workload.duration and @is_at(workload, @ledger.now)

  start = @ledger.now
  proof @alarms_are_ahead(workload, start + 1)
  running = @queue.running()
  var length = (@alarms.first()?.time else workload.duration) - start
  if running is some(id) { length = min(length, @queue.backlog[id]) }
  if @holders.can_stop_tick() { @tickless_time += length }
  if edit @updates is some(updates) { updates.pass(running, length) }

  proof @wait_for_alarm(workload, start + 1, start + length)
  proof @tickless_beats_are_unneeded(workload, start + length)
  proof @no_call_is_passed(workload, start + length)
  id = running else {
    @ledger.run_loop(length)
    return none
  }

  loss = @run_job(workload, id, length)
  proof @all_is_accounted(workload)
  loss
}

// Gives a job the core. That's lost time, unless it's one of the loop's own calls.
inline fn Run.run_job(edit self, workload: Workload, id: JobId, length: Span) -> Loss? {
  spec end = old @ledger.now + length
  proved require @is_at(workload, end)
  claim @ledger.now == end and @is_at(workload, end) and @has_same_ticks(old self, workload)
  claim @has_lost(old self, workload, result)
    and (result is none) == (workload.jobs[id].kind == :call)
  claim @queue.backlog == (old @queue.backlog).with_item_at(id, (old @queue.backlog)[id] - length)
  claim result is none or @ledger.loop_time == old @ledger.loop_time

  start = @ledger.now
  job = workload.jobs[id]
  is_finished = @queue.run(id, length)
  if is_finished and job.holder is some(holder) { @holders.release(holder, start + length) }
  if job.kind == :call {
    @ledger.run_loop(length)
    return none
  }

  @ledger.charge(id, length)
  Loss { interruption: @ledger.interruption_count, start, length, job: id }
}
