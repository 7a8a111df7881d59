// Runs the quiet core from one event to the next, so that quiet time costs nothing to simulate.
part simulation_rules, proofs/simulation

import ./alarms { Alarm, Alarms }
import ./events { Offer, Source }
import ./holders { Holders }
import ./ledger { Ledger }
import ./nanos { Span, Time }
import ./run_queue { Backlog, JobId, RunQueue }
import ./schedule { next_is_earliest }
import ./shield
import ./tick { Reason }
import ./updates { Updates, continues }
import ./workload { Workload }

// A stretch of time that the loop lost to one job.
pub data Loss { interruption: Int, start: Time, length: Span, job: JobId }

pub type Run {
  pub readonly ledger: Ledger,
  pub readonly queue: RunQueue,
  pub readonly holders: Holders,
  pub readonly tickless_time: Time = 0,
  pub readonly skipped_ticks: Time = 0,  // These were held and came due, but were shielded.
  pub readonly updates: Updates?,        // It's none if no loop was described.
  alarms: Alarms,
  has_tick_alarm: Bool = true,
}

// Simulates the whole run, and passes each loss to `on_loss` as it happens.
pub fn simulate<E>(load: Workload, on_loss: fn(Loss) fails E) -> Run {
  proved require load.is_complete()
  claim if succeeds { result.is_finished(load) }

  var run = first_instant(load)
  while run.ledger.now < load.duration {
    // Between steps, each event before the clock has been handled, and none at or after it.
    invariant run.ledger.now <= load.duration and run.is_at(load, run.ledger.now)

    if run.step(load) is some(loss) { on_loss(loss) }
  }

  proof run.all_is_accounted(load)
  run
}

// Returns the work that each job had waiting when the run ended. A timer that expired after the
// last tick was never queued, but it's waiting too.
pub fn Run.work_left(self, load: Workload) -> List<Backlog> {
  proved require load.is_complete() and @is_finished(load)
  claim @is_all_that_is_left(load, result)

  last_tick = (load.duration - 1) / load.tick_period * load.tick_period
  prove last_tick + 1 == after_last_beat(load.tick_period, load.duration)
  var left = @queue.backlog
  for done, source in load.sources {
    invariant left.size == load.jobs.size
    invariant every i, each in load.sources {
      every id in 0..left.size {
        if each.has_job(id) {
          left[id] == if i < done { @not_run(load, each, id) } else { @queue.backlog[id] }
        }
      }
    }

    :fire_on_tick(job, _) = source.action else continue
    expired = source.schedule.count_before(load.duration)
    fired = source.schedule.count_before(last_tick + 1)
    left[job] += (expired - fired) * load.jobs[job].cost
  }

  left
}

// Each job's share fits in an Int, but their total may not.
pub fn Run.total_left(self, load: Workload) -> i128 {
  proved require load.is_complete() and @is_finished(load)
  claim any left: [Int] { @is_all_that_is_left(load, left) and result == left.sum() }

  @work_left(load).sum(left => i128(left))
}

// Returns a run that has every source's first alarm set.
fn first_instant(load: Workload) -> Run {
  proved require load.is_complete()
  claim result.ledger.now == 0 and result.is_at(load, 0) and result.has_judged_updates(load)
  claim result.skipped_ticks == 0 and every job in 0..load.jobs.size { result.work(job) == 0 }

  var alarms = Alarms(load.sources.size)
  for index, source in load.sources {
    invariant alarms.pending.size == load.sources.size
    invariant every i, alarm in alarms.pending {
      if i < index { is_next(load, load.sources[i], alarm, 0) } else { alarm is none }
    }

    if alarm_for(load, index, source.schedule.first) is some(alarm) { alarms.set(alarm) }
  }

  Run {
    ledger: Ledger(load.jobs.size),
    queue: RunQueue(load.postponed_count, load.jobs.size),
    holders: load.holders,
    updates: load.control_loop.map(each => Updates(each, load.jobs.size)),
    alarms,
  }
}

// Returns none if it wouldn't ring before the run ends.
fn alarm_for(load: Workload, source: Size, due: Int) -> Alarm? {
  proved require source < load.sources.size and due >= 0
  claim is_alarm_for(load, load.sources[source], result, due)
  claim if result is some(alarm) { alarm.source == source }

  needs_tick = load.sources[source].action is :fire_on_tick(_, _)
  time = if needs_tick { due.round_up(load.tick_period) } else { due }
  if time < load.duration { Alarm { time, source, due } } else { none }
}

// Handles this instant, and moves on to the next at which anything happens. It and its parts are
// inline, which makes a run about a quarter faster.
inline fn Run.step(edit self, load: Workload) -> Loss? {
  proved require @ledger.now < load.duration and @is_at(load, @ledger.now)
  proved require @has_judged_updates(load)
  claim old @ledger.now < @ledger.now <= load.duration and @is_at(load, @ledger.now)
  claim @has_judged_updates(load)

  // The tick runs at each beat at which something needs it, for just those reasons, unless the
  // shield skips and counts it. It runs at no other time.
  spec now = old @ledger.now
  spec mask = (old self).mask_due(load)
  claim @has_met_tick(old self, load, mask)
  claim (old self).needs_no_tick_before(load, @ledger.now)

  // It stops at each instant that a call comes due, where `ring_alarms` makes or drops the call.
  claim (old self).has_no_call_before(load, @ledger.now)

  // The harm: skipping a tick with no shield, outside a window, or when a task or timer needs it.
  claim if not is_shielded(load, now)
      or needs_tick_for(load, old @ledger.lost_to, :task, now)
      or needs_tick_for(load, old @ledger.lost_to, :timer, now) {
    @has_ticked(old self, load, mask) and @skipped_ticks == old @skipped_ticks
  }

  @ring_alarms(load)
  @advance(load)
}

// Handles all that comes due at this instant, a phase at a time.
inline fn Run.ring_alarms(edit self, load: Workload) {
  spec now = old @ledger.now
  proved require now < load.duration and @is_at(load, now)
  claim @is_at(load, now + 1) and @keeps_tick()
  claim every source in load.sources {
    @has_received(old self, load, source, (old @queue).is_in_kernel())
  }

  claim every source in load.sources { @has_called(old self, source) }
  claim @has_met_tick(old self, load, (old self).mask_due(load))

  proof @alarms_are_ahead(load, now)
  @ring_before_tick(load)
  proof if now % load.tick_period == 0 { @mask_is_need(load, now) }
  @tick(load)
  @fire_timers(load)
}

// Handles the alarms that go before the tick.
inline fn Run.ring_before_tick(edit self, load: Workload) {
  spec now = old @ledger.now
  proved require now < load.duration and @is_at(load, now) and @has_alarms_from(now)
  claim @fits(load) and @has_alarms_from(now) and @is_past(load.tick_source, now)
  claim @has_same_ticks(old self, load)
  claim every source in load.sources {
    @has_received(old self, load, source, (old @queue).is_in_kernel())
  }

  claim every source in load.sources { @has_called(old self, source) }
  claim @have_reached(load, 0, load.tick_source, now + 1)
  claim @leaves_alone(old self, load, load.tick_source, load.sources.size)

  proof @all_are_firing(load, 0, load.tick_source, now)
  proof @due_requests_and_calls_ring(load, now)
  was_in_kernel = @queue.is_in_kernel()
  while @ringing() is some(alarm) and alarm.source < load.tick_source {
    invariant @are_firing(load, 0, load.tick_source, now)
    invariant every index in 0..load.tick_source {
      if @alarms.pending[index]?.time == now {
        @progress(load, index) == (old self).progress(load, index)
      } else {
        @has_received(old self, load, load.sources[index], was_in_kernel)
          and @has_called(old self, load.sources[index])
      }
    }

    @ring(load, alarm, was_in_kernel)
    proof alarm_is_ahead(load, load.sources[alarm.source], @progress(load, alarm.source), now + 1)
  }
}

// Returns the first alarm, if it rings at this instant.
fn Run.ringing(self) -> Alarm? {
  alarm = try @alarms.first()
  if alarm.time == @ledger.now { alarm } else { none }
}

// Replaces the first alarm with its source's next one.
inline fn Run.reset_alarm(edit self, load: Workload, alarm: Alarm) {
  proved require @fits(load) and @alarms.first() == alarm
  proved require load.sources[alarm.source].next_from(alarm.due) == alarm.due
  claim @alarms.pending
    == (old @alarms.pending).with_item_at(alarm.source, @alarms.pending[alarm.source])
  claim is_next(load, load.sources[alarm.source], @alarms.pending[alarm.source], alarm.due + 1)

  due = load.sources[alarm.source].after(alarm.due) else return @alarms.replace_first(none)
  @alarms.replace_first(alarm_for(load, alarm.source, due))
}

inline fn Run.ring(edit self, load: Workload, alarm: Alarm, was_in_kernel: Bool) {
  proved require @fits(load) and @ringing() == alarm and alarm.source < load.tick_source
  proved require is_at(load, load.sources[alarm.source], @progress(load, alarm.source), alarm.due)
  claim @leaves_others(old self, load, alarm.source)
  claim @has_reached(load, alarm.source, @ledger.now + 1)
  claim @has_received(old self, load, load.sources[alarm.source], was_in_kernel)
  claim @has_called(old self, load.sources[alarm.source])
  claim @has_same_ticks(old self, load)

  source = load.sources[alarm.source]
  @reset_alarm(load, alarm)
  match source.action {
    :start(job) => @start(load, job)
    :wake(job, holder) => {
      @start(load, job)
      @holders.hold(holder, @ledger.now)
    }
    :offer(offer) => @receive(load, offer, was_in_kernel)
    :call(job) => @call(load, job)
    :hold(holder) => if alarm.due == source.schedule.first {
      @holders.hold(holder, @ledger.now)
    } else {
      @holders.release(holder, @ledger.now)
    }
    :tick(_) | :fire_on_tick(_, _) => panic("the sources are out of order")
  }
}

inline fn Run.start(edit self, load: Workload, job: JobId) { @queue.add(job, load.jobs[job].cost) }

// A core that's already in the kernel may be running code that depends on the request, and has no
// entry ahead of it at which to catch up. So the request only waits if the core is outside.
fn Run.receive(edit self, load: Workload, offer: Offer, was_in_kernel: Bool) {
  if was_in_kernel { return @start(load, offer.immediate) }
  has_whole_run = @queue.backlog[offer.postponed] >= load.jobs[offer.postponed].cost
  if not (offer.merges and has_whole_run) { @start(load, offer.postponed) }
}

// The loop can't make a call again while it's stuck in the last one.
inline fn Run.call(edit self, load: Workload, job: JobId) {
  if @queue.backlog[job] == 0 { @start(load, job) }
}

// Runs the tick if it's due and something holds it, unless the shield skips it. A tick that had
// stopped starts again in step with its old beat.
inline fn Run.tick(edit self, load: Workload) {
  spec now = old @ledger.now
  proved require @fits(load) and now < load.duration and @has_tick_from(load, now)
  proved require @has_alarms_from(now) and @is_past(load.tick_source, now)
  claim @is_past(load.tick_source + 1, now) and @keeps_tick()
  claim @has_met_tick(
    old self,
    load,
    if now % load.tick_period == 0 { @holders.needs.mask } else { 0 },
  )
  claim @leaves_others(old self, load, load.tick_source) and @has_tick_from(load, now + 1)

  proof beats(load, now)
  is_held = not @holders.can_stop_tick()
  if is_held and not @has_tick_alarm {
    @has_tick_alarm = true
    beat = @ledger.now.round_up(load.tick_period)
    if alarm_for(load, load.tick_source, beat) is some(alarm) { @alarms.set(alarm) }
  }

  alarm = @ringing() else return
  if alarm.source != load.tick_source { return }
  if is_held {
    @reset_alarm(load, alarm)
    if load.skips_tick(@holders.needs.mask, @ledger.now) {
      @skipped_ticks += 1
    } else {
      @start(load, load.tick_job(@holders.needs.mask))
    }
  } else {
    @alarms.replace_first(none)
    @has_tick_alarm = false
  }
}

// Fires the timers that were waiting for this tick.
inline fn Run.fire_timers(edit self, load: Workload) {
  spec now = old @ledger.now
  spec first_timer = load.tick_source + 1
  proved require @fits(load) and now < load.duration and @keeps_tick()
  proved require @is_past(first_timer, now)
  proved require @have_reached(load, first_timer, load.sources.size, now)

  claim @fits(load) and @keeps_tick() and @has_same_ticks(old self, load)
  claim @leaves_alone(old self, load, 0, first_timer)

  claim @have_reached(load, first_timer, load.sources.size, now + 1)

  proof @all_are_firing(load, first_timer, load.sources.size, now)
  while @ringing() is some(alarm) {
    invariant @leaves_alone(old self, load, 0, first_timer)
    invariant @are_firing(load, first_timer, load.sources.size, now)

    spec source = load.sources[alarm.source]
    @fire_timer(load, alarm)
    proof settle(load, source, @progress(load, alarm.source), alarm.due + 1, now)
  }
}

fn Run.fire_timer(edit self, load: Workload, alarm: Alarm) {
  proved require @fits(load) and @ringing() == alarm and alarm.source > load.tick_source
  proved require is_at(load, load.sources[alarm.source], @progress(load, alarm.source), alarm.due)
  claim @leaves_others(old self, load, alarm.source)
  claim is_at(load, load.sources[alarm.source], @progress(load, alarm.source), alarm.due + 1)
  claim @has_same_ticks(old self, load) and if (old self).keeps_tick() { @keeps_tick() }

  source = load.sources[alarm.source]
  :fire_on_tick(job, holder) = source.action else panic("the sources are out of order")
  @reset_alarm(load, alarm)
  @start(load, job)
  if source.after(alarm.due) is none { @holders.release(holder, @ledger.now) }
}

// Runs whatever has the core, until it finishes or the next alarm rings. Returns what the loop
// lost by that, if anything.
inline fn Run.advance(edit self, load: Workload) -> Loss? {
  proved require @ledger.now < load.duration and @is_at(load, @ledger.now + 1) and @keeps_tick()
  proved require @has_judged_updates(load)
  claim @has_same_ticks(old self, load) and (old self).needs_no_tick_before(load, @ledger.now)
  claim (old self).has_no_call_before(load, @ledger.now)

  // Other kernel code only runs once each request that has been sent is finished.
  claim every id, job in load.jobs {
    if job.kind is not :postponed | :request and @queue.backlog[id] != (old @queue.backlog)[id] {
      @has_finished_requests(load)
    }
  }

  // The loop only gets time while all that's waiting is postponed, or is its own call.
  claim if @ledger.loop_time != old @ledger.loop_time {
    every id, job in load.jobs {
      job.kind is :postponed | :call or (old @queue.backlog)[id] == 0
    }
  }

  // A job, even a call, only gets nearer to being done by the time that it has the core.
  claim every id, left in @queue.backlog {
    (old @queue.backlog)[id] - left
      == if (old @queue).running() == id { @ledger.now - old @ledger.now } else { 0 }
  }

  // The time is free for an update exactly if the core is outside the kernel.
  claim @has_judged_updates(load)
  claim if @updates is some(updates) and old @updates is some(earlier) {
    continues(updates.was_free, earlier.was_free, not (old @queue).is_in_kernel())
  }

  claim @has_lost(old self, load, result)
  claim old @ledger.now < @ledger.now <= load.duration and @is_at(load, @ledger.now)

  start = @ledger.now
  proof @alarms_are_ahead(load, start + 1)
  running = @queue.running()
  var length = (@alarms.first()?.time else load.duration) - start
  if running is some(id) { length = min(length, @queue.backlog[id]) }
  if @holders.can_stop_tick() { @tickless_time += length }
  if edit @updates is some(updates) { updates.pass(running, length) }

  proof @wait_for_alarm(load, start + 1, start + length)
  proof @skipped_beats_are_unneeded(load, start + length)
  proof @no_call_is_passed(load, start + length)
  id = running else {
    @ledger.run_loop(length)
    return none
  }

  loss = @run_job(load, id, length)
  proof @all_is_accounted(load)
  loss
}

// Gives a job the core. That's lost time, unless it's one of the loop's own calls.
inline fn Run.run_job(edit self, load: Workload, id: JobId, length: Span) -> Loss? {
  spec end = old @ledger.now + length
  proved require @is_at(load, end)
  claim @ledger.now == end and @is_at(load, end) and @has_same_ticks(old self, load)
  claim @has_lost(old self, load, result) and (result is none) == (load.jobs[id].kind == :call)
  claim @queue.backlog == (old @queue.backlog).with_item_at(id, (old @queue.backlog)[id] - length)
  claim result is none or @ledger.loop_time == old @ledger.loop_time

  start = @ledger.now
  job = load.jobs[id]
  is_finished = @queue.run(id, length)
  if is_finished and job.holder is some(holder) { @holders.release(holder, start + length) }
  if job.kind == :call {
    @ledger.run_loop(length)
    return none
  }

  @ledger.charge(id, length)
  Loss { interruption: @ledger.interruption_count, start, length, job: id }
}
