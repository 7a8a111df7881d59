// Runs the quiet core from one event to the next, so that quiet time costs nothing to simulate.
part proofs/simulation

import ./alarms { Alarm, Alarms }
import ./events { Offer, Source }
import ./holders { Holders }
import ./ledger { Ledger }
import ./nanos { Span, Time }
import ./run_queue { JobId, RunQueue }
import ./schedule { next_is_earliest }
import ./tick { Reason, mask_count }
import ./workload { Workload }

// A stretch of time that the loop lost to one job.
pub data Loss { interruption: Int, start: Time, length: Span, job: JobId }

pub type Run {
  pub readonly ledger: Ledger,
  pub readonly queue: RunQueue,
  pub readonly holders: Holders,
  pub readonly tickless_time: Time = 0,
  alarms: Alarms,
  has_tick_alarm: Bool = true,
}

// Simulates the whole run, and passes each loss to `on_loss` as it happens.
pub fn simulate<E>(load: Workload, on_loss: fn(Loss) fails E) -> Run {
  proved require load.is_complete()
  claim if succeeds { result.is_finished(load) }

  var run = first_instant(load)
  while run.ledger.now < load.duration {
    invariant run.ledger.now <= load.duration and run.is_at(load, run.ledger.now)

    if run.step(load) is some(loss) { on_loss(loss) }
  }

  proof run.all_is_accounted(load)
  run
}

pub spec fn Run.is_finished(self, load: Workload) -> Bool {
  @ledger.now == load.duration and every source in load.sources { @accounts_for(load, source) }
}

// Whether all of the source's work that has come due is either lost time or still waiting.
pub spec fn Run.accounts_for(self, load: Workload, source: Source) -> Bool {
  given = @lost_to(source) + @waiting_for(source)
  match source.item() {
    :chore(work, :tick_timer) =>
      given == work.cost_before(after_last_beat(load.tick_period, @ledger.now))
    :chore(work, _) | :request(work, :at_once | :can_wait) => given == work.cost_before(@ledger.now)
    :request(work, :merges) => given <= work.cost_before(@ledger.now)  // See `has_received` too.
    :call(_) => @lost_to(source) == 0
    :hold(_) | :tick(_, _) => true  // See `has_ticked`.
  }
}

// The nanosecond after the last multiple of `period` that's before `time`.
pub spec fn after_last_beat(period: Span, time: Int) -> Int {
  opaque

  if time <= 0 { 0 } else { time - (time - 1) % period }
}

pub spec fn Run.lost_to(self, source: Source) -> Int {
  time_of(@ledger.lost_to, source.job()) + time_of(@ledger.lost_to, source.postponed_job())
}

// All that a job has been given to do, unless it's a call.
pub spec fn Run.work(self, job: JobId) -> Int {
  time_of(@ledger.lost_to, job) + time_of(@queue.backlog, job)
}

// Whether a request that can wait was queued as it should be, if it was sent since `before`.
spec fn Run.has_received(
  self,
  before: Run,
  load: Workload,
  source: Source,
  was_in_kernel: Bool,
) -> Bool {
  :offer(offer) = source.action else return true
  job = load.jobs.get(offer.immediate) else return false
  waiting = time_of(before.queue.backlog, offer.postponed)
  postponed = time_of(@queue.backlog, offer.postponed) - waiting
  immediate =
    time_of(@queue.backlog, offer.immediate) - time_of(before.queue.backlog, offer.immediate)
  if not source.schedule.is_due(before.ledger.now) { return postponed == 0 and immediate == 0 }
  if was_in_kernel { return postponed == 0 and immediate == job.cost }

  // It's only merged with a run that's still wholly to come.
  immediate == 0 and postponed == if offer.merges and waiting >= job.cost { 0 } else { job.cost }
}

// Whether the time since `before` went just to `loss`, or to the loop if there's none. Work only
// leaves the queue by being run.
spec fn Run.has_lost(self, before: Run, load: Workload, loss: Loss?) -> Bool {
  if not every id, job in load.jobs { job.kind == :call or @work(id) == before.work(id) } {
    return false
  }

  each = loss else return @ledger.lost_to == before.ledger.lost_to
  each.start == before.ledger.now
    and each.start + each.length == @ledger.now
    and each.job < before.ledger.lost_to.size
    and @ledger.lost_to
      == before.ledger.lost_to.with_item_at(each.job, before.ledger.lost_to[each.job] + each.length)
}

// Whether each request that has been sent so far is finished.
spec fn Run.has_finished_requests(self, load: Workload) -> Bool {
  every source in load.sources {
    if source.item() is :request(_, _) { @accounts_for(load, source) and @waiting_for(source) == 0 }
  }
}

// Whether the source needs the tick at the beat `time`, if `lost_to` is the work that's been done.
spec fn needs_tick(load: Workload, lost_to: [Time], source: Source, time: Int) -> Bool {
  match source.item() {
    :chore(work, :worker) => time_of(lost_to, source.job()) < work.cost_before(time + 1)
    :chore(work, :tick_timer) => work.schedule.next_from(time - load.tick_period + 1) is not none
    :hold(hold) => hold.from <= time < (hold.until else time + 1)
    else => false
  }
}

spec fn needs_tick_for(load: Workload, lost_to: [Time], reason: Reason, time: Int) -> Bool {
  any source in load.sources {
    source.reason() == reason and needs_tick(load, lost_to, source, time)
  }
}

spec fn needed_mask(load: Workload, lost_to: [Time], time: Int) -> Int {
  opaque

  Reason.all.sum(reason => if needs_tick_for(load, lost_to, reason, time) { reason.bit } else { 0 })
}

// Whether one tick was queued since `before`, for the reasons in `mask`, or none if that's 0.
spec fn Run.has_ticked(self, before: Run, load: Workload, mask: Int) -> Bool {
  :tick(first) = load.sources.get(load.tick_source)?.action else return false
  every id, job in load.jobs {
    if job.kind == :tick {
      @work(id) == before.work(id) + if mask > 0 and id == first + mask - 1 { job.cost } else { 0 }
    }
  }
}

// The reasons that the tick has to run at this instant.
spec fn Run.mask_due(self, load: Workload) -> Int {
  if @ledger.now % load.tick_period == 0 {
    needed_mask(load, @ledger.lost_to, @ledger.now)
  } else {
    0
  }
}

// Whether nothing needs the tick at any beat after this instant and before `end`.
spec fn Run.needs_no_tick_before(self, load: Workload, end: Int) -> Bool {
  every time in @ledger.now + 1..end {
    if time % load.tick_period == 0 { needed_mask(load, @ledger.lost_to, time) == 0 }
  }
}

pub spec fn Run.waiting_for(self, source: Source) -> Int {
  time_of(@queue.backlog, source.job()) + time_of(@queue.backlog, source.postponed_job())
}

spec fn time_of(times: [Int], job: JobId?) -> Int {
  if job is some(id) and id < times.size { times[id] } else { 0 }
}

fn first_instant(load: Workload) -> Run {
  proved require load.is_complete()
  claim result.ledger.now == 0 and result.is_at(load, 0)

  var alarms = Alarms(load.sources.size)
  for index, source in load.sources {
    invariant alarms.pending.size == load.sources.size
    invariant every i, alarm in alarms.pending {
      if i < index { is_next(load, load.sources[i], alarm, 0) } else { alarm is none }
    }

    if alarm_for(load, index, source.schedule.first) is some(alarm) { alarms.set(alarm) }
  }

  Run {
    ledger: Ledger(load.jobs.size),
    queue: RunQueue(load.postponed_count, load.jobs.size),
    holders: load.holders,
    alarms,
  }
}

// Returns none if it wouldn't ring before the run ends.
fn alarm_for(load: Workload, source: Size, due: Int) -> Alarm? {
  proved require source < load.sources.size and due >= 0
  claim is_alarm_for(load, load.sources[source], result, due)
  claim if result is some(alarm) { alarm.source == source }

  needs_tick = load.sources[source].action is :fire_on_tick(_, _)
  time = if needs_tick { due.round_up(load.tick_period) } else { due }
  proof if time >= load.duration {
    cutoff_grows(load, load.sources[source], load.duration, time)
  }

  if time < load.duration { Alarm { time, source, due } } else { none }
}

// Handles this instant, and moves on to the next at which anything happens.
inline fn Run.step(edit self, load: Workload) -> Loss? {
  proved require @ledger.now < load.duration and @is_at(load, @ledger.now)
  claim old @ledger.now < @ledger.now <= load.duration and @is_at(load, @ledger.now)

  // The tick runs at each beat at which something needs it, for just those reasons, and at no other
  // time.
  claim @has_ticked(old self, load, (old self).mask_due(load))
  claim (old self).needs_no_tick_before(load, @ledger.now)

  @ring_alarms(load)
  @advance(load)
}

// Handles all that comes due at this instant, a phase at a time.
inline fn Run.ring_alarms(edit self, load: Workload) {
  spec now = old @ledger.now
  proved require now < load.duration and @is_at(load, now)
  claim @is_at(load, now + 1) and @keeps_tick()
  claim every source in load.sources {
    @has_received(old self, load, source, (old @queue).is_in_kernel())
  }

  claim @has_ticked(old self, load, (old self).mask_due(load))

  proof @alarms_are_ahead(load, now)
  @ring_before_tick(load)
  proof if now % load.tick_period == 0 { @mask_is_need(load, now) }
  @tick(load)
  @fire_timers(load)
}

inline fn Run.ring_before_tick(edit self, load: Workload) {
  spec now = old @ledger.now
  proved require now < load.duration and @is_at(load, now) and @has_alarms_from(now)
  claim @fits(load) and @has_alarms_from(now) and @is_past(load.tick_source, now)
  claim @has_same_ticks(old self, load)
  claim every source in load.sources {
    @has_received(old self, load, source, (old @queue).is_in_kernel())
  }

  claim every index in 0..load.tick_source { @has_reached(load, index, now + 1) }
  claim every index in load.tick_source..load.sources.size {
    @progress(load, index) == (old self).progress(load, index)
  }

  prove every index in 0..load.sources.size {
    index == load.tick_source or is_firing(load, load.sources[index], @progress(load, index), now)
  } by {
    if index != load.tick_source {
      settle(
        load,
        load.sources[index],
        @progress(load, index),
        cutoff(load, load.sources[index], now),
        now,
      )
    }
  }

  prove every index in 0..load.tick_source {
    if load.sources[index].action is :offer(_) and load.sources[index].schedule.is_due(now) {
      @alarms.pending[index]?.time == now
    }
  } by {
    prove @has_reached(load, index, now)
    next_is_earliest(load.sources[index].schedule, now, now)
  }

  was_in_kernel = @queue.is_in_kernel()
  while @ringing() is some(alarm) and alarm.source < load.tick_source {
    invariant @fits(load) and @has_alarms_from(now) and @has_same_ticks(old self, load)
    invariant every index in 0..load.tick_source {
      is_firing(load, load.sources[index], @progress(load, index), now)
    }

    invariant every index in 0..load.tick_source {
      if @alarms.pending[index]?.time == now {
        @progress(load, index) == (old self).progress(load, index)
      } else {
        @has_received(old self, load, load.sources[index], was_in_kernel)
      }
    }

    invariant every index in load.tick_source..load.sources.size {
      @progress(load, index) == (old self).progress(load, index)
    }

    @ring(load, alarm, was_in_kernel)
    proof alarm_is_ahead(load, load.sources[alarm.source], @progress(load, alarm.source), now + 1)
  }
}

// Returns the first alarm, if it rings at this instant.
fn Run.ringing(self) -> Alarm? {
  alarm = try @alarms.first()
  if alarm.time == @ledger.now { alarm } else { none }
}

// Replaces the first alarm with its source's next one.
inline fn Run.reset_alarm(edit self, load: Workload, alarm: Alarm) {
  proved require @fits(load) and @alarms.first() == alarm
  proved require load.sources[alarm.source].next_from(alarm.due) == alarm.due
  claim @alarms.pending
    == (old @alarms.pending).with_item_at(alarm.source, @alarms.pending[alarm.source])
  claim is_next(load, load.sources[alarm.source], @alarms.pending[alarm.source], alarm.due + 1)

  due = load.sources[alarm.source].after(alarm.due) else return @alarms.replace_first(none)
  @alarms.replace_first(alarm_for(load, alarm.source, due))
}

// Handles an alarm of the phase before the tick.
inline fn Run.ring(edit self, load: Workload, alarm: Alarm, was_in_kernel: Bool) {
  proved require @fits(load) and @ringing() == alarm and alarm.source < load.tick_source
  proved require is_at(load, load.sources[alarm.source], @progress(load, alarm.source), alarm.due)
  claim @leaves_others(old self, load, alarm.source)
  claim @has_reached(load, alarm.source, @ledger.now + 1)
  claim @has_received(old self, load, load.sources[alarm.source], was_in_kernel)
  claim @has_same_ticks(old self, load)

  source = load.sources[alarm.source]
  @reset_alarm(load, alarm)
  match source.action {
    :start(job) => @start(load, job)
    :wake(job, holder) => {
      @start(load, job)
      @holders.hold(holder, @ledger.now)
    }
    :offer(offer) => @receive(load, offer, was_in_kernel)
    :hold(holder) => if alarm.due == source.schedule.first {
      @holders.hold(holder, @ledger.now)
    } else {
      @holders.release(holder, @ledger.now)
    }
    :tick(_) | :fire_on_tick(_, _) => panic("the sources are out of order")
  }
}

inline fn Run.start(edit self, load: Workload, job: JobId) { @queue.add(job, load.jobs[job].cost) }

// A core that's already in the kernel may be running code that depends on the request, and has no
// entry ahead of it at which to catch up. So the request only waits if the core is outside.
fn Run.receive(edit self, load: Workload, offer: Offer, was_in_kernel: Bool) {
  if was_in_kernel { return @start(load, offer.immediate) }
  has_whole_run = @queue.backlog[offer.postponed] >= load.jobs[offer.postponed].cost
  if not (offer.merges and has_whole_run) { @start(load, offer.postponed) }
}

// Runs the tick if it's due and something holds it. A tick that had stopped starts again in step
// with its old beat.
inline fn Run.tick(edit self, load: Workload) {
  spec now = old @ledger.now
  proved require @fits(load) and now < load.duration and @has_tick_from(load, now)
  proved require @has_alarms_from(now) and @is_past(load.tick_source, now)
  claim @is_past(load.tick_source + 1, now) and @keeps_tick()
  claim @has_ticked(
    old self,
    load,
    if now % load.tick_period == 0 { @holders.needs.mask } else { 0 },
  )
  claim @leaves_others(old self, load, load.tick_source) and @has_tick_from(load, now + 1)

  proof beats(load, now)
  is_held = not @holders.can_stop_tick()
  if is_held and not @has_tick_alarm {
    @has_tick_alarm = true
    beat = @ledger.now.round_up(load.tick_period)
    if alarm_for(load, load.tick_source, beat) is some(alarm) { @alarms.set(alarm) }
  }

  alarm = @ringing() else return
  if alarm.source != load.tick_source { return }
  if is_held {
    @reset_alarm(load, alarm)
    @start(load, load.tick_job(@holders.needs.mask))
  } else {
    @alarms.replace_first(none)
    @has_tick_alarm = false
  }
}

inline fn Run.fire_timers(edit self, load: Workload) {
  spec now = old @ledger.now
  proved require @fits(load) and now < load.duration and @keeps_tick()
  proved require @is_past(load.tick_source + 1, now)
  proved require every index in load.tick_source + 1..load.sources.size {
    @has_reached(load, index, now)
  }

  claim @fits(load) and @keeps_tick() and @has_same_ticks(old self, load)
  claim every index in 0..=load.tick_source {
    @progress(load, index) == (old self).progress(load, index)
  }

  claim every index in load.tick_source + 1..load.sources.size {
    @has_reached(load, index, now + 1)
  }

  prove every index in load.tick_source + 1..load.sources.size {
    is_firing(load, load.sources[index], @progress(load, index), now)
  } by {
    cutoff_grows(load, load.sources[index], now, now + 1)
    settle(
      load,
      load.sources[index],
      @progress(load, index),
      cutoff(load, load.sources[index], now),
      now,
    )
  }

  while @ringing() is some(alarm) {
    invariant @fits(load) and @keeps_tick() and @has_same_ticks(old self, load)
    invariant every index in 0..=load.tick_source {
      @progress(load, index) == (old self).progress(load, index)
    }

    invariant every index in load.tick_source + 1..load.sources.size {
      is_firing(load, load.sources[index], @progress(load, index), now)
    }

    prove is_firing(load, load.sources[alarm.source], @progress(load, alarm.source), now)
    @fire_timer(load, alarm)
    proof settle(
      load,
      load.sources[alarm.source],
      @progress(load, alarm.source),
      alarm.due + 1,
      now,
    )
  }
}

fn Run.fire_timer(edit self, load: Workload, alarm: Alarm) {
  proved require @fits(load) and @ringing() == alarm and alarm.source > load.tick_source
  proved require is_at(load, load.sources[alarm.source], @progress(load, alarm.source), alarm.due)
  claim @leaves_others(old self, load, alarm.source)
  claim is_at(load, load.sources[alarm.source], @progress(load, alarm.source), alarm.due + 1)
  claim @has_same_ticks(old self, load) and if (old self).keeps_tick() { @keeps_tick() }

  source = load.sources[alarm.source]
  :fire_on_tick(job, holder) = source.action else panic("the sources are out of order")
  @reset_alarm(load, alarm)
  @start(load, job)
  if source.after(alarm.due) is none { @holders.release(holder, @ledger.now) }
}

// Runs whatever has the core, until it finishes or the next alarm rings. Returns what the loop
// lost by that, if anything.
inline fn Run.advance(edit self, load: Workload) -> Loss? {
  proved require @ledger.now < load.duration and @is_at(load, @ledger.now + 1) and @keeps_tick()
  claim @has_same_ticks(old self, load) and (old self).needs_no_tick_before(load, @ledger.now)

  // Other kernel code only runs once each request that has been sent is finished.
  claim every id, job in load.jobs {
    if job.kind is not :postponed | :request and @queue.backlog[id] != (old @queue.backlog)[id] {
      @has_finished_requests(load)
    }
  }

  // The loop only gets time while all that's waiting is postponed, or is its own call.
  claim if @ledger.loop_time != old @ledger.loop_time {
    every id, job in load.jobs {
      job.kind is :postponed | :call or (old @queue.backlog)[id] == 0
    }
  }

  claim @has_lost(old self, load, result)
  claim old @ledger.now < @ledger.now <= load.duration and @is_at(load, @ledger.now)

  start = @ledger.now
  proof @alarms_are_ahead(load, start + 1)
  running = @queue.running()
  var length = (@alarms.first()?.time else load.duration) - start
  if running is some(id) { length = min(length, @queue.backlog[id]) }
  if @holders.can_stop_tick() { @tickless_time += length }

  proof @wait_for_alarm(load, start + 1, start + length)
  prove every time in start + 1..start + length {
    if time % load.tick_period == 0 { needed_mask(load, @ledger.lost_to, time) == 0 }
  } by {
    @skipped_beat_is_unneeded(load, start + 1, time)
  }

  id = running else {
    @ledger.run_loop(length)
    return none
  }

  loss = @run_job(load, id, length)
  proof @all_is_accounted(load)
  loss
}

inline fn Run.run_job(edit self, load: Workload, id: JobId, length: Span) -> Loss? {
  spec end = old @ledger.now + length
  proved require @is_at(load, end)
  claim @ledger.now == end and @is_at(load, end) and @has_same_ticks(old self, load)
  claim @has_lost(old self, load, result) and (result is none) == (load.jobs[id].kind == :call)
  claim @queue.backlog == (old @queue.backlog).with_item_at(id, (old @queue.backlog)[id] - length)
  claim result is none or @ledger.loop_time == old @ledger.loop_time

  start = @ledger.now
  job = load.jobs[id]
  is_finished = @queue.run(id, length)
  if is_finished and job.holder is some(holder) { @holders.release(holder, start + length) }
  if job.kind == :call {
    @ledger.run_loop(length)
    return none
  }

  @ledger.charge(id, length)
  Loss { interruption: @ledger.interruption_count, start, length, job: id }
}
