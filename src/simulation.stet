// Runs the quiet core from one event to the next, so that quiet time costs nothing to simulate.
import ./alarms { Alarm, Alarms }
import ./events { Offer }
import ./holders { Holders }
import ./ledger { Ledger }
import ./nanos { Span, Time }
import ./run_queue { JobId, RunQueue }
import ./workload { Workload }

// A stretch of time that the loop lost to one job.
pub data Loss { interruption: Int, start: Time, length: Span, job: JobId }

// Returns none if it wouldn't ring before the run ends.
fn alarm_for(load: Workload, source: Size, due: Int) -> Alarm? {
  needs_tick = load.sources[source].action is :fire_on_tick(_, _)
  time = if needs_tick { due.round_up(load.tick_period) } else { due }
  if time < load.duration { Alarm { time, source, due } } else { none }
}

pub type Run {
  pub readonly ledger: Ledger,
  pub readonly queue: RunQueue,
  pub readonly holders: Holders,
  pub readonly tickless_time: Time = 0,
  alarms: Alarms,
  has_tick_alarm: Bool = true,
}

// Simulates the whole run, and passes each loss to `on_loss` as it happens.
pub fn simulate<E>(load: Workload, on_loss: fn(Loss) fails E) -> Run {
  claim if succeeds { result.ledger.now == load.duration }

  var run = Run {
    ledger: Ledger(load.jobs.size),
    queue: RunQueue(load.postponed_count, load.jobs.size),
    holders: load.holders,
    alarms: Alarms(load.sources.size),
  }

  for source, each in load.sources { run.set_alarm(load, source, each.schedule.first) }

  while run.ledger.now < load.duration {
    invariant run.ledger.now <= load.duration and run.has_alarms_before(load.duration)

    run.ring_alarms(load)
    if run.advance(load) is some(loss) { on_loss(loss) }
  }

  run
}

spec fn Run.has_alarms_before(self, end: Int) -> Bool {
  every each in @alarms.pending {
    if each is some(alarm) { alarm.time < end }
  }
}

fn Run.set_alarm(edit self, load: Workload, source: Size, due: Int) {
  if alarm_for(load, source, due) is some(alarm) { @alarms.set(alarm) }
}

// Handles all that comes due at this instant, a phase at a time.
inline fn Run.ring_alarms(edit self, load: Workload) {
  was_in_kernel = @queue.is_in_kernel()
  while @ringing() is some(alarm) and alarm.source < load.tick_source {
    @ring(load, alarm, was_in_kernel)
  }

  @tick(load)
  while @ringing() is some(alarm) { @fire_timer(load, alarm) }
}

// Returns the first alarm, if it rings at this instant.
fn Run.ringing(self) -> Alarm? {
  alarm = try @alarms.first()
  if alarm.time == @ledger.now { alarm } else { none }
}

// Replaces the first alarm with its source's next one.
inline fn Run.reset_alarm(edit self, load: Workload, alarm: Alarm) {
  due = load.sources[alarm.source].after(alarm.due) else return @alarms.replace_first(none)
  @alarms.replace_first(alarm_for(load, alarm.source, due))
}

// Handles an alarm of the phase before the tick.
fn Run.ring(edit self, load: Workload, alarm: Alarm, was_in_kernel: Bool) {
  source = load.sources[alarm.source]
  @reset_alarm(load, alarm)
  match source.action {
    :start(job) => @start(load, job)
    :wake(job, holder) => {
      @start(load, job)
      @holders.hold(holder, @ledger.now)
    }
    :offer(offer) => @receive(load, offer, was_in_kernel)
    :hold(holder) => if alarm.due == source.schedule.first {
      @holders.hold(holder, @ledger.now)
    } else {
      @holders.release(holder, @ledger.now)
    }
    :tick(_) | :fire_on_tick(_, _) => panic("the sources are out of order")
  }
}

inline fn Run.start(edit self, load: Workload, job: JobId) { @queue.add(job, load.jobs[job].cost) }

// A core that's already in the kernel may be running code that depends on the request, and has no
// entry ahead of it at which to catch up. So the request only waits if the core is outside.
fn Run.receive(edit self, load: Workload, offer: Offer, was_in_kernel: Bool) {
  if was_in_kernel { return @start(load, offer.immediate) }
  has_whole_run = @queue.backlog[offer.postponed] >= load.jobs[offer.postponed].cost
  if not (offer.merges and has_whole_run) { @start(load, offer.postponed) }
}

// Runs the tick if it's due and something holds it. A tick that had stopped starts again in step
// with its old beat.
inline fn Run.tick(edit self, load: Workload) {
  is_held = not @holders.can_stop_tick()
  if is_held and not @has_tick_alarm {
    @has_tick_alarm = true
    @set_alarm(load, load.tick_source, @ledger.now.round_up(load.tick_period))
  }

  alarm = @ringing() else return
  if is_held {
    @reset_alarm(load, alarm)
    @start(load, load.tick_job(@holders.needs.mask))
  } else {
    @alarms.replace_first(none)
    @has_tick_alarm = false
  }
}

fn Run.fire_timer(edit self, load: Workload, alarm: Alarm) {
  source = load.sources[alarm.source]
  :fire_on_tick(job, holder) = source.action else panic("the sources are out of order")
  @reset_alarm(load, alarm)
  @start(load, job)
  if source.after(alarm.due) is none { @holders.release(holder, @ledger.now) }
}

// Runs whatever has the core, until it finishes or the next alarm rings. Returns what the loop
// lost by that, if anything.
inline fn Run.advance(edit self, load: Workload) -> Loss? {
  start = @ledger.now
  running = @queue.running()
  var length = (@alarms.first()?.time else load.duration) - start
  if running is some(id) { length = min(length, @queue.backlog[id]) }
  if @holders.can_stop_tick() { @tickless_time += length }

  id = running else {
    @ledger.run_loop(length)
    return none
  }

  job = load.jobs[id]
  is_finished = @queue.run(id, length)
  if is_finished and job.holder is some(holder) { @holders.release(holder, start + length) }
  if job.kind == :call {
    @ledger.run_loop(length)
    return none
  }

  @ledger.charge(id, length)
  Loss { interruption: @ledger.interruption_count, start, length, job: id }
}
