// Runs the quiet core from one event to the next, so that quiet time costs nothing to simulate.
import ./holders { HolderId, Holders }
import ./ledger { Ledger }
import ./nanos { Span, Time }
import ./run_queue { JobId, RunQueue }
import ./workload { Offer, Workload }

// A stretch of time that the loop lost to one job.
pub data Loss { interruption: Int, start: Time, length: Span, job: JobId }

// A source's next event. It rings when it's due, unless it has to wait for a tick.
data Alarm { time: Time, source: Size, due: Time }

fn rings_before(a: Alarm, b: Alarm) -> Bool {
  a.time < b.time or (a.time == b.time and a.source < b.source)
}

// Returns none if it wouldn't ring before the run ends.
fn alarm_for(load: Workload, source: Size, due: Int) -> Alarm? {
  needs_tick = load.sources[source].action is :fire_on_tick(_, _)
  time = if needs_tick { due.round_up(load.tick_period) } else { due }
  if time < load.duration { Alarm { time, source, due } } else { none }
}

pub type Run {
  pub readonly ledger: Ledger,
  pub readonly queue: RunQueue,
  pub readonly holders: Holders,
  pub readonly tickless_time: Time = 0,
  alarms: Heap<Alarm> = Heap(),
  has_tick_alarm: Bool = true,
}

// Simulates the whole run, and passes each loss to `on_loss` as it happens.
pub fn simulate<E>(load: Workload, on_loss: fn(Loss) fails E) -> Run {
  claim if succeeds { result.ledger.now == load.duration }

  var run = Run {
    ledger: Ledger(load.jobs.size),
    queue: RunQueue(load.postponed_count, load.jobs.size),
    holders: load.holders,
  }

  for source, each in load.sources { run.set_alarm(load, source, each.schedule.first) }

  while run.ledger.now < load.duration {
    invariant run.ledger.now <= load.duration and run.has_alarms_before(load.duration)

    run.ring_alarms(load)
    if run.advance(load) is some(loss) { on_loss(loss) }
  }

  run
}

spec fn Run.has_alarms_before(self, end: Int) -> Bool {
  every alarm in @alarms.items() { alarm.time < end }
}

fn Run.set_alarm(edit self, load: Workload, source: Size, due: Int) {
  if alarm_for(load, source, due) is some(alarm) { @alarms.push(alarm, rings_before) }
}

// Handles all that comes due at this instant.
fn Run.ring_alarms(edit self, load: Workload) {
  was_in_kernel = @queue.is_in_kernel()
  while @alarms.peek() is some(alarm) and alarm.time == @ledger.now {
    index = alarm.source
    source = load.sources[index]
    if source.action is :tick and @holders.can_stop_tick() {
      @alarms.pop(rings_before)
      @has_tick_alarm = false
      continue
    }

    next_due = source.schedule.after(alarm.due)
    if next_due is some(due) and alarm_for(load, index, due) is some(next) {
      @alarms.replace_first(next, rings_before)
    } else {
      @alarms.pop(rings_before)
    }

    match source.action {
      :start(job) => @start(load, job)
      :offer(offer) => @receive(load, offer, was_in_kernel)
      :hold(holder) => @hold_tick(load, holder)
      :release(holder) => @holders.release(holder, @ledger.now)
      :tick => @start(load, load.tick_job(@holders.needs.mask))
      :fire_on_tick(job, holder) => {
        @start(load, job)
        if next_due is none { @holders.release(holder, @ledger.now) }
      }
    }
  }
}

fn Run.start(edit self, load: Workload, id: JobId) {
  job = load.jobs[id]
  @queue.add(id, job.cost)
  if job.holder is some(holder) { @hold_tick(load, holder) }
}

// A core that's already in the kernel may be running code that depends on the request, and has no
// entry ahead of it at which to catch up. So the request only waits if the core is outside.
fn Run.receive(edit self, load: Workload, offer: Offer, was_in_kernel: Bool) {
  if was_in_kernel { return @start(load, offer.immediate) }
  is_merged = offer.merges and @queue.backlog[offer.postponed] > 0
  if not is_merged { @start(load, offer.postponed) }
}

// A tick that had stopped starts again in step with its old beat.
fn Run.hold_tick(edit self, load: Workload, holder: HolderId) {
  @holders.hold(holder, @ledger.now)
  if @has_tick_alarm { return }
  @has_tick_alarm = true
  @set_alarm(load, load.tick_source, @ledger.now.round_up(load.tick_period))
}

// Runs whatever has the core, until it finishes or the next alarm rings. Returns what the loop
// lost by that, if anything.
fn Run.advance(edit self, load: Workload) -> Loss? {
  start = @ledger.now
  running = @queue.running()
  var length = (@alarms.peek()?.time else load.duration) - start
  if running is some(id) { length = min(length, @queue.backlog[id]) }
  if @holders.can_stop_tick() { @tickless_time += length }

  id = running else {
    @ledger.run_loop(length)
    return none
  }

  job = load.jobs[id]
  is_finished = @queue.run(id, length)
  if is_finished and job.holder is some(holder) { @holders.release(holder, start + length) }
  if job.kind == :call {
    @ledger.run_loop(length)
    return none
  }

  @ledger.charge(id, length)
  Loss { interruption: @ledger.interruption_count, start, length, job: id }
}
